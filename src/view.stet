// What the screen shows, and what each key does.
import extra/term_ui as ui
import extra/tui { Run, Style }
import ./app { App, Prompt, Question }
import ./book { Book }
import ./captions
import ./diagram
import ./keys
import ./plan
import ./plan_view
import ./scheme { Turn }
import ./screen_words

const message_style = Style { color: :green, bold: true }
const warning_style = Style { color: :yellow }
const error_style = Style { color: :red, bold: true }

// The words are written to fit this, and are centered under the drawing in a wider window.
const text_width = 78

// This has room for the longest page number, and the cursor after it.
const answer_width = 19

// This runs again after every key, so it changes the state only inside a handler.
pub fn show(edit state: App) {
  heading = if state.is_plan_shown {
    plan.totals(state.layout)
  } else {
    captions.sheet_title(state.layout, state.sheet())
  }

  ui.text(captions.book_title(state.layout), style: Style { reverse: true }, align: :center)
  ui.text(heading, style: Style { bold: true }, align: :center)
  ui.with_size((columns, all_rows) => {
    margin = max(1, (columns - text_width) / 2)
    width = columns - 2 * margin
    ui.with_size((_, rows) => if state.is_plan_shown {
      plan_rows(state, columns, rows)
    } else {
      sheet_and_steps(state, columns, rows, margin)
    })

    has_help = has_room_for_help(state, columns, all_rows, width)
    ui.column(padding: (margin, 0), () => {
      if state.is_plan_shown { rule_with_turn(state.layout.turn, width) } else { ui.separator() }
      is_entered = footer(edit state, width, has_help)
      keys.handle(edit state, is_entered)
    })
  })
}

// The key help gives way to the plan's marked row.
fn has_room_for_help(state: App, columns: Size, rows: Size, footer_width: Int) -> Bool {
  if not state.is_plan_shown { return true }

  paragraphs: List<List<Run>> = [
    [status(state)],
    key_help(keys.moving_help),
    key_help(keys.layout_help),
  ]
  footer_rows = 1 + paragraphs.sum(runs => tui.wrap(runs, max(1, footer_width)).size)
  plan_view.draw(state.layout, state.sheet().gathering, columns, rows - footer_rows) is not none
}

// A sheet is drawn whole and with its turn, or not at all, since a cropped one could mislead. The
// other steps are the first to go when there's little room, then the hint about t, then the blanks.
fn sheet_and_steps(state: App, columns: Size, rows: Size, margin: Size) {
  sheet = state.sheet()
  notice = Run { text: screen_words.no_room_for_steps, style: warning_style }
  turn_only: List<List<Run>> = [captions.turn_step(sheet.turn), [notice]]
  blanks = captions.blanks(state.layout)
  blanks_and_hint = blanks + screen_words.thin_end_hint(state.layout)
  choices = [
    captions.steps(sheet) + [blanks_and_hint],
    turn_only + [blanks_and_hint],
    turn_only + [blanks],
    turn_only,
  ]

  for steps in choices {
    lines = steps.flat_map(step => tui.wrap(step, max(1, columns - 2 * margin)))
    room = Size.of(rows - lines.size) else continue
    size = diagram.fit(state.layout, columns, room) else continue
    drawing = diagram.draw(state.layout, sheet, size, state.marked_pages())
    return ui.canvas((edit frame) => {
      frame.put_frame((columns - drawing.columns) / 2, (room - drawing.rows) / 2, drawing)
      for row, line in lines { frame.put_row(margin, room + row, line) }
    })
  }

  ui.text(screen_words.no_room_for_sheet, style: warning_style, align: :center)
}

fn plan_rows(state: App, columns: Size, rows: Size) {
  lines = plan_view.draw(state.layout, state.sheet().gathering, columns, rows)
    else return ui.text(screen_words.no_room_for_plan, style: warning_style, align: :center)

  ui.canvas((edit frame) => {
    for row, line in lines { frame.put_row(0, row, line) }
  })
}

// The plan has no sheet to show the turn. Naming it in the rule takes no row from the plan.
fn rule_with_turn(turn: Turn, width: Int) {
  ui.row(() => {
    ui.label(screen_words.turn_label(turn, width), style: diagram.turn_style)
    ui.column(width: :fill, () => ui.separator())
  })
}

// Where it's wide enough this keeps to three rows, so that the drawing doesn't jump when a question
// opens. Otherwise it takes more, since a cropped number could mislead.
fn footer(edit state: App, width: Int, has_help: Bool) -> Bool {
  if edit state.prompt is some(prompt) { return question_rows(edit prompt, width) }

  message = status(state)
  if message.text.is_empty() { ui.label("") } else { ui.styled_text([message]) }
  for _ in 0..status_padding(state, width) { ui.label("") }
  if has_help {
    ui.styled_text(key_help(keys.moving_help))
    ui.styled_text(key_help(keys.layout_help))
  }

  false
}

fn status_padding(state: App, width: Int) -> Int {
  if state.save_outcome is not none or state.is_plan_shown or not state.is_page_marked { return 0 }
  screen_words.answer_padding(state.layout, state.page, max(1, width))
}

fn status(state: App) -> Run {
  match state.save_outcome {
    some(:saved(name)) => Run { text: screen_words.saved(name), style: message_style }
    some(:failed(reason)) => Run { text: screen_words.not_saved(reason), style: error_style }
    none if state.is_plan_shown => Run { text: screen_words.way_back_to(state.sheet()) }
    none if state.is_page_marked => {
      Run { text: screen_words.page_answer(state.layout, state.page), style: message_style }
    }
    none => Run { text: "" }
  }
}

// Returns true when Enter is pressed.
fn question_rows(edit prompt: Prompt, width: Int) -> Bool {
  question = screen_words.question(prompt.question)
  fits_one_row = question.size + 1 + answer_width <= width
  if not fits_one_row { ui.text(question, style: message_style) }

  var is_submitted = false
  ui.row(gap: 1, () => {
    if fits_one_row { ui.label(question, style: message_style) }
    example = screen_words.example_answer(prompt.question)
    is_submitted = ui.text_input("answer", edit prompt.typed, placeholder: example)
  })

  // An empty row is kept for the complaint only where that holds the footer to three rows.
  if fits_one_row or not prompt.complaint.is_empty() {
    ui.text(prompt.complaint, style: error_style)
  }

  ui.styled_text(key_help(keys.question_help))
  is_submitted
}

fn key_help(keys: [(Str, Str)]) -> List<Run> {
  keys.flat_map(((key, action)) => [
    Run { text: key, style: Style { bold: true } },
    Run { text: " {action}   ", style: Style { dim: true } },
  ])
}
