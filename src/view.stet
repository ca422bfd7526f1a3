// What the screen shows, and what each key does.
import extra/term_ui as ui
import extra/tui { Run, Style }
import ./app { App, Prompt, Question }
import ./book { Book }
import ./captions
import ./diagram
import ./keys
import ./plan
import ./plan_view
import ./scheme { Turn }

const message_style = Style { color: :green, bold: true }
const warning_style = Style { color: :yellow }
const error_style = Style { color: :red, bold: true }

// The words are written to fit this, and are centered under the drawing in a wider window.
const text_width = 78

// This has room for the longest page number, and the cursor after it.
const answer_width = 19

// This runs again after every key, so it changes the state only inside a handler.
pub fn show(edit state: App) {
  heading = if state.is_plan_shown {
    plan.totals(state.layout)
  } else {
    captions.sheet_title(state.layout, state.sheet())
  }

  ui.text(captions.book_title(state.layout), style: Style { reverse: true }, align: :center)
  ui.text(heading, style: Style { bold: true }, align: :center)
  ui.with_size((columns, all_rows) => {
    margin = max(1, (columns - text_width) / 2)
    width = columns - 2 * margin
    ui.with_size((_, rows) => if state.is_plan_shown {
      plan_rows(state, columns, rows)
    } else {
      sheet_and_steps(state, columns, rows, margin)
    })

    has_help = has_room_for_help(state, columns, all_rows, width)
    ui.column(padding: (margin, 0), () => {
      if state.is_plan_shown { rule_with_turn(state.layout.turn, width) } else { ui.separator() }
      is_entered = footer(edit state, width, has_help)
      keys.handle(edit state, is_entered)
    })
  })
}

// The key help gives way to the plan's marked row.
fn has_room_for_help(state: App, columns: Size, rows: Size, footer_width: Int) -> Bool {
  if not state.is_plan_shown { return true }

  paragraphs: List<List<Run>> = [
    [status(state)],
    key_help(keys.moving_help),
    key_help(keys.layout_help),
  ]
  footer_rows = 1 + paragraphs.sum(runs => tui.wrap(runs, max(1, footer_width)).size)
  plan_view.draw(state.layout, state.sheet().gathering, columns, rows - footer_rows) is not none
}

// A sheet is drawn whole and with its turn, or not at all, since a cropped one could mislead. The
// other steps are the first to go when there's little room, then the hint about t, then the blanks.
fn sheet_and_steps(state: App, columns: Size, rows: Size, margin: Size) {
  sheet = state.sheet()
  notice = Run { text: "Make the window larger to see the other steps.", style: warning_style }
  turn_only: List<List<Run>> = [captions.turn_step(sheet.turn), [notice]]
  blanks = captions.blanks(state.layout)
  blanks_and_hint = blanks + thin_end_hint(state.layout)
  choices = [
    captions.steps(sheet) + [blanks_and_hint],
    turn_only + [blanks_and_hint],
    turn_only + [blanks],
    turn_only,
  ]

  for steps in choices {
    lines = steps.flat_map(step => tui.wrap(step, max(1, columns - 2 * margin)))
    room = Size.of(rows - lines.size) else continue
    size = diagram.fit(state.layout, columns, room) else continue
    drawing = diagram.draw(state.layout, sheet, size, state.marked_pages())
    return ui.canvas((edit frame) => {
      frame.put_frame((columns - drawing.columns) / 2, (room - drawing.rows) / 2, drawing)
      for row, line in lines { frame.put_row(margin, room + row, line) }
    })
  }

  ui.text("Make the window larger to see this sheet.", style: warning_style, align: :center)
}

fn plan_rows(state: App, columns: Size, rows: Size) {
  lines = plan_view.draw(state.layout, state.sheet().gathering, columns, rows) else return ui.text(
    "Make the window larger to see the plan.",
    style: warning_style,
    align: :center,
  )

  ui.canvas((edit frame) => {
    for row, line in lines { frame.put_row(0, row, line) }
  })
}

// The plan has no sheet to show the turn. Naming it in the rule takes no row from the plan.
fn rule_with_turn(turn: Turn, width: Int) {
  name = captions.turn_name(turn)
  phrase = "Sheets turn {name} "
  ui.row(() => {
    ui.label(if phrase.size <= width { phrase } else { name }, style: diagram.turn_style)
    ui.column(width: :fill, () => ui.separator())
  })
}

// Where it's wide enough this keeps to three rows, so that the drawing doesn't jump when a question
// opens. Otherwise it takes more, since a cropped number could mislead.
fn footer(edit state: App, width: Int, has_help: Bool) -> Bool {
  if edit state.prompt is some(prompt) { return question_rows(edit prompt, width) }

  message = status(state)
  if message.text.is_empty() { ui.label("") } else { ui.styled_text([message]) }
  for _ in 0..status_padding(state, width) { ui.label("") }
  if has_help {
    ui.styled_text(key_help(keys.moving_help))
    ui.styled_text(key_help(keys.layout_help))
  }

  false
}

// Empty rows make the status as tall as it is with the other turn, so that v never moves the sheet.
fn status_padding(state: App, width: Int) -> Int {
  var turned = copy state
  turned.toggle_turn()
  max(0, status_height(turned, width) - status_height(state, width))
}

fn status_height(state: App, width: Int) -> Int { tui.wrap([status(state)], max(1, width)).size }

fn status(state: App) -> Run {
  match state.save_outcome {
    some(:saved(name)) => Run { text: "Saved in this folder as {name}", style: message_style }
    some(:failed(reason)) => Run { text: "Not saved: {reason}", style: error_style }
    none if state.is_plan_shown => Run {
      text: "o or Esc goes back to sheet {state.sheet().index + 1}.",
    }
    none if state.is_page_marked => {
      Run { text: captions.page_answer(state.layout, state.page), style: message_style }
    }
    none => Run { text: "" }
  }
}

table wording(question: Question) -> Str {
  :page_count   => "How many pages?"
  :nesting      => "How many sheets nest in each gathering?"
  :page_to_find => "Go to which page?"
}

// Returns true when Enter is pressed.
fn question_rows(edit prompt: Prompt, width: Int) -> Bool {
  question = wording(prompt.question)
  fits_one_row = question.size + 1 + answer_width <= width
  if not fits_one_row { ui.text(question, style: message_style) }

  var is_submitted = false
  ui.row(gap: 1, () => {
    if fits_one_row { ui.label(question, style: message_style) }
    example = if prompt.question is :nesting { "such as 4 or 2,3,4" } else { "" }
    is_submitted = ui.text_input("answer", edit prompt.typed, placeholder: example)
  })

  // An empty row is kept for the complaint only where that holds the footer to three rows.
  if fits_one_row or not prompt.complaint.is_empty() {
    ui.text(prompt.complaint, style: error_style)
  }

  ui.styled_text(key_help(keys.question_help))
  is_submitted
}

fn thin_end_hint(layout: Book) -> List<Run> {
  fewest = Book { ..layout, makeup: :thin }.blank_count()
  if fewest == layout.blank_count() { return [] }
  [
    Run {
      text: " Press t for {if fewest == 0 { "none" } else { "only {fewest}" }}.",
      style: Style { dim: true },
    },
  ]
}

fn key_help(keys: [(Str, Str)]) -> List<Run> {
  keys.flat_map(((key, action)) => [
    Run { text: key, style: Style { bold: true } },
    Run { text: " {action}   ", style: Style { dim: true } },
  ])
}
