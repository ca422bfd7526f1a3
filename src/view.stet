// What the screen shows, and what each key does.
import extra/term_ui as ui
import extra/tui { Run, Style }
import ./app { App, Prompt, Question }
import ./book { Book }
import ./captions
import ./diagram

const message_style = Style { color: :green, bold: true }
const warning_style = Style { color: :yellow }
const error_style = Style { color: :red, bold: true }

const moving_keys = [
  ("←→", "sheet"),
  ("↑↓", "gathering"),
  ("g", "go to page"),
  ("b", "first blank"),
  ("s", "save"),
  ("q", "quit"),
]

const layout_keys = [
  ("p", "page count"),
  ("f", "folding"),
  ("n + -", "nesting"),
  ("t", "thin end"),
  ("e", "even out"),
]

// The words are written to fit this, and are centered under the drawing in a wider window.
const text_width = 78

// This has room for the longest page number, and the cursor after it.
const answer_width = 19

// This runs again after every key, so it changes the state only inside a handler.
pub fn show(edit state: App) {
  sheet_title = captions.sheet_title(state.layout, state.sheet())
  ui.text(captions.book_title(state.layout), style: Style { reverse: true }, align: :center)
  ui.text(sheet_title, style: Style { bold: true }, align: :center)
  ui.with_size((columns, _) => {
    margin = max(1, (columns - text_width) / 2)
    ui.with_size((_, rows) => sheet_and_steps(state, columns, rows, margin))
    ui.column(padding: (margin, 0), () => {
      ui.separator()
      footer(edit state, columns - 2 * margin)
    })
  })
}

// A sheet is drawn whole and with its turn, or not at all, since a cropped one could mislead. The
// other steps are the first to go when there's little room.
fn sheet_and_steps(state: App, columns: Size, rows: Size, margin: Size) {
  sheet = state.sheet()
  all_steps = captions.steps(sheet) + [captions.blanks(state.layout) + thin_end_hint(state.layout)]
  hint = Run { text: "Make the window larger to see the other steps.", style: warning_style }
  for steps in [all_steps, [captions.turn_step(), [hint]]] {
    lines = steps.flat_map(step => tui.wrap(step, max(1, columns - 2 * margin)))
    room = Size.of(rows - lines.size) else continue
    size = diagram.fit(state.layout, columns, room) else continue
    drawing = diagram.draw(state.layout, sheet, size, state.marked_pages())
    return ui.canvas((edit frame) => {
      frame.put_frame((columns - drawing.columns) / 2, (room - drawing.rows) / 2, drawing)
      for row, line in lines { frame.put_row(margin, room + row, line) }
    })
  }

  ui.text("Make the window larger to see this sheet.", style: warning_style, align: :center)
}

// Where it's wide enough this keeps to three rows, so that the drawing doesn't jump when a question
// opens. Otherwise it takes more, since a cropped number could mislead.
fn footer(edit state: App, width: Int) {
  if edit state.prompt is some(prompt) {
    is_submitted = question_rows(edit prompt, width)
    if is_submitted { state.submit_answer() }
    if ui.is_pressed(:escape) { state.prompt = none }
    return
  }

  status_line(state)
  key_help(moving_keys)
  key_help(layout_keys)
  handle_keys(edit state)
}

fn status_line(state: App) {
  match state.save_outcome {
    some(:saved(name)) => ui.text("Saved in this folder as {name}", style: message_style)
    some(:failed(reason)) => ui.text("Not saved: {reason}", style: error_style)
    none if state.is_page_marked => {
      ui.text(captions.page_answer(state.layout, state.page), style: message_style)
    }
    none => ui.label("")
  }
}

table wording(question: Question) -> Str {
  :page_count   => "How many pages?"
  :nesting      => "How many sheets nest in each gathering?"
  :page_to_find => "Go to which page?"
}

// Returns true when Enter is pressed.
fn question_rows(edit prompt: Prompt, width: Int) -> Bool {
  question = wording(prompt.question)
  fits_one_row = question.size + 1 + answer_width <= width
  if not fits_one_row { ui.text(question, style: message_style) }

  var is_submitted = false
  ui.row(gap: 1, () => {
    if fits_one_row { ui.label(question, style: message_style) }
    example = if prompt.question is :nesting { "such as 4 or 2,3,4" } else { "" }
    is_submitted = ui.text_input("answer", edit prompt.typed, placeholder: example)
  })

  // An empty row is kept for the complaint only where that holds the footer to three rows.
  if fits_one_row or not prompt.complaint.is_empty() {
    ui.text(prompt.complaint, style: error_style)
  }

  key_help([("Enter", "accept"), ("Esc", "cancel")])
  is_submitted
}

fn thin_end_hint(layout: Book) -> List<Run> {
  fewest = Book { ..layout, makeup: :thin }.blank_count()
  if fewest == layout.blank_count() { return [] }
  [
    Run {
      text: " Press t for {if fewest == 0 { "none" } else { "only {fewest}" }}.",
      style: Style { dim: true },
    },
  ]
}

fn key_help(keys: [(Str, Str)]) {
  ui.styled_text(keys.flat_map(((key, action)) => [
    Run { text: key, style: Style { bold: true } },
    Run { text: " {action}   ", style: Style { dim: true } },
  ]))
}

fn handle_keys(edit state: App) {
  ui.intercept_keys(_ => {
    state.save_outcome = none
    false
  })

  if ui.is_pressed(:right) or ui.is_pressed(:char(' ')) { state.flip_sheets(1) }
  if ui.is_pressed(:left) { state.flip_sheets(-1) }
  if ui.is_pressed(:down) or ui.is_pressed(:page_down) { state.flip_gatherings(1) }
  if ui.is_pressed(:up) or ui.is_pressed(:page_up) { state.flip_gatherings(-1) }
  if ui.is_pressed(:home) { state.show_sheet(0) }
  if ui.is_pressed(:end) { state.show_sheet(state.layout.sheet_count() - 1) }
  if ui.is_pressed(:char('g')) { state.ask(:page_to_find) }
  if ui.is_pressed(:char('b')) { state.find_first_blank() }

  if ui.is_pressed(:char('p')) { state.ask(:page_count) }
  if ui.is_pressed(:char('n')) { state.ask(:nesting) }
  if ui.is_pressed(:char('f')) { state.next_scheme() }
  if ui.is_pressed(:char('+')) or ui.is_pressed(:char('=')) { state.nest_more(1) }
  if ui.is_pressed(:char('-')) { state.nest_more(-1) }
  if ui.is_pressed(:char('t')) { state.toggle_makeup(:thin) }
  if ui.is_pressed(:char('e')) { state.toggle_makeup(:even) }

  // The view touches no files. It hands over to main, which saves.
  if ui.is_pressed(:char('s')) { ui.hand_over() }
  if ui.is_pressed(:char('q')) { ui.quit() }
}
