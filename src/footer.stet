// The foot of the screen: a rule, and then either a question, or a message and the key help.
import extra/term_ui as ui
import extra/tui { Run, Style }
import ./app { App, Prompt }
import ./diagram
import ./keys
import ./screen_words

const message_style = Style { color: :green, bold: true }
const error_style = Style { color: :red, bold: true }

// This has room for the longest page number, and the cursor after it.
const answer_width = 19

type Row =
  | rule
  | labeled_rule(Text)
  | empty
  | words(List<Run>)
  | banner(Run)           // Its style fills its rows, and not just its words.
  | answer(label: Text?)  // The field that the binder types in.

// The same rows are measured and drawn, so a new one is added in just one place.
pub type Footer { rows: List<Row>, width: Size }

// Where it's wide enough this keeps to three rows under the rule, so that the drawing doesn't jump
// when a question opens. Otherwise it takes more, since a cropped number could mislead. A question
// keeps its own help, whatever `has_help` says.
pub fn Footer.new(state: App, width: Size, has_help: Bool) -> Footer {
  var rows: List<Row> = [rule(state, width)]
  if state.prompt is some(prompt) {
    rows.append(question_rows(prompt, width))
  } else {
    rows.append(status_rows(state, width))
    if has_help {
      rows.append([key_help(keys.moving_help), key_help(keys.layout_help)])
    }
  }

  Footer { rows, width }
}

pub fn Footer.height(self) -> Int {
  @rows.sum(row => match row {
    :words(runs) => tui.wrap(runs, @width).size
    :banner(run) => max(1, tui.wrap([run], @width).size)  // An empty one still takes a row.
    :rule | :labeled_rule(_) | :empty | :answer(_) => 1
  })
}

// Returns true when Enter is pressed in the answer's field.
pub fn Footer.show(take self, edit prompt: Prompt?) -> Bool {
  var is_entered = false
  for row in take @rows {
    match take row {
      :rule => ui.separator()
      :labeled_rule(label) => ui.row(() => {
        ui.label(label, style: diagram.turn_style)
        ui.column(width: :fill, () => ui.separator())
      })
      :empty => ui.label("")
      :words(runs) => ui.styled_text(runs)
      :banner(run) => ui.text(run.text, style: run.style)
      :answer(label) => if edit prompt is some(open) { is_entered = answer_field(label, edit open) }
    }
  }

  is_entered
}

fn answer_field(label: Text?, edit prompt: Prompt) -> Bool {
  var is_entered = false
  ui.row(gap: 1, () => {
    if label is some(question) { ui.label(question, style: message_style) }
    example = screen_words.example_answer(prompt.question)
    is_entered = ui.text_input("answer", edit prompt.typed, placeholder: example)
  })

  is_entered
}

// The plan has no sheet to show the turn. Naming it in the rule takes no row from the plan.
fn rule(state: App, width: Size) -> Row {
  if not state.is_plan_shown { return :rule }
  :labeled_rule(screen_words.turn_label(state.layout.turn, width))
}

fn question_rows(prompt: Prompt, width: Size) -> List<Row> {
  question = screen_words.question(prompt.question)
  fits_one_row = question.size + 1 + answer_width <= width
  var rows: List<Row> = if fits_one_row {
    [:answer(question)]
  } else {
    [:banner(Run { text: question, style: message_style }), :answer(none)]
  }

  // An empty row is kept for the complaint only where that holds the footer to three rows.
  if fits_one_row or not prompt.complaint.is_empty() {
    rows.push(:banner(Run { text: prompt.complaint, style: error_style }))
  }

  rows.push(key_help(keys.question_help))
  rows
}

fn status_rows(state: App, width: Size) -> List<Row> {
  match state.save_outcome {
    some(:saved(name)) => [message(screen_words.saved(name), message_style)]
    some(:failed(reason)) => [message(screen_words.not_saved(reason), error_style)]
    none if state.is_plan_shown => [message(screen_words.way_back_to(state.sheet()), Style {})]
    none if state.is_page_marked => {
      answer = screen_words.page_answer(state.layout, state.page)
      padding = screen_words.answer_padding(state.layout, state.page, width)
      [message(answer, message_style)] + List.filled(padding, Row.empty)
    }
    none => [:empty]
  }
}

fn message(take text: Text, style: Style) -> Row { :words([Run { text, style }]) }

fn key_help(help: [(Str, Str)]) -> Row {
  :words(help.flat_map(((key, action)) => [
    Run { text: key, style: Style { bold: true } },
    Run { text: " {action}   ", style: Style { dim: true } },
  ]))
}
