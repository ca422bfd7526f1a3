// What each key does, and the help that lists the keys.
import extra/term_ui as ui
import ./app { App }

pub const moving_help = [
  ("←→", "sheet"),
  ("↑↓", "gathering"),
  ("g", "go to page"),
  ("b", "first blank"),
  ("s", "save"),
  ("q", "quit"),
]

// These keep to one row of a standard terminal, since a second would be taken from the sheet.
pub const layout_help = [
  ("p", "pages"),
  ("f", "fold"),
  ("n + -", "nest"),
  ("v", "tumble"),
  ("t", "thin end"),
  ("e", "even out"),
  ("o", "plan"),
]

pub const question_help = [("Enter", "accept"), ("Esc", "cancel")]

// An answer's field takes the keys that edit it, and Enter, which it reports as `is_entered`.
pub fn handle(edit state: App, is_entered: Bool) {
  if state.prompt is none {
    handle_command(edit state)
  } else {
    handle_question(edit state, is_entered)
  }
}

fn handle_question(edit state: App, is_entered: Bool) {
  // A line feed reads as Ctrl-J. It's how Enter arrives from tmux's number pad, or if typed ahead.
  if ui.is_pressed(:char('j'), mods: :ctrl) or is_entered { state.submit_answer() }
  if ui.is_pressed(:escape) { state.prompt = none }
}

fn handle_command(edit state: App) {
  ui.intercept_keys(_ => {
    state.save_outcome = none
    false
  })

  if ui.is_pressed(:right) or ui.is_pressed(:char(' ')) { state.flip_sheets(1) }
  if ui.is_pressed(:left) { state.flip_sheets(-1) }
  if ui.is_pressed(:down) or ui.is_pressed(:page_down) { state.flip_gatherings(1) }
  if ui.is_pressed(:up) or ui.is_pressed(:page_up) { state.flip_gatherings(-1) }
  if ui.is_pressed(:home) { state.show_sheet(0) }
  if ui.is_pressed(:end) { state.show_sheet(state.layout.sheet_count() - 1) }
  if ui.is_pressed(:char('g')) { state.ask(:page_to_find) }
  if ui.is_pressed(:char('b')) { state.find_first_blank() }
  if ui.is_pressed(:char('o')) { state.is_plan_shown = not state.is_plan_shown }
  if ui.is_pressed(:escape) { state.is_plan_shown = false }

  if ui.is_pressed(:char('p')) { state.ask(:page_count) }
  if ui.is_pressed(:char('n')) { state.ask(:nesting) }
  if ui.is_pressed(:char('f')) { state.next_folding() }
  if ui.is_pressed(:char('+')) or ui.is_pressed(:char('=')) { state.step_sizes(1) }
  if ui.is_pressed(:char('-')) { state.step_sizes(-1) }
  if ui.is_pressed(:char('t')) { state.toggle_makeup(:thin) }
  if ui.is_pressed(:char('e')) { state.toggle_makeup(:even) }
  if ui.is_pressed(:char('v')) { state.toggle_turn() }

  // The view touches no files. It hands over to main, which saves.
  if ui.is_pressed(:char('s')) { ui.hand_over() }
  if ui.is_pressed(:char('q')) { ui.quit() }
}
