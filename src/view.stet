// What the screen shows, and what each key does.
import extra/term_ui as ui
import extra/tui { Run, Style }
import ./app { App }
import ./captions
import ./diagram
import ./footer { Footer }
import ./keys
import ./plan
import ./plan_view
import ./screen_words

const warning_style = Style { color: :yellow }

// The words are written to fit this, and are centered under the drawing in a wider window.
const text_width = 78

// This runs again after every key, so it changes the state only inside a handler.
pub fn show(edit state: App) {
  heading = if state.is_plan_shown {
    plan.totals(state.layout)
  } else {
    captions.sheet_title(state.layout, state.sheet())
  }

  ui.text(captions.book_title(state.layout), style: Style { reverse: true }, align: :center)
  ui.text(heading, style: Style { bold: true }, align: :center)
  ui.with_size((columns, all_rows) => {
    margin = max(1, (columns - text_width) / 2)
    width = max(1, columns - 2 * margin)
    ui.with_size((_, rows) => if state.is_plan_shown {
      plan_rows(state, columns, rows)
    } else {
      sheet_and_steps(state, columns, rows, margin)
    })

    ui.column(padding: (margin, 0), () => {
      is_entered = choose_footer(state, columns, all_rows, width).show(edit state.prompt)
      keys.handle(edit state, is_entered)
    })
  })
}

// The key help gives way to the plan's marked row.
fn choose_footer(state: App, columns: Size, rows: Size, width: Size) -> Footer {
  whole = Footer.new(state, width, has_help: true)
  if not state.is_plan_shown { return whole }

  lines = plan_view.draw(state.layout, state.sheet().gathering, columns, rows - whole.height())
  if lines is none { Footer.new(state, width, has_help: false) } else { whole }
}

// A sheet is drawn whole and with its turn, or not at all, since a cropped one could mislead. The
// other steps are the first to go when there's little room, then the hint about t, then the blanks.
fn sheet_and_steps(state: App, columns: Size, rows: Size, margin: Size) {
  sheet = state.sheet()
  notice = Run { text: screen_words.no_room_for_steps, style: warning_style }
  turn_only: List<List<Run>> = [captions.turn_step(sheet.turn), [notice]]
  blanks = captions.blanks(state.layout)
  blanks_and_hint = blanks + screen_words.thin_end_hint(state.layout)
  choices = [
    captions.steps(sheet) + [blanks_and_hint],
    turn_only + [blanks_and_hint],
    turn_only + [blanks],
    turn_only,
  ]

  for steps in choices {
    lines = steps.flat_map(step => tui.wrap(step, max(1, columns - 2 * margin)))
    room = Size.of(rows - lines.size) else continue
    size = diagram.fit(state.layout, columns, room) else continue
    drawing = diagram.draw(state.layout, sheet, size, state.marked_pages())
    return ui.canvas((edit frame) => {
      frame.put_frame((columns - drawing.columns) / 2, (room - drawing.rows) / 2, drawing)
      for row, line in lines { frame.put_row(margin, room + row, line) }
    })
  }

  ui.text(screen_words.no_room_for_sheet, style: warning_style, align: :center)
}

fn plan_rows(state: App, columns: Size, rows: Size) {
  lines = plan_view.draw(state.layout, state.sheet().gathering, columns, rows)
    else return ui.text(screen_words.no_room_for_plan, style: warning_style, align: :center)

  ui.canvas((edit frame) => {
    for row, line in lines { frame.put_row(0, row, line) }
  })
}
