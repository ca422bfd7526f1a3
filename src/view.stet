// Lays out the screen: the titles, then the sheet or the plan, and then the footer.
import extra/term_ui as ui
import extra/tui { Style }
import ./app { App }
import ./captions
import ./footer { Footer }
import ./keys
import ./plan
import ./plan_view
import ./screen_words
import ./sheet_view

// The words are written to fit this, and are centered under the drawing in a wider window.
const text_width = 78

// This runs again after every key, so it changes the state only inside a handler.
pub fn show(edit state: App) {
  heading = if state.is_plan_shown {
    plan.totals(state.layout)
  } else {
    captions.sheet_title(state.layout, state.sheet())
  }

  ui.text(captions.book_title(state.layout), style: Style { reverse: true }, align: :center)
  ui.text(heading, style: Style { bold: true }, align: :center)
  ui.with_size((columns, all_rows) => {
    margin = max(1, (columns - text_width) / 2)
    width = max(1, columns - 2 * margin)
    ui.with_size((_, rows) => if state.is_plan_shown {
      show_plan(state, columns, rows)
    } else {
      show_sheet(state, columns, rows, margin, width)
    })

    ui.column(padding: (margin, 0), () => {
      is_entered = choose_footer(state, columns, all_rows, width).show(edit state.prompt)
      keys.handle(edit state, is_entered)
    })
  })
}

// The key help gives way to the plan's marked row.
fn choose_footer(state: App, columns: Size, rows: Size, width: Size) -> Footer {
  whole = Footer.new(state, width, has_help: true)
  if not state.is_plan_shown { return whole }

  lines = plan_view.draw(state.layout, state.sheet().gathering, columns, rows - whole.height())
  if lines is none { Footer.new(state, width, has_help: false) } else { whole }
}

fn show_sheet(state: App, columns: Size, rows: Size, margin: Size, width: Size) {
  fitted = sheet_view.fit(state.layout, state.sheet(), columns, rows, width)
    else return warn(screen_words.no_room_for_sheet)

  ui.canvas((edit frame) => fitted.draw(edit frame, state.layout, state.marked_pages(), margin))
}

fn show_plan(state: App, columns: Size, rows: Size) {
  lines = plan_view.draw(state.layout, state.sheet().gathering, columns, rows)
    else return warn(screen_words.no_room_for_plan)

  ui.canvas((edit frame) => {
    for row, line in lines { frame.put_row(0, row, line) }
  })
}

fn warn(notice: Str) {
  ui.text(notice, style: sheet_view.warning_style, align: :center)
}
