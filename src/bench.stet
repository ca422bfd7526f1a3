// The whole layout as plain text, to keep beside the paper.
import ./book { Book }
import ./captions
import ./diagram
import ./plan

const panel_height = 5
const rule = "─".repeat(78)
const legend = """
  Each arrow points to the head of its page. Dashed lines are folds, numbered in
  order. {diagram.corner_mark} is the same corner of the paper on both sides. Once the sheets are
  nested, stack the gatherings in order, the first on top.
  """

// Passes the text to `add` a row or a sheet at a time, so that a long book is never all in memory.
pub fn write<E>(layout: Book, add: fn(Str) fails E) {
  add("{captions.book_title(layout)}\n{captions.plain(captions.blanks(layout))}\n\n{legend}\n")
  columns = plan.Table.new(layout)
  add("\n{plan.totals(layout)}\n{columns.heading()}\n")
  for index in 0..layout.gathering_count() { add("{columns.row(layout.gathering(index))}\n") }
  for index in 0..layout.sheet_count() { add(sheet_text(layout, index)) }
}

fn sheet_text(layout: Book, index: Int) -> Text {
  sheet = layout.sheet(index)
  drawing = diagram.draw(layout, sheet, panel_size(layout)).text().trim_end()
  steps = captions.steps(sheet).map(line => captions.plain(line)).join("\n")
  "\n{rule}\n{captions.sheet_title(layout, sheet)}\n\n{drawing}\n\n{steps}\n"
}

fn panel_size(layout: Book) -> diagram.PanelSize { diagram.page_shaped_panel(layout, panel_height) }
