// Draws the front and the back of a sheet side by side, with the turn between them.
import extra/tui { Frame, Style }
import ./book { Book, Sheet }
import ./folding { Folding, Head, Panel, Side, Turn }

// Marks the same corner of the paper on both sides, so that a wrong turn is easy to see.
pub const corner_mark = "●"
pub const turn_style = Style { color: :magenta, bold: true }
pub const fold_style = Style { color: :cyan, bold: true }
pub const blank_style = Style { color: :yellow }

const crease_style = Style { color: :cyan }
const blank_word = "blank"
const gutter_width = 11

table turn_sign(turn: Turn) -> [Str] {
  :sideways => ["turn over", "════════▶", "sideways"]
  :tumble   => ["turn end", "over end", "▼  ▼  ▼"]
}

// A fold's number is centered on the edge of the sheet, so it overhangs by a column.
const margin = 1

// The cells inside one panel's borders.
pub data PanelSize { width: Int, height: Int }

// This has room for an arrow, the book's longest page number and the word for a blank.
pub fn smallest_panel(layout: Book) -> PanelSize {
  PanelSize { width: max(blank_word.size, "{layout.last_page()}".size + 2), height: 3 }
}

// A cell is about twice as tall as it's wide, so this many make the shape of a page.
pub fn page_shaped_panel(layout: Book, height: Int) -> PanelSize {
  PanelSize { width: max(smallest_panel(layout).width, height * 3 / 4 * 2 + 1), height }
}

// This undoes `page_shaped_panel`, which gives three columns to every two rows. The extra row makes
// up for rounding down, so that a page of this height uses all of the width.
fn page_shaped_height(width: Int) -> Int { width * 2 / 3 + 1 }

// Returns the panel size that best fills this room, or none if even the smallest is too large.
pub fn fit(layout: Book, columns: Size, rows: Size) -> PanelSize? {
  claim never panics
  claim if result is some(panel) {
    total_width(layout.folding, panel) <= columns and total_height(layout.folding, panel) <= rows
  }

  // A sheet is refused only if it has to be, and its panels always have room for their words.
  spec least = smallest_panel(layout)
  claim (result is none)
    == (total_width(layout.folding, least) > columns or total_height(layout.folding, least) > rows)
  claim if result is some(panel) { panel.width >= least.width and panel.height >= least.height }

  // These solve `total_width` and `total_height` for the size of a panel.
  widest = ((columns - gutter_width - 2 * margin) / 2 - 1) / layout.folding.columns - 1
  tallest = (rows - 2) / layout.folding.rows - 1
  smallest = smallest_panel(layout)
  if widest < smallest.width or tallest < smallest.height { return none }

  // In a tall, narrow window a panel stops growing once it has the shape of a page.
  height = min(tallest, page_shaped_height(widest))
  PanelSize { width: min(widest, page_shaped_panel(layout, height).width), height }
}

fn side_width(folding: Folding, size: PanelSize) -> Int { folding.columns * (size.width + 1) + 1 }

pub fn total_width(folding: Folding, size: PanelSize) -> Int {
  2 * (margin + side_width(folding, size)) + gutter_width
}

// The first row has the sides' titles.
pub fn total_height(folding: Folding, size: PanelSize) -> Int {
  1 + folding.rows * (size.height + 1) + 1
}

pub fn fold_label(number: Int) -> Text { "({number})" }

pub fn arrow(head: Head) -> Str {
  if head is :up { "↑" } else { "↓" }
}

// Any of the `highlighted` pages that are on this sheet stand out.
pub fn draw(layout: Book, sheet: Sheet, size: PanelSize, highlighted: [Int] = []) -> Frame {
  folding = layout.folding
  var frame = Frame.new((total_width(folding, size), total_height(folding, size)))
  gutter_left = margin + side_width(folding, size)

  for side in Side.all {
    left = if side is :front { margin } else { gutter_left + gutter_width }
    grid = Grid { folding, turn: sheet.turn, side, size, left, top: 1 }
    grid.draw_lines(edit frame)
    grid.draw_labels(edit frame)
    for row in 0..folding.rows {
      for column in 0..folding.columns {
        panel = Panel { side, column, row }
        page = sheet.page_at(panel)
        style = Style {
          ..if layout.is_blank(page) { blank_style } else { Style { bold: true } },
          reverse: highlighted.has(page),
        }

        grid.draw_panel(edit frame, panel, page, layout.is_blank(page), style)
      }
    }
  }

  for row, line in turn_sign(sheet.turn) {
    frame.put(gutter_left, frame.rows / 2 - 1 + row, centered(line, gutter_width), turn_style)
  }

  frame
}

// One side of the sheet, and where its top left corner is in the frame.
type Grid { folding: Folding, turn: Turn, side: Side, size: PanelSize, left: Int, top: Int }

// These give the line before a column or a row. One past the last is the far edge of the sheet.
fn Grid.x(self, column: Int) -> Int { @left + column * (@size.width + 1) }
fn Grid.y(self, row: Int) -> Int { @top + row * (@size.height + 1) }

// The paper's edges are solid, and its folds are dashed.
fn Grid.draw_lines(self, edit frame: Frame) {
  right = @x(@folding.columns)
  bottom = @y(@folding.rows)
  inner_width = right - @left - 1
  frame.put(@left, @top, "┌{"─".repeat(inner_width)}┐", Style {})
  frame.put(@left, bottom, "└{"─".repeat(inner_width)}┘", Style {})
  for y in @top + 1..bottom {
    for x in [@left, right] { frame.put(x, y, "│", Style {}) }
    for column in 1..@folding.columns { frame.put(@x(column), y, "╎", crease_style) }
  }

  for row in 1..@folding.rows {
    frame.put(@left + 1, @y(row), "╌".repeat(inner_width), crease_style)
    for column in 1..@folding.columns { frame.put(@x(column), @y(row), "┼", crease_style) }
  }
}

fn Grid.draw_labels(self, edit frame: Frame) {
  title = centered(@side.name.upper_ascii(), side_width(@folding, @size))
  frame.put(@left, @top - 1, title, Style { bold: true })

  (corner_x, corner_y) = match (@side, @turn) {
    (:front, _) => (@left, @top)
    (:back, :sideways) => (@x(@folding.columns), @top)
    (:back, :tumble) => (@left, @y(@folding.rows))
  }

  frame.put(corner_x, corner_y, corner_mark, turn_style)

  // These numbers overhang, so they go on the edge that's away from the turn's sign.
  outer_edge = if @side is :front { @left } else { @x(@folding.columns) }
  for row in 1..@folding.rows {
    frame.put(outer_edge - 1, @y(row), fold_label(@folding.fold_above(row)), fold_style)
  }

  for column in 1..@folding.columns {
    frame.put(@x(column) - 1, @top, fold_label(@folding.fold_left_of(column)), fold_style)
  }
}

// A panel is drawn from its head to its foot, so all of it but the lettering turns with the page.
fn Grid.draw_panel(self, edit frame: Frame, panel: Panel, page: Int, is_blank: Bool, style: Style) {
  head = @folding.head_at(@turn, panel)
  middle = @size.height / 2
  for from_head in 0..@size.height {
    content: Text = match from_head - middle {
      -1 => arrow(head)
      0 => "{page}"
      1 if is_blank => blank_word
      else => ""
    }

    from_top = if head is :up { from_head } else { @size.height - 1 - from_head }
    line = centered(content, @size.width)
    frame.put(@x(panel.column) + 1, @y(panel.row) + 1 + from_top, line, style)
  }
}

fn centered(text: Str, width: Int) -> Text {
  require text.char_count() <= width

  text.pad_start((width + text.char_count()) / 2).pad_end(width)
}
