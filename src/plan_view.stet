// Fits as much of the plan as it can into a window, around the gathering that's in view.
import extra/tui { Run, Style }
import ./book { Book, Gathering }
import ./captions
import ./plan { Table }
import ./screen_words

const mark = "▶ "
const no_mark = "  "
const wrapped_indent = "    "
const marked_style = Style { bold: true, reverse: true }
const more_style = Style { color: :yellow }

type Lines = List<List<Run>>

// Rows are written out in words, which can wrap, when there's no room for the table.
type Form = in_table(Table) | in_words(width: Int)

// Returns none unless there's room for the marked row, and to say if any others are left out.
pub fn draw(layout: Book, marked: Int, columns: Int, rows: Int) -> Lines? {
  grid = Table.new(layout)
  table_width = no_mark.size + grid.width()

  // The table is centered. The notice about more rows is indented along with it, so that wraps to
  // the table's width and not the window's.
  if table_width <= columns
      and draw_rows(layout, marked, :in_table(grid), table_width, rows - 1) is some(lines) {
    heading = Run { text: "{no_mark}{grid.heading()}", style: Style { bold: true } }
    indent = (columns - table_width) / 2
    return ([[heading]] + lines).map(line => [Run { text: " ".repeat(indent) }] + line)
  }

  // A number that was broken over two lines could be misread.
  width = columns - wrapped_indent.size
  if width < plan.longest_word(layout) { return none }
  draw_rows(layout, marked, :in_words(width), columns, rows)
}

fn draw_rows(layout: Book, marked: Int, form: Form, columns: Int, rows: Int) -> Lines? {
  count = layout.gathering_count()

  // The rows get all of the room if that shows every one. Otherwise some is kept for the notice.
  for kept in [0, more_notice(marked, count - 1 - marked, columns).size] {
    (first, end) = rows_that_fit(count, marked, rows - kept, index => {
      row_lines(layout.gathering(index), form, false).size
    }) else return none

    notice = more_notice(first, count - end, columns)
    if notice.size > kept { continue }

    var lines = List<List<Run>>()
    for index in first..end {
      lines += row_lines(layout.gathering(index), form, index == marked)
    }

    return lines + notice
  }

  none
}

// Returns the first row and the end of a run that has the marked one as near its middle as it can.
// It looks at no more rows than fit, however many there are.
fn rows_that_fit(count: Int, marked: Int, room: Int, height: fn(Int) -> Int) -> (Int, Int)? {
  require 0 <= marked < count
  claim if result is some((first, end)) { 0 <= first <= marked < end <= count }

  var first = marked, end = marked + 1, left = room - height(marked)
  if left < 0 { return none }

  loop {
    fits_above = first > 0 and height(first - 1) <= left
    fits_below = end < count and height(end) <= left
    if fits_above and (not fits_below or marked - first < end - 1 - marked) {
      first -= 1
      left -= height(first)
    } else if fits_below {
      left -= height(end)
      end += 1
    } else {
      return (first, end)
    }
  }
}

fn row_lines(gathering: Gathering, form: Form, is_marked: Bool) -> Lines {
  texts: List<Text> = match form {
    :in_table(grid) => [grid.row(gathering)]
    :in_words(width) => {
      tui.wrap([Run { text: plan.in_words(gathering) }], width).map(line => captions.plain(line))
    }
  }

  (start, style) = if is_marked { (mark, marked_style) } else { (no_mark, Style {}) }
  List.filled_by(texts.size, at => [
    Run { text: if at == 0 { start } else { wrapped_indent } },
    Run { text: texts[at], style },
  ])
}

fn more_notice(above: Int, below: Int, columns: Int) -> Lines {
  text = screen_words.more_rows(above, below) else return []
  tui.wrap([Run { text, style: more_style }], columns)
}
