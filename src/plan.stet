// The plan of a book's gatherings, with a row for each. The screen and the saved text share its
// totals and its table. Only a cramped screen has a row in words.
import ./book { Book, Gathering }
import ./numbers { counted, named_range, range }

const headings: List<Text> = ["Gathering", "Size", "Sheets", "Pages", "Middle", "Blanks"]
const column_gap = "  "

pub fn totals(layout: Book) -> Text {
  gatherings = counted(layout.gathering_count(), "gathering")
  sheets = counted(layout.sheet_count(), "sheet")
  "Plan: {gatherings} · {sheets} · {counted(layout.blank_count(), "blank")}"
}

// The columns suit every row of the book, so they don't shift as it scrolls.
pub type Table { widths: List<Int> }

pub fn Table.new(layout: Book) -> Table {
  // The last gathering has the longest numbers, apart from its size.
  longest = Gathering {
    ..layout.gathering(layout.gathering_count() - 1),
    size: layout.size_range().1,
  }

  var widths = List<Int>()
  for at, cell in cells(longest) { widths.push(max(headings[at].size, cell.char_count())) }
  Table { widths }
}

pub fn Table.width(self) -> Int { @widths.sum() + column_gap.size * (@widths.size - 1) }
pub fn Table.heading(self) -> Text { @line(headings) }
pub fn Table.row(self, gathering: Gathering) -> Text { @line(cells(gathering)) }

fn Table.line(self, texts: [Text]) -> Text {
  List.filled_by(texts.size, at => texts[at].pad_end(@widths[at])).join(column_gap).trim_end()
}

fn cells(gathering: Gathering) -> List<Text> {
  [
    "{gathering.index + 1}",
    "{gathering.size}",
    sheet_numbers(gathering),
    range(gathering.first_page, gathering.last_page),
    "{gathering.middle.0}, {gathering.middle.1}",
    if gathering.blanks == 0 { "" } else { "{gathering.blanks}" },
  ]
}

fn sheet_numbers(gathering: Gathering) -> Text {
  range(gathering.first_sheet + 1, gathering.first_sheet + gathering.size)
}

// Says all that a row of the table does, and needs no headings.
pub fn in_words(gathering: Gathering) -> Text {
  sheets = "{counted(gathering.size, "sheet")} ({sheet_numbers(gathering)})"
  pages = named_range("page", gathering.first_page, gathering.last_page)
  middle = "middle {gathering.middle.0} and {gathering.middle.1}"
  text = "Gathering {gathering.index + 1}: {sheets}, {pages}, {middle}"
  if gathering.blanks == 0 { text } else { "{text}, {counted(gathering.blanks, "blank")}" }
}

// A range can wrap after its dash, so the most that clings to a number is what's around a lone
// sheet's, as in "1 sheet (12), pages…".
const marks_on_a_number = "(),".size

// No part of `in_words` that has to stay on one line is wider. No number is above the last page's.
pub fn longest_word(layout: Book) -> Int {
  max("Gathering".size, "{layout.last_page()}".size + marks_on_a_number)
}
