// The plan of a book's gatherings, with a row for each. The screen and the saved text share it.
import ./book { Book, Gathering }

const headings: List<Text> = ["Gathering", "Size", "Sheets", "Pages", "Middle", "Blanks"]
const column_gap = "  "

pub fn totals(layout: Book) -> Text {
  gatherings = layout.gathering_count().with_noun("gathering")
  blanks: Text = if layout.blank_count() == 0 {
    "no blanks"
  } else {
    layout.blank_count().with_noun("blank")
  }

  "Plan: {gatherings} · {layout.sheet_count().with_noun("sheet")} · {blanks}"
}

// The columns suit every row of the book, so they don't shift as it scrolls.
pub type Table { widths: List<Int> }

pub fn Table.new(layout: Book) -> Table {
  // The last gathering has the longest numbers, apart from its size.
  longest = Gathering {
    ..layout.gathering(layout.gathering_count() - 1),
    size: layout.size_range().1,
  }

  var widths = List<Int>()
  for at, cell in cells(longest) { widths.push(max(headings[at].size, cell.char_count())) }
  Table { widths }
}

pub fn Table.heading(self) -> Text { @line(headings) }
pub fn Table.row(self, gathering: Gathering) -> Text { @line(cells(gathering)) }

fn Table.line(self, texts: [Text]) -> Text {
  List.filled_by(texts.size, at => texts[at].pad_end(@widths[at])).join(column_gap).trim_end()
}

fn cells(gathering: Gathering) -> List<Text> {
  [
    "{gathering.index + 1}",
    "{gathering.size}",
    sheet_numbers(gathering),
    "{gathering.first_page}–{gathering.last_page}",
    "{gathering.middle.0}, {gathering.middle.1}",
    if gathering.blanks == 0 { "" } else { "{gathering.blanks}" },
  ]
}

fn sheet_numbers(gathering: Gathering) -> Text {
  first = gathering.first_sheet + 1
  if gathering.size == 1 { "{first}" } else { "{first}–{gathering.first_sheet + gathering.size}" }
}
