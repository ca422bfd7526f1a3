import crc
import ./binder
import ./book { Count, Makeup }
import ./folding { Folding, Turn }
import ./nesting
import ./reading

pub fn text_of(layout: Book) -> Text {
  var text = ""
  write(layout, piece => text.add(piece))
  text
}

test "a book that's bound from the text reads in order, upright, with no spare paper" {
  set_time_limit(120s)
  folding = each(Folding.all)
  sizes: nesting.Sizes = each([1], [2], [3], [5], [3, 1], [1, 3, 2])
  makeup = each(Makeup.all)
  turn = each(Turn.all)

  // This tries every way for each listed gathering to end, and goes on to where the last repeats.
  full = sizes.sum() * folding.pages_per_sheet
  for pages in 1..=2 * full + 1 {
    layout = Book { pages, folding, sizes, makeup, turn }
    binder.check_saved_text(layout, text_of(layout))
  }
}

type FewPages = Int where 1 <= it <= 200
type SmallSize = Int where 1 <= it <= 6
type SmallSizes = List<SmallSize> where 1 <= it.size <= nesting.max_sizes

test "a short book with any sizes binds in order" (
  other: Book,
  pages: FewPages,
  sizes: SmallSizes,
) {
  layout = Book { ..other, pages, sizes: sizes.map(size => Count(size)) }
  binder.check_saved_text(layout, text_of(layout))
}

test "any sheet of any book folds into its own pages" (layout: Book, choice: Size) {
  for index in [choice % layout.sheet_count(), layout.sheet_count() - 1] {
    binder.check_sheet(layout, index, reading.read_sheet(sheet_text(layout, index)))
  }
}

test "the text begins with the book and its blanks, and fits 80 columns" {
  layout = Book { pages: 999, folding: each(Folding.all), sizes: [2], turn: each(Turn.all) }
  lines = text_of(layout).lines().map(line => copy line)
  expect lines[0] == "999 pages · {layout.folding.name} · 2 sheets to a gathering"
  expect lines[1].starts_with("Blanks {layout.blank_count()} at the end: ")
  expect lines.all(line => line.char_count() <= 80)
}

test "the whole plan comes before the first sheet" {
  text = text_of(Book { pages: 70, folding: :folio, sizes: [4], makeup: :even })
  expect text.lines()[7..16] == [
    "Plan: 5 gatherings · 18 sheets · 2 blanks",
    "Gathering  Size  Sheets  Pages  Middle  Blanks",
    "1          4     1–4     1–16   8, 9",
    "2          4     5–8     17–32  24, 25",
    "3          4     9–12    33–48  40, 41",
    "4          3     13–15   49–60  54, 55",
    "5          3     16–18   61–72  66, 67  2",
    "",
    rule,
  ]

  expect reading.read_saved(text_of(Book { pages: 400, folding: :folio, sizes: [4] })).plan.size
    == 25
}

test "the plan's columns line up when an early gathering is far thicker than the last" {
  layout = Book { pages: 500_000, folding: :folio, sizes: [124_990, 9, 1] }
  columns = plan.Table.new(layout)
  rows = [0, 1, 2].map(index => columns.row(layout.gathering(index)))
  read = reading.read_table(columns.heading(), rows.map(row => row[..]))
  expect read.map(row => row.sheets) == [(1, 124_990), (124_991, 124_999), (125_000, 125_000)]
}

fn checksum(folding: Folding, turn: Turn) -> u32 {
  layouts = Makeup.all.map(makeup => Book { pages: 70, folding, sizes: [1, 3, 2], makeup, turn })
  crc.crc32(0, layouts.map(layout => text_of(layout)).join(""))
}

// The screen shares its words with the saved text, which a change to the screen has to leave alone.
test checksum {
  :folio, :sideways  => 1769324930
  :quarto, :sideways => 1652782913
  :octavo, :sideways => 4258728070
  :folio, :tumble    => 3644272400
  :quarto, :tumble   => 1253745789
  :octavo, :tumble   => 4121499164
}
