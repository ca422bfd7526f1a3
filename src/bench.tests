import ./binder
import ./reading
import ./scheme { Scheme }

fn text_of(layout: Book) -> Text {
  var text = ""
  write(layout, piece => text.add(piece))
  text
}

test "a book that's bound from the text reads in order, upright, with no spare paper" {
  set_time_limit(120s)
  folding = each(Scheme.all)
  sheets_per_gathering = each(1, 2, 3, 5)
  has_thin_end = each(false, true)

  // This tries every way for the first gathering to end, and goes on into a third.
  full = sheets_per_gathering * folding.pages_per_sheet
  for pages in 1..=2 * full + 1 {
    layout = Book { pages, folding, sheets_per_gathering, has_thin_end }
    binder.check_saved_text(layout, text_of(layout))
  }
}

test "any sheet of any book folds into its own pages" (layout: Book, choice: Size) {
  for index in [choice % layout.sheet_count(), layout.sheet_count() - 1] {
    binder.check_sheet(layout, index, reading.read_sheet(sheet_text(layout, index)))
  }
}

test "the text begins with the book and its blanks, and fits 80 columns" {
  layout = Book { pages: 999, folding: each(Scheme.all), sheets_per_gathering: 2 }
  lines = text_of(layout).lines().map(line => copy line)
  expect lines[0] == "999 pages · {layout.folding.name} · 2 sheets to a gathering"
  expect lines[1].starts_with("Blanks {layout.blank_count()} at the end: ")
  expect lines.all(line => line.char_count() <= 80)
}
