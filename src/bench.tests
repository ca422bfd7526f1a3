import ./binder
import ./book { Count, Makeup }
import ./nesting
import ./reading
import ./scheme { Scheme }

fn text_of(layout: Book) -> Text {
  var text = ""
  write(layout, piece => text.add(piece))
  text
}

test "a book that's bound from the text reads in order, upright, with no spare paper" {
  set_time_limit(120s)
  folding = each(Scheme.all)
  sizes: nesting.Sizes = each([1], [2], [3], [5], [3, 1], [1, 3, 2])
  makeup = each(Makeup.all)

  // This tries every way for each listed gathering to end, and goes on to where the last repeats.
  full = sizes.sum() * folding.pages_per_sheet
  for pages in 1..=2 * full + 1 {
    layout = Book { pages, folding, sizes, makeup }
    binder.check_saved_text(layout, text_of(layout))
  }
}

type FewPages = Int where 1 <= it <= 200
type SmallSize = Int where 1 <= it <= 6
type SmallSizes = List<SmallSize> where 1 <= it.size <= nesting.max_sizes

test "a short book with any sizes binds in order" (
  other: Book,
  pages: FewPages,
  sizes: SmallSizes,
) {
  layout = Book { ..other, pages, sizes: sizes.map(size => Count(size)) }
  binder.check_saved_text(layout, text_of(layout))
}

test "any sheet of any book folds into its own pages" (layout: Book, choice: Size) {
  for index in [choice % layout.sheet_count(), layout.sheet_count() - 1] {
    binder.check_sheet(layout, index, reading.read_sheet(sheet_text(layout, index)))
  }
}

test "the text begins with the book and its blanks, and fits 80 columns" {
  layout = Book { pages: 999, folding: each(Scheme.all), sizes: [2] }
  lines = text_of(layout).lines().map(line => copy line)
  expect lines[0] == "999 pages · {layout.folding.name} · 2 sheets to a gathering"
  expect lines[1].starts_with("Blanks {layout.blank_count()} at the end: ")
  expect lines.all(line => line.char_count() <= 80)
}
