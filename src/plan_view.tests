// The plan on the screen is true, and fits the window.
import ./binder
import ./book { Makeup }
import ./driver { end, flip_through, frame_after, octavos, plan_after, screen_after }
import ./folding { Folding }
import ./reading { PlanRow, ShownPlan }
import ./wanted

// The rows have to be true and have no gaps, and the rest of the book has to be accounted for.
pub fn check_plan(layout: Book, sheet_in_view: Int, shown: ShownPlan) {
  whole = layout.folding.pages_per_sheet
  for at, row in shown.rows {
    gathering = wanted.gathering_with(layout, row.sheets.0 - 1)
    (before, through) = (gathering.sheets_before, gathering.sheets_before + gathering.size)
    expect row == PlanRow {
      number: gathering.number,
      size: gathering.size,
      sheets: (before + 1, through),
      pages: (before * whole + 1, through * whole),
      middle: ((before + through) * whole / 2, (before + through) * whole / 2 + 1),
      blanks: max(through * whole - layout.pages, 0),
    }

    expect row.number == shown.above + at + 1
  }

  expect shown.marked.sheets.0 <= sheet_in_view + 1 <= shown.marked.sheets.1

  last = wanted.gathering_with(layout, (layout.pages - 1) / whole)
  sheets = last.sheets_before + last.size
  blanks = sheets * whole - layout.pages
  expect shown.above + shown.rows.size + shown.below == last.number
  expect reading.numbers_in(shown.totals)
    == [last.number, sheets, blanks].filter(number => number > 0)
}

test "the plan on the screen is the plan of the sheets on the screen, once they're bound" {
  layout = Book {
    pages: 75,
    folding: each(Folding.all),
    sizes: [1, 3, 2],
    makeup: each(Makeup.all),
  }

  bound = binder.plan_of(flip_through(layout, (80, 24)).map(screen => screen.sheet))
  shown = plan_after("o", layout, each((80, 24), (36, 50)))
  expect shown.rows == bound and shown.totals == binder.totals_of(bound)
}

test "the plan of any book is true, and marks the gathering in view" (layout: Book, choice: Size) {
  index = choice % layout.sheet_count()
  keys = "g{layout.sheet(index).book_page(1)}\ro"
  for size in [(80, 24), (200, 60)] { check_plan(layout, index, plan_after(keys, layout, size)) }
}

// Scrolling

test "the plan says that there are more rows only when there are" {
  fitting = Book { pages: 17 * 4, folding: :folio, sizes: [1] }
  all = plan_after("o", fitting)
  expect (all.rows.size, all.below) == (17, 0)

  most = plan_after("o", Book { ..fitting, pages: 18 * 4 })
  expect (most.rows.size, most.below) == (16, 2)
}

test "End brings the last row of a long plan into view" {
  layout = Book { pages: 400, folding: :folio, sizes: [4] }
  expect plan_after("o", layout).below > 0
  expect plan_after("o{end}", layout).marked
    == PlanRow { number: 25, size: 4, sheets: (97, 100), pages: (385, 400), middle: (392, 393) }
}

test "the plan of the longest book opens at its end" {
  layout = Book { pages: book.max_count, folding: :folio, sizes: [3], makeup: :even }
  shown = plan_after("o{end}", layout, (200, 60))
  expect shown.marked.number == 833_333_333_333_334 and shown.below == 0
  expect shown.marked.pages == (9_999_999_999_999_993, 10_000_000_000_000_000)
  expect shown.sizes().last_items(3) == [3, 2, 2]
}

// Cramped windows

test "in a cramped window, a row of the plan is shown whole or not at all" {
  set_time_limit(120s)
  pages = each(9, 398, book.max_count - 1)
  layout = Book { pages, folding: :folio, sizes: [1, 12, 4] }
  index = each(0, layout.sheet_count() / 2, layout.sheet_count() - 1)
  keys = "g{layout.sheet(index).book_page(1)}\ro{each("", "n")}"

  var sizes = List<(Int, Int)>()
  for columns in 0..=60 { sizes.push((columns, 30)) }
  for rows in 0..=20 { sizes += [(30, rows), (80, rows), (170, rows)] }
  for size in sizes {
    if reading.read_plan(frame_after(keys, layout, size).text()) is some(shown) {
      check_plan(layout, index, shown)
    } else if pages < 1000 {
      expect size.0 < 20 or size.1 < if size.0 >= 80 { 8 } else { 18 }
    } else {
      expect size.0 < 40 or size.1 < 13
    }
  }
}

test "a cramped plan drops the key help to keep its marked row, and failing that asks for room" {
  expect plan_after("o{end}", octavos, (40, 10)).marked.number == 3
  expect frame_after("o", size: (40, 8)).text().contains("Make the window larger")
  expect ["o plan", "q quit"].all(help => screen_after("o").contains(help))
}
