// Returns the pages on one side of a sheet, a row at a time.
fn Book.side(self, sheet: Int, side: folding.Side) -> List<Int> {
  var pages = List<Int>()
  for row in 0..@folding.rows {
    for column in 0..@folding.columns {
      pages.push(@page_at(Place { sheet, panel: Panel { side, column, row } }))
    }
  }

  pages
}

test "four folios nest as in any stapled booklet" {
  book = Book { pages: 16, folding: :folio, sizes: [4] }
  expect [0, 1, 2, 3].flat_map(sheet => book.side(sheet, :front)) == [16, 1, 14, 3, 12, 5, 10, 7]
  expect [0, 1, 2, 3].flat_map(sheet => book.side(sheet, :back)) == [2, 15, 4, 13, 6, 11, 8, 9]
}

test "a quarto in eights, and the gathering after it" {
  book = Book { pages: 32, folding: :quarto, sizes: [2] }
  expect book.side(0, :front) == [13, 4, 16, 1] and book.side(0, :back) == [3, 14, 2, 15]
  expect book.side(1, :front) == [9, 8, 12, 5] and book.side(1, :back) == [7, 10, 6, 11]
  expect book.side(2, :front) == [29, 20, 32, 17]
}

test "blanks fill the last gathering, and a thin one needs fewer" {
  full = Book { pages: 35, folding: :quarto, sizes: [4] }
  expect (full.gathering_count(), full.sheet_count(), full.blank_count()) == (2, 8, 29)
  expect full.sheets_with_blanks() == (4, 7)

  thin = Book { ..full, makeup: :thin }
  expect (thin.gathering_count(), thin.sheet_count(), thin.blank_count()) == (2, 5, 5)
  expect thin.sheets_with_blanks() == (4, 4) and thin.side(4, :front) == [37, 36, 40, 33]
}

fn Book.real_sizes(self) -> List<Int> {
  List.filled_by(@gathering_count(), gathering => @gathering_size(gathering))
}

test "gatherings take the sizes in order, and the last size repeats" {
  book = Book { pages: 100, folding: :quarto, sizes: [2, 3, 4] }
  expect book.real_sizes() == [2, 3, 4, 4]
  expect [0, 2, 5, 9].map(index => book.sheet(index).gathering_pages())
    == [(1, 16), (17, 40), (41, 72), (73, 104)]
  expect book.blank_count() == 4 and book.sheets_with_blanks() == (9, 9)
}

test "sizes that the book doesn't reach make no gathering" {
  short = Book { pages: 20, folding: :folio, sizes: [3, 4, 5, 6] }
  expect short.real_sizes() == [3, 4] and short.blank_count() == 8

  long = Book { ..short, pages: 60 }
  expect long.real_sizes() == [3, 4, 5, 6] and long.blank_count() == 12

  thin = Book { ..long, makeup: :thin }
  expect thin.real_sizes() == [3, 4, 5, 3] and thin.blank_count() == 0
}

test "evening out keeps the gatherings, and shares the sheets that are needed, thicker first" {
  book = Book { pages: 68, folding: :folio, sizes: [4], makeup: :even }
  expect book.real_sizes() == [4, 4, 3, 3, 3] and book.blank_count() == 0
  expect book.side(8, :front) == [44, 33] and book.side(8, :back) == [34, 43]

  // A gathering can come out thicker than the size that it was given.
  expect Book { ..book, sizes: [1, 30] }.real_sizes() == [9, 8]
  expect Book { ..book, sizes: [30] }.real_sizes() == [17]
}

test "pages that fill their gatherings get no blanks" {
  book = Book { pages: 96, folding: each(Folding.all), sizes: [each(1, 2, 3)] }
  expect book.blank_count() == 0 and book.sheets_with_blanks() is none
}

test "the ends of the largest and the smallest books can be found" {
  book = Book {
    pages: each(1, max_count),
    folding: each(Folding.all),
    sizes: List.filled(each(1, nesting.max_sizes), each(1, 3, max_count - 1, max_count)),
    makeup: each(Makeup.all),
  }

  for page in [1, Int(book.pages), book.last_page()] {
    expect book.page_at(book.locate(page)) == page
  }

  expect (book.sheets_with_blanks() is none) == (book.last_page() == book.pages)
}
