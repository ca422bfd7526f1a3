// The screen as a whole: a book can be bound from it, and its parts have room for each other.
import ./bench
import ./binder
import ./book { Book, Makeup }
import ./driver {
  end, flip_through, frame_after, list_of, octavos, screen_after, sixty_eight_folio,
}
import ./folding { Folding, Turn }
import ./nesting
import ./reading

fn check_screens(layout: Book, size: (Int, Int)) {
  saved = reading.read_saved(bench.text_of(layout))
  screens = flip_through(layout, size)
  sheets = screens.map(screen => screen.sheet)
  binder.check_binding(layout, sheets, saved.title, saved.blanks_line)
  expect sheets == saved.sheets
  for screen in screens {
    expect screen.title == saved.title
    expect screen.blanks_line is some(line) and line.cut_text(" Press t").0 == saved.blanks_line
  }
}

test "a book that's bound from the screen reads in order, and the saved text has the same sheets" {
  set_time_limit(120s)
  folding = each(Folding.all)
  sizes: nesting.Sizes = each([1], [2], [3], [1, 3, 2])
  makeup = each(Makeup.all)
  turn = each(Turn.all)

  // The narrow window wraps the steps, and the large ones have taller panels than the text has.
  size = each((80, 24), (64, 36), (120, 40), (240, 75))
  full = sizes.sum() * folding.pages_per_sheet
  for pages in [1, full - 1, full, full + 2, 2 * full + folding.pages_per_sheet / 2 + 1] {
    check_screens(Book { pages, folding, sizes, makeup, turn }, size)
  }
}

test "a standard terminal shows a whole sheet, its steps and the keys" {
  (keys, sign) = each(("", "turn over"), ("v", "over end"))
  screen = screen_after(keys, Book { ..octavos, pages: 9999, folding: each(Folding.all) })
  expect [
    "FRONT",
    "BACK",
    sign,
    "spine",
    "Nest",
    "Blanks",
    "quit",
    "e even",
    "v tumble",
    "o plan",
  ].all(word => screen.contains(word))
  expect not screen.contains("…")
}

test "a standard terminal has room for everything about any page of a long book" {
  layout = Book {
    pages: 9001,
    folding: each(Folding.all),
    sizes: [each(1, 12)],
    turn: each(Turn.all),
  }

  makeup = each("", "t", "e", "n{list_of(50)}\r")
  screen = screen_after("{makeup}{each("b", "g9000\r", "g5\r", end)}", layout)
  expect screen.contains("Nest") and screen.contains("Blanks") and not screen.contains("…")
}

// Each pair is a width, and the least height that showed the mark there when this test was written.
// An octavo needs 63 columns.
test "no window loses the sheet, its steps or the plan's marked row" {
  (layout, keys, mark, windows): (Book, Str, Str, List<(Int, Int)>) = each(
    (octavos, "", "╎", [(63, 21), (72, 21), (78, 19), (80, 18)]),
    (octavos, "", "Nest", [(63, 30), (72, 27), (78, 24), (80, 23)]),
    (octavos, "b", "╎", [(63, 22), (72, 22), (78, 19), (80, 18)]),
    (octavos, "b", "Nest", [(63, 31), (72, 28), (78, 24), (80, 23)]),
    (sixty_eight_folio, "b", "╎", [(39, 25), (50, 19), (63, 19), (72, 18), (78, 15), (80, 14)]),
    (sixty_eight_folio, "b", "Nest", [(39, 31), (50, 26), (63, 26), (72, 22), (78, 18), (80, 17)]),
    (sixty_eight_folio, "g", "╎", [(39, 19), (50, 16), (63, 15), (72, 15), (78, 15), (80, 14)]),
    (sixty_eight_folio, "o", "▶", [(39, 9), (50, 7), (63, 6), (72, 6), (78, 6), (80, 6)]),
    (sixty_eight_folio, "ov", "▶", [(39, 9), (50, 7), (63, 6), (72, 6), (78, 6), (80, 6)]),
    (sixty_eight_folio, "on", "▶", [(39, 12), (50, 9), (63, 8), (72, 8), (78, 8), (80, 8)]),
  )

  for (columns, least_rows) in windows {
    for rows in least_rows..least_rows + 10 {
      expect frame_after(keys, layout, (columns, rows)).text().contains(mark)
    }
  }
}
