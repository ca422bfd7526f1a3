// Worked examples of what the keys do. key_model.tests tries them in any order.
import ./book { Book }
import ./driver {
  down, end, frame_after, home, left, octavos, plan_after, read_after, right, screen_after,
  sixty_eight_folio, state_after, up,
}
import ./folding { Folding }
import ./reading { PlanRow }

// Moving around

test "the arrows flip through sheets and gatherings, and stop at the ends" {
  expect screen_after("{right} {right}{left}").contains("Sheet 3 of 6")
  expect screen_after("{right}{down}").contains("Sheet 3 of 6")
  expect screen_after("{end}{up}").contains("Sheet 3 of 6")
  expect screen_after("{end}{right}{down}").contains("Sheet 6 of 6")
  expect screen_after("{end}{home}{left}{up}").contains("Sheet 1 of 6")
}

test "the largest book can be flipped through" {
  keys = "p{book.max_count}\rn{book.max_count - each(0, 1)}\r++{end}{down}g{book.max_count}\r"
  screen = frame_after(keys, Book { ..octavos, folding: each(Folding.all) }, (200, 40)).text()
  expect screen.contains("Page {book.max_count} is on") and screen.contains("turn over")
}

test "no keys can hide the sheet" (choices: List<u8>) {
  keys = [
    up,
    down,
    left,
    right,
    home,
    end,
    "g",
    "b",
    "p",
    "n",
    "f",
    "t",
    "e",
    "+",
    "-",
    "\r",
    "7\r",
    "93\r",
    "2,5\r",
  ]
  typed = choices.first_items(60).map(choice => keys[choice % keys.size]).join("")
  expect frame_after(typed, size: (200, 40)).text().contains("turn over")
}

test "the plan stays open until a jump is made, and Esc closes a question first" {
  expect state_after("o{each("g\x1b", "g\r", "g999\r\x1b", "n5\x1b", "p64\rb")}").is_plan_shown
  expect screen_after("o{each("o", "\x1b", "p\x1b\x1b")}") == screen_after("")
  jump = each("g42\r", "b")
  expect screen_after("o{jump}") == screen_after(jump)
  expect screen_after("o{right}").contains("o or Esc goes back to sheet 2.")
}

// Changing the layout

test "f goes round the foldings, and stays at the same part of the book" {
  expect screen_after("{down}f").contains("Sheet 9 of 18 · gathering 5 of 9 (pages 33–40)")
  expect screen_after("ff").contains("· quarto ·")
  expect screen_after("{down}fff") == screen_after(down)
}

test "+ and - change the nesting, which is never less than one sheet" {
  expect screen_after("++-").contains("3 sheets to a gathering")
  expect screen_after("---").contains("1 sheet to a gathering")
}

test "+ and - step every size, or none if one would go out of range" {
  expect state_after("n3,1,90\r+").layout.sizes == [4, 2, 91]
  expect state_after("n3,2,90\r-").layout.sizes == [2, 1, 89]
  expect state_after("n3,1\r-").layout.sizes == [3, 1]
  expect state_after("n90,1\r-").layout.sizes == [90, 1]
  expect state_after("n3,{book.max_count}\r+").layout.sizes == [3, book.max_count]
}

test "68 pages in folio even out with no blanks and no lone sheet" {
  shown = plan_after("eo", sixty_eight_folio)
  expect shown.totals == "Plan: 5 gatherings · 17 sheets · no blanks" and shown.marked.number == 1
  expect shown.rows == [
    PlanRow { number: 1, size: 4, sheets: (1, 4), pages: (1, 16), middle: (8, 9) },
    PlanRow { number: 2, size: 4, sheets: (5, 8), pages: (17, 32), middle: (24, 25) },
    PlanRow { number: 3, size: 3, sheets: (9, 11), pages: (33, 44), middle: (38, 39) },
    PlanRow { number: 4, size: 3, sheets: (12, 14), pages: (45, 56), middle: (50, 51) },
    PlanRow { number: 5, size: 3, sheets: (15, 17), pages: (57, 68), middle: (62, 63) },
  ]

  sheet = read_after("eo{down}{down}o", sixty_eight_folio).sheet
  expect sheet.title.starts_with("Sheet 9 of 17")
  expect sheet.front.pages() == [44, 33] and sheet.back.pages() == [34, 43]
}

test "evening out stays on when the page count changes, until t replaces it" {
  keys = "eo{down}{down}op70\r"
  expect plan_after("{keys}o", sixty_eight_folio).sizes() == [4, 4, 4, 3, 3]
  expect read_after(keys, sixty_eight_folio).blanks_line
    == "Blanks 2 at the end: pages 71–72, sheet 16."
  expect plan_after("{keys}to", sixty_eight_folio).sizes() == [4, 4, 4, 4, 2]

  full = plan_after("{keys}tto", sixty_eight_folio)
  expect full.sizes() == [4, 4, 4, 4, 4] and full.totals.ends_with(" 10 blanks")
}

// Books with several sizes

const mixed_quartos = Book { pages: 100, folding: :quarto, sizes: [2, 3, 4] }

test "a page can be found from the plan of a mixed book" {
  shown = plan_after("o", mixed_quartos)
  expect shown.sizes() == [2, 3, 4, 4]
  expect shown.rows.map(row => row.pages) == [(1, 16), (17, 40), (41, 72), (73, 104)]

  screen = read_after("og45\r", mixed_quartos)
  expect screen.sheet.title.starts_with("Sheet 7 of 13")
  expect screen.blanks_line == "Blanks 4 at the end: pages 101–104, sheet 10."
  expect screen.footer.starts_with("Page 45 is on the FRONT, backed by 46. Both are upright.")
}

test "+ keeps the page in view, and the binder's own sizes return after evening out" {
  screen = read_after("og45\r+", mixed_quartos)
  expect screen.sheet.title.starts_with("Sheet 6 of") and screen.footer.starts_with("Page 45 ")
  for keys in ["", "ee"] {
    own = plan_after("og45\r+{keys}o", mixed_quartos)
    expect own.sizes() == [3, 4, 5, 5] and own.totals.ends_with(" 36 blanks")
  }

  even = plan_after("og45\r+eo", mixed_quartos)
  expect even.sizes() == [4, 3, 3, 3] and even.totals.ends_with(" 4 blanks")
}

test "sizes that a short book doesn't reach are kept until it grows" {
  (keys, sizes, blanks): (Str, List<Int>, Str) = each(
    ("", [3, 4], " 8 blanks"),
    ("p60\r", [3, 4, 5, 6], " 12 blanks"),
    ("p60\rt", [3, 4, 5, 3], " no blanks"),
  )

  shown = plan_after("on3, 4, 5, 6\r{keys}", Book { pages: 20, folding: :folio, sizes: [1] })
  expect shown.sizes() == sizes and shown.totals.ends_with(blanks)
}
