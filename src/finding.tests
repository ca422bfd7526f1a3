// g and b find a page, and say truly where it is and what's on its back.
import extra/tui
import ./binder
import ./book { Book, Makeup }
import ./driver { frame_after, right, screen_after }
import ./folding { Folding, Turn }
import ./reading
import ./screen_words

fn name_of(page: reading.Page) -> Text {
  if page.is_blank { "{page.number} (blank)" } else { "{page.number}" }
}

fn facing(page: reading.Page) -> Str {
  if page.is_upright { "upright" } else { "upside down" }
}

// The page has to be in the drawing, and the answer and the highlights have to agree with it.
pub fn check_answer(frame: tui.Frame, number: Int) {
  screen = reading.read_screen(frame.text())
  (side, page, behind) = binder.find_leaf(screen.sheet, number)
  expect (page.is_upright == behind.is_upright) == not screen.sheet.is_tumbled
  start = "{name_of(page)} is on the {side}"
  answer = if screen.sheet.is_tumbled {
    "{start}, {facing(page)}, backed by {name_of(behind)}, {facing(behind)}."
  } else {
    "Page {start}, backed by {name_of(behind)}. Both are {facing(page)}."
  }

  expect screen.footer.starts_with(answer)

  expect reading.highlighted_pages(frame).sorted() == [page.number, behind.number].sorted()
}

test "which page is on the back of page five, and is it upside down?" {
  frame = frame_after("g5\r")
  expect frame.text().contains("Page 5 is on the FRONT, backed by 6. Both are upside down.")
  expect reading.highlighted_pages(frame) == [5, 6]
}

test "the pages of a tumbled leaf are said to face opposite ways" {
  tumbled = Book { pages: 35, folding: :quarto, sizes: [3], turn: :tumble }
  expect screen_words.page_answer(tumbled, 1)
    == "1 is on the FRONT, upright, backed by 2, upside down."
  expect screen_words.page_answer(tumbled, 2)
    == "2 is on the BACK, upside down, backed by 1, upright."
}

test "b goes to the first blank, if there is one" {
  expect screen_after("b").contains("Page 71 (blank) is on the BACK, backed by 72 (blank).")
  expect screen_after("p64\rb") == screen_after("p64\r")
}

test "a page that was asked for is followed through changes, until the binder flips away" {
  expect screen_after("g42\r").contains("Sheet 4 of 6")
  expect screen_after("g5\rf").contains("Page 5 is on the BACK, backed by 6. Both are upright.")
  expect screen_after("g6\r+").contains("Page 6 is on the BACK, backed by 5.")
  expect not screen_after("g5\r{right}").contains("backed by")
  expect not screen_after("g70\rp10\r").contains("backed by")
}

test "going to each page of a book tells truly where it is and what's on its back" {
  layout = Book {
    pages: 53,
    folding: each(Folding.all),
    sizes: [each(1, 3)],
    makeup: each(Makeup.all),
    turn: each(Turn.all),
  }

  for page in 1..=layout.last_page() { check_answer(frame_after("g{page}\r", layout), page) }
  check_answer(frame_after("b", layout), 54)
}

test "the answers are also true in the middle and at the end of a very long book" {
  layout = Book {
    pages: each(9001, book.max_count),
    folding: each(Folding.all),
    sizes: [each(3, book.max_count)],
    turn: each(Turn.all),
  }

  for before in 0..16 {
    for page in [layout.pages / 2 - before, layout.last_page() - before] {
      check_answer(frame_after("g{page}\r", layout, (200, 40)), page)
    }
  }
}

test "any page that's asked for is drawn on the sheet in view" (layout: Book, choice: Size) {
  page = choice % layout.last_page() + 1
  check_answer(frame_after("g{page}\r", layout, (200, 40)), page)
}
