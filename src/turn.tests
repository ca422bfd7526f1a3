// What v changes on the screen, and what it has to leave alone.
import extra/term_ui as ui
import extra/tui { Run }
import ./binder
import ./book { Book }
import ./captions
import ./driver {
  Window, down, frame_after, octavos, plan_after, read_after, right, roomy, screen_after,
  sixty_eight_folio, state_after, whole_width,
}
import ./folding { Folding }
import ./reading { turns_named }
import ./screen_words

// The BACK and the steps change, and nothing else does.

test "v tumbles a folio, and brings back the first screen" {
  folio = Book { pages: 4, folding: :folio, sizes: [1] }
  sheet = read_after("v", folio).sheet
  expect sheet.front.summary() == "4↑ 1↑" and sheet.back.summary() == "3↓ 2↓"
  expect sheet.is_tumbled and sheet.steps[0].starts_with("Turn end over end")
  expect screen_after("vv", folio) == screen_after("", folio)
  expect read_after("vv", folio).sheet.back.summary() == "2↑ 3↑"
}

test "v keeps the sheet and all of its steps in view, and f keeps the tumble" {
  layout = Book { ..octavos, pages: 150 }
  screen = read_after("{right}v", layout)
  expect screen.sheet.title.starts_with("Sheet 2 of 10") and screen.blanks_line is not none
  expect screen.sheet.back.summary() == "11↓ 22↓ 23↓ 10↓ / 14↑ 19↑ 18↑ 15↑"
  binder.check_sheet(Book { ..layout, turn: :tumble }, 1, screen.sheet)

  folio = read_after("{right}vf", layout).sheet
  expect folio.title.starts_with("Sheet 3 of 38")
  expect folio.front.summary() == "16↑ 9↑" and folio.back.summary() == "15↓ 10↓"
}

test "the tumble stays on through every other change of layout" {
  change = each("p33\r", "f", "n3,1\r", "+", "-", "t", "e")
  expect state_after("v{change}").layout == Book { ..state_after(change).layout, turn: :tumble }
}

fn without_rule(screen: Str) -> Text {
  lines = screen.lines()
  rule = reading.rule_row(lines)
  (lines[..rule] + lines[rule + 1..]).join("\n")
}

test "v changes no FRONT, no sheet's pages and no plan, and v again undoes it" (
  layout: Book,
  choice: Size,
) {
  keys = "g{choice % layout.last_page() + 1}\r"
  (before, after) = (read_after(keys, layout, roomy), read_after("{keys}v", layout, roomy))
  expect after.sheet.is_tumbled != before.sheet.is_tumbled
  expect after.sheet.title == before.sheet.title and after.sheet.front == before.sheet.front
  expect after.sheet.back.pages().sorted() == before.sheet.back.pages().sorted()
  expect without_rule(screen_after("{keys}ov", layout))
    == without_rule(screen_after("{keys}o", layout))
  expect screen_after("{keys}vv", layout) == screen_after(keys, layout)
}

// The plan names the turn.

test "v works in the plan, and leaves it open" {
  layout = Book { ..sixty_eight_folio, makeup: :even }
  shown = plan_after("o{down}{down}v", layout)
  expect shown.rows == plan_after("o", layout).rows and shown.rows.size == 5
  expect shown.marked.number == 3

  sheet = read_after("o{down}{down}vo", layout).sheet
  expect sheet.title.starts_with("Sheet 9 of 17")
  expect sheet.front.summary() == "44↑ 33↑" and sheet.back.summary() == "43↓ 34↓"
}

test "the plan names the turn, and v changes it" {
  layout = Book { ..sixty_eight_folio, makeup: :even }
  expect turns_named(screen_after("o", layout)) == [:sideways]
  expect turns_named(screen_after("ov", layout)) == [:tumble]
}

// The narrowest window has just the room for "end over end" between its margins.
test "any window that shows a plan names the turn, and has the same rows for both" (
  layout: Book,
  choice: Size,
  rows: u8,
) {
  keys = "g{choice % layout.last_page() + 1}\ro"
  for columns in [14, 15, 22, 23, 24, 26, 27, 28, 40, 60, 80, 120] {
    size = (columns, 5 + rows % 36)
    screen = frame_after(keys, layout, size).text()
    shown = reading.read_plan(screen)
    expect shown is none or turns_named(screen) == [layout.turn]
    expect reading.read_plan(frame_after("{keys}v", layout, size).text()) == shown
  }
}

// The sheet never moves.

// Returns the screen down to the foot of the drawing, as far as the FRONT's right edge.
fn front_cells(frame: tui.Frame) -> List<List<Char>> {
  lines = frame.text().lines().map(line => line.char_list())
  bottom = lines.find_where(line => line.has('┘')) else return []
  edge = lines[bottom].find('┘') else panic("the corner was just found")
  lines[..=bottom].map(line => copy line.first_items(edge + 1))
}

// Returns the FRONT's cells, and the row where each step begins if it's shown.
fn placement(frame: tui.Frame) -> (List<List<Char>>, List<Int?>) {
  lines = frame.text().lines()
  labels = ["Turn", "Fold", "(1) ", "(2) ", "(3) ", "Nest", "Blanks", "Make the window"]
  var rows = List<Int?>()
  for label in labels {
    rows.push(lines.find_where(line => line.trim().starts_with(label)))
  }

  (front_cells(frame), rows)
}

test "v neither moves nor resizes the FRONT, however the steps wrap" {
  set_time_limit(120s)
  layout = Book { ..octavos, folding: each(Folding.all) }
  rows = each(20, 24, 30)
  for columns in 30..=90 {
    size = (columns, rows)
    expect front_cells(frame_after("v", layout, size)) == front_cells(frame_after("", layout, size))
  }
}

test "v keeps the sheet and its steps while b's answer fills a row" {
  layout = Book { ..octavos, pages: 150 }
  rows = each(24, 19)
  frame = frame_after("bv", layout, (78, rows))
  expect front_cells(frame) == front_cells(frame_after("b", layout, (78, rows)))

  screen = reading.read_screen(frame.text())
  expect screen.sheet.title.starts_with("Sheet 10 of 10")
  if rows == 24 {
    binder.check_sheet(Book { ..layout, turn: :tumble }, 9, screen.sheet)
  }

  expect screen.footer.starts_with(
    "151 (blank) is on the BACK, upside down, backed by 152 (blank), upright."
  )
}

test "v doesn't shrink the FRONT of a long folio while b's answer is shown" {
  layout = Book { pages: 1000, folding: :folio, sizes: [4] }
  expect read_after("bv", layout).sheet.front.summary() == "1002↑ blank 999↑"
  expect front_cells(frame_after("bv", layout)) == front_cells(frame_after("b", layout))
}

test "in any window, both turns put the FRONT and each step in the same place" (
  layout: Book,
  choice: Size,
  rows: u8,
) {
  set_time_limit(120s)
  var window = Window.new(layout)
  _ = window.press("g{choice % layout.last_page() + 1}\r{each("", "b", right)}")
  narrowest = whole_width(layout)
  for columns in narrowest..=max(narrowest, 81) {
    window.session = ui.Session.new((columns, 14 + rows % 24))
    before = placement(window.frame())
    expect placement(window.press("v")) == before
  }
}

fn heights(layout: Book, page: Int, width: Size) -> (List<Int>, Int) {
  sheet = layout.sheet(layout.locate(page).sheet)
  answer = Run { text: screen_words.page_answer(layout, page) }
  (
    captions.steps(sheet).map(step => Int(tui.wrap(step, width).size)),
    tui.wrap([answer], width).size,
  )
}

test "beside a sheet, the tumble's steps take the same rows, and its answer no more" {
  set_time_limit(120s)
  power = 10.pow(each(1..=16))

  // The pages around a power of ten have both lengths. None, some or all of them are blank.
  layout = Book {
    pages: each(1, power - 1, power - 3, book.max_count),
    folding: each(Folding.all),
    sizes: [power],
  }

  narrowest = whole_width(layout) - 2
  for page in power - 7..=power + 2 {
    for width in min(narrowest, 78)..=79 {
      sideways = heights(layout, page, width)
      tumbled = heights(Book { ..layout, turn: :tumble }, page, width)
      expect tumbled.0 == sideways.0 and tumbled.1 <= sideways.1
    }
  }
}
