// A sheet is shown whole with its turn, or not at all, and the words under it give way in order.
import ./binder
import ./driver { end, frame_after, octavos, read_after, roomy, screen_after, whole_width }
import ./folding { Folding, Turn }
import ./reading { Screen }

// A window may drop every step but the turn, or the whole sheet, but only if it says so.
fn check_window(keys: Str, layout: Book, size: (Int, Int), whole: Screen) {
  text = frame_after(keys, layout, size).text()
  if not ["╎", "│", "●"].any(mark => text.contains(mark)) {
    expect size.0 < whole_width(layout) or size.1 < 30
    return
  }

  screen = reading.read_screen(text)
  if not text.contains("Nest") {
    turn_step = if layout.turn is :tumble { binder.tumble_step } else { binder.sideways_step }
    steps: List<Text> = [turn_step, "Make the window larger to see the other steps."]
    expect screen.sheet == reading.ShownSheet { ..whole.sheet, steps }
    check_blanks_stay(text, screen, whole.blanks_line else panic("there's room for the blanks"))
  } else {
    expect screen == whole
  }
}

// The Blanks line may lose its hint about t. It may go only if it wouldn't fit in the empty rows
// and those that the drawing could spare. A row of panels needs three, and one for its edge.
fn check_blanks_stay(text: Str, screen: Screen, whole_line: Str) {
  without_hint = whole_line.cut_text(" Press t").0
  if screen.blanks_line is some(line) {
    expect line == whole_line or line == without_hint
    return
  }

  lines = text.lines()
  top = lines.find_where(line => line.contains("●")) else panic("there's a sheet")
  bottom = lines.find_where(line => line.contains("┘")) else panic("there's a sheet")
  rule = reading.rule_row(lines)
  spare =
    lines[..rule].count(line => line.is_blank()) + bottom - top - 4 * screen.sheet.front.rows.size
  expect spare < tui.wrap([Run { text: without_hint }], lines[rule].count("─")).size
}

test "the size of the window never changes what a sheet says" {
  set_time_limit(120s)
  layout = Book { pages: 100, folding: each(Folding.all), sizes: [3], turn: each(Turn.all) }

  // A question or an answer in the footer can leave less room for the sheet.
  keys = each(end, "g", "b")
  whole = read_after(keys, layout, roomy)
  if each(false, true) {
    rows = each(16, 24, 40)
    for columns in 30..=130 { check_window(keys, layout, (columns, rows), whole) }
  } else {
    columns = each(40, 63, 80, 160)
    for rows in 5..=70 { check_window(keys, layout, (columns, rows), whole) }
  }
}

test "any sheet of any book is shown with its own pages and steps" (
  layout: Book,
  choice: Size,
  extra_columns: u8,
  extra_rows: u8,
) {
  index = choice % layout.sheet_count()
  keys = "g{layout.sheet(index).book_page(1)}\r"
  whole = read_after(keys, layout, roomy)
  binder.check_sheet(layout, index, whole.sheet)
  check_window(keys, layout, (whole_width(layout) + extra_columns, 10 + extra_rows / 4), whole)
}

test "in a window of any size, a sheet is shown whole with its turn, or not at all" (
  layout: Book,
  columns: u8,
  rows: u8,
) {
  screen = frame_after("", layout, (Int(columns), Int(rows) / 4)).text()
  if screen.contains("╎") {
    expect screen.count("┘") == 2 and screen.contains("Turn")
    if layout.turn is :tumble {
      expect screen.count("─●") == 0 and screen.count("●─") == 2
      expect ["turn end", "over end", "▼"].all(part => screen.contains(part))
    } else {
      expect screen.count("─●") == 1 and screen.count("●─") == 1
      expect screen.contains("turn over") and screen.contains("▶")
    }
  }
}

test "a window that's too small says so" {
  expect frame_after("", size: (50, 24)).text().contains("Make the window larger")
}

test "a cramped window keeps the sheet, its turn and any question, and drops the other steps" {
  screen = frame_after("g", size: each((64, 26), (80, 20))).text()
  expect screen.contains("turn over") and screen.contains("Turn") and screen.contains("which page?")
  expect screen.contains("to see the other steps") and not screen.contains("Nest")
  expect frame_after("g", size: (30, 10)).text().contains("which page?")
}

test "a short window drops the other steps, and keeps the blanks" {
  rows = each(18..=22)
  screen = read_after(each("", "v"), Book { ..octavos, sizes: [4] }, (80, rows))
  expect screen.sheet.title.starts_with("Sheet 1 of 8")
    and screen.sheet.steps[0].starts_with("Turn")
  expect screen.sheet.steps[1..] == ["Make the window larger to see the other steps."]
  if rows >= 19 {
    expect screen.blanks_line
      == "Blanks 58 at the end: pages 71–128, sheets 5–8. Press t for only 10."
  }
}

// The hint about t

test "a thin last gathering is offered only when it saves blanks" {
  expect screen_after("").contains("26 at the end: pages 71–96, sheets 5–6. Press t for only 10.")
  expect screen_after("t").contains("10 at the end: pages 71–80, sheet 5.\n")
  expect screen_after("", Book { ..octavos, pages: 80 }).contains("Press t for none.")
  expect not screen_after("-").contains("Press t") and not screen_after("e").contains("Press t")
}

test "t leaves as many blanks as the screen offered" {
  folding = each(Folding.all)
  for pages in 1..=3 * folding.pages_per_sheet {
    layout = Book { pages, folding, sizes: [3] }
    full = read_after("", layout).blanks_line else panic("there's room for the blanks")
    thin = read_after("t", layout).blanks_line else panic("there's room for the blanks")
    left_over = reading.numbers_in(thin).first()
    offer = if left_over is some(count) { "only {count}." } else { "none." }
    expect full == thin or full.ends_with(" Press t for {offer}")
    expect not thin.contains("Press t")
  }
}
