// A Session runs the view with no terminal.
import ./scheme { Scheme }

const up = "\x1b[A"
const down = "\x1b[B"
const right = "\x1b[C"
const left = "\x1b[D"
const home = "\x1b[H"
const end = "\x1b[F"

const octavos = Book { pages: 70, folding: :octavo, sheets_per_gathering: 2 }

fn render(edit session: ui.Session, edit state: App) -> tui.Frame {
  session.render((edit provider) => with ui.View = edit provider { show(edit state) })
}

fn frame_after(keys: Str, layout: Book = octavos, size: (Int, Int) = (80, 24)) -> tui.Frame {
  var state = App.new(layout), session = ui.Session.new(size)
  session.send_keys(keys, uses_alt: false)
  render(edit session, edit state)
}

fn screen_after(keys: Str, layout: Book = octavos) -> Text { frame_after(keys, layout).text() }

test "a standard terminal shows a whole sheet, its steps and the keys" {
  screen = screen_after("", Book { ..octavos, pages: 9999, folding: each(Scheme.all) })
  expect ["FRONT", "BACK", "turn over", "spine", "Nest", "Blanks", "quit"].all(
    word => screen.contains(word)
  )
  expect not screen.contains("…")
}

test "the arrows flip through sheets and gatherings, and stop at the ends" {
  expect screen_after("{right} {right}{left}").contains("Sheet 3 of 6")
  expect screen_after("{right}{down}").contains("Sheet 3 of 6")
  expect screen_after("{end}{up}").contains("Sheet 3 of 6")
  expect screen_after("{end}{right}{down}").contains("Sheet 6 of 6")
  expect screen_after("{end}{home}{left}{up}").contains("Sheet 1 of 6")
}

test "f goes round the schemes, and stays at the same part of the book" {
  expect screen_after("{down}f").contains("Sheet 9 of 18 · gathering 5 of 9 (pages 33–40)")
  expect screen_after("ff").contains("· quarto ·")
  expect screen_after("{down}fff") == screen_after(down)
}

test "+ and - change the nesting, which is never less than one sheet" {
  expect screen_after("++-").contains("3 sheets to a gathering")
  expect screen_after("---").contains("1 sheet to a gathering")
}

test "a thin last gathering is offered only when it saves blanks" {
  expect screen_after("")
    .contains("26 at the end: pages 71–96, on sheets 5–6. Press t for only 10.")
  expect screen_after("t").contains("10 at the end: pages 71–80, on sheet 5.\n")
  expect screen_after("", Book { ..octavos, pages: 80 }).contains("Press t for none.")
  expect not screen_after("-").contains("Press t")
}

test "in a window of any size, a sheet is shown whole with its turn, or not at all" (
  layout: Book,
  columns: u8,
  rows: u8,
) {
  screen = frame_after("", layout, (Int(columns), Int(rows) / 4)).text()
  if screen.contains("╎") {
    expect screen.count("┘") == 2 and screen.count("─●") == 1 and screen.count("●─") == 1
    expect screen.contains("turn over") and screen.contains("▶") and screen.contains("Turn")
  }
}

test "a window that's too small says so" {
  expect frame_after("", size: (50, 24)).text().contains("Make the window larger")
}
