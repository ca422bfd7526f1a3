// These tests run the real main on a fake terminal. Time is simulated, so waiting takes no time.
import sockets { FakeSignals }
import system { FakeDisk, FakeEnv, FakeLog, FakeStdin, FakeStdout }
import unix { FakeTerminal }
import extra/tui
import ./binder
import ./reading

with Env = FakeEnv.new(),
  Fs, Disk, FileInfo, FileControl = FakeDisk.new(),
  Log = FakeLog.new(),
  Signals = FakeSignals.new(),
  Stdin = FakeStdin { input: [], stays_open: true },
  Stdout, Console = FakeStdout.new(),
  Terminal = FakeTerminal.new()

// Types the first burst a second after main starts, and each of the others `gap` later.
fn type_keys(bursts: [Str], gap: Duration = 1s) {
  for at, keys in bursts { Stdin.after(1s + gap * at, keys) }
}

fn resize_after(time: Duration, columns: Int, rows: Int) {
  Terminal.after(time, columns, rows)
  Signals.after(time, :winch)
}

// Returns what a terminal would have shown just before the program gave it back.
fn last_frame() -> Text {
  var pane = tui.Pane.new(tui.Dimension(Terminal.columns), tui.Dimension(Terminal.rows), 0)
  _ = pane.push(Stdout.out.cut_bytes("\x1b[?1049l").0)
  pane.frame(0).text()
}

fn last_screen() -> reading.Screen { reading.read_screen(last_frame()) }

// Runs main, and ends it with Ctrl-C, which works even while a question is open.
fn screen_left_by(bursts: [Str]) -> Text {
  Stdout.out = ""
  type_keys(bursts, gap: 200ms)
  Stdin.after(2s + 200ms * bursts.size, "\x03")
  expect main() == 130
  last_frame()
}

test "q quits, and the terminal is put back" {
  // If the q were lost, the program would rightly keep running.
  run_as_written()
  Env.arguments = ["40", "--folding", "quarto", "--nest", "2", "--thin"]
  type_keys([" ", "q"])
  expect main() == 0 and Terminal.mode is :normal
  expect Stdout.out.contains("40 pages · quarto · 2 sheets to a gathering, 1 in the last")
  expect Stdout.out.contains("Sheet 2 of 5")
}

test "Ctrl-C isn't a success" {
  run_as_written()
  type_keys(["\x03"])
  expect main() == 130
}

test "the terminal is put back after SIGTERM" {
  run_as_written()  // If the signal were lost, the program would rightly keep running.
  Signals.after(1s, :term)
  _ = main()
  expect Terminal.mode is :normal and Signals.exit_signal == :term
}

test "it says so if there's no terminal" {
  Terminal.attached = false
  expect main() == 1 and Log.lines.any(line => line.contains("can't use the terminal"))
}

test "a book that can't be made is refused before the screen opens" {
  Env.arguments = each("0", "-3", "ten", "8 --nest 0", "8 --folding sexto", "--even --thin")
    .words()
    .map(word => copy word)
  expect main() == 2 and Stdout.out.is_empty()
}

test "a bad list of sizes is refused with the reason" {
  Env.arguments = ["--nest", each("3,0,4", "3,,4")]
  expect main() == 2 and Stdout.out.is_empty()
  expect Log.lines.any(
    line => line.contains("--nest: Size 2 of 3: Type a whole number, 1 or more.")
  )
}

test "--nest takes a list of sizes" {
  run_as_written()
  Env.arguments = ["100", "--folding", "quarto", "--nest", each("2,3,4", "2, 3, 4")]
  type_keys(["s", "q"])
  expect main() == 0
  binder.check_saved_text(
    Book { pages: 100, folding: :quarto, sizes: [2, 3, 4] },
    io.read_text("100pp-quarto-mixed.txt"),
  )
}

test "--even starts with the book evened out" {
  run_as_written()
  Env.arguments = ["100", "--folding", "quarto", "--nest", "3,4,5", "--even"]
  type_keys(["s", "q"])
  expect main() == 0
  binder.check_saved_text(
    Book { pages: 100, folding: :quarto, sizes: [3, 4, 5], makeup: :even },
    io.read_text("100pp-quarto-mixed-even.txt"),
  )
}

test "with no page count, it begins by asking for one" {
  run_as_written()
  type_keys(["48\r", "q"])
  expect main() == 0 and Stdout.out.contains("How many pages?") and Stdout.out.contains("48 pages")
}

test "Esc at the opening question keeps a book of 16 pages" {
  run_as_written()
  screen = reading.read_screen(screen_left_by(["\x1b"]))
  expect not screen.footer.contains("How many pages?")
  expect screen.title == "16 pages · octavo · 1 sheet to a gathering"
  expect screen.sheet.title.starts_with("Sheet 1 of 1 ") and screen.blanks_line == "Blanks none."
}

test "-f, -n and -t make a mixed book with a thin end" {
  run_as_written()
  Env.arguments = ["90", "-f", "quarto", "-n", "2,3,4", "-t"]
  screen = reading.read_screen(screen_left_by([]))
  expect screen.title == "90 pages · quarto · 2–4 sheets to a gathering"
  expect screen.blanks_line == "Blanks 6 at the end: pages 91–96, sheets 10–11."

  shown = reading.plan_in(screen_left_by(["o", "s"]))
  expect shown.sizes() == [2, 3, 4, 3] and shown.rows[3].middle == (84, 85)
  expect io.list_names(".") == ["90pp-quarto-mixed-thin.txt"]
}

test "after -e, + changes the binder's own sizes, and e brings them back" {
  run_as_written()
  Env.arguments = ["68", "-f", "folio", "-n", "4", "-e"]
  even = reading.plan_in(screen_left_by(["o+", "s"]))
  expect even.sizes() == [5, 4, 4, 4] and even.totals.ends_with(" no blanks")
  expect io.list_names(".") == ["68pp-folio-nest5-even.txt"]

  own = reading.plan_in(screen_left_by(["o+", "s", "e"]))
  expect own.sizes() == [5, 5, 5, 5] and own.totals.ends_with(" 12 blanks")
}

test "a tumbled book of one page has its first blank on that page's back" {
  run_as_written()
  Env.arguments = ["1", "-f", "folio", "--tumble"]
  screen = reading.read_screen(screen_left_by(["b"]))
  expect screen.title == "1 page · folio · 1 sheet to a gathering"
  expect screen.blanks_line == "Blanks 3 at the end: pages 2–4, sheet 1."
  expect screen.footer.starts_with("2 (blank) is on the BACK, upside down, backed by 1, upright.")
}

test "a shorter terminal drops the hint about t, and then the Blanks line" {
  run_as_written()
  (rows, blanks_line): (Int, Text?) = each(
    (23, "Blanks 58 at the end: pages 71–128, sheets 5–8. Press t for only 10."),
    (22, "Blanks 58 at the end: pages 71–128, sheets 5–8."),
    (21, none),
  )

  Env.arguments = ["70", "-n", "4"]
  Terminal.columns = 64
  Terminal.rows = rows
  screen = reading.read_screen(screen_left_by([]))
  expect screen.blanks_line == blanks_line
  expect screen.sheet.steps
    == [binder.sideways_step, "Make the window larger to see the other steps."]
}

test "a plan in words becomes a table when the terminal is widened" {
  run_as_written()
  Env.arguments = ["70", "-n", "2"]
  Terminal.columns = 40
  narrow = screen_left_by(["o\x1b[F"])
  expect narrow.count("middle") == 3

  lines = narrow.lines()
  marked = lines.find_where(line => line.contains("▶")) else panic("no row is marked")
  expect reading.unwrapped(lines[marked..marked + 2])
    == "▶ Gathering 3: 2 sheets (5–6), pages 65–96, middle 80 and 81, 26 blanks"

  resize_after(1500ms, 80, 24)
  wide = screen_left_by(["o\x1b[F"])
  expect wide.contains("Gathering  Size") and reading.plan_in(wide).marked.number == 3
}

test "README.md's example finds page 5, and saves the book with each turn" {
  run_as_written()
  Env.arguments = ["70", "--folding", "quarto", "--nest", "2"]
  screen = reading.read_screen(screen_left_by(["g5\r"]))
  expect screen.sheet.front.summary() == "9↓ 8↓ / 12↑ 5↑"
  expect screen.sheet.back.summary() == "7↓ 10↓ / 6↑ 11↑"
  expect screen.footer.starts_with("Page 5 is on the FRONT, backed by 6. Both are upright.")

  shown = reading.plan_in(screen_left_by(["g5\r", "s", "v", "s", "o"]))
  expect shown.totals == "Plan: 5 gatherings · 10 sheets · 10 blanks" and shown.marked.number == 1
  expect io.list_names(".") == ["70pp-quarto-nest2-tumble.txt", "70pp-quarto-nest2.txt"]
}

test "s saves the layout that's on the screen" {
  run_as_written()
  type_keys(["20\rf", "s", "q"])
  expect main() == 0 and Stdout.out.contains("Saved in this folder as 20pp-folio-nest1.txt")
  expect io.read_text("20pp-folio-nest1.txt").contains("Sheet 5 of 5")
}

test "a line feed accepts the page count, even if it was typed before the program started" {
  run_as_written()
  if each(false, true) { Stdin.input = copy "70\n".bytes } else { Stdin.after(1s, "70\n") }
  Stdin.after(2s, "\x03")
  expect main() == 130 and last_screen().sheet.title.starts_with("Sheet 1 of 5")
}

test "a carriage return and a line feed are two Enters, so a refused answer closes its question" {
  run_as_written()
  Env.arguments = ["70"]
  start = screen_left_by([])
  expect screen_left_by(["p0", "\r\n"]) == start
}

test "Alt-b and Alt-d replace a word of an answer" {
  run_as_written()
  Env.arguments = ["70"]
  typing = "p120\x1bb\x1bd48"
  expect reading.read_footer(screen_left_by([typing])).starts_with("How many pages? 48 Enter")

  accepted = screen_left_by([typing, "\r"])
  expect accepted.contains(" 48 pages · octavo") and accepted.contains("Sheet 1 of 3 ")
}

test "Alt-f, Alt-b and Alt-q lose no answer and change no book" {
  run_as_written()
  Env.arguments = ["70"]
  typing = "p120\x1bf\x1bb\x1bq"
  expect reading.read_footer(screen_left_by([typing])).starts_with("How many pages? 120 Enter")

  accepted = screen_left_by([typing, "\r"])
  expect accepted.contains("120 pages · octavo") and accepted.contains("Sheet 1 of 8")
  expect screen_left_by([typing, "\r", "\x1bf", "\x1bv", "\x1bq"]) == accepted
}

test "Alt and any letter leaves the sheet, the plan or a question as it was" {
  run_as_written()
  Env.arguments = ["70", "--nest", "2"]
  keys = each("g21\r", "o", "p120", "n3,4", "g21", "op120")
  before = screen_left_by([keys])
  alphabet = "abcdefghijklmnopqrstuvwxyz"
  for letter in "{alphabet}{alphabet.upper_ascii()}é".chars {
    expect screen_left_by([keys, "\x1b{letter}"]) == before
  }

  for other in ["5", "+", "-", " ", "\r", "\n", "\x1b[C"] {
    expect screen_left_by([keys, "\x1b{other}"]) == before
  }
}

test "Esc, and a letter a moment later, are two keys" {
  run_as_written()
  Env.arguments = ["70"]
  screen = screen_left_by(["p120\x1b", "f"])
  expect screen.contains("70 pages · folio") and screen.contains("Sheet 1 of 18")
}

test "the file binds into the book that the keys chose, and has the sheet that the terminal shows" {
  run_as_written()
  type_keys(["35\rffn3\rt", "g30\rs", "q"], gap: 2s)
  resize_after(2s, each(80, 150), each(24, 50))  // This comes between the first two bursts.
  expect main() == 0

  text = io.read_text("35pp-quarto-nest3-thin.txt")
  binder.check_saved_text(Book { pages: 35, folding: :quarto, sizes: [3], makeup: :thin }, text)

  (screen, saved) = (last_screen(), reading.read_saved(text))
  expect screen.title == saved.title and screen.sheet == saved.sheets[4]
  expect screen.footer.starts_with("Saved in this folder as 35pp-quarto-nest3-thin.txt ")
}

test "s works from the plan, and saves the rows that it shows and then the sheets" {
  run_as_written()
  Env.arguments = ["68", "--folding", "folio", "--nest", "4"]
  type_keys(["eos", "q"])
  expect main() == 0

  text = io.read_text("68pp-folio-nest4-even.txt")
  binder.check_saved_text(Book { pages: 68, folding: :folio, sizes: [4], makeup: :even }, text)
  saved = reading.read_saved(text)
  expect saved.plan.size == 5 and saved.sheets.size == 17
  expect reading.read_plan(last_frame())?.rows == saved.plan
}

test "--tumble starts with the tumble on, and the saved text shows the same" {
  run_as_written()
  Env.arguments = ["8", "--folding", "quarto", "--tumble"]
  type_keys(["s", "q"])
  expect main() == 0

  sheet = last_screen().sheet
  expect sheet.front.summary() == "5↓ 4↓ / 8↑ 1↑" and sheet.back.summary() == "7↓ 2↓ / 6↑ 3↑"
  expect reading.read_saved(io.read_text("8pp-quarto-nest1-tumble.txt")).sheets == [sheet]
}

test "a tumbled octavo shows where its blanks fall" {
  run_as_written()
  Env.arguments = ["14", "--folding", "octavo", "--tumble"]
  type_keys(["q"])
  expect main() == 0

  sheet = last_screen().sheet
  expect sheet.front.summary() == "5↓ 12↓ 9↓ 8↓ / 4↑ 13↑ 16↑ blank 1↑"
  expect sheet.back.summary() == "3↓ 14↓ 15↓ blank 2↓ / 6↑ 11↑ 10↑ 7↑"
}

test "each save uses the turn that's chosen" {
  run_as_written()
  Env.arguments = ["68", "--folding", "folio", "--nest", "4", "--even"]
  type_keys(["o\x1b[B\x1b[Bvos", "s", "vs", "q"])
  expect main() == 0 and io.list_names(".").size == 3

  layout = Book { pages: 68, folding: :folio, sizes: [4], makeup: :even }
  tumbled = io.read_text("68pp-folio-nest4-even-tumble.txt")
  binder.check_saved_text(Book { ..layout, turn: :tumble }, tumbled)
  expect reading.read_saved(tumbled).sheets.size == 17
  expect io.read_text("68pp-folio-nest4-even-tumble.2.txt") == tumbled

  sideways = io.read_text("68pp-folio-nest4-even.txt")
  binder.check_saved_text(layout, sideways)
  expect reading.read_saved(sideways).sheets[8].back.summary() == "34↑ 43↑"
}

test "s saves the turn that the plan names" {
  run_as_written()
  Env.arguments = ["68", "--folding", "folio", "--nest", "4", "--even"]
  type_keys(["ovs", " ", "q"])
  expect main() == 0 and io.list_names(".") == ["68pp-folio-nest4-even-tumble.txt"]
  expect last_frame().contains("end over end")
}

test "a plan that fills a standard terminal names the turn, and keeps every row" {
  run_as_written()
  Env.arguments = ["272", "--tumble"]
  type_keys(["o", "q"])
  expect main() == 0
  expect reading.read_plan(last_frame())?.rows.size == 17 and last_frame().contains("end over end")
}

test "a key that comes right behind s doesn't change what's saved" {
  run_as_written()
  Env.arguments = ["20"]
  type_keys(["sf", "q"], gap: 2s)
  expect main() == 0 and io.list_names(".") == ["20pp-octavo-nest1.txt"]
}

test "a save that fails says why, and the program carries on" {
  run_as_written()
  Env.arguments = ["20"]
  Fs.free_bytes = 0
  type_keys(["s", "q"])
  expect main() == 0 and Stdout.out.contains("Not saved: the disk is full")
}

test "a key that's pressed just after s doesn't stop a save to a slow disk" {
  Env.arguments = ["70"]
  Stdin.after(1s, "s")
  Stdin.after(1300ms, " ")
  Stdin.after(9s, "q")
  expect simulate(replay: "slow(Disk.sync_yielding, 1, 2s)", () => main()) == 0
  expect Stdout.out.contains("Press any key to stop")
  expect io.list_names(".") == ["70pp-octavo-nest1.txt"]
}

type Tenths = Int where 0 <= it <= 25

table Key | typed: Str {
  space   | " "
  arrow   | "\x1b[C"
  folding | "f"
  save    | "s"
  quit    | "q"
  ctrl_c  | "\x03"
}

// A key that is typed this long after s. One that is held sends more than a single read takes.
data Press { key: Key, after: Tenths, is_held: Bool }
type Presses = List<Press> where it.size <= 5

// Keys come between the tenths, so that none ties with the offer or with the end of the save.
fn Press.delay(self) -> Duration { 100ms * @after + 50ms }

test "a save is stopped by a key that follows the offer, and by no other" (
  disk_tenths: Tenths,
  presses: Presses,
) {
  disk_time = 100ms * (disk_tenths + 1)
  Env.arguments = ["70"]
  Stdin.after(1s, "s")

  var is_stopped = false
  for press in presses.sorted_by(press => press.after) {
    if is_stopped or press.delay() > disk_time { break }
    Stdin.after(1s + press.delay(), press.key.typed.repeat(if press.is_held { 5000 } else { 1 }))
    is_stopped = press.delay() > 1s
  }

  Stdin.after(9s, "q")
  expect simulate(replay: "slow(Disk.sync_yielding, 1, {disk_time.ms()}ms)", () => main()) == 0

  screen = last_screen()
  expect screen.title.contains("octavo") and screen.sheet.title.starts_with("Sheet 1 of 5")
  if is_stopped {
    expect screen.footer.starts_with("Not saved: you stopped it") and io.list_names(".").is_empty()
  } else {
    expect screen.footer.starts_with("Saved") and io.list_names(".") == ["70pp-octavo-nest1.txt"]
  }
}
