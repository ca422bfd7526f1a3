// Presses keys in the view with no terminal, for the tests, and hands back what it shows.
import extra/term_ui as ui
import extra/tui { Frame }
import ./app { App }
import ./book { Book }
import ./diagram
import ./reading { Screen, ShownPlan }
import ./view

pub const up = "\x1b[A"
pub const down = "\x1b[B"
pub const right = "\x1b[C"
pub const left = "\x1b[D"
pub const home = "\x1b[H"
pub const end = "\x1b[F"

pub const octavos = Book { pages: 70, folding: :octavo, sizes: [2] }
pub const sixty_eight_folio = Book { pages: 68, folding: :folio, sizes: [4] }

// A window's size is its columns and its rows. A roomy one shows all of any sheet.
const standard = (80, 24)
pub const roomy = (240, 75)

// The running view, for a test that looks at it between keys.
pub data Window { state: App, session: ui.Session }

pub fn Window.new(layout: Book, size: (Int, Int) = standard) -> Window {
  Window { state: App.new(layout), session: ui.Session.new(size) }
}

pub fn Window.frame(edit self) -> Frame {
  @session.render((edit provider) => with ui.View = edit provider { view.show(edit @state) })
}

pub fn Window.press(edit self, keys: Str) -> Frame {
  @session.send_keys(keys)
  @frame()
}

pub fn frame_after(keys: Str, layout: Book = octavos, size: (Int, Int) = standard) -> Frame {
  var window = Window.new(layout, size)
  window.press(keys)
}

pub fn state_after(keys: Str, layout: Book = octavos) -> App {
  var window = Window.new(layout)
  _ = window.press(keys)
  window.state
}

pub fn screen_after(keys: Str, layout: Book = octavos) -> Text { frame_after(keys, layout).text() }

pub fn read_after(keys: Str, layout: Book, size: (Int, Int) = standard) -> Screen {
  reading.read_screen(frame_after(keys, layout, size).text())
}

pub fn plan_after(keys: Str, layout: Book, size: (Int, Int) = standard) -> ShownPlan {
  reading.plan_in(frame_after(keys, layout, size).text())
}

// Returns the screen for each sheet, flipping to the right until nothing changes.
pub fn flip_through(layout: Book, size: (Int, Int)) -> List<Screen> {
  var window = Window.new(layout, size), screens = List<Screen>()
  loop {
    screen = reading.read_screen(window.frame().text())
    if screens.last() == screen { return screens }
    screens.push(screen)
    window.session.send_keys(right)
  }
}

// Returns the width of the narrowest window that shows this book's sheets.
pub fn whole_width(layout: Book) -> Int {
  diagram.total_width(layout.folding, diagram.smallest_panel(layout))
}

// Returns this many sizes to type, as in "101,102,103".
pub fn list_of(count: Int) -> Text { List.filled_by(count, at => "{at + 101}").join(",") }
