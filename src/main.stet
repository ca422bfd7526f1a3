// foldsheet [PAGES]
//
// Shows where a book's pages fall on folded sheets, until the binder quits.
import cli
import io
import screen_io { ScreenIo }
import system
import tasks
import terminal
import extra/term_ui as ui
import ./app { App, SaveOutcome }
import ./book { Book, Count }
import ./folding { Folding }
import ./parsing { parse_sizes }
import ./saving
import ./screen_words
import ./view

// The claims on a save keep the binder's files safe, so nothing may get around them.
claim never uses files except [saving.save]

// Shows where a book's pages fall on folded sheets. Keys can change all of these once it's running.
data Options {
  pages: Count?,
  folding: Folding = :octavo,  // how each sheet is folded
  nest: Text = "1",            // how many sheets nest in each gathering, as in 4 or 2,3,4
  thin: Bool,                  // leave spare sheets out of the last gathering
  even: Bool,                  // leave them out, and share the others evenly among the gatherings
  tumble: Bool,                // turn each sheet end over end between its sides, not sideways
} where not (thin and even), "--thin and --even can't be used together"

Options is cli.Cli {
  pages as "PAGES",
  folding as "-f --folding",
  nest as "-n --nest SIZES",
  thin as "-t --thin",
  even as "-e --even",
  tumble as "--tumble"
}

// What's shown behind the opening question, if the command line gives no page count.
const sample_pages = 16

// How long the program has to finish after a signal such as SIGTERM.
const time_to_stop = 5s

// Without the mouse, the terminal still lets the binder select and copy text.
const screen_options = ui.Options { uses_mouse: false }

// A save that takes longer than this can be stopped.
const patience = 1s
const clear_screen = "\x1b[0m\x1b[2J\x1b[H"
const max_read_bytes = 4096

// A real book is saved at once, but a mistyped page count could go on until the disk is full.
fn save(layout: Book) -> SaveOutcome {
  name = tasks.cancel_when(() => saving.save(layout), () => offer_to_stop(layout)) catch e {
    return :failed(if e.reason is :canceled { screen_words.stopped_reason } else { "{e.reason}" })
  }

  :saved(name)
}

// Returns at the first key after `patience` has run out.
fn offer_to_stop(layout: Book) {
  if tasks.sleep(patience) is not :woke { return }
  discard_typed_keys()
  _ = ScreenIo.draw("{clear_screen}{screen_words.offer_to_stop(layout)}")
  _ = ScreenIo.read(max_read_bytes)
}

// The terminal keeps what's typed until it's read, so a key from before an offer would answer it.
fn discard_typed_keys() {
  while tasks.limit_waits(5ms, () => ScreenIo.read(max_read_bytes)) is :bytes(_) {}
}

// Takes over the terminal, runs the view until it ends, and then puts the terminal back.
fn run_on_screen(edit app: App) -> ui.Ending {
  (ending, received) = terminal.full_screen(time_to_stop, screen => with ScreenIo = screen.io() {
    ui.run_with_hand_over(
      edit app,
      screen_options,
      (edit draft, edit provider) => with ui.View = edit provider { view.show(edit draft) },
      on_hand_over: (edit current) => { current.save_outcome = save(current.layout) },
    )
  })

  // If a signal stopped the program, it exits by that signal once main has returned.
  if received is some(signal) { Signals.exit_with_signal(signal) }
  ending
}

fn main() -> u8 {
  options = cli.read<Options>("foldsheet") catch e { return cli.report(e) }
  sizes = parse_sizes(options.nest) catch refusal {
    return cli.report(cli.invalid("foldsheet", "--nest: {system.unquoted_line(refusal.reason)}"))
  }

  var app = App.new(Book {
    pages: options.pages else sample_pages,
    folding: options.folding,
    sizes,
    makeup: if options.even { :even } else if options.thin { :thin } else { :full },
    turn: if options.tumble { :tumble } else { :sideways },
  })

  if options.pages is none { app.ask(:page_count) }

  ending = run_on_screen(edit app) catch e {
    return io.report(1, "foldsheet: can't use the terminal: {e}")
  }

  match ending {
    :quit => 0
    :interrupted => 130  // as a shell reports Ctrl-C
  }
}
