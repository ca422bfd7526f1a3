// What the binder is looking at, and the ways to move around and to change the layout. This knows
// nothing about the screen.
import ./book { Book, Makeup, Sheet, max_count }
import ./folding { Folding, Turn }
import ./nesting { Sizes }
import ./paper
import ./parsing { Refusal, parse_count, parse_sizes }

pub type Question = page_count | nesting | page_to_find

// A question at the foot of the screen. It stays open until it's answered well, or canceled.
pub data Prompt { question: Question, typed: Text = "", complaint: Text = "" }

pub type SaveOutcome = saved(file_name: Text) | failed(reason: Text)

// The sheet in view is the one that `page` is on. So when the layout changes, the binder stays at
// the same part of the book.
pub type App {
  pub readonly layout: Book,
  pub readonly page: Int = 1,
  // True if the binder asked for this very page, and didn't just flip to its sheet.
  pub readonly is_page_marked: Bool = false,
  // The plan takes the place of the sheet, and marks that sheet's gathering.
  pub is_plan_shown: Bool = false,
  pub prompt: Prompt? = none,
  // How the last save ended. It's shown until the next key.
  pub save_outcome: SaveOutcome? = none,
}
  claim 1 <= @page <= @layout.last_page()

pub fn App.new(layout: Book) -> App { App { layout } }

pub fn App.sheet(self) -> Sheet {
  claim never panics

  // It's a sheet of this book, and the page is on it.
  spec panel = @layout.locate(@page).panel
  claim 0 <= result.index < @layout.sheet_count() and result == @layout.sheet(result.index)
  claim @layout.folding.has(panel) and paper.place_in_bound_book(result, panel) == @page

  @layout.sheet(@layout.locate(@page).sheet)
}

// Flipping past either end of the book stops at that end.
pub fn App.show_sheet(edit self, index: Int) {
  claim never panics
  claim @layout == old @layout
  claim if 0 <= index < @layout.sheet_count() { @sheet().index == index }
  claim if index < 0 { @sheet().index == 0 }
  claim if index >= @layout.sheet_count() { @sheet().index == @layout.sheet_count() - 1 }

  sheet = @layout.sheet(index.clamp(0, @layout.sheet_count() - 1))
  proof book.first_page_finds_its_sheet(@layout, sheet.index)
  @page = sheet.book_page(1)
  @is_page_marked = false
}

// Returns false if the book has no such page.
pub fn App.find_page(edit self, page: Int) -> Bool {
  claim @layout == old @layout and result == (1 <= page <= @layout.last_page())
  claim if result { @page == page and @is_page_marked and not @is_plan_shown }
  claim if not result { identical(self, old self) }

  if not (1 <= page <= @layout.last_page()) { return false }
  @page = page
  @is_page_marked = true
  @is_plan_shown = false
  true
}

// Does nothing if there are no blanks.
pub fn App.find_first_blank(edit self) {
  claim never panics
  claim @layout == old @layout
  claim if @layout.blank_count() == 0 {
    identical(self, old self)
  } else {
    @is_page_marked
      and not @is_plan_shown
      and @layout.is_blank(@page)
      and not @layout.is_blank(@page - 1)
  }

  _ = @find_page(@layout.pages + 1)
}

// Returns the page that the binder asked for and the one on its back, or nothing.
pub fn App.marked_pages(self) -> List<Int> {
  claim never panics
  claim result.size == if @is_page_marked { 2 } else { 0 }
  claim if @is_page_marked {
    result[0] == @page and result[1] == if @page % 2 == 1 { @page + 1 } else { @page - 1 }
  }

  if not @is_page_marked { return [] }
  [@page, @layout.page_at(@layout.behind(@layout.locate(@page)))]
}

pub fn App.flip_sheets(edit self, count: Int) {
  require -max_count <= count <= max_count
  claim never panics

  // No sheet is skipped, so stepping through them reaches them all.
  spec wanted = (old self).sheet().index + count
  claim @layout == old @layout
  claim @sheet().index == min(max(wanted, 0), @layout.sheet_count() - 1)

  @show_sheet(@sheet().index + count)
}

// Shows the outermost sheet of another gathering, if the book has that one.
pub fn App.flip_gatherings(edit self, count: Int) {
  require -max_count <= count <= max_count
  claim never panics

  spec wanted = (old self).sheet().gathering + count
  claim @layout == old @layout
  claim if 0 <= wanted < @layout.gathering_count() {
    @sheet().gathering == wanted and @sheet().outer_sheets == 0
  } else {
    identical(self, old self)
  }

  gathering = @sheet().gathering + count
  if 0 <= gathering < @layout.gathering_count() { @show_sheet(@layout.sheets_before(gathering)) }
}

// The same page stays in view if it can, and another is never shown as the one that was asked for.
spec fn keeps_place(before: App, after: App) -> Bool {
  after.page == min(before.page, after.layout.last_page())
    and after.is_page_marked == (before.is_page_marked and after.page == before.page)
}

fn App.change_layout(edit self, layout: Book) {
  claim @layout == layout and keeps_place(old self, self)

  if @page > layout.last_page() { @is_page_marked = false }
  @page = min(@page, layout.last_page())
  @layout = layout
}

pub fn App.next_folding(edit self) {
  claim never panics
  claim keeps_place(old self, self)

  folding: Folding = match @layout.folding {
    :folio => :quarto
    :quarto => :octavo
    :octavo => :folio
  }

  @change_layout(Book { ..@layout, folding })
}

fn App.set_nesting(edit self, sizes: Sizes) { @change_layout(Book { ..@layout, sizes }) }

// Adds `extra`, which may be negative, to every size. Does nothing if one would go out of range.
pub fn App.step_sizes(edit self, extra: Int) {
  require -max_count <= extra <= max_count
  claim never panics
  claim keeps_place(old self, self)

  if nesting.stepped(@layout.sizes, extra) is some(sizes) { @set_nesting(sizes) }
}

// Turning one makeup on turns any other off.
pub fn App.toggle_makeup(edit self, makeup: Makeup) {
  claim never panics
  claim keeps_place(old self, self)

  // The binder's own sizes are kept, so they return when evening out is turned off.
  claim @layout == Book { ..old @layout, makeup: @layout.makeup }

  @change_layout(Book { ..@layout, makeup: if @layout.makeup == makeup { :full } else { makeup } })
}

pub fn App.toggle_turn(edit self) {
  claim never panics
  claim @layout.turn != old @layout.turn and @layout == Book { ..old @layout, turn: @layout.turn }

  // The binder is left looking at the same thing.
  claim keeps_place(old self, self) and @page == old @page
  claim @sheet().index == (old self).sheet().index and @is_plan_shown == old @is_plan_shown

  turn: Turn = if @layout.turn is :sideways { :tumble } else { :sideways }
  @change_layout(Book { ..@layout, turn })
}

pub fn App.ask(edit self, question: Question) { @prompt = Prompt { question } }

// An empty answer leaves things as they are.
pub fn App.submit_answer(edit self) {
  claim never panics
  claim (old self).prompt?.question is some(:page_to_find) or keeps_place(old self, self)

  prompt = @prompt.take() else return
  answer = prompt.typed.trim()
  if answer.is_empty() { return }

  @accept(prompt.question, answer) catch refusal {
    @prompt = Prompt { question: prompt.question, complaint: refusal.reason }
  }
}

fn App.accept(edit self, question: Question, answer: Str) {
  match question {
    :page_count => @change_layout(Book { ..@layout, pages: parse_count(answer) })
    :nesting => @set_nesting(parse_sizes(answer))
    :page_to_find => if not (answer.to_int() is some(page) and @find_page(page)) {
      fail Refusal { reason: "The pages run from 1 to {@layout.last_page()}." }
    }
  }
}
