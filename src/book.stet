// A book's sheets and gatherings, and which of its pages go on each.
//
// Sheets and gatherings are indexed from 0, and pages are numbered from 1, as they're printed.
import ./folding { Folding, Panel, Turn }
import ./nesting { Sizes }
import ./paper
import ./shares { Shares }

// The spec sets no upper limit. This one only keeps the arithmetic in range.
pub const max_count = 10_000_000_000_000_000
pub type Count = Int where 1 <= it <= max_count

// What's done about the sheets that the sizes call for and the pages don't need.
pub type Makeup =
  | full  // They're filled with blanks.
  | thin  // They're left out of the last gathering.
  | even  // They're left out, and the other sheets are shared among as many gatherings.

// What the binder chooses. Everything else follows from it.
pub data Book {
  pages: Count,
  folding: Folding,
  sizes: Sizes,
  makeup: Makeup = :full,
  turn: Turn = :sideways,
}

// A sheet, and its place in the nest that makes up its gathering.
pub data Sheet {
  folding: Folding,
  turn: Turn,
  index: Int,
  gathering: Int,
  // How many sheets of the gathering are wrapped around this one, and how many are inside it.
  outer_sheets: Int,
  inner_sheets: Int,
}

// What the plan says of one gathering.
pub data Gathering {
  index: Int,
  first_sheet: Int,
  size: Int,
  first_page: Int,
  last_page: Int,
  // The two pages that face each other where it's sewn.
  middle: (Int, Int),
  blanks: Int,
}

pub data Place { sheet: Int, panel: Panel }

fn Book.sheets_needed(self) -> Int { @pages.ceil_div(@folding.pages_per_sheet) }

pub fn Book.gathering_count(self) -> Int {
  claim never panics

  // With the binder's own sizes, the binder's last page is in the last gathering.
  claim nesting.total(@sizes, result - 1) * @folding.pages_per_sheet < @pages
  claim @pages <= nesting.total(@sizes, result) * @folding.pages_per_sheet

  nesting.gathering_of(@sizes, @sheets_needed() - 1) + 1
}

pub fn Book.sheet_count(self) -> Int {
  // Every page has room, and there's not one sheet or gathering more than that takes.
  claim result * @folding.pages_per_sheet >= @pages
  claim if @makeup is not :full { (result - 1) * @folding.pages_per_sheet < @pages }
  claim if @makeup is :full { result == nesting.total(@sizes, @gathering_count()) }

  @sheets_before(@gathering_count())
}

// This is also the index of the gathering's outermost sheet. One past the last has all before it.
pub fn Book.sheets_before(self, gathering: Int) -> Int {
  require 0 <= gathering <= @gathering_count()

  match @makeup {
    :full => nesting.sheets_before(@sizes, gathering)
    :thin => min(nesting.sheets_before(@sizes, gathering), @sheets_needed())
    :even => @shares().sheets_before(gathering)
  }
}

fn Book.gathering_of(self, sheet: Int) -> Int {
  if @makeup is :even { @shares().gathering_of(sheet) } else { nesting.gathering_of(@sizes, sheet) }
}

fn Book.shares(self) -> Shares { Shares.of(@sheets_needed(), @gathering_count()) }

pub fn Book.gathering_size(self, gathering: Int) -> Int {
  require 0 <= gathering < @gathering_count()
  claim never panics
  claim result >= 1

  // It has the size that was asked for, unless it's a thin end or the book is evened out.
  spec asked_for = nesting.size_of(@sizes, gathering)
  claim match @makeup {
    :full => result == asked_for
    :thin => result == asked_for or (gathering == @gathering_count() - 1 and result < asked_for)
    :even => true
  }

  @sheets_before(gathering + 1) - @sheets_before(gathering)
}

pub fn Book.gathering(self, index: Int) -> Gathering {
  require 0 <= index < @gathering_count()
  claim never panics
  claim result.index == index and result.size == @gathering_size(index)
  claim result.first_sheet == @sheets_before(index)

  first_sheet = @sheets_before(index)
  size = @gathering_size(index)
  pages_before = first_sheet * @folding.pages_per_sheet
  half = size * (@folding.pages_per_sheet / 2)
  last_page = pages_before + 2 * half
  Gathering {
    index,
    first_sheet,
    size,
    first_page: pages_before + 1,
    last_page,
    middle: (pages_before + half, pages_before + half + 1),
    blanks: max(last_page - @pages, 0),
  }
}

// Returns the sizes of the thinnest gathering and the thickest.
pub fn Book.size_range(self) -> (Int, Int) {
  claim never panics
  claim every gathering in 0..@gathering_count() {
    result.0 <= @gathering_size(gathering) <= result.1
  }

  count = @gathering_count()
  var thinnest = @gathering_size(count - 1), thickest = thinnest

  // Any gathering between these and the last repeats one of their sizes.
  for gathering in 0..min(count, @sizes.size) {
    invariant thinnest <= @gathering_size(count - 1) <= thickest

    size = @gathering_size(gathering)
    thinnest = min(thinnest, size)
    thickest = max(thickest, size)
  }

  prove every gathering in 0..count { thinnest <= @gathering_size(gathering) <= thickest } by {
    unlisted_size_is_no_extreme(self, gathering)
  }

  (thinnest, thickest)
}

proof fn unlisted_size_is_no_extreme(book: Book, gathering: Int) {
  require 0 <= gathering < book.gathering_count()

  spec size = book.gathering_size(gathering)
  spec last = book.gathering_count() - 1
  claim if book.sizes.size <= gathering < last {
    size == book.gathering_size(book.sizes.size - 1) or size == book.gathering_size(last)
  }
}

// Blanks follow the last of the binder's pages, and are numbered on from it.
pub fn Book.last_page(self) -> Int { @sheet_count() * @folding.pages_per_sheet }

pub fn Book.blank_count(self) -> Int {
  claim never panics

  // These are the fewest blanks that fill out a gathering, or in a thin or even book, a sheet.
  spec last_size = nesting.size_of(@sizes, @gathering_count() - 1)
  claim 0 <= result < @folding.pages_per_sheet * if @makeup is :full { last_size } else { 1 }
  claim (@pages + result) % @folding.pages_per_sheet == 0
  claim @pages + result == @last_page()

  @last_page() - @pages
}

pub fn Book.is_blank(self, page: Int) -> Bool {
  // The pages that are marked are the ones that were counted, so none of them is the binder's.
  claim result == (page > @last_page() - @blank_count())

  page > @pages
}

spec fn has_blank(book: Book, sheet: Sheet) -> Bool {
  any own_page in 1..=book.folding.pages_per_sheet { sheet.book_page(own_page) > book.pages }
}

// Returns the first and the last of the sheets that have blanks, or none if there are no blanks.
pub fn Book.sheets_with_blanks(self) -> (Int, Int)? {
  claim never panics
  claim (result is none) == (@blank_count() == 0)
  claim if result is some((first, last)) { 0 <= first <= last < @sheet_count() }
  claim if result is some((first, last)) {
    every index in 0..@sheet_count() { (first <= index <= last) == has_blank(self, @sheet(index)) }
  }

  if @blank_count() == 0 { return none }

  // Blanks fill the last gathering from its back, half a sheet at a time, working inward.
  innermost = @sheet(@sheet_count() - 1)
  reached = min(@blank_count().ceil_div(@folding.pages_per_sheet / 2), innermost.gathering_size())
  (innermost.first_in_gathering(), innermost.first_in_gathering() + reached - 1)
}

pub fn Book.has(self, place: Place) -> Bool {
  0 <= place.sheet < @sheet_count() and @folding.has(place.panel)
}

pub fn Book.sheet(self, index: Int) -> Sheet {
  require 0 <= index < @sheet_count()
  claim never panics
  claim result.folding == @folding and result.turn == @turn and result.index == index
  claim 0 <= result.outer_sheets and 0 <= result.inner_sheets
  claim 0 <= result.gathering < @gathering_count()
  claim result.first_in_gathering() == @sheets_before(result.gathering)
  claim result.gathering_size() == @gathering_size(result.gathering)

  // The paper model reads these fields, so they're also pinned down without the two helpers.
  claim index - result.outer_sheets == @sheets_before(result.gathering)
  claim index + result.inner_sheets + 1 == @sheets_before(result.gathering + 1)

  gathering = @gathering_of(index)
  Sheet {
    folding: @folding,
    turn: @turn,
    index,
    gathering,
    outer_sheets: index - @sheets_before(gathering),
    inner_sheets: @sheets_before(gathering + 1) - 1 - index,
  }
}

pub fn Sheet.first_in_gathering(self) -> Int { @index - @outer_sheets }
pub fn Sheet.gathering_size(self) -> Int { @outer_sheets + 1 + @inner_sheets }

pub fn Sheet.gathering_pages(self) -> (Int, Int) {
  before = @first_in_gathering() * @folding.pages_per_sheet
  (before + 1, before + @gathering_size() * @folding.pages_per_sheet)
}

// Returns the book's number for what would be page `own_page` if this sheet were bound alone. The
// first half of a sheet counts in from the front of the gathering, and the rest from its back.
pub fn Sheet.book_page(self, own_page: Int) -> Int {
  (first, last) = @gathering_pages()
  half = @folding.pages_per_sheet / 2
  if own_page <= half {
    first + @outer_sheets * half + (own_page - 1)
  } else {
    last - @outer_sheets * half - (@folding.pages_per_sheet - own_page)
  }
}

pub fn Sheet.page_at(self, panel: Panel) -> Int {
  require @folding.has(panel)
  claim result == paper.place_in_bound_book(self, panel)

  @book_page(@folding.page_at(@turn, panel))
}

pub fn Book.page_at(self, place: Place) -> Int {
  require @has(place)
  claim never panics
  claim 1 <= result <= @last_page()
  claim result == paper.place_in_bound_book(@sheet(place.sheet), place.panel)

  @sheet(place.sheet).page_at(place.panel)
}

pub fn Book.locate(self, page: Int) -> Place {
  require 1 <= page <= @last_page()
  claim never panics
  claim @has(result) and @page_at(result) == page

  // If sheets weren't nested the page would be on this one, which is at least in its gathering.
  neighbor = @sheet((page - 1) / @folding.pages_per_sheet)
  (first, last) = neighbor.gathering_pages()
  half = @folding.pages_per_sheet / 2
  from_front = page - first
  from_back = last - page
  (outer_sheets, own_page) = if from_front < from_back {
    (from_front / half, 1 + from_front % half)
  } else {
    (from_back / half, @folding.pages_per_sheet - from_back % half)
  }

  sheet = neighbor.first_in_gathering() + outer_sheets
  proof sheets_nest_in_order(self, neighbor.gathering, sheet)
  Place { sheet, panel: @folding.panel_of(@turn, own_page) }
}

pub fn Book.behind(self, place: Place) -> Place {
  require @has(place)
  claim never panics

  // A leaf has an odd page on one side and the next page on the other.
  claim @has(result)
  claim @page_at(result) == @page_at(place) + if @page_at(place) % 2 == 1 { 1 } else { -1 }

  Place { sheet: place.sheet, panel: @folding.behind(@turn, place.panel) }
}

// A gathering has exactly the sheets from its start to the next one's, each inside the one before.
proof fn sheets_nest_in_order(book: Book, gathering: Int, index: Int) {
  require 0 <= gathering < book.gathering_count(), 0 <= index < book.sheet_count()

  spec first = book.sheets_before(gathering)
  spec size = book.gathering_size(gathering)
  spec sheet = book.sheet(index)
  claim 0 <= first < first + size <= book.sheet_count()
  claim (sheet.gathering == gathering) == (first <= index < first + size)
  claim if sheet.gathering == gathering {
    sheet.outer_sheets == index - first and sheet.outer_sheets + 1 + sheet.inner_sheets == size
  }
}

pub proof fn no_page_is_printed_twice(book: Book, a: Place, b: Place) {
  require book.has(a), book.has(b), a != b
  claim book.page_at(a) != book.page_at(b)
}

pub proof fn first_page_finds_its_sheet(book: Book, index: Int) {
  require 0 <= index < book.sheet_count()

  spec page = book.sheet(index).book_page(1)
  claim 1 <= page <= book.last_page() and book.locate(page).sheet == index

  spec place = Place { sheet: index, panel: book.folding.panel_of(book.turn, 1) }
  prove book.page_at(place) == page
  if book.locate(page) != place { no_page_is_printed_twice(book, book.locate(page), place) }
}

// A sheet goes exactly where the one before it leaves off: into the middle of that sheet, or if it
// begins a gathering, after the last page of the gathering before. So the reader meets no gap.
pub proof fn each_sheet_follows_on(book: Book, index: Int) {
  require 1 <= index < book.sheet_count()

  spec sheet = book.sheet(index)
  spec before = book.sheet(index - 1)
  spec whole = book.folding.pages_per_sheet
  claim if sheet.outer_sheets > 0 {
    sheet.book_page(1) == before.book_page(whole / 2) + 1
      and sheet.book_page(whole) == before.book_page(whole / 2 + 1) - 1
  } else {
    before.book_page(whole / 2 + 1) == before.book_page(whole / 2) + 1
      and sheet.book_page(1) == book.sheet(before.first_in_gathering()).book_page(whole) + 1
  }

  sheets_nest_in_order(book, sheet.gathering, index - 1)
  sheets_nest_in_order(book, before.gathering, index)
  sheets_nest_in_order(book, before.gathering, before.first_in_gathering())

  spec outermost = book.sheet(before.first_in_gathering())
  prove outermost.outer_sheets == 0 and outermost.gathering_size() == before.gathering_size()
}

// Whichever way the book was made up before, evening it out costs no paper and loses no gathering.
pub proof fn evening_out_adds_no_sheet(book: Book) {
  spec evened = Book { ..book, makeup: :even }
  claim evened.sheet_count() <= book.sheet_count()
  claim evened.gathering_count() == book.gathering_count()
}

pub proof fn evened_sizes_are_within_one(book: Book, earlier: Int, later: Int) {
  require book.makeup is :even, 0 <= earlier <= later < book.gathering_count()
  claim 0 <= book.gathering_size(earlier) - book.gathering_size(later) <= 1
}

pub proof fn turn_changes_no_front(book: Book, turn: Turn, place: Place) {
  require book.has(place), place.panel.side is :front

  spec turned = Book { ..book, turn }
  claim turned.has(place) and turned.page_at(place) == book.page_at(place)
  claim book.folding.head_at(turn, place.panel) == book.folding.head_at(book.turn, place.panel)
}

pub proof fn turn_changes_no_plan(book: Book, turn: Turn, gathering: Int) {
  require 0 <= gathering < book.gathering_count()

  spec turned = Book { ..book, turn }
  claim turned.gathering_count() == book.gathering_count()
  claim turned.sheet_count() == book.sheet_count() and turned.blank_count() == book.blank_count()
  claim turned.gathering(gathering) == book.gathering(gathering)
}

// Each page stays on its sheet, and on the same side of it.
pub proof fn turn_moves_no_page(book: Book, turn: Turn, page: Int) {
  require 1 <= page <= book.last_page()

  spec turned = Book { ..book, turn }
  claim turned.last_page() == book.last_page()
  claim turned.locate(page).sheet == book.locate(page).sheet
  claim turned.locate(page).panel.side == book.locate(page).panel.side
}

// A row of the plan names exactly the sheets that are nested in its gathering.
pub proof fn plan_has_the_right_sheets(book: Book, gathering: Int, index: Int) {
  require 0 <= gathering < book.gathering_count(), 0 <= index < book.sheet_count()

  spec row = book.gathering(gathering)
  spec sheet = book.sheet(index)
  claim 0 <= row.first_sheet < row.first_sheet + row.size <= book.sheet_count()
  claim (sheet.gathering == gathering) == (row.first_sheet <= index < row.first_sheet + row.size)
  claim if sheet.gathering == gathering {
    sheet.outer_sheets == index - row.first_sheet
      and sheet.outer_sheets + 1 + sheet.inner_sheets == row.size
  }
}

// A row's pages are exactly those that are printed on its sheets.
pub proof fn plan_has_the_right_pages(book: Book, gathering: Int, place: Place) {
  require 0 <= gathering < book.gathering_count(), book.has(place)

  spec row = book.gathering(gathering)
  claim 1 <= row.first_page < row.last_page <= book.last_page()
  claim (book.sheet(place.sheet).gathering == gathering)
    == (row.first_page <= book.page_at(place) <= row.last_page)
}

// A row's middle is the two panels that the last fold of its innermost sheet lays face to face.
pub proof fn plan_has_the_right_middle(book: Book, gathering: Int, upper: Panel, lower: Panel) {
  require 0 <= gathering < book.gathering_count(), book.folding.has(upper), book.folding.has(lower)
  require paper.lands_on(book.folding, book.turn, book.folding.fold_count, upper, lower)

  spec row = book.gathering(gathering)
  spec innermost = book.sheet(row.first_sheet + row.size - 1)
  claim row.middle.0 == paper.place_in_bound_book(innermost, lower)
  claim row.middle.1 == paper.place_in_bound_book(innermost, upper)
}

// A row counts exactly those of its pages that are blank, which are its last ones.
pub proof fn plan_has_the_right_blanks(book: Book, gathering: Int, page: Int) {
  require 0 <= gathering < book.gathering_count()

  spec row = book.gathering(gathering)
  claim row.blanks == if gathering == book.gathering_count() - 1 { book.blank_count() } else { 0 }
  claim if row.first_page <= page <= row.last_page {
    book.is_blank(page) == (page > row.last_page - row.blanks)
  }
}
