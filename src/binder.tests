// A binder for the tests, who makes a book from what the program shows, as a person would. The
// binder reads the drawings and obeys the words, and uses none of the program's ideas about where
// pages go.
//
// Steps have to match word for word, since one changed word can turn a step into its opposite. To
// reword a step, teach the binder to do what the new words say.
import ./book { Book }
import ./reading { Page, PlanRow, ShownSheet, numbers_in, wording }
import ./wanted

pub const sideways_step =
  "Turn sideways, like a book's page. The top edge stays on top; ● goes right."

pub const tumble_step =
  "Turn end over end, top edge to the bottom. The left edge stays on the left."

// One panel's worth of paper, lying on the bench.
data Leaf { upper: Page, lower: Page }

// A partly folded sheet, as rows of piles. Each pile lists its leaves from the bench upward.
type Packet = List<List<List<Leaf>>>

// Returns the front as it lies underneath after the turn. Folding has to start from right there.
fn turned_front(sheet: ShownSheet) -> List<List<Page>> {
  if sheet.is_tumbled {
    expect sheet.steps[0] == tumble_step
    expect sheet.steps[1] == "Fold this sheet by itself, with BACK up and ● at the lower left:"
    return sheet.front.rows.reversed().map(row => row.map(page => inverted(page)))
  }

  expect sheet.steps[0] == sideways_step
  expect sheet.steps[1] == "Fold this sheet by itself, from BACK up with ● at the top right:"
  sheet.front.rows.map(row => row.reversed())
}

// Prints the front, turns the sheet over, and prints the back.
fn print_sheet(sheet: ShownSheet) -> Packet {
  (underneath, back) = (turned_front(sheet), sheet.back.rows)
  List.filled_by(back.size, row => List.filled_by(back[row].size, column => [
    Leaf { upper: back[row][column], lower: underneath[row][column] },
  ]))
}

// Returns the side that a page is printed on, the page, and the one on the back of it. Each faces
// the way that it's drawn.
pub fn find_leaf(sheet: ShownSheet, number: Int) -> (Text, Page, Page) {
  for row in print_sheet(sheet) {
    for pile in row {
      back = pile[0].upper
      front = if sheet.is_tumbled { inverted(pile[0].lower) } else { pile[0].lower }
      if front.number == number { return ("FRONT", front, back) }
      if back.number == number { return ("BACK", back, front) }
    }
  }

  panic("page {number} isn't on {sheet.title}")
}

fn inverted(page: Page) -> Page { Page { ..page, is_upright: not page.is_upright } }

fn turned_sideways(pile: [Leaf]) -> List<Leaf> {
  pile.reversed().map(leaf => Leaf { upper: leaf.lower, lower: leaf.upper })
}

fn turned_head_over_heels(pile: [Leaf]) -> List<Leaf> {
  pile.reversed().map(leaf => Leaf { upper: inverted(leaf.lower), lower: inverted(leaf.upper) })
}

fn fold(packet: Packet, motion: Str) -> Packet {
  if motion == "(#) right half over onto the left" {
    return packet.map(row => List.filled_by(row.size / 2, column => {
      row[column] + turned_sideways(row[row.size - 1 - column])
    }))
  }

  if motion == "(#) left half over onto the right" {
    return packet.map(row => List.filled_by(row.size / 2, column => {
      row[row.size / 2 + column] + turned_sideways(row[row.size / 2 - 1 - column])
    }))
  }

  half = packet.size / 2
  if motion == "(#) bottom half over onto the top" {
    return List.filled_by(half, row => List.filled_by(packet[0].size, column => {
      packet[row][column] + turned_head_over_heels(packet[packet.size - 1 - row][column])
    }))
  }

  expect motion == "(#) top half down onto the bottom"
  List.filled_by(half, row => List.filled_by(packet[0].size, column => {
    packet[half + row][column] + turned_head_over_heels(packet[half - 1 - row][column])
  }))
}

fn are_in_one_pile(packet: Packet, pages: (Int, Int)) -> Bool {
  packet.any(row => row.any(pile => [pages.0, pages.1].all(page => {
    pile.any(leaf => leaf.upper.number == page or leaf.lower.number == page)
  })))
}

// Returns the pages of a sheet once it's folded, in the order that they're read.
fn fold_sheet(sheet: ShownSheet) -> List<Page> {
  var packet = print_sheet(sheet)
  steps = sheet.steps[2..sheet.steps.size - 1]
  for earlier, step in steps {
    number = earlier + 1
    words = wording(step)
    (motion, check) = words.cut(',')
    spine = if number == steps.size { " It's the spine." } else { "" }
    expect check == " so # lands on #.{spine}"
    packet = fold(packet, motion)
    expect packet.any(row => row.any(pile => {
      half = pile.size / 2
      numbers_in(step) == [number, pile[half].lower.number, pile[half - 1].upper.number]
    }))

    // A crease is bent by the fold whose number it has, and not before.
    for crease in sheet.front.creases + sheet.back.creases {
      expect crease.fold >= 1 and are_in_one_pile(packet, crease.between) == (crease.fold <= number)
    }
  }

  // With its spine on the right, the book lies face down and reads from the bench upward. If the
  // spine is on the left, the binder spins it around to there.
  expect packet.size == 1 and packet[0].size == 1
  pages = packet[0][0].flat_map(leaf => [leaf.lower, leaf.upper])
  if steps[steps.size - 1].contains("left half") { return pages.map(page => inverted(page)) }

  expect steps[steps.size - 1].contains("right half")
  pages
}

// Folded sheets, one inside another, with the first page on top and the spine on the left.
data Gathering { sheets: List<Int>, pages: List<Page> }

// Says which two pages face each other where the gathering falls open.
fn Gathering.opening(self) -> Text {
  middle = @pages.size / 2
  "between {@pages[middle - 1].number} and {@pages[middle].number}"
}

fn bind(sheets: [ShownSheet]) -> List<Gathering> {
  var gatherings = List<Gathering>()
  for earlier, sheet in sheets {
    number = earlier + 1
    pages = fold_sheet(sheet)
    hold = "with {pages[0].number} on top, spine left"
    if goes_inside(sheet) {
      edit around = gatherings[gatherings.size - 1]
      expect nest_step(sheet) == "Nest {hold}: into sheet {earlier}, {around.opening()}."
      middle = around.pages.size / 2
      around.pages = around.pages[..middle] + pages + around.pages[middle..]
      around.sheets.push(number)
      continue
    }

    outermost = Gathering { sheets: [number], pages }
    if sheets.get(earlier + 1) is some(next) and goes_inside(next) {
      expect nest_step(sheet) == "Nest {hold}: sheet {number + 1} goes in {outermost.opening()}."
    } else {
      expect nest_step(sheet) == "Nest nothing: {hold}, this is the whole gathering."
    }

    gatherings.push(outermost)
  }

  gatherings
}

fn nest_step(sheet: ShownSheet) -> Str { sheet.steps[sheet.steps.size - 1] }
fn goes_inside(sheet: ShownSheet) -> Bool { nest_step(sheet).contains("into sheet") }

fn check_titles(sheets: [ShownSheet], gatherings: [Gathering]) {
  for earlier, gathering in gatherings {
    pages = span("page", gathering.pages.map(page => page.number))
    for outer, number in gathering.sheets {
      place: Text = match (outer, gathering.sheets.size - 1 - outer) {
        (0, 0) => ""
        (0, _) => " · outermost"
        (_, 0) => " · innermost"
        else => " · inside {outer.with_noun("other")}"
      }

      which = "gathering {earlier + 1} of {gatherings.size} ({pages})"
      expect sheets[number - 1].title == "Sheet {number} of {sheets.size} · {which}{place}"
    }
  }
}

fn check_book_title(layout: Book, title: Str, sizes: [Int]) {
  start = "{layout.pages.with_noun("page")} · {layout.folding.name} · "
  end = if layout.makeup is :even { ", evened out" } else { "" }
  about_sizes =
    title.strip_prefix(start)?.strip_suffix(end) else panic("{title} is another book's title")
  numbers = numbers_in(about_sizes)
  match wording(about_sizes) {
    "# sheet to a gathering" | "# sheets to a gathering" => {
      expect sizes.all(size => size == numbers[0])
    }
    "# sheets to a gathering, # in the last" => {
      expect sizes.size > 1 and sizes == List.filled(sizes.size - 1, numbers[0]) + [numbers[1]]
    }
    "#–# sheets to a gathering" => {
      expect numbers[0] < numbers[1] and sizes.min() == numbers[0] and sizes.max() == numbers[1]
    }
    else => panic("the binder can't read {title}")
  }
}

// Names a run of numbers that has no gaps.
fn span(noun: Str, numbers: [Int]) -> Text {
  (first, last) = (numbers[0], numbers[numbers.size - 1])
  expect last - first + 1 == numbers.size
  if first == last { "{noun} {first}" } else { "{noun}s {first}–{last}" }
}

// Says where the panels that are marked blank have ended up.
fn blanks_found(sheets: [ShownSheet], book: [Page]) -> Text {
  pages = book.filter(page => page.is_blank).map(page => page.number)
  if pages.is_empty() { return "Blanks none." }

  var with_blanks = List<Int>()
  for earlier, sheet in sheets {
    rows = sheet.front.rows + sheet.back.rows
    if rows.any(row => row.any(page => page.is_blank)) { with_blanks.push(earlier + 1) }
  }

  "Blanks {pages.size} at the end: {span("page", pages)}, {span("sheet", with_blanks)}."
}

// Binds the sheets with the first gathering on top, and reads the book. `title` and `blanks_line`
// are what the program said about it.
pub fn check_binding(layout: Book, sheets: [ShownSheet], title: Str, blanks_line: Str) {
  expect sheets.all(sheet => sheet.is_tumbled == (layout.turn is :tumble))
  gatherings = bind(sheets)
  pages = gatherings.flat_map(gathering => gathering.pages)
  expect pages.size >= layout.pages
  for before, page in pages {
    expect page == Page { number: before + 1, is_upright: true, is_blank: before >= layout.pages }
  }

  expect gatherings.map(gathering => gathering.sheets.size) == wanted.sizes(layout)
  last = gatherings[gatherings.size - 1].pages
  blanks = last.count(page => page.is_blank)
  expect blanks < if layout.makeup is :full { last.size } else { layout.folding.pages_per_sheet }

  check_book_title(layout, title, gatherings.map(gathering => gathering.sheets.size))
  check_titles(sheets, gatherings)
  expect blanks_line == blanks_found(sheets, pages)
}

// The text's legend has to describe the marks as the binder reads them, and stack as the binder
// does.
pub fn check_saved_text(layout: Book, text: Str) {
  saved = reading.read_saved(text)
  expect saved.legend
    == [
      "Each arrow points to the head of its page.",
      "Dashed lines are folds, numbered in order.",
      "● is the same corner of the paper on both sides.",
      "Once the sheets are nested, stack the gatherings in order, the first on top.",
    ].join(" ")

  check_binding(layout, saved.sheets, saved.title, saved.blanks_line)
  expect saved.plan == plan_of(saved.sheets) and saved.totals == totals_of(saved.plan)
}

// Binds the sheets, and then writes down what each gathering turned out to be.
pub fn plan_of(sheets: [ShownSheet]) -> List<PlanRow> {
  gatherings = bind(sheets)
  List.filled_by(gatherings.size, earlier => {
    (numbers, pages) = (gatherings[earlier].sheets, gatherings[earlier].pages)
    PlanRow {
      number: earlier + 1,
      size: numbers.size,
      sheets: (numbers[0], numbers[numbers.size - 1]),
      pages: (pages[0].number, pages[pages.size - 1].number),
      middle: (pages[pages.size / 2 - 1].number, pages[pages.size / 2].number),
      blanks: pages.count(page => page.is_blank),
    }
  })
}

pub fn totals_of(plan: [PlanRow]) -> Text {
  count = plan.sum(row => row.blanks)
  blanks: Text = if count == 0 { "no blanks" } else { count.with_noun("blank") }
  sheets = plan.sum(row => row.size).with_noun("sheet")
  "Plan: {plan.size.with_noun("gathering")} · {sheets} · {blanks}"
}

// Folds one sheet of a book that may be too long to bind, and checks that it has the right pages.
pub fn check_sheet(layout: Book, index: Int, sheet: ShownSheet) {
  whole = layout.folding.pages_per_sheet
  gathering = wanted.gathering_with(layout, index)
  pages_before = gathering.sheets_before * whole
  outer_sheets = index - gathering.sheets_before
  inner_sheets = gathering.size - outer_sheets - 1

  expect sheet.is_tumbled == (layout.turn is :tumble)
  pages = fold_sheet(sheet)
  expect pages.size == whole and sheet.title.starts_with("Sheet {index + 1} of ")
  expect sheet.title.contains("gathering {gathering.number} of ")
  var number = pages_before + outer_sheets * whole / 2
  for before, page in pages {
    if before == whole / 2 { number += inner_sheets * whole }
    number += 1
    expect page == Page { number, is_upright: true, is_blank: number > layout.pages }
  }

  expect nest_step(sheet).contains("with {pages[0].number} on top, spine left")
  expect goes_inside(sheet) == (outer_sheets > 0)
}
