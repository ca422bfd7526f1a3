// A binder for the tests, who makes a book from what the program shows, as a person would. The
// binder reads the drawings and obeys the words, and uses none of the program's ideas about where
// pages go.
import ./book { Book }

data Page { number: Int, is_upright: Bool, is_blank: Bool }

// One panel's worth of paper, lying on the bench.
data Leaf { upper: Page, lower: Page }

// A partly folded sheet, as rows of piles. Each pile lists its leaves from the bench upward.
type Packet = List<List<List<Leaf>>>

fn numbers_in(text: Str) -> List<Int> {
  text.words().filter_map(word => word.trim_chars(ascii_set(".,")).to_int())
}

fn read_page(cells: [Text]) -> Page {
  text = cells.join(" ")
  [number] = numbers_in(text) else panic("a panel needs one number: {text}")
  if text.contains("↑") == text.contains("↓") { panic("a panel needs one arrow: {text}") }
  Page { number, is_upright: text.contains("↑"), is_blank: text.contains("blank") }
}

// Reads one side's rows of pages. Between the solid edges, the front is part 1 and the back part 3.
fn read_side(drawing: Str, part: Size) -> List<List<Page>> {
  lines = drawing.lines().filter(line => line.contains("╎") or line.contains("╌"))
  var rows = List<List<Page>>()
  for band in lines.split_where(line => line.contains("╌")) {
    cells = band.map(line => pieces(pieces(line, "│")[part], "╎"))
    rows.push(List.filled_by(cells[0].size, column => read_page(cells.map(line => line[column]))))
  }

  rows
}

pub fn pieces(text: Str, separator: Str) -> List<Text> {
  text.split_text(separator).map(piece => copy piece)
}

// Prints the front, turns the sheet so that the corner mark goes from left to right, and prints the
// back.
fn print_sheet(section: Str) -> Packet {
  expect section.lines().any(line => line.starts_with(" ●─") and line.ends_with("─●"))
  expect section.contains("Turn   sideways") and section.contains("from BACK up")
  front = read_side(section, 1)
  back = read_side(section, 3)
  List.filled_by(back.size, row => {
    underneath = front[row].reversed()
    List.filled_by(back[row].size, column => [
      Leaf { upper: back[row][column], lower: underneath[column] },
    ])
  })
}

fn Page.inverted(self) -> Page { Page { ..self, is_upright: not @is_upright } }

fn turned_sideways(pile: [Leaf]) -> List<Leaf> {
  pile.reversed().map(leaf => Leaf { upper: leaf.lower, lower: leaf.upper })
}

fn turned_head_over_heels(pile: [Leaf]) -> List<Leaf> {
  pile.reversed().map(leaf => Leaf { upper: leaf.lower.inverted(), lower: leaf.upper.inverted() })
}

fn fold(packet: Packet, step: Str) -> Packet {
  if step.contains("right half over onto the left") {
    return packet.map(row => List.filled_by(row.size / 2, column => {
      row[column] + turned_sideways(row[row.size - 1 - column])
    }))
  }

  expect step.contains("top half down onto the bottom")
  half = packet.size / 2
  List.filled_by(half, row => List.filled_by(packet[0].size, column => {
    packet[half + row][column] + turned_head_over_heels(packet[half - 1 - row][column])
  }))
}

// Returns the pages of a sheet once it's folded, in the order that they're read.
fn fold_sheet(section: Str) -> List<Page> {
  var packet = print_sheet(section)
  steps = section.lines().filter(line => line.contains(" lands on "))
  for step in steps {
    packet = fold(packet, step)
    expect packet.any(row => row.any(pile => {
      numbers_in(step) == [pile[pile.size / 2].lower.number, pile[pile.size / 2 - 1].upper.number]
    }))
  }

  // The spine is on the right, so the book lies face down and reads from the bench upward.
  expect packet.size == 1 and packet[0].size == 1
  expect steps[steps.size - 1].contains("right half") and steps[steps.size - 1].contains("spine")
  packet[0][0].flat_map(leaf => [leaf.lower, leaf.upper])
}

// Returns each gathering's pages.
fn bind(sections: [Text]) -> List<List<Page>> {
  var gatherings = List<List<Page>>()
  for earlier_sheets, section in sections {
    pages = fold_sheet(section)
    nest = section.lines().first_where(line => line.starts_with("Nest")) else panic("no nesting")
    expect numbers_in(nest)[0] == pages[0].number
    if not nest.contains("into sheet") {
      gatherings.push(pages)
      continue
    }

    edit around = gatherings[gatherings.size - 1]
    middle = around.size / 2
    expect numbers_in(nest)[1..]
      == [earlier_sheets, around[middle - 1].number, around[middle].number]
    around = around[..middle] + pages + around[middle..]
  }

  gatherings
}

pub fn check_binding(layout: Book, sections: [Text]) {
  gatherings = bind(sections)
  pages = gatherings.flat_map(gathering => gathering)
  expect pages.size >= layout.pages
  for before, page in pages {
    expect page == Page { number: before + 1, is_upright: true, is_blank: before >= layout.pages }
  }

  full = layout.sheets_per_gathering * layout.folding.pages_per_sheet
  expect gatherings[..gatherings.size - 1].all(gathering => gathering.size == full)
  last = gatherings[gatherings.size - 1]
  blanks = last.count(page => page.is_blank)
  if layout.has_thin_end {
    expect last.size <= full and blanks < layout.folding.pages_per_sheet
  } else {
    expect last.size == full and blanks < full
  }
}
