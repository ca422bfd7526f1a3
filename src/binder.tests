// A binder for the tests, who makes a book from what the program shows, as a person would. The
// binder reads the drawings and obeys the words, and uses none of the program's ideas about where
// pages go.
import ./book { Book }
import ./reading { Page, ShownSheet, numbers_in }

// One panel's worth of paper, lying on the bench.
data Leaf { upper: Page, lower: Page }

// A partly folded sheet, as rows of piles. Each pile lists its leaves from the bench upward.
type Packet = List<List<List<Leaf>>>

// Prints the front, turns the sheet so that the corner mark goes from left to right, and prints the
// back.
fn print_sheet(sheet: ShownSheet) -> Packet {
  expect sheet.steps[0].starts_with("Turn sideways") and sheet.steps[1].contains("from BACK up")
  back = sheet.back.rows
  List.filled_by(back.size, row => {
    underneath = sheet.front.rows[row].reversed()
    List.filled_by(back[row].size, column => [
      Leaf { upper: back[row][column], lower: underneath[column] },
    ])
  })
}

fn inverted(page: Page) -> Page { Page { ..page, is_upright: not page.is_upright } }

fn turned_sideways(pile: [Leaf]) -> List<Leaf> {
  pile.reversed().map(leaf => Leaf { upper: leaf.lower, lower: leaf.upper })
}

fn turned_head_over_heels(pile: [Leaf]) -> List<Leaf> {
  pile.reversed().map(leaf => Leaf { upper: inverted(leaf.lower), lower: inverted(leaf.upper) })
}

fn fold(packet: Packet, step: Str) -> Packet {
  if step.contains("right half over onto the left") {
    return packet.map(row => List.filled_by(row.size / 2, column => {
      row[column] + turned_sideways(row[row.size - 1 - column])
    }))
  }

  expect step.contains("top half down onto the bottom")
  half = packet.size / 2
  List.filled_by(half, row => List.filled_by(packet[0].size, column => {
    packet[half + row][column] + turned_head_over_heels(packet[half - 1 - row][column])
  }))
}

fn are_in_one_pile(packet: Packet, pages: (Int, Int)) -> Bool {
  packet.any(row => row.any(pile => [pages.0, pages.1].all(page => {
    pile.any(leaf => leaf.upper.number == page or leaf.lower.number == page)
  })))
}

// Returns the pages of a sheet once it's folded, in the order that they're read.
fn fold_sheet(sheet: ShownSheet) -> List<Page> {
  var packet = print_sheet(sheet)
  steps = sheet.steps.filter(step => step.contains(" lands on "))
  for earlier, step in steps {
    number = earlier + 1
    packet = fold(packet, step)
    expect packet.any(row => row.any(pile => {
      half = pile.size / 2
      numbers_in(step) == [number, pile[half].lower.number, pile[half - 1].upper.number]
    }))

    // A crease is bent by the fold whose number it has, and not before.
    for crease in sheet.front.creases + sheet.back.creases {
      expect crease.fold >= 1 and are_in_one_pile(packet, crease.between) == (crease.fold <= number)
    }
  }

  // The spine is on the right, so the book lies face down and reads from the bench upward.
  expect packet.size == 1 and packet[0].size == 1
  expect steps[steps.size - 1].contains("right half") and steps[steps.size - 1].contains("spine")
  packet[0][0].flat_map(leaf => [leaf.lower, leaf.upper])
}

// Returns each gathering's pages.
fn bind(sheets: [ShownSheet]) -> List<List<Page>> {
  var gatherings = List<List<Page>>()
  for earlier_sheets, sheet in sheets {
    pages = fold_sheet(sheet)
    nest = sheet.steps.first_where(step => step.starts_with("Nest")) else panic("no nesting")
    expect numbers_in(nest)[0] == pages[0].number
    if not nest.contains("into sheet") {
      gatherings.push(pages)
      continue
    }

    edit around = gatherings[gatherings.size - 1]
    middle = around.size / 2
    expect numbers_in(nest)[1..]
      == [earlier_sheets, around[middle - 1].number, around[middle].number]
    around = around[..middle] + pages + around[middle..]
  }

  gatherings
}

pub fn check_binding(layout: Book, sheets: [ShownSheet]) {
  gatherings = bind(sheets)
  pages = gatherings.flat_map(gathering => gathering)
  expect pages.size >= layout.pages
  for before, page in pages {
    expect page == Page { number: before + 1, is_upright: true, is_blank: before >= layout.pages }
  }

  full = layout.sheets_per_gathering * layout.folding.pages_per_sheet
  expect gatherings[..gatherings.size - 1].all(gathering => gathering.size == full)
  last = gatherings[gatherings.size - 1]
  blanks = last.count(page => page.is_blank)
  if layout.has_thin_end {
    expect last.size <= full and blanks < layout.folding.pages_per_sheet
  } else {
    expect last.size == full and blanks < full
  }
}
