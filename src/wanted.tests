// The gatherings that the binder asked for, worked out for the tests with none of the program's
// arithmetic.
import ./book { Book }

// Lists the size of each gathering, of a book that's short enough for that.
pub fn sizes(layout: Book) -> List<Int> {
  whole = layout.folding.pages_per_sheet
  var made = List<Int>()
  while made.sum() * whole < layout.pages {
    made.push(layout.sizes[min(made.size, layout.sizes.size - 1)])
  }

  while layout.has_thin_end and (made.sum() - 1) * whole >= layout.pages {
    made[made.size - 1] -= 1
  }

  made
}

// Some gatherings in a row that all have one size.
data Stretch { size: Int, count: Int }

// Says the same as `sizes`, for a book of any length.
fn stretches(layout: Book) -> List<Stretch> {
  var made = List<Stretch>(), left = layout.pages.ceil_div(layout.folding.pages_per_sheet)
  for at, size in layout.sizes {
    // This leaves out the book's last gathering.
    fitting = (left - 1) / size
    count = if at == layout.sizes.size - 1 { fitting } else { min(fitting, 1) }
    made.push(Stretch { size, count })
    left -= size * count
    if count == 0 or at == layout.sizes.size - 1 {
      made.push(Stretch { size: if layout.has_thin_end { left } else { size }, count: 1 })
      break
    }
  }

  made
}

pub data Gathering { number: Int, sheets_before: Int, size: Int }

pub fn gathering_with(layout: Book, sheet: Int) -> Gathering {
  var number = 1, sheets_before = 0
  for stretch in stretches(layout) {
    passed = min((sheet - sheets_before) / stretch.size, stretch.count)
    number += passed
    sheets_before += passed * stretch.size
    if passed < stretch.count {
      return Gathering { number, sheets_before, size: stretch.size }
    }
  }

  panic("the book has no sheet {sheet}")
}
