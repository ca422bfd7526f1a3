// The gatherings that the binder asked for, worked out for the tests with none of the program's
// arithmetic.
import ./book { Book }

// Lists the size of each gathering, of a book that's short enough for that.
pub fn sizes(layout: Book) -> List<Int> {
  whole = layout.folding.pages_per_sheet
  var made = List<Int>()
  while made.sum() * whole < layout.pages {
    made.push(layout.sizes[min(made.size, layout.sizes.size - 1)])
  }

  needed = layout.pages.ceil_div(whole)
  match layout.makeup {
    :full => {}
    :thin => while made.sum() > needed { made[made.size - 1] -= 1 }
    :even => {
      // The sheets are dealt out like cards.
      made = made.map(_ => 0)
      for sheet in 0..needed { made[sheet % made.size] += 1 }
    }
  }

  made
}

// Some gatherings in a row that all have one size.
data Stretch { size: Int, count: Int }

// Says the same as `sizes`, for a book of any length.
fn stretches(layout: Book) -> List<Stretch> {
  needed = layout.pages.ceil_div(layout.folding.pages_per_sheet)
  var made = List<Stretch>(), left = needed
  for at, size in layout.sizes {
    // This leaves out the book's last gathering.
    fitting = (left - 1) / size
    count = if at == layout.sizes.size - 1 { fitting } else { min(fitting, 1) }
    made.push(Stretch { size, count })
    left -= size * count
    if count == 0 or at == layout.sizes.size - 1 {
      made.push(Stretch { size: if layout.makeup is :thin { left } else { size }, count: 1 })
      break
    }
  }

  if layout.makeup is not :even { return made }

  count = made.sum(stretch => stretch.count)
  thickest = needed.ceil_div(count)
  short = thickest * count - needed
  [Stretch { size: thickest, count: count - short }, Stretch { size: thickest - 1, count: short }]
}

pub data Gathering { number: Int, sheets_before: Int, size: Int }

pub fn gathering_with(layout: Book, sheet: Int) -> Gathering {
  var number = 1, sheets_before = 0
  for stretch in stretches(layout) {
    passed = min((sheet - sheets_before) / stretch.size, stretch.count)
    number += passed
    sheets_before += passed * stretch.size
    if passed < stretch.count {
      return Gathering { number, sheets_before, size: stretch.size }
    }
  }

  panic("the book has no sheet {sheet}")
}
