// The sizes that the binder asks for, in sheets to a gathering. Gatherings take them in order, and
// the last one repeats without end. This knows nothing of where a book stops.
import ./book { Count, max_count }

pub const max_sizes = 50
pub type Sizes = List<Count> where 1 <= it.size <= max_sizes

pub spec fn size_of(sizes: Sizes, gathering: Int) -> Int {
  sizes[min(max(gathering, 0), sizes.size - 1)]
}

// The sheets in the first `count` gatherings, added up one gathering at a time.
pub spec fn total(sizes: Sizes, count: Int) -> Int {
  claim result >= count and result >= 0

  if count <= 0 { 0 } else { total(sizes, count - 1) + size_of(sizes, count - 1) }
}

// Every gathering has a sheet, so no two of them start in the same place.
pub proof fn total_grows(sizes: Sizes, fewer: Int, more: Int) {
  about total(sizes, fewer), total(sizes, more)
  claim if 0 <= fewer <= more { total(sizes, more) - total(sizes, fewer) >= more - fewer }
}

proof fn listed_total(sizes: Sizes, count: Int) {
  require 0 <= count <= sizes.size
  claim total(sizes, count) == sizes[..count].sum()
}

proof fn last_size_repeats(sizes: Sizes, repeats: Int) {
  require repeats >= 0
  claim total(sizes, sizes.size + repeats)
    == total(sizes, sizes.size) + repeats * sizes[sizes.size - 1]
}

pub fn sheets_before(sizes: Sizes, gathering: Int) -> Int {
  require gathering >= 0
  claim result == total(sizes, gathering)

  listed = min(gathering, sizes.size)
  proof listed_total(sizes, listed)
  proof last_size_repeats(sizes, gathering - listed)
  sizes[..listed].sum() + (gathering - listed) * sizes[sizes.size - 1]
}

pub fn gathering_of(sizes: Sizes, sheet: Int) -> Int {
  require 0 <= sheet <= 2 * max_count
  claim never panics
  claim 0 <= result <= sheet
  claim total(sizes, result) <= sheet < total(sizes, result + 1)

  var rest = sheet
  for gathering, size in sizes {
    invariant rest >= 0 and rest == sheet - total(sizes, gathering)

    if rest < size { return gathering }
    rest -= size
  }

  repeats = rest / sizes[sizes.size - 1]
  proof last_size_repeats(sizes, repeats)
  sizes.size + repeats
}

// Returns the size that they all have, or none if they're mixed.
pub fn only_size(sizes: Sizes) -> Count? {
  if sizes.all(size => size == sizes[0]) { sizes[0] } else { none }
}

// Returns none if any size would go out of range.
pub fn stepped(sizes: Sizes, extra: Int) -> Sizes? {
  require -max_count <= extra <= max_count
  claim never panics
  claim (result is none) == any size in sizes { not (1 <= size + extra <= max_count) }
  claim if result is some(after) {
    after.size == sizes.size and every at, size in sizes { after[at] == size + extra }
  }

  var after = List<Count>()
  for size in sizes { after.push(try Count.of(size + extra)) }
  after
}
