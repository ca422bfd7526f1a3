// Sheets shared among gatherings as equally as possible, with the thicker gatherings first.

// Every gathering gets `size` sheets, and the first `thick_count` of them get one more.
pub data Shares { size: Int, thick_count: Int }

pub fn Shares.of(sheets: Int, gatherings: Int) -> Shares {
  require 1 <= gatherings <= sheets
  claim result.size >= 1 and 0 <= result.thick_count < gatherings
  claim gatherings * result.size + result.thick_count == sheets

  Shares { size: sheets / gatherings, thick_count: sheets % gatherings }
}

pub fn Shares.sheets_before(self, gathering: Int) -> Int {
  gathering * @size + min(gathering, @thick_count)
}

pub fn Shares.gathering_of(self, sheet: Int) -> Int {
  if sheet < @sheets_before(@thick_count) {
    sheet / (@size + 1)
  } else {
    (sheet - @thick_count) / @size
  }
}
