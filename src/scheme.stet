// The three ways to fold a sheet, and where they put the pages of a sheet that's folded by itself.
import ./paper

pub table Scheme | columns: Size | rows: Size | fold_count: Size | pages_per_sheet: Size {
  folio          | 2             | 1          | 1                | 4
  quarto         | 2             | 2          | 2                | 8
  octavo         | 4             | 2          | 3                | 16
}

// The sheet turns over sideways between its sides, so its top edge is the same on both.
pub type Side = front | back

// The way that the top of a page points, as the sheet is drawn.
pub type Head = up | down

// Folds are made with the back of the sheet facing up.
pub type Fold = right_over_left | top_down

// A page's place on a sheet. Columns and rows count from the top left of the side that's in view.
pub data Panel { side: Side, column: Size, row: Size }

pub fn Scheme.has(self, panel: Panel) -> Bool { panel.column < @columns and panel.row < @rows }

// Folds are numbered from 1, in the order that they're made.
pub fn Scheme.fold(self, number: Int) -> Fold {
  require 1 <= number <= @fold_count

  match (self, number) {
    (:quarto, 1) | (:octavo, 2) => :top_down
    else => :right_over_left
  }
}

// The traditional layouts, which printers call the outer and the inner forme.
table forme_row(scheme: Scheme, side: Side, row: Size) -> [Int] {
  :folio  | :front | _ => [4, 1]
  :folio  | :back  | _ => [2, 3]
  :quarto | :front | 0 => [5, 4]
  :quarto | :front | _ => [8, 1]
  :quarto | :back  | 0 => [3, 6]
  :quarto | :back  | _ => [2, 7]
  :octavo | :front | 0 => [5, 12, 9, 8]
  :octavo | :front | _ => [4, 13, 16, 1]
  :octavo | :back  | 0 => [7, 10, 11, 6]
  :octavo | :back  | _ => [2, 15, 14, 3]
}

pub fn Scheme.page_at(self, panel: Panel) -> Int {
  require @has(panel)
  claim 1 <= result <= @pages_per_sheet
  claim result == paper.place_in_folded_sheet(self, panel)

  forme_row(self, panel.side, panel.row)[panel.column]
}

pub fn Scheme.head_at(self, panel: Panel) -> Head {
  require @has(panel)
  claim paper.ends_upright(self, panel, result)

  if panel.row == @rows - 1 { :up } else { :down }
}

pub fn Scheme.panel_of(self, page: Int) -> Panel {
  require 1 <= page <= @pages_per_sheet
  claim @has(result) and @page_at(result) == page

  for side in Side.all {
    for row in 0..@rows {
      if forme_row(self, side, row).find(page) is some(column) {
        return Panel { side, column, row }
      }
    }
  }

  panic("every page of a sheet is in one of its formes")
}

// Returns the panel on the other side of the same piece of paper.
pub fn Scheme.behind(self, panel: Panel) -> Panel {
  require @has(panel)
  claim @has(result) and paper.are_back_to_back(self, panel, result)

  // The binder is told which way both face, from the head of just one.
  claim @head_at(result) == @head_at(panel)

  side: Side = if panel.side is :front { :back } else { :front }
  Panel { side, column: @columns - 1 - panel.column, row: panel.row }
}

// Returns the number of the fold that runs down the left edge of this column, on either side.
pub fn Scheme.fold_left_of(self, column: Size) -> Int {
  require 1 <= column < @columns
  claim every side: Side {
    every row in 0..@rows {
      paper.is_creased_by(
        self,
        result,
        Panel { side, column: column - 1, row },
        Panel { side, column, row },
      )
    }
  }

  if self is :octavo and column == 2 { 1 } else { @fold_count }
}

// Returns the number of the fold that runs along the top of this row, on either side.
pub fn Scheme.fold_above(self, row: Size) -> Int {
  require 1 <= row < @rows
  claim every side: Side {
    every column in 0..@columns {
      paper.is_creased_by(
        self,
        result,
        Panel { side, column, row: row - 1 },
        Panel { side, column, row },
      )
    }
  }

  @fold_count - 1
}

// Returns a page that this fold carries over, and the page that it lands on, for the binder to
// check.
pub fn Scheme.pages_meeting_at(self, number: Int) -> (Int, Int) {
  require 1 <= number <= @fold_count
  claim 1 <= result.0 <= @pages_per_sheet and 1 <= result.1 <= @pages_per_sheet
  claim paper.lands_on(self, number, @panel_of(result.0), @panel_of(result.1))

  match number {
    1 => (3, 2)
    2 => (5, 4)
    else => (9, 8)
  }
}
