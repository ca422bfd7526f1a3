// The three ways to fold a sheet, and where they put the pages of a sheet that's folded by itself.
import ./paper

pub table Folding | columns: Size | rows: Size | fold_count: Size | pages_per_sheet: Size {
  folio           | 2             | 1          | 1                | 4
  quarto          | 2             | 2          | 2                | 8
  octavo          | 4             | 2          | 3                | 16
}

pub type Side = front | back

// How the sheet goes over from its front to its back.
pub type Turn =
  | sideways  // Its left edge goes to the right, and its top edge stays on top.
  | tumble    // Its top edge goes to the bottom, and its left edge stays on the left.

// The way that the top of a page points, as the sheet is drawn.
pub type Head = up | down

// Folds are made with the back of the sheet facing up, just as the turn leaves it.
pub type Fold = right_over_left | left_over_right | top_down | bottom_up

// A page's place on a sheet. Columns and rows count from the top left of the side that's in view.
pub data Panel { side: Side, column: Size, row: Size }

pub fn Folding.has(self, panel: Panel) -> Bool { panel.column < @columns and panel.row < @rows }

// Folds are numbered from 1, in the order that they're made.
pub fn Folding.fold(self, turn: Turn, number: Int) -> Fold {
  require 1 <= number <= @fold_count

  match (self, number) {
    (:quarto, 1) | (:octavo, 2) => if turn is :sideways { :top_down } else { :bottom_up }
    else => if turn is :sideways { :right_over_left } else { :left_over_right }
  }
}

// The traditional layouts, which printers call the outer and the inner forme.
table forme_row(folding: Folding, turn: Turn, side: Side, row: Size) -> [Int] {
  :folio  | _         | :front | _ => [4, 1]
  :folio  | :sideways | :back  | _ => [2, 3]
  :folio  | :tumble   | :back  | _ => [3, 2]
  :quarto | _         | :front | 0 => [5, 4]
  :quarto | _         | :front | _ => [8, 1]
  :quarto | :sideways | :back  | 0 => [3, 6]
  :quarto | :sideways | :back  | _ => [2, 7]
  :quarto | :tumble   | :back  | 0 => [7, 2]
  :quarto | :tumble   | :back  | _ => [6, 3]
  :octavo | _         | :front | 0 => [5, 12, 9, 8]
  :octavo | _         | :front | _ => [4, 13, 16, 1]
  :octavo | :sideways | :back  | 0 => [7, 10, 11, 6]
  :octavo | :sideways | :back  | _ => [2, 15, 14, 3]
  :octavo | :tumble   | :back  | 0 => [3, 14, 15, 2]
  :octavo | :tumble   | :back  | _ => [6, 11, 10, 7]
}

pub fn Folding.page_at(self, turn: Turn, panel: Panel) -> Int {
  require @has(panel)
  claim 1 <= result <= @pages_per_sheet
  claim result == paper.place_in_folded_sheet(self, turn, panel)

  forme_row(self, turn, panel.side, panel.row)[panel.column]
}

pub fn Folding.head_at(self, turn: Turn, panel: Panel) -> Head {
  require @has(panel)
  claim paper.ends_upright(self, turn, panel, result)

  if self is :folio {
    if turn is :tumble and panel.side is :back { :down } else { :up }
  } else {
    if panel.row == 0 { :down } else { :up }
  }
}

pub fn Folding.panel_of(self, turn: Turn, page: Int) -> Panel {
  require 1 <= page <= @pages_per_sheet
  claim @has(result) and @page_at(turn, result) == page

  for side in Side.all {
    for row in 0..@rows {
      if forme_row(self, turn, side, row).find(page) is some(column) {
        return Panel { side, column, row }
      }
    }
  }

  panic("every page of a sheet is in one of its formes")
}

// Returns the panel on the other side of the same piece of paper.
pub fn Folding.behind(self, turn: Turn, panel: Panel) -> Panel {
  require @has(panel)
  claim @has(result) and paper.are_back_to_back(self, turn, panel, result)

  // As they're drawn, the two face the same way unless the sheet is tumbled.
  claim (@head_at(turn, result) == @head_at(turn, panel)) == (turn is :sideways)

  side: Side = if panel.side is :front { :back } else { :front }
  match turn {
    :sideways => Panel { side, column: @columns - 1 - panel.column, row: panel.row }
    :tumble => Panel { side, column: panel.column, row: @rows - 1 - panel.row }
  }
}

// Returns the number of the fold that runs down the left edge of this column, on either side.
pub fn Folding.fold_left_of(self, column: Size) -> Int {
  require 1 <= column < @columns
  claim every turn: Turn, side: Side {
    every row in 0..@rows {
      paper.is_creased_by(
        self,
        turn,
        result,
        Panel { side, column: column - 1, row },
        Panel { side, column, row },
      )
    }
  }

  if self is :octavo and column == 2 { 1 } else { @fold_count }
}

// Returns the number of the fold that runs along the top of this row, on either side.
pub fn Folding.fold_above(self, row: Size) -> Int {
  require 1 <= row < @rows
  claim every turn: Turn, side: Side {
    every column in 0..@columns {
      paper.is_creased_by(
        self,
        turn,
        result,
        Panel { side, column, row: row - 1 },
        Panel { side, column, row },
      )
    }
  }

  @fold_count - 1
}

// Returns a page that this fold carries over, and the page that it lands on, for the binder to
// check.
pub fn Folding.pages_meeting_at(self, number: Int) -> (Int, Int) {
  require 1 <= number <= @fold_count
  claim 1 <= result.0 <= @pages_per_sheet and 1 <= result.1 <= @pages_per_sheet
  claim every turn: Turn {
    paper.lands_on(self, turn, number, @panel_of(turn, result.0), @panel_of(turn, result.1))
  }

  match number {
    1 => (3, 2)
    2 => (5, 4)
    else => (9, 8)
  }
}
