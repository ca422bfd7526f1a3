// What happens to real paper when it's folded. The claims about layouts are made in these terms.
//
// This knows a folding's size and its folds, and nothing about where its pages go. Keep it that
// way, or a slip in a layout could hide from the proofs.
import ./book { Sheet }
import ./folding { Fold, Folding, Head, Panel, Turn }

// Where one panel is, in a sheet that lies partly folded on the bench.
pub spec data Spot {
  // The size of the whole packet.
  columns: Int,
  rows: Int,
  layers: Int,
  // The panel's place in it. Layer 0 touches the bench.
  column: Int,
  row: Int,
  layer: Int,
  faces_up: Bool,
  is_inverted: Bool,
}

// The sheet has been turned over from its front, so the front is mirrored underneath.
pub spec fn laid_back_up(folding: Folding, turn: Turn, panel: Panel) -> Spot {
  as_drawn = Spot {
    columns: folding.columns,
    rows: folding.rows,
    layers: 1,
    column: panel.column,
    row: panel.row,
    layer: 0,
    faces_up: panel.side is :back,
    is_inverted: false,
  }

  if panel.side is :back { return as_drawn }
  match turn {
    :sideways => Spot { ..as_drawn, column: folding.columns - 1 - panel.column }
    :tumble => Spot { ..as_drawn, row: folding.rows - 1 - panel.row, is_inverted: true }
  }
}

// The half that moves is mirrored and turned over, and lands on top with its layers reversed.
pub spec fn folded(spot: Spot, fold: Fold) -> Spot {
  stays = Spot { ..spot, layers: 2 * spot.layers }
  moves = Spot { ..stays, layer: 2 * spot.layers - 1 - spot.layer, faces_up: not spot.faces_up }
  match fold {
    :right_over_left => {
      columns = spot.columns / 2
      if spot.column < columns { return Spot { ..stays, columns } }
      Spot { ..moves, columns, column: spot.columns - 1 - spot.column }
    }
    :left_over_right => {
      columns = spot.columns / 2
      if spot.column >= columns {
        return Spot { ..stays, columns, column: spot.column - columns }
      }

      Spot { ..moves, columns, column: columns - 1 - spot.column }
    }
    :top_down => {
      rows = spot.rows / 2
      if spot.row >= rows { return Spot { ..stays, rows, row: spot.row - rows } }
      Spot { ..moves, rows, row: rows - 1 - spot.row, is_inverted: not spot.is_inverted }
    }
    :bottom_up => {
      rows = spot.rows / 2
      if spot.row < rows { return Spot { ..stays, rows } }
      Spot { ..moves, rows, row: spot.rows - 1 - spot.row, is_inverted: not spot.is_inverted }
    }
  }
}

pub spec fn after_folds(folding: Folding, turn: Turn, count: Int, panel: Panel) -> Spot {
  if count < 1 or count > folding.fold_count { return laid_back_up(folding, turn, panel) }
  folded(after_folds(folding, turn, count - 1, panel), folding.fold(turn, count))
}

// The folded sheet lies face down, so it reads from the bench upward, two pages to a leaf.
pub spec fn place_in_folded_sheet(folding: Folding, turn: Turn, panel: Panel) -> Int {
  spot = after_folds(folding, turn, folding.fold_count, panel)
  2 * spot.layer + if spot.faces_up { 2 } else { 1 }
}

// A book that's lying face down has its head away from the binder if its spine is on the right, and
// toward the binder if it's on the left.
pub spec fn ends_upright(folding: Folding, turn: Turn, panel: Panel, head: Head) -> Bool {
  points_away = after_folds(folding, turn, folding.fold_count, panel).is_inverted == (head is :down)
  points_away == (folding.fold(turn, folding.fold_count) is :right_over_left)
}

// The folds leave a packet the size of one page. The last leaves its spine on the right, or on the
// left if the sheet was tumbled.
pub proof fn folds_make_a_booklet(folding: Folding, turn: Turn, panel: Panel) {
  claim after_folds(folding, turn, folding.fold_count, panel).columns == 1
  claim after_folds(folding, turn, folding.fold_count, panel).rows == 1
  claim 2 * after_folds(folding, turn, folding.fold_count, panel).layers == folding.pages_per_sheet
  claim folding.fold(turn, folding.fold_count)
    == if turn is :sideways { Fold.right_over_left } else { Fold.left_over_right }
}

pub spec fn are_stacked(folding: Folding, turn: Turn, folds: Int, a: Panel, b: Panel) -> Bool {
  spot_a = after_folds(folding, turn, folds, a)
  spot_b = after_folds(folding, turn, folds, b)
  spot_a.column == spot_b.column and spot_a.row == spot_b.row
}

pub spec fn are_back_to_back(folding: Folding, turn: Turn, a: Panel, b: Panel) -> Bool {
  a.side != b.side and are_stacked(folding, turn, 0, a, b)
}

// Of two panels that are next to each other: this fold is the one that bends the paper between
// them.
pub spec fn is_creased_by(folding: Folding, turn: Turn, number: Int, a: Panel, b: Panel) -> Bool {
  are_stacked(folding, turn, number, a, b) and not are_stacked(folding, turn, number - 1, a, b)
}

// Both panels are in sight before this fold, and it lays the first face to face on the second.
pub spec fn lands_on(
  folding: Folding,
  turn: Turn,
  number: Int,
  moving: Panel,
  still: Panel,
) -> Bool {
  upper = after_folds(folding, turn, number, moving)
  lower = after_folds(folding, turn, number, still)
  are_stacked(folding, turn, number, moving, still)
    and upper.layer == upper.layers / 2
    and lower.layer == upper.layer - 1
    and lower.faces_up
    and not upper.faces_up
}

// Counts the pages that a reader passes on the way to this panel: all of the earlier gatherings,
// the first half of each sheet around this one, and past this sheet's middle, all of those inside
// it.
pub spec fn place_in_bound_book(sheet: Sheet, panel: Panel) -> Int {
  whole = sheet.folding.pages_per_sheet
  own = place_in_folded_sheet(sheet.folding, sheet.turn, panel)
  earlier = (sheet.index - sheet.outer_sheets) * whole
  around = sheet.outer_sheets * whole / 2
  inside = if 2 * own > whole { sheet.inner_sheets * whole } else { 0 }
  earlier + around + inside + own
}
