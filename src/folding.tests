test "page five of an octavo is upside down, with page six behind it" {
  octavo = Folding.octavo
  five = octavo.panel_of(:sideways, 5)
  expect five == Panel { side: :front, column: 0, row: 0 }
    and octavo.head_at(:sideways, five) == :down
  expect octavo.behind(:sideways, five) == Panel { side: :back, column: 3, row: 0 }
  expect octavo.page_at(:sideways, octavo.behind(:sideways, five)) == 6
}

test "tumbled, page six is upright at the bottom left, behind page five" {
  octavo = Folding.octavo
  six = octavo.behind(:tumble, octavo.panel_of(:tumble, 5))
  expect six == Panel { side: :back, column: 0, row: 1 }
  expect octavo.page_at(:tumble, six) == 6 and octavo.head_at(:tumble, six) == :up
}

test "a tumbled back is the sideways back, spun halfway around" {
  folding = each(Folding.all)
  panel = Panel { side: :back, column: each(0..folding.columns), row: each(0..folding.rows) }
  spun = Panel {
    ..panel,
    column: folding.columns - 1 - panel.column,
    row: folding.rows - 1 - panel.row,
  }

  expect folding.page_at(:tumble, spun) == folding.page_at(:sideways, panel)
  expect folding.head_at(:tumble, spun) != folding.head_at(:sideways, panel)
}

test "every page of a sheet has a panel, and the first is upright at the front's bottom right" {
  folding = each(Folding.all)
  turn = each(Turn.all)
  for page in 1..=folding.pages_per_sheet {
    expect folding.page_at(turn, folding.panel_of(turn, page)) == page
  }

  first = folding.panel_of(turn, 1)
  expect first == Panel { side: :front, column: folding.columns - 1, row: folding.rows - 1 }
  expect folding.head_at(turn, first) == :up
}

test "the creases are numbered in the order that they're folded" {
  expect Folding.folio.fold_left_of(1) == 1
  expect Folding.quarto.fold_above(1) == 1 and Folding.quarto.fold_left_of(1) == 2
  expect [1, 2, 3].map(column => Folding.octavo.fold_left_of(column)) == [3, 1, 3]
  expect Folding.octavo.fold_above(1) == 2
}
