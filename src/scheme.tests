test "page five of an octavo is upside down, with page six behind it" {
  octavo = Scheme.octavo
  five = octavo.panel_of(5)
  expect five == Panel { side: :front, column: 0, row: 0 } and octavo.head_at(five) == :down
  expect octavo.behind(five) == Panel { side: :back, column: 3, row: 0 }
  expect octavo.page_at(octavo.behind(five)) == 6
}

test "every page of a sheet has a panel, and the first is upright at the front's bottom right" {
  folding = each(Scheme.all)
  for page in 1..=folding.pages_per_sheet { expect folding.page_at(folding.panel_of(page)) == page }

  first = folding.panel_of(1)
  expect first == Panel { side: :front, column: folding.columns - 1, row: folding.rows - 1 }
  expect folding.head_at(first) == :up
}

test "the creases are numbered in the order that they're folded" {
  expect Scheme.folio.fold_left_of(1) == 1
  expect Scheme.quarto.fold_above(1) == 1 and Scheme.quarto.fold_left_of(1) == 2
  expect [1, 2, 3].map(column => Scheme.octavo.fold_left_of(column)) == [3, 1, 3]
  expect Scheme.octavo.fold_above(1) == 2
}
