fn picture(layout: Book, sheet: Int) -> List<Text> {
  frame = draw(layout, layout.sheet(sheet), smallest_panel(layout))
  frame.text().lines().map(line => copy line)
}

test "an octavo with two blanks" {
  expect picture(Book { pages: 14, folding: :octavo, sizes: [1] }, 0) == [
    "           FRONT                               BACK",
    " ●────(3)───(1)───(3)────┐           ┌────(3)───(1)───(3)────●",
    " │     ╎     ╎     ╎     │           │     ╎     ╎     ╎     │",
    " │  5  ╎ 12  ╎  9  ╎  8  │           │  7  ╎ 10  ╎ 11  ╎  6  │",
    " │  ↓  ╎  ↓  ╎  ↓  ╎  ↓  │ turn over │  ↓  ╎  ↓  ╎  ↓  ╎  ↓  │",
    "(2)╌╌╌╌┼╌╌╌╌╌┼╌╌╌╌╌┼╌╌╌╌╌│ ════════▶ │╌╌╌╌╌┼╌╌╌╌╌┼╌╌╌╌╌┼╌╌╌╌(2)",
    " │  ↑  ╎  ↑  ╎  ↑  ╎  ↑  │ sideways  │  ↑  ╎  ↑  ╎  ↑  ╎  ↑  │",
    " │  4  ╎ 13  ╎ 16  ╎  1  │           │  2  ╎ 15  ╎ 14  ╎  3  │",
    " │     ╎     ╎blank╎     │           │     ╎blank╎     ╎     │",
    " └───────────────────────┘           └───────────────────────┘",
  ]
}

test "the same octavo, tumbled" {
  expect picture(Book { pages: 14, folding: :octavo, sizes: [1], turn: :tumble }, 0) == [
    "           FRONT                               BACK",
    " ●────(3)───(1)───(3)────┐           ┌────(3)───(1)───(3)────┐",
    " │     ╎     ╎     ╎     │           │     ╎     ╎blank╎     │",
    " │  5  ╎ 12  ╎  9  ╎  8  │           │  3  ╎ 14  ╎ 15  ╎  2  │",
    " │  ↓  ╎  ↓  ╎  ↓  ╎  ↓  │ turn end  │  ↓  ╎  ↓  ╎  ↓  ╎  ↓  │",
    "(2)╌╌╌╌┼╌╌╌╌╌┼╌╌╌╌╌┼╌╌╌╌╌│ over end  │╌╌╌╌╌┼╌╌╌╌╌┼╌╌╌╌╌┼╌╌╌╌(2)",
    " │  ↑  ╎  ↑  ╎  ↑  ╎  ↑  │  ▼  ▼  ▼  │  ↑  ╎  ↑  ╎  ↑  ╎  ↑  │",
    " │  4  ╎ 13  ╎ 16  ╎  1  │           │  6  ╎ 11  ╎ 10  ╎  7  │",
    " │     ╎     ╎blank╎     │           │     ╎     ╎     ╎     │",
    " └───────────────────────┘           ●───────────────────────┘",
  ]
}

test "panels widen for long page numbers" {
  expect picture(Book { pages: 100_000, folding: :folio, sizes: [25_000] }, 0) == [
    "        FRONT                         BACK",
    " ●───────(1)───────┐           ┌───────(1)───────●",
    " │   ↑    ╎   ↑    │ turn over │   ↑    ╎   ↑    │",
    " │ 100000 ╎   1    │ ════════▶ │   2    ╎ 99999  │",
    " │        ╎        │ sideways  │        ╎        │",
    " └─────────────────┘           └─────────────────┘",
  ]
}
