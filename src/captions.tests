const quartos = Book { pages: 35, folding: :quarto, sizes: [3] }

test "the title says when the last gathering is thinner" {
  expect book_title(quartos) == "35 pages · quarto · 3 sheets to a gathering"
  expect book_title(Book { ..quartos, makeup: :thin })
    == "35 pages · quarto · 3 sheets to a gathering, 2 in the last"
}

test "the title gives only sizes that the book really has" {
  expect real_sizes(Book { ..quartos, sizes: [1, 3, 2, 9] }) == "1–3 sheets to a gathering"
  expect real_sizes(Book { ..quartos, sizes: [3, 3, 9] }) == "3 sheets to a gathering"
  expect real_sizes(Book { ..quartos, sizes: [9], makeup: :thin }) == "5 sheets to a gathering"
}

test "the title says when a book is evened out" {
  expect book_title(Book { pages: 68, folding: :folio, sizes: [4], makeup: :even })
    == "68 pages · folio · 3–4 sheets to a gathering, evened out"
}

test "a sheet's title gives its place in the nest" {
  expect [0, 1, 5].map(index => sheet_title(quartos, quartos.sheet(index))) == [
    "Sheet 1 of 6 · gathering 1 of 2 (pages 1–24) · outermost",
    "Sheet 2 of 6 · gathering 1 of 2 (pages 1–24) · inside 1 other",
    "Sheet 6 of 6 · gathering 2 of 2 (pages 25–48) · innermost",
  ]
}

test "the steps name the sheet's own pages" {
  expect steps(quartos.sheet(1)).map(line => plain(line)) == [
    "Turn   sideways, like a book's page. The top edge stays on top; ● goes right.",
    "Fold   this sheet by itself, from BACK up with ● at the top right:",
    "  (1)  top half down onto the bottom, so 7 lands on 6.",
    "  (2)  right half over onto the left, so 17 lands on 8. It's the spine.",
    "Nest   with 5 on top, spine left: into sheet 1, between 4 and 21.",
  ]
}

test "a tumbled sheet is folded from the way that it comes out" {
  expect steps(Book { ..quartos, turn: :tumble }.sheet(1)).map(line => plain(line)) == [
    "Turn   end over end, top edge to the bottom. The left edge stays on the left.",
    "Fold   this sheet by itself, with BACK up and ● at the lower left:",
    "  (1)  bottom half over onto the top, so 7 lands on 6.",
    "  (2)  left half over onto the right, so 17 lands on 8. It's the spine.",
    "Nest   with 5 on top, spine left: into sheet 1, between 4 and 21.",
  ]
}

test "an outermost sheet takes the next one, unless it's alone" {
  expect nest_step(quartos.sheet(3))
    == "with 25 on top, spine left: sheet 5 goes in between 28 and 45."
  expect nest_step(Book { ..quartos, sizes: [1] }.sheet(1))
    == "nothing: with 9 on top, spine left, this is the whole gathering."
}

test "the blanks are counted and placed" {
  expect plain(blanks(quartos)) == "Blanks 13 at the end: pages 36–48, sheets 4–6."
  expect plain(blanks(Book { ..quartos, pages: 47 })) == "Blanks 1 at the end: page 48, sheet 4."
  expect plain(blanks(Book { ..quartos, pages: 48 })) == "Blanks none."
}
