# foldsheet

Shows a hand bookbinder where every page lands on a folded sheet, and which way it faces. Choose a
page count, folio, quarto or octavo, and how many sheets nest in each gathering.

               FRONT                               BACK
     ●────(3)───(1)───(3)────┐           ┌────(3)───(1)───(3)────●
     │     ╎     ╎     ╎     │           │     ╎     ╎     ╎     │
     │  5  ╎ 12  ╎  9  ╎  8  │           │  7  ╎ 10  ╎ 11  ╎  6  │
     │  ↓  ╎  ↓  ╎  ↓  ╎  ↓  │ turn over │  ↓  ╎  ↓  ╎  ↓  ╎  ↓  │
    (2)╌╌╌╌┼╌╌╌╌╌┼╌╌╌╌╌┼╌╌╌╌╌│ ════════▶ │╌╌╌╌╌┼╌╌╌╌╌┼╌╌╌╌╌┼╌╌╌╌(2)
     │  ↑  ╎  ↑  ╎  ↑  ╎  ↑  │ sideways  │  ↑  ╎  ↑  ╎  ↑  ╎  ↑  │
     │  4  ╎ 13  ╎ 16  ╎  1  │           │  2  ╎ 15  ╎ 14  ╎  3  │
     │     ╎     ╎blank╎     │           │     ╎blank╎     ╎     │
     └───────────────────────┘           └───────────────────────┘

Each arrow points to the head of its page. Dashed lines are folds, numbered in order. The sheet always
turns over sideways, like a page of a book, and ● is the same corner of the paper on both sides. Below
the drawing are the steps to turn, fold and nest that sheet.

## Running it

It needs a UTF-8 terminal, best at 80 by 24 or larger.

    stet build
    tmp/main                                # asks for the page count
    tmp/main 70 --folding quarto --nest 2   # add --thin for a thin last gathering

| Key | What it does |
|-|-|
| ← →, Space | Flip through the sheets. Home and End go to the first and the last |
| ↑ ↓, Page Up, Page Down | Flip through the gatherings |
| g | Go to a page, and say what's on its back |
| b | Go to the first blank |
| p | Type the page count |
| f | Change between folio, quarto and octavo |
| n, + - | Type or step the number of sheets in a gathering |
| t | Leave the spare sheets out of the last gathering, or put them back |
| s | Save every sheet as text in the working folder, as in `70pp-quarto-nest2.txt` |
| q | Quit |

## What's proved

These hold for every page count, folding and nesting. They're proved against src/paper.stet, a model
of paper being turned, folded and nested that knows nothing of the layouts.

- The page worked out for each panel is the one that a reader reaches there once the book is folded
  and nested, and its head ends up at the top.
- Every page has exactly one panel. Looking a page up finds that panel, and the other page of its leaf
  is directly behind it.
- Each crease has the number of the fold that bends it, and the two panels chosen as a fold's check do
  meet at that fold.
- There's room for every page, with no spare gathering, and with a thin last gathering no spare sheet.
  The sheets found to have blanks are exactly those that do.

The proofs are about answers that are returned, and don't rule out a panic.

## What's only tested

Drawing those answers, the wording of the steps, the keys and saving. The main test reads the saved
text as a binder would, then turns, folds and nests simulated paper by its words, and reads the book.
Others check that a window of any size shows a sheet whole with its turn or not at all, and that a
save never replaces a file or leaves half a layout under its name. Nothing has been tried on real
paper.
