# foldsheet

Shows a hand bookbinder where every page lands on a folded sheet, and which way it faces. Choose a
page count, folio, quarto or octavo, and how many sheets nest in each gathering.

               FRONT                               BACK
     ●────(3)───(1)───(3)────┐           ┌────(3)───(1)───(3)────●
     │     ╎     ╎     ╎     │           │     ╎     ╎     ╎     │
     │  5  ╎ 12  ╎  9  ╎  8  │           │  7  ╎ 10  ╎ 11  ╎  6  │
     │  ↓  ╎  ↓  ╎  ↓  ╎  ↓  │ turn over │  ↓  ╎  ↓  ╎  ↓  ╎  ↓  │
    (2)╌╌╌╌┼╌╌╌╌╌┼╌╌╌╌╌┼╌╌╌╌╌│ ════════▶ │╌╌╌╌╌┼╌╌╌╌╌┼╌╌╌╌╌┼╌╌╌╌(2)
     │  ↑  ╎  ↑  ╎  ↑  ╎  ↑  │ sideways  │  ↑  ╎  ↑  ╎  ↑  ╎  ↑  │
     │  4  ╎ 13  ╎ 16  ╎  1  │           │  2  ╎ 15  ╎ 14  ╎  3  │
     │     ╎     ╎blank╎     │           │     ╎blank╎     ╎     │
     └───────────────────────┘           └───────────────────────┘

Each arrow points to the head of its page. Dashed lines are folds, numbered in order. The sheet always
turns over sideways, like a page of a book, and ● is the same corner of the paper on both sides. Below
the drawing are the steps to turn, fold and nest that sheet.

## Running it

It needs a UTF-8 terminal, best at 80 by 24 or larger.

    stet build
    tmp/main                                # asks for the page count
    tmp/main 70 --folding quarto --nest 2   # add --thin for a thin last gathering

| Key | What it does |
|-|-|
| ← →, Space | Flip through the sheets. Home and End go to the first and the last |
| ↑ ↓, Page Up, Page Down | Flip through the gatherings |
| g | Go to a page, and say what's on its back |
| b | Go to the first blank |
| p | Type the page count |
| f | Change between folio, quarto and octavo |
| n, + - | Type or step the number of sheets in a gathering |
| t | Leave the spare sheets out of the last gathering, or put them back |
| s | Save every sheet as text in the working folder, as in `70pp-quarto-nest2.txt` |
| q | Quit |

## What's proved

These hold for every page count, folding and nesting. Those about paper are proved against
src/paper.stet, a model of a sheet being turned, folded and nested. It takes each scheme's size and
folds from the program, and knows nothing of where the pages go.

- The page worked out for each panel is the one that a reader reaches there once the book is folded
  and nested, and its head ends up at the top. Each sheet carries on exactly where the one before it
  leaves off.
- Every page has exactly one panel. Looking a page up finds that panel, and the other page of its leaf
  is directly behind it, facing the same way.
- Each crease has the number of the fold that bends it, and the two panels chosen as a fold's check do
  meet at that fold.
- There's room for every page, with the fewest blanks that fill the last gathering, or with a thin
  one, the last sheet. Only the pages after yours count as blank, and the sheets found to have blanks
  are exactly those that do.
- Going to a page or to the first blank picks the sheet that it's on, and picks it and the page on
  its back to highlight. Flipping skips no sheet or gathering, and stops at the ends. A change of
  layout stays at the same page, if the book still has it.
- The panel size that's chosen makes the drawing fit its room, and none is chosen only if even the
  smallest is too large.
- Counting sheets and blanks, looking up a page of the book, moving around and changing the layout
  never panic.
- Only a save touches files. It writes and renames only by calls that refuse a name that's taken, and
  it moves or removes nothing but the draft that it has just made.

The proofs stop at those answers, and say nothing of how they're drawn or worded. They don't rule out
a panic in the drawing, the wording or the saving. That a taken name is refused is the promise of
Stet's library. It has one exception: on a disk with neither hard links nor exclusive renames, a file
that arrives under the same name at the very moment of a save could be replaced.

## What's only tested

The drawing, the words, which key does what, and what a saved file holds.

- A simulated binder reads the drawings, and turns, folds, nests and stacks paper by the exact words,
  and then reads the book. That's done from the saved text, and from the screen in four sizes of
  window, and the two have to show the same sheets. The crease numbers, the titles and the line about
  blanks have to match the paper. Of a book that's too long to bind, single sheets are folded.
- In windows of many other sizes, a sheet is shown whole, with its turn and the same pages, or not at
  all. With 24 rows and at least 24 columns, a question and the number being typed are shown whole.
- What's said and highlighted about a page agrees with the drawing, for every page of some short books
  and for some pages of the longest.
- The keys do what a plain model says, in generated sequences.
- On a simulated disk that fills, fails or loses power, a save never leaves half a layout under its
  name. Files that were there already are kept. A script stops a long save in the built program.
- On a simulated slow disk, a key stops a save only once the screen has offered that.

Nothing has been tried on real paper.

## What's checked at run time

A sheet, page or panel that's asked for has to be in the book, and a panel's words have to fit it.
Where that isn't proved it's checked on every call, so a slip would panic and not draw a wrong page.
