# foldsheet

Shows a hand bookbinder where every page lands on a folded sheet, and which way it faces. Choose a
page count, folio, quarto or octavo, and how many sheets nest in each gathering.

               FRONT                               BACK
     ●────(3)───(1)───(3)────┐           ┌────(3)───(1)───(3)────●
     │     ╎     ╎     ╎     │           │     ╎     ╎     ╎     │
     │  5  ╎ 12  ╎  9  ╎  8  │           │  7  ╎ 10  ╎ 11  ╎  6  │
     │  ↓  ╎  ↓  ╎  ↓  ╎  ↓  │ turn over │  ↓  ╎  ↓  ╎  ↓  ╎  ↓  │
    (2)╌╌╌╌┼╌╌╌╌╌┼╌╌╌╌╌┼╌╌╌╌╌│ ════════▶ │╌╌╌╌╌┼╌╌╌╌╌┼╌╌╌╌╌┼╌╌╌╌(2)
     │  ↑  ╎  ↑  ╎  ↑  ╎  ↑  │ sideways  │  ↑  ╎  ↑  ╎  ↑  ╎  ↑  │
     │  4  ╎ 13  ╎ 16  ╎  1  │           │  2  ╎ 15  ╎ 14  ╎  3  │
     │     ╎     ╎blank╎     │           │     ╎blank╎     ╎     │
     └───────────────────────┘           └───────────────────────┘

Each arrow points to the head of its page. Dashed lines are folds, numbered in order. The sheet turns
over sideways, like a page of a book, and ● is the same corner of the paper on both sides. Below the
drawing are the steps to turn, fold and nest that sheet.

If your printer tumbles a sheet, turning it end over end, press v. The BACK is then drawn as it comes
out, with ● at its bottom left, and the steps fold it from there.

               FRONT                               BACK
     ●────(3)───(1)───(3)────┐           ┌────(3)───(1)───(3)────┐
     │     ╎     ╎     ╎     │           │     ╎     ╎blank╎     │
     │  5  ╎ 12  ╎  9  ╎  8  │           │  3  ╎ 14  ╎ 15  ╎  2  │
     │  ↓  ╎  ↓  ╎  ↓  ╎  ↓  │ turn end  │  ↓  ╎  ↓  ╎  ↓  ╎  ↓  │
    (2)╌╌╌╌┼╌╌╌╌╌┼╌╌╌╌╌┼╌╌╌╌╌│ over end  │╌╌╌╌╌┼╌╌╌╌╌┼╌╌╌╌╌┼╌╌╌╌(2)
     │  ↑  ╎  ↑  ╎  ↑  ╎  ↑  │  ▼  ▼  ▼  │  ↑  ╎  ↑  ╎  ↑  ╎  ↑  │
     │  4  ╎ 13  ╎ 16  ╎  1  │           │  6  ╎ 11  ╎ 10  ╎  7  │
     │     ╎     ╎blank╎     │           │     ╎     ╎     ╎     │
     └───────────────────────┘           ●───────────────────────┘

The plan shows the whole book, with ▶ at the gathering in view. This is 68 pages in folio, nested by 4
and evened out. The middle is the two pages that face each other where the gathering is sewn.

        Plan: 5 gatherings · 17 sheets · no blanks
      Gathering  Size  Sheets  Pages  Middle  Blanks
    ▶ 1          4     1–4     1–16   8, 9
      2          4     5–8     17–32  24, 25
      3          3     9–11    33–44  38, 39
      4          3     12–14   45–56  50, 51
      5          3     15–17   57–68  62, 63
    Sheets turn sideways ───────────────────────────

## Running it

It needs a UTF-8 terminal, best at 80 by 24 or larger.

    stet build
    tmp/main                                # asks for the page count
    tmp/main 70 --folding quarto --nest 2   # add --thin for a thin last gathering, or --even
    tmp/main 100 --nest 2,3,4               # a size for each gathering, and the last repeats
    tmp/main 70 --tumble                    # each sheet turns end over end

| Key | What it does |
|-|-|
| ← →, Space | Flip through the sheets. Home and End go to the first and the last |
| ↑ ↓, Page Up, Page Down | Flip through the gatherings |
| g | Go to a page, and say what's on its back |
| b | Go to the first blank |
| p | Type the page count |
| f | Change between folio, quarto and octavo |
| n | Type the number of sheets in a gathering, or up to 50 sizes with commas between them |
| + - | Step every size by one |
| v | Switch between the sideways turn and the tumble. It works in the plan too |
| t | Leave the spare sheets out of the last gathering, or put them back |
| e | Even out: share just the sheets that are needed among as many gatherings, or go back to your sizes. e and t turn each other off |
| o | Show the plan in place of the sheet. o or Esc goes back, and so does a jump by g or b |
| s | Save the plan and every sheet as text in the working folder, as in `70pp-quarto-nest2.txt` or `100pp-quarto-mixed-even-tumble.txt` |
| q | Quit |

In an answer, Alt-b and Alt-f move by a word and Alt-d deletes one. Otherwise Alt and a letter does
nothing. A terminal sends it just as it sends Esc and then that letter, so an Esc that a letter follows
within a twentieth of a second is taken as Alt, and neither key has its own effect.

A save never replaces a file, with one limit. On a disk with neither hard links nor exclusive renames
it goes ahead, and a file that arrives under the same name at that very moment could be replaced.

## What's proved

The proofs cover what the program works out from a layout: its page count, folding, sizes and turn, and
whether it's full, thin or evened out. They hold for every layout. Those about paper are proved against
src/paper.stet, a model of a sheet being turned, folded and nested. It takes each scheme's size and
folds from the program, and knows nothing of where the pages go. A panel is the space for one page on
one side of a sheet.

- The page worked out for each panel is the one that a reader reaches there once the book is folded
  and nested, and its head ends up at the top. Each sheet carries on exactly where the one before it
  leaves off.
- Every page has exactly one panel. Looking a page up finds that panel, and the other page of its leaf
  is directly behind it. Their heads point the same way with the sideways turn, and opposite ways with
  the tumble, as each side lies when it's facing up.
- The turn changes no page or head on a FRONT, no number in the plan, and no page's sheet or side.
  Switching it changes nothing else in the layout, stays at the same sheet, and neither opens nor
  closes the plan.
- Each crease has the number of the fold that bends it. The two pages chosen to check a fold, as in
  "3 lands on 2", do meet at that fold.
- Gatherings take your sizes in order, with the last repeated, and there are no more of them than the
  pages need. Only a thin last gathering or evening out changes a size.
- Evening out keeps the number of gatherings and never adds a sheet. No two gatherings are then more
  than one sheet apart, and the thicker ones come first. Turning it on or off keeps your own sizes.
- There's room for every page, with the fewest blanks that fill the last gathering, or in a thin or
  evened book, the last sheet. Only the pages after yours count as blank, and the sheets found to have
  blanks are exactly those that do.
- The numbers worked out for a row of the plan are true of its gathering: its sheets, the pages on
  them, the two that meet inside its innermost sheet, and its blanks. If any rows are picked for the
  screen, they include the gathering in view.
- Going to a page or to the first blank picks the sheet that it's on. That page and the one on its back
  are the two picked to highlight. Flipping skips no sheet or gathering, and stops at the ends. A change
  of layout stays at the same page, if the book still has it.
- By the program's own measure of a drawing, the panel size that's chosen fits the room, and none is
  chosen only if even the smallest is too large.
- Counting sheets and blanks, working out a row of the plan, looking up a page of the book, moving
  around and changing the layout never panic (stop with an internal error).
- Only a save touches files. It writes a draft file and then renames it, both by calls that refuse a
  name that's taken. It moves or removes nothing but that draft.

The proofs stop at those answers, and say nothing of how they're drawn or worded. They don't rule out
a panic in the drawing, the wording or the saving. That a taken name is refused is the promise of
Stet's library, with the one limit that's given above.

## What's only tested

That you get the layout or the page that you asked for is only tested: reading the command line, a
typed number or a list of sizes, and which key does what. So are the drawing, the words, fitting them
whole into the window, and a saved file's name and text.

- A simulated binder reads the drawings, and turns, folds, nests and stacks paper by the exact words,
  and then reads the book. That's done with each turn, from the saved text and from the screen in four
  sizes of window, and the two have to show the same sheets. The crease numbers, the titles and the
  line about blanks have to match the paper. Of a book that's too long to bind, single sheets are
  folded.
- The plan, saved and on the screen, has to match the gatherings that the binder made. For longer
  books it's compared with a model. In cramped windows a row is shown whole or not at all, one is
  marked, and any that are left out are counted.
- In windows of many other sizes, a sheet is shown whole, with its turn and the same pages, or not at
  all. With 24 rows and at least 24 columns, a question and the number being typed are shown whole,
  and so is the end of a long list.
- A sheet is shown without the Blanks line only where even the smallest drawing leaves no room for it.
- For a few books, the saved text and the smallest windows that show a sheet, its steps or the plan's
  marked row are held to recorded values.
- What's said and highlighted about a page agrees with the drawing, for every page of some short books
  and for some pages of the longest.
- The plan names the turn that's chosen, in windows of many sizes, and has the same rows for both.
- For generated books in windows of many sizes, v leaves the FRONT and each step where they were, with
  or without an answer to g or b. The tumble stays on through other changes of layout.
- The keys do what a plain model says, in generated sequences. A line feed acts as Enter at every
  question, and Alt and a letter never acts as Esc or as that letter.
- On a simulated disk that fills, fails or loses power, a save never leaves half a layout under its
  name. Files that were there already are kept. A script stops a long save in the built program.
- On a simulated slow disk, a key stops a save only once the screen has offered that.

Nothing has been tried on real paper.

## What's checked at run time

A gathering, sheet, page or panel that's asked for has to be in the book, and a panel's words have to
fit it. Where that isn't proved it's checked on every call, so a slip would panic and not draw a wrong
page.
