# foldsheet

This terminal program shows a hand bookbinder where every page of a book lands on a folded sheet, and
which way it faces. You give it a page count, a folding and the size of your gatherings. It draws both
sides of each sheet, says how to turn, fold and nest it, and saves all of that as text for the bench.

- A **folio** is a sheet that's folded once, to make 4 pages. A **quarto** is folded twice, to make 8,
  and an **octavo** three times, to make 16.
- A **gathering** is one or more folded sheets, nested one inside another and sewn through the fold.
  Its **size** is its number of sheets. A book is a stack of gatherings.
- A **blank** is an empty page that's added after your last one, to fill the last gathering.

## An example

You need Stet to build the program, and a UTF-8 terminal, best at 80 by 24 or larger. These commands
lay out 70 pages in quarto, with two sheets to a gathering.

    stet build
    tmp/main 70 --folding quarto --nest 2

To find page 5, press `g`, type `5` and press Enter. A window of 80 by 24 then shows this.

                      70 pages · quarto · 2 sheets to a gathering
               Sheet 2 of 10 · gathering 1 of 5 (pages 1–16) · innermost
                           FRONT                       BACK
                     ●──────(2)──────┐           ┌──────(2)──────●
                     │       ╎       │           │       ╎       │
                     │   9   ╎   8   │           │   7   ╎  10   │
                     │   ↓   ╎   ↓   │           │   ↓   ╎   ↓   │
                     │       ╎       │ turn over │       ╎       │
                    (1)╌╌╌╌╌╌┼╌╌╌╌╌╌╌│ ════════▶ │╌╌╌╌╌╌╌┼╌╌╌╌╌╌(1)
                     │       ╎       │ sideways  │       ╎       │
                     │   ↑   ╎   ↑   │           │   ↑   ╎   ↑   │
                     │  12   ╎   5   │           │   6   ╎  11   │
                     │       ╎       │           │       ╎       │
                     └───────────────┘           └───────────────┘
     Turn   sideways, like a book's page. The top edge stays on top; ● goes right.
     Fold   this sheet by itself, from BACK up with ● at the top right:
       (1)  top half down onto the bottom, so 7 lands on 6.
       (2)  right half over onto the left, so 9 lands on 8. It's the spine.
     Nest   with 5 on top, spine left: into sheet 1, between 4 and 13.
     Blanks 10 at the end: pages 71–80, sheets 9–10. Press t for only 2.
     ──────────────────────────────────────────────────────────────────────────────
     Page 5 is on the FRONT, backed by 6. Both are upright.
     ←→ sheet   ↑↓ gathering   g go to page   b first blank   s save   q quit
     p pages   f fold   n + - nest   v tumble   t thin end   e even out   o plan

Each arrow points to the head, or top, of its page. Dashed lines are folds, numbered in order. The
sheet turns over sideways, and ● is the same corner of the paper on both sides.

Now press `s`. The program saves every sheet as `70pp-quarto-nest2.txt`, in the folder that you ran it
from.

If your printer tumbles a sheet, turning it end over end, press `v`. The BACK is then drawn as it comes
out, and the steps fold it from there. Pressing `s` now saves `70pp-quarto-nest2-tumble.txt`.

                           FRONT                       BACK
                     ●──────(2)──────┐           ┌──────(2)──────┐
                     │       ╎       │           │       ╎       │
                     │   9   ╎   8   │           │  11   ╎   6   │
                     │   ↓   ╎   ↓   │           │   ↓   ╎   ↓   │
                     │       ╎       │ turn end  │       ╎       │
                    (1)╌╌╌╌╌╌┼╌╌╌╌╌╌╌│ over end  │╌╌╌╌╌╌╌┼╌╌╌╌╌╌(1)
                     │       ╎       │  ▼  ▼  ▼  │       ╎       │
                     │   ↑   ╎   ↑   │           │   ↑   ╎   ↑   │
                     │  12   ╎   5   │           │  10   ╎   7   │
                     │       ╎       │           │       ╎       │
                     └───────────────┘           ●───────────────┘

Press `o` to see the plan of the whole book, which each saved file has too. ▶ marks the gathering in
view. The middle is the two pages that face each other where the gathering is sewn.

                       Plan: 5 gatherings · 10 sheets · 10 blanks
                      Gathering  Size  Sheets  Pages  Middle  Blanks
                    ▶ 1          2     1–2     1–16   8, 9
                      2          2     3–4     17–32  24, 25
                      3          2     5–6     33–48  40, 41
                      4          2     7–8     49–64  56, 57
                      5          2     9–10    65–80  72, 73  10

Press `q` to quit.

## Options and keys

If you leave out the page count, the program begins by asking for it.

| Option | What it does |
|-|-|
| `-f`, `--folding` | Choose `folio`, `quarto` or `octavo`. The default is octavo. |
| `-n`, `--nest` | Set the size of a gathering. The default is 1. A list such as `2,3,4` gives each gathering its own size, and the last size repeats. |
| `-t`, `--thin` | Make the last gathering thin, by leaving out the sheets that your pages don't need. |
| `-e`, `--even` | Even the book out, by sharing just the sheets that are needed among as many gatherings. It can't be used with `--thin`. |
| `--tumble` | Turn each sheet end over end, and not sideways. |
| `-h`, `--help` | List the options. |

| Key | What it does |
|-|-|
| ← →, Space | Flip through the sheets. Home and End go to the first and the last. |
| ↑ ↓, Page Up, Page Down | Flip through the gatherings. |
| g | Go to a page, and say what's on its back. |
| b | Go to the first blank. |
| p | Type the page count. |
| f | Change between folio, quarto and octavo. |
| n | Type the size of a gathering, or up to 50 sizes with commas between them. |
| + or = | Add a sheet to every size. |
| - | Take a sheet from every size, unless one of them is 1. |
| v | Switch between the sideways turn and the tumble. It works in the plan too. |
| t | Make the last gathering thin, or full again. |
| e | Even the book out, or go back to your own sizes. e and t turn each other off. |
| o | Show the plan in place of the sheet. o or Esc goes back, and so does a jump by g or b. |
| s | Save the plan and every sheet as text. The file is named after the layout, as in `100pp-quarto-mixed-even-tumble.txt`. |
| q | Quit. |

While you type an answer, Alt-b and Alt-f move by a word, and Alt-d deletes one. Otherwise Alt and a
letter does nothing.

## Limits

- Nothing has been tried on real paper.
- A terminal sends Alt and a letter just as it sends Esc and then that letter. So an Esc that a letter
  follows within a twentieth of a second is taken as Alt, and neither key has its own effect.
- A terminal that sends Enter as a carriage return and a line feed gives two Enters. There, a refused
  answer closes its question.
- A save never replaces a file, with one limit. On a disk with neither hard links nor exclusive renames
  it goes ahead, and a file that arrives under the same name at that very moment could be replaced.

## What's proved, and what's only tested

A layout is a page count, a folding, the sizes and a turn, in a book that's full, thin or evened out.
What's proved holds for every layout, and what's tested holds for the cases that were tried. The proofs
cover what the program works out, and not how that's drawn or worded. `stet prove --thorough` checks
them, and `stet test --thorough --scripts` runs the tests.

### The book reads in order, with every page upright

These are proved against src/paper.stet, a model of a sheet being turned, folded and nested. It takes
each folding's size and folds from the program, and knows nothing of where the pages go. A panel is the
space for one page on one side of a sheet.

- The page worked out for each panel is the one that a reader reaches there, and its head ends up at
  the top. Every page has exactly one panel, and each sheet carries on where the one before leaves off.
- Each crease has the number of the fold that bends it. The two pages chosen to check a fold, as in
  "3 lands on 2", do meet at that fold.

The drawings and the words of the steps are only tested. A simulated binder reads them, turns, folds,
nests and stacks paper by the exact words, and then reads the book. The crease numbers and the titles
have to match the paper. That's done with each turn, from the saved text and from the screen in four
sizes of window. Of a book that's too long to bind, single sheets are folded.

### You can see which way the sheet turns

It's proved that the turn changes no page or head on a FRONT, no number in the plan, and no page's sheet
or side. Switching it changes nothing else in the layout, stays at the same sheet, and neither opens nor
closes the plan.

It's only tested that a sheet or the plan is shown with its turn, and that v leaves the FRONT and each
step where they were on the screen. Those tests use generated books, in windows of many sizes.

### You get your gatherings, and no more blanks than they need

These are proved.

- Gatherings take your sizes in order, with the last repeated, and there are no more of them than the
  pages need. Only a thin last gathering or evening out changes a size.
- Evening out keeps the number of gatherings and never adds a sheet. No two gatherings are then more
  than one sheet apart, and the thicker ones come first. Turning it on or off keeps your own sizes.
- There's room for every page, with the fewest blanks that fill the last gathering, or in a thin or
  evened book, the last sheet. Only the pages after yours count as blank, and the sheets found to have
  blanks are exactly those that do.
- The numbers worked out for a row of the plan are true of its gathering: its sheets, the pages on
  them, the two that meet inside its innermost sheet, and its blanks.

The words of the title, the Blanks line and the plan are only tested. They have to match the book that
the simulated binder made. The plan of a longer book is compared with a model.

### The keys take you where you asked

These are proved.

- Going to a page or to the first blank picks the sheet that it's on. The other page of its leaf is
  directly behind it, and those are the two that are picked to highlight.
- Flipping skips no sheet or gathering, and stops at the ends. A change of layout stays at the same
  page, if the book still has it.

Reading the command line and your answers is only tested, and so is which key does what. Generated
sequences of keys are compared with a plain model. What's said and highlighted about a page is compared
with the drawing, for every page of some short books and for some pages of the longest.

### A small window doesn't mislead you

It's proved that, by the program's own measure of a drawing, the panel size that's chosen fits the room
that it's given, and none is chosen only if even the smallest is too large. If any of the plan's rows
are picked for the screen, they include the one that's to be marked.

What a window really shows is only tested, in many sizes.

- A sheet is shown whole, with its turn, or not at all. It's shown without the Blanks line only where
  even the smallest drawing leaves no room for that.
- A row of the plan is shown whole or not at all. One is marked, and any that are left out are counted.
- With 24 rows and 24 to 90 columns, a question and the number being typed are shown whole. The end of
  a long list stays in sight at the five widths that are tried.
- For two books, some small windows are recorded that have to go on showing the sheet, its steps or the
  plan's marked row.

### A save is whole, and keeps your other files

It's proved that only a save touches files. It writes a draft file and then renames it, both by calls
that refuse a name that's taken, and it moves or removes nothing but that draft. That those calls do
refuse is the promise of Stet's library, with the one limit that's given above.

The rest is only tested.

- The file has the right name, and the same sheets as the screen. For a few books, its text has to match
  a recorded checksum.
- On a simulated disk that fills, fails or loses power, a save never leaves half a layout under its
  name. A file that already had the name is kept, even if a step of the save fails.
- On a simulated slow disk, a key stops a save only once the screen has offered that. A script stops a
  long save in the built program.

### The program keeps running

It's proved that counting sheets and blanks, working out a row of the plan, looking up a page of the
book, moving around and changing the layout never panic, which is to stop with an internal error.

That isn't proved of the drawing, the wording or the saving. A gathering, sheet, page or panel that they
ask for has to be in the book, and a panel's words have to fit it. Where that isn't proved it's checked
on every call, so such a slip would panic and not be drawn.
