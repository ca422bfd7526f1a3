# Notes

## Open questions about the spec
None.

## Rules that must always hold
1. Whatever the sizes and the turn, sheets that I fold and nest exactly as shown read 1, 2, 3… with
   every page upright, none missing and none doubled.
2. Whenever I can see a sheet, I can see which way it turns over, and turning it that way puts the
   right page behind every page.
3. I get no more blanks than it takes to fill the last gathering, and I'm shown where they fall.
4. Jumping to a page shows the sheet that it's on, and tells me truly what's on its back.
5. The saved text has every sheet just as the screen shows it, and saving never replaces a file
   of mine. README.md gives the one limit, on a disk that can't rename safely.
6. The plan, shown or saved, is true of the gatherings that those sheets make.
7. Evening out never adds a sheet, and leaves no two gatherings more than one sheet apart.
8. The choice of turn never changes a FRONT, the plan's rows and totals, or which pages are on a sheet.
   Nor does it change how large the FRONT is, where it is, or whether I see the sheet and its steps,
   except while a save's message is shown.

## Other rules that a user would notice

### The book
- The book reads from left to right, with its spine on the left.
- Each sheet is folded by itself, and then they're nested. Folding a pile at once gives another order.
- Folding starts from the BACK as it's drawn. So a tumbled sheet is folded left over right and bottom
  over top, and never has to be spun around first.
- Blanks are numbered on from the last page, so that the steps and g can name them.
- Page counts and sizes run from 1 to 10^16. The top is only there to keep the arithmetic in range.

### Changing the layout
- A change keeps the same page in view, or the last page if the book no longer has it. Only v changes
  the turn.
- Sizes that the book doesn't reach still count for + and -, and for `mixed` in a save's name.
- While a book is evened out, n, + and - change the binder's own sizes, which set how many gatherings
  there are.

### The screen
- The title gives the sizes that the gatherings really have, as a range if they differ.
- "Upright" and "upside down" say how a page is drawn. The two pages of a tumbled leaf face opposite
  ways, so g and b give the way of each.
- The drawing fills the room that the words leave. Where the answer to g or b is a row shorter for one
  turn, an empty row makes up for it.
- A window that's short of room drops the Fold and Nest steps and says so. Then it drops the hint
  about t, then the Blanks line, and last the whole sheet. Each goes only if even the smallest drawing
  leaves no room for it.
- While the plan is open, the rule under it names the turn, in any window of 14 columns or more.
- Where the plan's table doesn't fit, each row is written out in words, and wraps. The key help
  gives way to the marked row. If that row still can't be shown whole, with a word about any others,
  the plan asks for a larger window.

### Questions and keys
- Esc at the opening question keeps 16 pages.
- The plan stays open if g is refused or canceled, or if b finds no blank. Esc closes an open question
  before it closes the plan.
- A line feed acts as Enter at every question, so Ctrl-J does too.
- Alt with a digit, a sign, an arrow or Enter is neither Esc nor that key. Two quick Escs are two Escs.
- In a narrow window, the answer to a question is typed on a row of its own.
- The exit code is 0 after q, 130 after Ctrl-C, 1 with no terminal and 2 for a bad command line.

### Saving
- If a save's name is taken, the new file gets a number, as in `70pp-quarto-nest2.2.txt`.
- A save starts without asking, however large. If it takes over a second, it offers to stop at any key.
  Keys pressed before that offer are ignored, even during a quick save.
- If the disk fails at the very end of a save, it says "Not saved", though the whole file may be there.
- A save that's killed outright may leave a hidden `.foldsheet-….part` file, which can be deleted.
