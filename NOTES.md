# Notes

## Open questions about the spec
- **Does "only the blanks needed" mean a full last gathering?** The spec leaves a thinner one to the
  builder. Here the last gathering has as many sheets as the others until the binder asks for a thin
  one, and the screen says how many blanks that would save.
- **Are sheets nested before or after folding?** After: each is folded by itself, and then they're
  put one inside another. Folding a pile of quarto or octavo sheets at once gives another order, so
  the screen and the saved text say which is meant.
- **Should a save be refused on a disk that can't rename safely?** On one with neither hard links nor
  exclusive renames, a file that another program makes under the same name at the moment of a save is
  replaced, against rule 6. The save goes ahead there, since that takes a rare coincidence. The other
  ways are to refuse such disks, or to write straight to the name, where a crash leaves half a layout.

## Rules that must always hold
1. Sheets that I fold and nest exactly as shown read 1, 2, 3… with every page upright.
2. Every page is printed once: none is missing and none is doubled.
3. Whenever I can see a sheet, I can see which way it turns over, and turning it that way puts the
   right page behind every page.
4. I get no more blanks than it takes to fill the last gathering, and I'm shown where they fall.
5. Jumping to a page shows the sheet that it's on, and tells me truly what's on its back.
6. The saved text has every sheet just as the screen shows it, and saving never replaces a file
   of mine.

## Other rules that a user would notice
- The book reads from left to right, with its spine on the left.
- Blanks all go after the last page. They're numbered on from it, so that the steps and g can name them.
- The program starts with octavo, one sheet to a gathering. Esc at the opening question keeps 16 pages.
- Page counts and nestings run from 1 to 10^16. The top is only there to keep the arithmetic in range.
- Changing the layout keeps the same page in view, or the last page if the book no longer has it.
- A window that's short of room drops the steps other than the turn, and then the whole sheet.
- In a narrow window, the answer to a question is typed on a row of its own.
- If a save's name is taken, the new file gets a number, as in `70pp-quarto-nest2.2.txt`.
- A save that takes over a second can be stopped by any key. Keys pressed before that are ignored.
- If the disk fails at the very end of a save, it says "Not saved", though the whole file may be there.
- A save that's killed outright may leave a hidden `.foldsheet-….part` file, which can be deleted.
- The exit code is 0 after q, 130 after Ctrl-C, 1 with no terminal and 2 for a bad command line.
