# Reviews

## 2027-01-06, at c6c5d4c, after the tumble

No bug was found.

### For the owner to decide

NOTES.md allows each of these, but they could hurt a user. Each was seen in the built program.

1. **Should v be able to resize the FRONT, or hide the steps or the sheet?** It can while the answer to
   g or b is shown. The pages and arrows stay the same, so this breaks "never changes a FRONT" only if
   that covers the drawing's size. Press b and then v:
   - `1000 -f folio -n 4` at 80 by 24: the FRONT shrinks from 33 by 12 cells to 29 by 11.
   - `150 -n 2` at 78 by 24: the Fold, Nest and Blanks lines give way to "Make the window larger…".
   - The same at 78 by 19: the whole sheet does.
2. **Should the plan say which turn is chosen?** With `68 -f folio -n 4 --even`, press o and v. Nothing
   on the screen changes, so a binder may press v again and then save the wrong turn. Until the plan is
   closed or the file is read, the only sign is whether the saved name has `-tumble`.
3. **Should a huge save ask first?** With `1000000000` pages, s wrote about 200 MB in two seconds, and
   went on. A key stops it once that's offered, but Ctrl-C in the first second is ignored. Killing the
   program left those 200 MB in a hidden `.part` file.
4. **Should keys be lost after a quick save too?** NOTES.md says so only in its line on slow saves. With
   100 pages, s, v and s typed 0.1 s apart saved only the sideways file. At 0.2 s apart, both were saved.

### What was tried

All of it was done with the built program, on a pseudo-terminal.

- 400 random books of up to 1,040 pages, across the foldings, turns, lists of sizes, thin ends and
  evening out. A model of paper that shares nothing with the project folded and nested each saved text.
  Order, heads, fold checks, sizes, blanks and the plan were right, and g's screens agreed with the file.
- The keys, pages and file names of the ticket's six cases. Twelve sideways books had the same saves as
  in the build from before the tumble, and the same screens but for the last row of key help.
- 9,000 random keys and resizes, with counts up to 10^16, 50 sizes, and windows from 0 by 0 to 500 by
  150. Nothing panicked. Both turns were compared in every window from 39 by 16 to 82 by 35.
- Pasted lines, tabs, signs, wide digits and a number of 400 digits, bursts of keys, and bad options.
- Saves with the name taken by a file, a folder, a pipe or a link, from two programs at once, into a
  linked, moved or deleted folder, and cut short by a size limit. Long saves were resized, suspended,
  stopped and hung up on. No file was replaced, and no half layout was left under a save's name.

Not tried: real paper, a real printer, a disk that can't rename safely, or one that fails at the very
end of a save.
