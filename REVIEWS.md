# Reviews

The owner has since answered all six questions below. 3 and 4 stay as they are. The other four, and the
bug with the number pad's Enter, are fixed.

## 2027-01-06, at c6c5d4c, after the tumble

No bug was found.

### For the owner to decide

NOTES.md allows each of these, but they could hurt a user. Each was seen in the built program.

1. **Should v be able to resize the FRONT, or hide the steps or the sheet?** It can while the answer to
   g or b is shown. The pages and arrows stay the same, so this breaks "never changes a FRONT" only if
   that covers the drawing's size. Press b and then v:
   - `1000 -f folio -n 4` at 80 by 24: the FRONT shrinks from 33 by 12 cells to 29 by 11.
   - `150 -n 2` at 78 by 24: the Fold, Nest and Blanks lines give way to "Make the window larger…".
   - The same at 78 by 19: the whole sheet does.
2. **Should the plan say which turn is chosen?** With `68 -f folio -n 4 --even`, press o and v. Nothing
   on the screen changes, so a binder may press v again and then save the wrong turn. Until the plan is
   closed or the file is read, the only sign is whether the saved name has `-tumble`.
3. **Should a huge save ask first?** With `1000000000` pages, s wrote about 200 MB in two seconds, and
   went on. A key stops it once that's offered, but Ctrl-C in the first second is ignored. Killing the
   program left those 200 MB in a hidden `.part` file.
4. **Should keys be lost after a quick save too?** NOTES.md says so only in its line on slow saves. With
   100 pages, s, v and s typed 0.1 s apart saved only the sideways file. At 0.2 s apart, both were saved.

### What was tried

All of it was done with the built program, on a pseudo-terminal.

- 400 random books of up to 1,040 pages, across the foldings, turns, lists of sizes, thin ends and
  evening out. A model of paper that shares nothing with the project folded and nested each saved text.
  Order, heads, fold checks, sizes, blanks and the plan were right, and g's screens agreed with the file.
- The keys, pages and file names of the ticket's six cases. Twelve sideways books had the same saves as
  in the build from before the tumble, and the same screens but for the last row of key help.
- 9,000 random keys and resizes, with counts up to 10^16, 50 sizes, and windows from 0 by 0 to 500 by
  150. Nothing panicked. Both turns were compared in every window from 39 by 16 to 82 by 35.
- Pasted lines, tabs, signs, wide digits and a number of 400 digits, bursts of keys, and bad options.
- Saves with the name taken by a file, a folder, a pipe or a link, from two programs at once, into a
  linked, moved or deleted folder, and cut short by a size limit. Long saves were resized, suspended,
  stopped and hung up on. No file was replaced, and no half layout was left under a save's name.

Not tried: real paper, a real printer, a disk that can't rename safely, or one that fails at the very
end of a save.

## 2027-01-06, at c5147b9, a second look

One small bug was found, in answering a question. No wrong page, lost file or panic was seen.

### Bug

1. **In tmux, the number pad's Enter doesn't accept an answer.**
   - Input: start `tmp/main` in tmux (3.3a), type `70`, and press the number pad's Enter, as
     `tmux send-keys 70 KPEnter` does.
   - Right answer: a book of 70 pages, since the screen says "Enter accept". The shell in the same
     window takes that key as Enter, and the number pad is a natural place to type a page count.
   - What it did: nothing. "How many pages? 70" stays open, with no complaint, under the book of 16
     pages. Later keys go into the answer. The questions of p, n and g do the same. The main Enter works.
   - To see it without tmux, send `70` and a line feed, which is what tmux sends for that key. The main
     Enter is lost too if `70` and Enter are typed ahead, as during `sleep 1; tmp/main`.

### For the owner to decide

The four questions above are still open.

5. **Should Alt and a letter act as that letter?** With `70` pages, press p, type `120`, and press Alt-f,
   which moves by a word in a shell. The question closes, the 120 is lost, and the octavo becomes a
   folio. Alt-b closes it and jumps to the first blank. Some terminals send these for Alt and an arrow.
6. **Should a short window still say that there are blanks?** `70 -n 4` adds 58. At 80 by 22 its first
   screen doesn't mention them, since the Blanks line is dropped with the steps. NOTES.md allows that,
   and b, the plan and the later sheets do show them.

### What was tried

All of it was done with the built program, started from a shell in tmux.

- Function, control, Alt and number pad keys, and editing an answer. Ctrl-Z with fg, bg and a resize,
  Ctrl-L over another program's output, and the terminal's modes after q.
- Redirected and closed streams, the program piped into itself, a dumb terminal, the C locale, NO_COLOR,
  and repeated or mistyped options.
- The disks that the first review left out, by failing or delaying system calls with strace: no
  exclusive rename, no hard links either, a full disk, a failed rename, removal or sync, and a key
  during a slow sync. No file was replaced or cut short. A failure at the very end said "Not saved"
  and left the whole file, as NOTES.md says. A save whose first 3,000 names were taken took under a second.
- The sizes, plans, refusals and file names of the eight cases in the earlier ticket, on gatherings.
- The first sheet of three sideways books against the build from before the tumble, at every width
  from 36 to 100 and at four heights. Everything above the footer was the same.
- The plan under a question, a refusal and a save's message, and a sheet with b's answer, in 91 windows
  from 20 by 4 to 80 by 24. No marked row was cut short, and no sheet was shown without its turn. The
  question about pages was cut off only in windows of 9 rows or fewer and 45 columns or fewer.

Not tried: real paper, a real printer, a real keyboard, or a real disk of those kinds.
