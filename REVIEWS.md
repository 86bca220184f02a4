# Reviews

## 2027-01-08, of 1577213
I found two small bugs. Neither loses a time or changes a round.

### What I tried
- The built program, on a terminal of 78 by 24: cases 1, 2, 4, 5 and 7 of the ticket for T, a win in
  practice, and T around R, Enter, a resize and Ctrl-Z. Also 9,000 random keys with resizes, bursts of
  2,000 keys, keys held through a stall, and 16, 256 and 24-bit color.
- Best times: two games at once, a hangup after a failed save, and a file that's empty, cut short,
  linked, full of street times, or damaged or replaced during a game.
- In a test that I didn't commit, all 999 street windows: take over at every seventh tick, play badly,
  go back, and finish with the run's keys. Each gave the same moment, won in its par and set no time.

### Bugs
1. **A linked file of times is named twice, with advice that's meant for a programmer.**
   - Input: make `best-times.json` a symbolic link to a good file in another folder, as a tool for
     dotfiles does, and start the game.
   - Right: if it can't be read, the game "names it once, gives the reason" (NOTES.md).
   - Seen: `Limits: denied a read of "…/best-times.json", since a symbolic link leads it out of its
     folder`, with three sentences on editing package.stet. Then `interference: can't read
     …/best-times.json: access is denied`, and exit 1.
2. **The keypad's middle key doesn't end a number.**
   - Input: on the list, type 4, then keypad 5 with Num Lock off, then 1. I sent that key as `ESC [ E`,
     `ESC O E` and `ESC [ G`.
   - Right: No. 1, since a digit starts a new number "after any other key, even a key that does nothing
     else" (NOTES.md).
   - Seen: No. 41 each time. Tab, Insert, F1, F12 and Alt-X all give No. 1.

### For the owner to decide
- **Should a loss in practice mention T?** Take over No. 2 at 4.00 s, press P and fall. The message is
  "Press R to try again", but R forgets the moment, and the run has to be watched again.
- **Should a slow band always hold the gnat on the street?** The test of that covers only the house. By
  the same measure, under a row for each slide, 35 of 563,606 rides fail on the street's starting
  meshes, in Nos. 268, 349, 439, 505, 601, 655, 703 and 811. In No. 655, press ←, then ↓ in column 54 of
  row 15, then A, and the gnat falls out. That follows the rule for rides in NOTES.md, and a change to
  that rule could change the street under saved times.
- **Should keys wait for a stalled terminal?** It affects T too. Pressed about 1.5 s into No. 2's run,
  during a stall, T took over at 4.08 s. A P during a stall didn't stop the gnat from falling out.
- **Should a game put back a time that has gone from the file?** Win Kitchen, replace the file with one
  that has only an Attic time, and quit. The game shows Kitchen's best to the end and exits with 0, but
  the file no longer has it.
- **Should the file be allowed to link to another folder?** The game won't start, as in bug 1. A linked
  folder works, and so does a link within the folder.

## 2027-01-08, of c93d801
I looked where the review above didn't, and found one small bug. It loses no time. The code hasn't
changed since that review, so its bugs and questions still stand.

### What I tried
All of this was in the built program.
- All 999 street windows on the screen. The dark cells and the gauge agree with a separate model that I
  fed from the hint and the readouts, leaving out cells too near a band's edge for their rounding. Each
  gnat starts on a dark cell, and undoing 1 to 17 slides gives the same dark cells back.
- Ctrl-Z under bash, followed by `bg`, `kill`, `exit`, a resize or another key, and with no shell at all.
  Also starting in the background or from a script, stop signals, and closing the terminal.
- Alt with each printable ASCII key, unfinished escape sequences, and pasting.
- Best times: a win with Enter, R or V and then Ctrl-C in the same burst, the folder removed during a
  game, odd paths for it, and files with huge, repeated, unknown or wrongly typed entries.
- Four minutes each on the list, paused and watching, with no leak. Holding → for 300 windows, with no
  lag. Terminals from 1 by 1 to 500 by 130.

### Bugs
1. **Alt-Esc quits the game from the middle of a round.**
   - Input: press Enter and →, and then Alt-Esc, which I sent as `ESC ESC`. Two presses of Esc 10 or 30 ms
     apart do the same, as when it's held down.
   - Right: the round carries on. "A key that's pressed with Alt does nothing", and "Esc and another key
     within 50 ms count as that" (NOTES.md).
   - Seen: the game quits with 0. It also does so from practice, a par run and the list. Alt-Q and the
     other keys that I tried with Alt do nothing.

### For the owner to decide
- **Should an arrow key that arrives in two parts give up the round?** A slow connection can split one.
  With 80 ms between `ESC` and `[A`, a hop counted as Esc, and the game went to the list. That follows
  the limit of 50 ms in NOTES.md.
- **Should a stop from outside pause the round, as Ctrl-Z does?** After `kill -TSTP`, the shell's prompt
  is drawn over the picture, and at `fg` the round is running at once. The time away doesn't count.
- **Should a relative `XDG_STATE_HOME` be ignored, as the XDG rules say?** With `XDG_STATE_HOME=rel`, times
  are saved under the folder that the game starts in, so from another folder they seem to be gone.
- **Should NOTES.md still say that a failed last save exits with 1?** It does at Q and Ctrl-C. At SIGTERM
  or SIGHUP, the game says that it can't save and ends by that signal. That seems right, since an earlier
  ticket had it end by the signal, so only the sentence would change.
