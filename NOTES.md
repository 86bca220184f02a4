# Notes

## What must always hold
1. The bands that I see come from the spacing, offset and angle of the two meshes, and nothing else.
2. A cell holds my gnat up exactly when it is drawn dark.
3. If I undo a slide, I get the same pattern back, cell for cell.
4. I win a window exactly when my gnat has reached every drop of jam before the blind did.
5. Only a win sets a best time, and a best time is never lost or made worse.
6. Every window can be won, at a pace that a person can type.
7. A band that I'm climbing inside never leaves my gnat behind while there's footing within three
   columns in its row, and never carries it into thin air.
8. Ctrl-Z never gains me time, and never costs me a round while the terminal is taking output. Keys
   wait for a stalled terminal, so a round can still be lost to a stall after Ctrl-Z or P.
9. A number always gives the same window and the same par run, on any machine, whatever I've played
   before.
10. If I press a par run's keys on the same ticks, I win in exactly its par.
11. Watching never sets or changes a best time.
12. Taking over from a par run moves nothing, collects nothing and takes no time.
13. Going back always gives me the moment at which I took over, whatever I've done since.
14. When the game ends, each best time that it showed me is in the file or beaten there, or else it says
    that it couldn't save.
15. A key that I press with Alt never leaves a round or quits the game.

## Other rules
- A mesh is one set of parallel threads.
- There is no sill, and a fall loses the round.
- The gnat stands on the cell below it. Dark cells never block it, so it can be inside a band, and
  can climb one by hopping. A hop rises three rows.
- When the bands move, a standing gnat goes onto the top of one if that's at most two rows away.
  Otherwise it keeps its place while it has footing, and then shifts up to three columns to find some, or
  a row up if it's inside the band. A faster band leaves it, and in a few places on the street so does
  a slow one, as is meant.
- A gnat that's rising in a hop is only carried if it's inside a band: its own cell and the one below
  are both dark just before the slide or turn. It stays where it is if it still has footing. Otherwise
  it's swept along its row to the nearest footing within three columns, the left one on a tie, or else
  left behind. It's never carried up or down, and keeps its heading and the rest of its hop.
- The gnat collects a drop in its own row, from up to one column away. It does so from each cell
  of a ride, but not from the corner of a diagonal step.
- The blind waits for a time that each window sets, and then covers a row each second. Covered cells
  are light and hold nothing. The round is lost as soon as one drop is covered.
- The clock starts at the first move or at P, and counts ticks of 0.08 s. A terminal that becomes
  too small pauses it. The part of a tick that was played before a pause still counts.
- Ctrl-Z pauses a running round just as P does, and suspends the game. The time away doesn't count. A
  paused round, a finished one or the menu comes back as it was, and the whole screen is drawn again.
- Only Ctrl-Z pauses and suspends. A stop that's sent from outside, as by `kill -TSTP`, doesn't pause.
- A round runs on while the terminal isn't taking output.
- A key that's pressed with Alt does nothing, except to end a number that's being typed. Esc and another
  key within 50 ms count as that, even if the other is Esc too. So do any number of Escs that each come
  within 50 ms of the last, as when it's held down.
- Every window is open from the start.
- A par run is a win by the ordinary rules, with at least three ticks from each key to the next. A par
  is at most 20 s. On the street it's at least 6 s, and the run never goes over 5 s without a drop.
- No two street windows are alike in meshes, start and jam. The hint gives both spacings and the back
  mesh's angle. The gnat starts standing, with no drop in reach.
- A street window has five to ten drops, in different cells. The outermost are at least 40 columns and
  8 rows apart. At least one can't be reached without a slide or a turn, even by waiting for the blind.
- A street window's blind waits for twice its par, rounded up to a whole second.
- Any ten numbers in a row include one that starts with floors, one with ramps and one with pillars,
  going by the gauge's arrow: upright, slanted and level.
- The list's eighth line starts at the lowest number that has no best time when the game starts, or at
  No. 1 if all have one. After that it's the last one chosen or played, whatever other games save.
- On the list, a fourth digit starts a new number. So does one after any other key, even a key that
  does nothing else, though the keypad's middle key, with Num Lock off, needn't end a number. A 0 that
  would start one is ignored, and doesn't go to the eighth line.
- Choosing or opening a window takes under a quarter of a second.
- Enter after a win goes from Skylight to No. 1, on by number, and from No. 999 to Kitchen.
- V gives up any round in progress. While I watch, my own moves do nothing, and only P resumes after a
  pause. Ctrl-Z and a terminal that's too small pause it, as they do a round.
- T takes over a par run that's going or paused. The keys that it has shown have taken effect, and it
  presses no more. The gnat keeps its heading and the rest of its hop. T does nothing once the run has
  ended, or in a round that I started from the beginning.
- A round that I took over is practice. It follows the usual rules, but its win says "as practice", and
  sets no best time or star. It says "Your turn" until I move or press P, and again each time that I go
  back.
- T goes back at any point in practice, even after a win. The moment includes the part of a tick that
  had been played. R, V, Esc and Enter after a win all forget it.
- After a fall or the blind, practice says "Press T to go back, or R to start again." Any other round
  says "Press R to try again."
- T is shown on screen just where it takes over or goes back.
- The game is drawn in color even under NO_COLOR, since light and dark are its rules.
- If the file of best times can't be read at the start, the game names it once, gives the reason,
  leaves it alone and exits with 1.
- A file of times that's a link out of its folder can't be read or saved, even if it was made during the
  game or leads to nothing. The reason is one line, which says to link the folder instead.
- A game takes in other games' best times whenever its clock stops, and each second while it's stopped.
  If it can't read the file then, it carries on with the times that it has.
- A best time is saved as soon as it's set. If that fails, the screen says so, and it's tried again
  with the next best time.
- At Ctrl-Z, on quitting and at a signal, the game saves any of its best times that the file lacks or has
  slower, even if the file was removed or the terminal isn't taking output. The file's other times stay.
  If it holds them all, or the game has none, nothing is written. A damaged file is left alone, and
  the save fails.
- If the last save fails, the game says so and exits with 1. At a signal, it says so and ends by that
  signal.
