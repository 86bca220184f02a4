# Notes

## What must always hold
1. The bands that I see come from the spacing, offset and angle of the two meshes, and nothing else. So
   if I undo a slide, I get the same pattern back, cell for cell.
2. A cell holds my gnat up exactly when it is drawn dark.
3. A band that I'm climbing inside never leaves my gnat behind while there's footing within three
   columns in its row, and never carries it into thin air.
4. I win a window exactly when my gnat has reached every drop of jam before the blind did.
5. Every window can be won at a pace that a person can type: if I press its par run's keys on the same
   ticks, I win in exactly its par.
6. A number always gives the same window and the same par run, on any machine, whatever I've played
   before.
7. Only a win of my own sets a best time, and never watching or practice.
8. A best time is never lost or made worse. When the game ends, each one that it showed me is in the file
   or beaten there, or else it says that it couldn't save.
9. Taking over from a par run moves nothing, collects nothing and takes no time. Going back always gives
   me that moment, whatever I've done since.
10. Ctrl-Z never gains me time, and never costs me a round while the terminal is taking output.
11. A key that I press with Alt never leaves a round or quits the game.

## Other rules
These are the ones that neither SPEC.md nor README.md gives.

### In the window
- A mesh is one set of parallel threads. The game is drawn in color even under NO_COLOR.
- Dark cells never block the gnat, so it can climb a band by hopping. It's inside one if its own cell and
  the one below are both dark, just before a slide or a turn. A ride keeps its heading and its hop.
- A diagonal step doesn't collect jam from the corner that it passes.
- Cells that the blind has covered are light, and hold nothing.

### The clock
- The clock starts at the first move or at P. Any move resumes a paused round, but only P a par run.
- Ctrl-Z and a terminal that's too small pause a round or a run as P does. A stop that's sent from
  outside, as by `kill -TSTP`, doesn't. After Ctrl-Z, the whole screen is drawn again.

### The street and the list
- A par run has at least three ticks from each key to the next, and takes at most 20 s. On the street it
  takes at least 6 s, and never goes over 5 s without a drop.
- No two street windows are alike in meshes, start and jam. The hint gives both spacings and the back
  mesh's angle. The gnat starts standing, with no drop in reach.
- A street window has five to ten drops, in different cells. The outermost are at least 40 columns and
  8 rows apart. At least one can't be reached without a slide or a turn, even by waiting for the blind.
- Any ten numbers in a row include one that starts with floors, one with ramps and one with pillars,
  going by the gauge's arrow: upright, slanted and level.
- The street's line starts at the lowest number that has no best time when the game starts, or at No. 1
  if all have one. After that it's the last one chosen or played, whatever other games save.
- Any key but a digit ends the number that's being typed, even one with Alt or one that does nothing
  else. Only the keypad's middle key, with Num Lock off, needn't.
- Choosing or opening any window takes under a quarter of a second.
- Enter after a win goes from Skylight to No. 1, on by number, and from No. 999 to Kitchen.

### Practice
- When I take over, the keys that the run has shown have taken effect. T is shown on screen just where it
  takes over or goes back.
- Practice says "Your turn" whenever it's waiting at that moment, and its win says "as practice". Its loss
  says "Press T to go back, or R to start again.", where any other says "Press R to try again."

### The file of times
- If it can't be read at the start, the game names it once, gives the reason, leaves it alone and exits
  with 1. For a link out of its folder, even one that's made later or leads to nothing, the reason is one
  line, which says to link the folder instead.
- A game takes in other games' times whenever its clock stops, and each second while it's stopped. If it
  can't read the file then, it carries on with the times that it has.
- The game saves again at Ctrl-Z, on quitting and at a signal. Every save adds just the times that the
  file lacks or has slower, and writes nothing if there are none. A damaged file is left alone, and the
  save fails.
- If a save fails, the screen says so, and it's tried again at the next best time or the next of those
  moments. If the last one fails, the game says so and exits with 1, or at a signal ends by that signal.
