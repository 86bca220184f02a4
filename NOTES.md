# Notes

## Open questions
- A woven mesh has threads in two directions, but the spec gives a mesh one spacing, one offset and
  one angle, and speaks of bands and not of a lattice. So a mesh here is one set of parallel threads.
- The spec doesn't say what is under the window. The gnat "can stand only on the dark bands", so
  there is no sill to land on, and falling out of the window loses the round.

## What must always hold
1. The bands that I see come from the spacing, offset and angle of the two meshes, and nothing else.
2. A cell holds my gnat up exactly when it is drawn dark.
3. If I undo a slide, I get the same pattern back, cell for cell.
4. I win a window exactly when my gnat has reached every drop of jam before the blind did.
5. Only a win sets a best time, and a best time is never lost or made worse.
6. Every window can be won, at a pace that a person can type.
