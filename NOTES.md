# Notes

## Open questions about the spec
- **Do cubes that meet only at an edge or a corner touch?** If they do, such a contact can close a
  hole, and if they don't, a hole can hide in a crack of no width. The game refuses any move that
  would make such a *pinch*, so the lump has one hole on either reading.
- **How far may a cube go "along the surface"?** Any distance. It's lifted off the surface and set
  down on it, and the lump has to keep its form in between too.
- **How close is "close enough"?** At most 3 of the 24 cubes out of place. Players who pull toward
  different cards can hold the lump between them, so this loosens while nobody claims, up to 8.
- **Who wins?** The spec doesn't say. Each player holds three cards, and the first to claim two wins.

## Rules that must always hold
1. The clay always has the same number of cubes.
2. The clay is always one piece, with one hole and no sealed hollow, even while a cube is lifted.
3. A refused move leaves the lump untouched, and costs me nothing.
4. My claim is judged by the card's best fit over all rotations and shifts.
5. Nobody moves or claims out of turn, moves more than two cubes in a turn, or claims a card that
   they don't hold.
6. Nobody is shown my cards until I claim them.
7. A player who disconnects or stops reading doesn't hold up the others.
