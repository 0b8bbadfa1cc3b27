# Notes

## Open questions about the spec
- **Do cubes that meet only at an edge or a corner touch?** If they do, such a contact can close a
  hole, and if they don't, a hole can hide in a crack of no width. The game refuses any move that
  would make such a *pinch*, so the lump has one hole on either reading.
- **How far may a cube go "along the surface"?** Any distance. It's lifted off the surface and set
  down on it, and the lump has to keep its form in between too.
- **How close is "close enough"?** At most 3 of the 24 cubes out of place. Players who pull toward
  different cards can hold the lump between them, so this loosens while nobody claims, up to 8.
- **May a player pass?** The spec says that turns move a cube or two, but here they may move none.
  So passing alone can earn a card: the untouched doughnut is 7 cubes from the ring, and 8 from the
  key and the padlock. It can't win a game. Stopping the allowance at 6 would rule it out.
- **Who wins?** The spec doesn't say. Each player holds three cards, and the first to claim two wins.
- **Should a turn have a clock?** It has none. A player who doesn't play holds up their room until
  they've been silent for an hour of their turn, or for good if they send a line now and then.

## Rules that must always hold
1. The clay always has the same number of cubes.
2. The clay is always one piece, with one hole and no sealed hollow, even while a cube is lifted.
3. A refused move leaves the lump untouched, and costs me nothing.
4. My claim is judged by the card's best fit over all rotations and shifts.
5. Nobody moves or claims out of turn, moves more than two cubes in a turn, or claims a card that
   they don't hold.
6. The server tells nobody anything about my cards until I claim them.
7. When a player disconnects, the game goes on for the others.
8. Waiting for someone else's turn never costs me my place.

## Other rules that a player would notice
- The order of play is random, and each hand has one easy, one medium and one hard card.
- A player may claim before, between or after their moves.
- The second move ends the turn, unless the clay is then close enough to any card in the deck. Then
  the player claims or types `done`, whether or not they hold that card.
- A refused claim costs nothing, and only the claimant hears of it.
- A claim leaves the clay as it is. A new game starts from the doughnut.
- A mirror image isn't a rotation.
- A card's best fit may stick out of the grid, and those cubes count as out of place. Of equal fits,
  `fit` shows one that sticks out least.
- `card` and `fit` work for any card in the deck, so they don't tell who holds it.
- Anyone who knows a room's name may join it between games, and anyone in it may start one.
- A player who disconnects is out of that game, with their cards. The last one left may play on.
- Commands and names ignore case. A name is up to 16 letters (a to z) and digits.
- A line of more than 256 bytes is refused, and the connection stays open.
- A client is disconnected after an hour's silence. That doesn't run during someone else's turn, and
  starts again when their own turn begins or the game ends.
- A client is also disconnected once it's 64 KB behind in reading, or holds up a reply for a minute.
- When the server is full, a newcomer takes the place of a client that hasn't sent anything yet, or
  else is turned away. A client that starts by speaking HTTP or TLS is disconnected.
- Nothing is saved, so a restart ends every game.
