# Notes

## Rules that must always hold
1. The clay keeps its number of cubes. It's always one piece, with one hole and no sealed hollow,
   even while a cube is lifted.
2. A refused move or `undo` changes nothing, and costs me nothing.
3. My claim is judged by the card's best fit over all rotations and shifts.
4. Nobody moves or claims out of turn, moves more than two cubes in a turn, or claims a card that
   they don't hold. A move that's taken back in its own turn isn't one of the two.
5. A move and then its `undo` leave the clay exactly as it was. Nobody can take back my move but me,
   and nobody takes back more than three in a game.
6. The server tells nobody anything about my cards until I claim them, by its words or by its clock.
7. When a player disconnects, the game goes on for the others.
8. Whatever the others do, none of them keeps me waiting for longer than one turn's time, and
   waiting for them never costs me my place.
9. I get the whole of my turn's time, even if the server stalls or other rooms are full of computer
   players. The clock never ends a turn early, or ends any turn but the one that it was timing.
10. While I keep up with my reading, no flood of news can have me disconnected.
11. A computer player can't cheat. It's bound by the same rules as I am, it acts only in its own
    turn, and nothing that it does depends on the cards that others hold.
12. A computer player never holds up a game. If nobody pulls against it, it doesn't go round in
    circles for good.
13. Computer players never keep a person out of a room between games, and never keep a room or a
    game going without a person.

## Other rules that a player would notice
These are the ones that neither SPEC.md nor README.md gives.

### Moves and claims
- The order of play is random, and each hand has one easy, one medium and one hard card.
- A cube may go any distance. It's lifted off the surface and set down on it.
- A player may pass, even though passing alone can earn a card. It can't win a game.
- A player may claim before, between or after their moves. If their second move doesn't end their
  turn, they have to claim or type `done`, whether or not they hold the card that's close enough.
- Only the sender hears of a refusal.
- Everyone is told which move an `undo` took back, and sees the returned cube marked. The sender is
  then prompted, as after a move. `undo` is refused outside a game, or with any words after it.
- A claim leaves the clay as it is. A new game starts from the doughnut.
- A card's best fit may stick out of the grid, and those cubes count as out of place.
- `card` and `fit` work for any card in the deck, so they don't tell who holds it.

### The clock
- `start SECONDS` takes digits only, and anything else after `start` is refused. Everyone in a timed
  game is told the length of a turn as the game begins.
- If a turn begins because someone left, its time runs from then.
- A turn runs out whatever the player's client is doing, and everyone is told. A move, a claim,
  `undo` or `done` that comes later is out of turn.
- Two missed turns put a player out whoever started the game. They're told so once the second has
  ended, and their place and their name are free at once, even if they've stopped reading.
- The clock stops once the others have left a person alone.
- A stall is left out of a turn's time to within a second.

### Rooms and connections
- A room has no password. Anyone who knows its name may join it between games, and anyone in it may
  start one.
- A player who is disconnected is out of that game, with their cards. Their seat isn't kept, and
  the last person may play on.
- Commands and names ignore case. A person's or a room's name is up to 16 letters (a to z) and
  digits.
- A line of more than 256 bytes is refused when it ends, and the connection stays open. News still
  arrives in the meantime.
- A lone player, or a client that isn't in a game, is disconnected after an hour's silence. The hour
  starts again when their own turn begins or the game ends. It goes by the real time, stalls and
  all, but never ends a timed turn.
- A client is also disconnected once it's 64 KB behind in reading, or holds up a reply for a minute.
- Only a `join` or a `bot` that succeeds counts toward a room's limit on newcomers. While anyone is
  waiting to join, `bot` is refused.
- Someone who waits to join is told so each second, and loses their place if they disconnect. When
  their turn comes, the room may still be full or in a game.
- When the server is full, a newcomer takes the place of a client that hasn't sent anything yet, or
  else is turned away. A client that starts by speaking HTTP or TLS is disconnected.
- Nothing is saved, so a restart ends every game.

### Computer players
- Someone who enters an empty room is told about `bot`.
- Anyone in a room may add or drop one. Any other words after `bot`, its level or `drop NAME` are
  refused.
- It gets the lowest number that none in that room has, whatever their levels.
- Someone who tries to join a game in which they fill the seats is told that a game is under way.
- Its turns count toward the allowance.
- Each move, claim or pass comes 0.5 to 1.5 seconds after its turn began or it last acted, even with
  50 rooms of three hard ones playing at once. With more it may pause for longer, but each gets to
  play.
- In a timed game its turns are timed too, but only an overloaded server could make one run out.
- One to one against README.md's plain player, easy wins 15% to 40%, and hard at least 65%.
- However people have shaped the clay, once they only pass, either level wins within 30 rounds in at
  least 99% of games.
- It doesn't play every game of the same deal alike.
