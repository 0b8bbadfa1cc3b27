# Notes

## Open questions about the spec
- **Does rule 19 reach beyond floods of news?** It's taken not to, so two older rules stand. Anyone
  in my room may start a timed game, and if I then miss two turns I'm disconnected. And on a full
  server, a newcomer takes my place if I haven't sent anything yet.

## Rules that must always hold
1. The clay always has the same number of cubes.
2. The clay is always one piece, with one hole and no sealed hollow, even while a cube is lifted.
3. A refused move leaves the lump untouched, and costs me nothing.
4. My claim is judged by the card's best fit over all rotations and shifts.
5. Nobody moves or claims out of turn, moves more than two cubes in a turn, or claims a card that
   they don't hold. A move that's taken back in its own turn isn't one of the two.
6. The server tells nobody anything about my cards until I claim them.
7. When a player disconnects, the game goes on for the others.
8. Waiting for someone else's turn never costs me my place.
9. Whatever the others do, none of them keeps me waiting for longer than one turn's time.
10. I get the whole of my turn's time. The clock never ends a turn early, or ends any turn but the
    one that it was timing.
11. The clock tells nobody anything about my cards.
12. A computer player can't cheat. It's bound by the same rules as I am, and nothing that it does
    depends on the cards that others hold.
13. A computer player never holds up a game, and never acts in any turn but its own.
14. Computer players never keep a person out of a room between games, and never keep a room or a
    game going without a person.
15. A move and then its `undo` leave the clay exactly as it was.
16. Nobody can take back my move but me, and nobody takes back more than three in a game.
17. A refused `undo` changes nothing.
18. A computer player that nobody pulls against doesn't go round in circles for good.
19. While I keep up with my reading, nobody else can have me disconnected.
20. Neither a stalled server nor other rooms' computer players take my turn's time from me.

## Other rules that a player would notice
- A move that would make a *pinch*, where cubes or air meet at only an edge or a corner, is refused.
  So the lump has one hole whether or not such cubes are taken to touch.
- A cube may go any distance. It's lifted off the surface and set down on it.
- A claim may have 3 of the 24 cubes out of place. While nobody claims, that allowance grows to 8.
  Stopping it at 6 lets some games drag.
- A player may pass, even though passing alone can earn a card. It can't win a game.
- Each player holds three cards, and the first to claim two wins.
- The order of play is random, and each hand has one easy, one medium and one hard card.
- A player may claim before, between or after their moves.
- The second move ends the turn, unless the clay is then close enough to any card in the deck. Then
  the player claims or types `done`, whether or not they hold that card.
- `undo` takes back the sender's last move of this turn that still stands, and they have that move
  to make again. Everyone is told of the move as it was made, and sees the returned cube marked. The
  sender is then prompted, as after a move. Each game gives each player three.
- A move stands once its turn has ended, so `undo` can't reach a second move that ended the turn.
- `undo` is refused outside a game, with any words after it, with no such move, or once the three
  are used. Only the sender hears of that, and it doesn't use one up.
- A refused claim costs nothing, and only the claimant hears of it.
- A claim leaves the clay as it is. A new game starts from the doughnut.
- A mirror image isn't a rotation.
- A card's best fit may stick out of the grid, and those cubes count as out of place. Of equal fits,
  `fit` shows one that sticks out least.
- `card` and `fit` work for any card in the deck, so they don't tell who holds it.
- A room has no password. Anyone who knows its name may join it between games, and anyone in it may
  start one.
- A player who is disconnected is out of that game, with their cards. Their seat isn't kept. The
  last person may play on, and a game ends only by a win or by their leaving.
- `start` gives each turn 300 seconds. `start SECONDS` sets 10 to 1800, in digits, for that game
  alone, and anything else after `start` is refused. Everyone is told the length as the game begins.
- A turn's time runs from when it begins, also when that's because someone left. Nothing restarts
  it, and it runs out within a second of when it should, whatever the player's client is doing. That
  holds with up to 2,000 rooms that each have three hard computer players at play.
- When the server stands still for more than two seconds, that doesn't count toward any turn or its
  warning, to within a second. A shorter stall may count, and being busy isn't a stall. The hour of
  silence goes by the real time, but never ends a timed turn.
- If turns are 60 seconds or longer, the player whose turn it is is warned when 30 are left.
- When time runs out, everyone is told, and the turn ends as `done` would end it. A move, a claim,
  `undo` or `done` that comes later is out of turn.
- A turn is *missed* if it runs out with no cube moved, not even one that was taken back. A player
  who misses two of their own turns in a row is told so and disconnected, once the second has ended.
  Their place and their name are free at once, even if they've stopped reading.
- A game with one person has no clock, whether it began that way or the others have left. Computer
  players don't count, so one person among them is a lone player.
- Commands and names ignore case. A person's or a room's name is up to 16 letters (a to z) and
  digits.
- A line of more than 256 bytes is refused when it ends, and the connection stays open. News still
  arrives in the meantime.
- A lone player, or a client that isn't in a game, is disconnected after an hour's silence. The hour
  starts again when their own turn begins or the game ends.
- A client is also disconnected once it's 64 KB behind in reading, or holds up a reply for a minute.
  Reading 10 KB a second is keeping up.
- Only a `join` or a `bot` that succeeds counts toward a room's limit on newcomers. While anyone is
  waiting to join, `bot` is refused.
- Someone who waits to join is told so each second, and loses their place if they disconnect. When
  their turn comes, the room may still be full or in a game.
- When the server is full, a newcomer takes the place of a client that hasn't sent anything yet, or
  else is turned away. A client that starts by speaking HTTP or TLS is disconnected.
- Nothing is saved, so a restart ends every game.

## Other rules, of computer players
- Someone who enters an empty room is told about `bot`.
- Between games, anyone in a room may add one to a free seat by `bot`, `bot easy` or `bot hard`, or
  remove one by `drop NAME`. Any other words after those are refused. It stays from game to game.
- It's named like `easybot-1` or `hardbot-2`, with the lowest number that none in that room has.
- When a person joins a full room between games, the one with the highest number leaves first. A
  refused join removes nobody. During a game, such a room's refusal says that a game is under way.
- When the last person leaves, the game ends and the room goes. Nobody is replaced by one.
- It's dealt in and announced like anyone else, and its turns count toward the allowance.
- It never takes back a move.
- It claims whenever it can. Each move, claim or pass comes 0.5 to 1.5 seconds after its turn began
  or it last acted, even with 50 rooms of three hard ones playing at once. With more it may pause
  for longer, but each gets to play, and those in timed games don't wait behind the rest.
- In a timed game its turns are timed too, but only an overloaded server could make one run out.
  That isn't a missed turn, so the clock never puts it out.
- A *plain player* claims whenever they can, or else makes a random allowed x-to-o move for their
  nearest card, or else passes. One to one against them, easy wins 15% to 40%, and hard at least
  65%.
- However people have shaped the clay, once they only pass, either level wins within 30 rounds in at
  least 99% of games.
- It plays toward its cards, and doesn't play every game of the same deal alike.
