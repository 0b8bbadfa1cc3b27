# Doughnut into Mug

A sculpting game for one to four players, over plain TCP. You share a doughnut of 24 clay cubes in a
7×7×7 grid, and each hold three secret cards: a mug, a key, a needle and so on. Move one or two cubes
a turn, without making or closing a hole, and claim a card when the clay is close enough to it. The
first to claim two cards wins.

## Running it

    stet build
    tmp/main --listen 127.0.0.1:9000

Each player connects with a line-by-line client, such as `nc 127.0.0.1 9000`. To try it alone, type:

    join studio ann
    start
    fit mug
    move 4b2 3a3

`fit mug` lays the mug over the clay, so you can see which cubes to move (x) and where (o):

      slice 3            slice 4
      a b c d e f g      a b c d e f g
    1 . . . . . . .    1 . . . . . . .
    2 . . . . . . .    2 . x x x x . .
    3 o o o . . . .    3 # # # # # # .
    4 o o o . . . .    4 # x o . x # .
    5 o o o . . . .    5 # # # # # # .
    6 . . . . . . .    6 . x x x x . .
    7 . . . . . . .    7 . . . . . . .

| Command | What it does |
|-|-|
| `join ROOM NAME` | Enters a room, which is made if it's new |
| `start` | Deals the cards to everyone in the room, with 300 seconds for each turn |
| `start SECONDS` | The same, with 10 to 1800 seconds for each turn of that game |
| `look` | Shows the clay, the score and whose turn it is |
| `hand` | Shows how many cubes are out of place for each of your cards |
| `fit CARD` | Lays a card over the clay at its best fit |
| `move FROM TO` | Moves a cube. Cell `4b2` is in slice 4, column b and row 2 |
| `claim CARD` | Claims a card, which ends your turn |
| `done` | Ends your turn |
| `cards`, `card CARD` | Lists the deck, or shows a card's shape |
| `help`, `quit` | Explains the game, or leaves it |

A claim may have 3 cubes out of place. That goes up by one for every two rounds without a claim, as
far as 8, and a claim sets it back. The clay may not be *pinched*, with cubes or air meeting at just
an edge or a corner.

With two or more players, each turn has a clock, which nothing restarts. If turns are 60 seconds or
longer, you're warned when 30 are left. When time runs out, your turn ends as `done` would end it.
If two of your turns in a row run out with no cube moved, you're disconnected, and the others play
on. A lone player has no clock. NOTES.md has the finer rules.

## What's proved, and what isn't

Proved of the clay:
- It always has 24 cubes, in one piece, with no sealed hollow and no pinch, and Euler's formula
  gives it one hole. src/topology.stet defines those words, independently of the code that checks
  them. That the formula counts holes is a known theorem, which is only tested, against homology.
- A move is accepted exactly when it's your turn, you have a move left, it takes a cube to an empty
  cell, and the clay has that form both while the cube is lifted and once it's set down. Then that
  cube moves and no other does. Nothing else in a game changes the clay.
- A refused move, claim or `done` changes nothing in the game.

Proved of claims and turns:
- A card's fit is a real one, and no rotation or shift matches more cubes, or matches as many and
  sticks out of the grid less. Turning a card doesn't bend, stretch or mirror it. That none of the
  24 rotations is missing is only tested.
- A claim succeeds exactly when it's your turn, you hold the card, and some rotation and shift of it
  is within the current allowance. The card then leaves your hand, your turn ends and the allowance
  is set back. Nobody else's cards change.
- A turn's last move ends it, unless the clay is then close enough to a card, whoever holds it.
- The allowance grows by one, as far as 8, just when a move, `done` or the clock ends a turn, and
  everyone who is still playing has had two turns since the last claim or growth.
- A game ends only when a claim wins it or its last player leaves. When anyone else leaves, only the
  leaver's turn is cut short, and the clay, the allowance and the others' cards stay as they were.

Proved of the clock, for whatever times a room is given:
- A turn is timed from the start, move, claim, pass, departure or time-out that began it, for as
  long as `start` set. Nothing else restarts it or changes its length.
- When the clock is run, it ends the turn exactly if that time is up and two or more are playing.
  The game then changes just as it would for `done`. The room's alarm is set for no later than that.
- The clock names a player to be put out exactly when their turn runs out with no cube moved, and
  they've missed another since they last moved, claimed or passed.
- That the server runs the clock on time and before each action, and then disconnects that player,
  is only tested. So are the warning and the words. Ending a turn takes about a millisecond, so if
  over 700 or so run out in the same second, the last of them are more than a second late.

Proved of secrets, in src/secrecy.stet:
- Nothing that a room tells you depends on the cards that others hold, whatever anyone does, and
  whoever is refused, leaves or runs out of time. The one exception is that you hear a claim that
  succeeds. Nor do those cards affect when the clock's alarm is set for, or whom it puts out.
- That starts from the deal, and stops at the text that a room hands over for you. That the deal is
  random, and that the text goes to your connection alone, is only tested. How long the
  server takes to work out a reply isn't covered.

The proofs take the numbers in the rules, such as two moves a turn, from constants that tests check.
They're about calls that return, so they don't rule out a panic.

Only tested:
- Every card can be sculpted exactly, and simple bots finish games of one to four players.
- The deal, and that a game's players are just the people in its room.
- Reading commands, and what the replies and pictures say, including `fit`, a claim and a win.
- The lobby, noticing that someone has disconnected or gone silent, and players who act at once.

## The code

In src/, `grid`, `form` and `lump` are the clay, and `cards`, `rotation` and `fit` compare shapes.
`game` has the turns and claims, and `turn_clock` their time. `room` runs both and decides who is
told what, and `wording` and `picture` say it. `command`, `lobby`, `silence`, `talk` and `main` are
the server, in which `lobby` rings each room's alarm. test/run.stet tries the built server under
load. `topology`, `secrecy` and src/proofs/ are only for the prover, which saves its longer searches
in proofs/found/.
