# Doughnut into Mug

A sculpting game for one to four players, over plain TCP. You share a doughnut of 24 clay cubes in a
7×7×7 grid, and each hold three secret cards: a mug, a key, a needle and so on. Move one or two cubes
a turn, without making or closing a hole, and claim a card when the clay is close enough to it. The
first to claim two cards wins.

## Running it

    stet build
    tmp/main --listen 127.0.0.1:9000

Each player connects with a line-by-line client, such as `nc 127.0.0.1 9000`. To try it alone, type:

    join studio ann
    start
    fit mug
    move 4b2 3a3

`fit mug` lays the mug over the clay, so you can see which cubes to move (x) and where (o):

      slice 3            slice 4
      a b c d e f g      a b c d e f g
    1 . . . . . . .    1 . . . . . . .
    2 . . . . . . .    2 . x x x x . .
    3 o o o . . . .    3 # # # # # # .
    4 o o o . . . .    4 # x o . x # .
    5 o o o . . . .    5 # # # # # # .
    6 . . . . . . .    6 . x x x x . .
    7 . . . . . . .    7 . . . . . . .

| Command | What it does |
|-|-|
| `join ROOM NAME` | Enters a room, which is made if it's new |
| `start` | Deals the cards to everyone in the room |
| `look` | Shows the clay, the score and whose turn it is |
| `hand` | Shows how many cubes are out of place for each of your cards |
| `fit CARD` | Lays a card over the clay at its best fit |
| `move FROM TO` | Moves a cube. Cell `4b2` is in slice 4, column b and row 2 |
| `claim CARD` | Claims a card, which ends your turn |
| `done` | Ends your turn |
| `cards`, `card CARD` | Lists the deck, or shows a card's shape |
| `help`, `quit` | Explains the game, or leaves it |

A claim may have 3 cubes out of place. That goes up by one for every two rounds without a claim, as
far as 8, and a claim sets it back. The clay may not be *pinched*, with cubes or air meeting at just
an edge or a corner. NOTES.md has the finer rules.

## What's proved, and what isn't

Proved:
- The clay always has 24 cubes. A move takes one cube to an empty cell, and moves no other.
- A refused move or claim changes nothing in the game.
- A card's fit is a real one, and no rotation or shift matches more cubes. Turning a card doesn't
  bend or stretch it.
- A claim succeeds exactly when it's your turn, you hold the card, and some rotation and shift of it
  is within the current allowance.
- A move is only made in turn, and uses up one of that turn's moves.

Checked on every move: the clay is one piece, with one hole, no hollow and no pinch, both while the
cube is lifted and once it's set down. It's proved that no move gets past that check. The check
itself is only tested, against a homology computation and a local rule from digital topology.

Only tested:
- The rotations are the 24 true ones, with no mirror images.
- Every card can be sculpted exactly, and simple bots finish games of one to four players.
- Your cards stay secret, and the game goes on when someone disconnects.
- The deal, a turn's two moves, the allowance's growth and winning.
- The commands, the pictures, the rooms, and players who act at the same time.

## The code

In src/, `grid`, `form` and `lump` are the clay, and `cards`, `rotation` and `fit` compare shapes.
`game` has the turns and claims, `room` decides who is told what, and `wording` and `picture` say it.
`command`, `lobby`, `talk` and `main` are the server. test/run.stet tries the built server under load.
