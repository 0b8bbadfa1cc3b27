# Doughnut into Mug

A sculpting game for one to four players, over plain TCP. You share a doughnut of 24 clay cubes in a
7×7×7 grid, and each hold three secret cards: a mug, a key, a needle and so on. Move one or two cubes
a turn, without making or closing a hole, and claim a card when the clay is close enough to it. The
first to claim two cards wins.

## Running it

    stet build
    tmp/main --listen 127.0.0.1:9000

Each player connects with a line-by-line client, such as `nc 127.0.0.1 9000`. To play against the
computer, type:

    join studio ann
    bot
    start
    fit mug
    move 4b2 3a3

`fit mug` lays the mug over the clay, so you can see which cubes to move (x) and where (o):

      slice 3            slice 4
      a b c d e f g      a b c d e f g
    1 . . . . . . .    1 . . . . . . .
    2 . . . . . . .    2 . x x x x . .
    3 o o o . . . .    3 # # # # # # .
    4 o o o . . . .    4 # x o . x # .
    5 o o o . . . .    5 # # # # # # .
    6 . . . . . . .    6 . x x x x . .
    7 . . . . . . .    7 . . . . . . .

| Command | What it does |
|-|-|
| `join ROOM NAME` | Enters a room, which is made if it's new |
| `bot`, `bot easy`, `bot hard` | Adds a computer player, between games. Plain `bot` is easy |
| `drop NAME` | Removes a computer player, between games |
| `start` | Deals the cards to everyone in the room, with 300 seconds for each turn |
| `start SECONDS` | The same, with 10 to 1800 seconds for each turn of that game |
| `look` | Shows the clay, the score and whose turn it is |
| `hand` | Shows how many cubes are out of place for each of your cards |
| `fit CARD` | Lays a card over the clay at its best fit |
| `move FROM TO` | Moves a cube. Cell `4b2` is in slice 4, column b and row 2 |
| `undo` | Takes back your last move of this turn, up to three times in a game |
| `claim CARD` | Claims a card, which ends your turn |
| `done` | Ends your turn |
| `cards`, `card CARD` | Lists the deck, or shows a card's shape |
| `help`, `quit` | Explains the game, or leaves it |

A claim may have 3 cubes out of place. That goes up by one for every two rounds without a claim, as
far as 8, and a claim sets it back. The clay may not be *pinched*, with cubes or air meeting at just
an edge or a corner.

If you mistype a move, `undo` returns the cube for all to see, and you have that move to make again.
A second `undo` takes back the move before it. A move stands once its turn has ended, and your
second move ends it unless the clay is then close enough to a card. A refused `undo` isn't one of
your three, and a turn in which you took back a move still counts as one in which you moved a cube.

With two or more people, each turn has a clock, which nothing restarts. If turns are 60 seconds or
longer, you're warned when 30 are left. When time runs out, your turn ends as `done` would end it.
If two of your turns in a row run out with no cube moved, you're disconnected, and the others play
on. One person has no clock, alone or among computer players. NOTES.md has the finer rules.

A turn runs out within a second of its time, with up to 2,000 rooms that each have three hard
computer players at play. If the server stands still for more than two seconds, that doesn't count
toward your turn or its warning. A shorter stall may count, and so does being busy.

So that nobody can flood you with news, a room takes in at most 40 newcomers at once and then 40 a
second, whether they're people or computer players. Beyond that, a `join` waits its turn and `bot`
is refused. If you read 10 KB a second, you'll keep up with whatever others send.

## Computer players

A computer player takes one of the four seats, under a name like `easybot-1`, and stays from game to
game. It plays by your rules and sees only its own cards. It claims whenever it can, never takes
back a move, and pauses for about a second before each move, claim or pass. If a person joins a full
room between games, the one with the highest number makes way. They all go when the last person
does.

Both levels move cubes from x to o for their nearest card. When no such move is allowed, they look
for a route of several moves to a nearer clay, and keep to it unless someone else moves a cube. If
they find none, they pass when the allowance will grow to be enough, and otherwise move at random.
Easy sometimes stops after one move. Hard picks the moves that also take the clay away from cards
that others may hold, until the allowance reaches 8.

Each of these was measured in 2,000 two-player games. A *plain player* claims whenever they can, or
else makes a random allowed x-to-o move for their nearest card, or else passes.

| Level | Wins against a plain player | Wins within 30 rounds against one who only passes |
|-|-|-|
| easy | 28.8% (576) | 100%, in at most 14 rounds |
| hard | 86.1% (1,721) | 100%, in at most 13 rounds |

To repeat that, which takes about ten minutes:

    stet build test/strength.stet -o tmp/strength
    tmp/strength 2000

In 8,000 games in which three people reshaped the clay and then only passed, the computer player
always won within 17 rounds of their first pass. test/dead_ends.stet plays those, if given 1000.

With three hard ones playing in each of 50 rooms for a minute, pauses took 0.9 to 1.1 seconds, and a
`look` in another room at most 0.02. They all think on the server's one core, one at a time, so with
2,000 such rooms their pauses reach about 8 seconds. Those in timed games wait only for each
other.

## What's proved, and what isn't

Proved of the clay:
- It always has 24 cubes, in one piece, with no sealed hollow and no pinch, and Euler's formula
  gives it one hole. src/topology.stet defines those words, independently of the code that checks
  them. That the formula counts holes is a known theorem, which is only tested, against homology.
- A move is accepted exactly when it's your turn, you have a move left, it takes a cube to an empty
  cell, and the clay has that form both while the cube is lifted and once it's set down. Then that
  cube moves and no other does. Nothing else in a game changes the clay, except `undo`.
- A refused move, `undo`, claim or `done` changes nothing in the game.

Proved of `undo`:
- It succeeds exactly when it's your turn, a move that you made in this turn still stands, and you
  have an undo left. So nobody else can take back your move.
- The clay is then exactly as it was before the last such move, and you have one more move and one
  less undo. Nothing else in the game changes, and no turn has more than two moves that stand.
- Each player is dealt three undos, and nothing in a game gives one back.

Proved of claims and turns:
- A card is judged by its best fit: no other rotation or shift matches more cubes, or matches as
  many and sticks out of the grid less. Turning a card doesn't bend, stretch or mirror it. That none
  of the 24 rotations is missing is only tested.
- A claim succeeds exactly when it's your turn, you hold the card, and some rotation and shift of it
  has no more cubes out of place than a claim may have, which is the *allowance*. The card then
  leaves your hand, your turn ends and the allowance goes back to 3. Nobody else's cards change.
- Your second move ends your turn, unless the clay is then close enough to any card in the deck.
- The allowance grows by one, as far as 8, when a turn ends by a move, `done` or the clock and
  everyone still playing has had two turns since the last claim or growth. Nothing else raises it.
- A game ends only when a claim wins it or its last person leaves. When anyone else leaves, only the
  leaver's turn is cut short, and the clay, the allowance and the others' cards stay as they were.

Proved of the clock:
- Each turn gets the time that `start` set, counted from when it began. Nothing restarts that or
  changes its length.
- When the server checks the clock, the turn ends exactly if its time is up and two or more people
  are in the room. The game then changes just as it would for `done`. A check is scheduled for no
  later than the moment that the time is up.
- You're picked to be disconnected exactly when your turn runs out with no cube moved, not even one
  that was taken back, and you've missed another turn since you last played. A computer player is
  never picked.
- That the server checks the clock on time and before each action, and then disconnects that player,
  is only tested. So are the warning, and that the time leaves out a stall. The server can still be
  more than a second late if over 1,000 or so turns run out, or games start, in the same second.

Proved of computer players:
- One acts only in its own turn, once its pause is over, and is scheduled to act by then.
- It chooses a move, a claim or a pass that the rules allow, never an `undo`, and chooses a claim
  whenever it holds a card that's close enough.
- Its choice, its plan and its pause don't depend on the cards that others hold, or on their plans.
- They never keep you out between games. A room accepts you exactly when there's no game, your name
  is free and fewer than four people are in it. A refused join changes nothing. Waiting your turn at
  a busy room is only tested.
- When the last person leaves, any game ends and the computer players go too.
- It's only tested that the room handles a computer player's choice as it would a person's command.
  When one acts, the rules here about the clock, a game's end and secrets rely on that.
- Their strength, that they get out of dead ends, their pace on a real clock, `bot`, `drop` and
  which one makes way are only tested too.

Proved of secrets, in src/secrecy.stet:
- Nothing that a room tells you depends on the cards that others hold, whatever anyone does, and
  whoever is refused, leaves or runs out of time. The one exception is that you hear a claim that
  succeeds. Nor do those cards affect when a turn runs out, or who is disconnected for missing it.
- That doesn't stop you from guessing at someone's cards from the moves that they choose, whether
  they're a person or a computer player.
- That the deal is random, and that what's meant for you goes to your connection alone, is only
  tested. How long the server takes to work out a reply isn't covered.

The proofs take the numbers in the rules, such as two moves a turn, from constants that tests check.
They're about calls that return, so they don't rule out a panic.

Only tested:
- Every card can be sculpted exactly, and simple bots finish games of one to four players.
- The rest of the deal, and that a game's players are just those in its room.
- Reading commands, and what the replies and pictures say, including `fit`, `undo`, a claim and a
  win.
- That each command counts as its sender's, and what happens when players act at once.
- The limit on newcomers, and that it lets a slow reader keep up.
- Making and removing rooms, and noticing that someone has disconnected or gone silent.

## The code

In src/, `grid`, `form` and `lump` are the clay, and `cards`, `rotation` and `fit` compare shapes.
`game` has turns, undos and claims, `turn_clock` their time, and `bot` a computer player's choices,
for which `route` searches ahead on a `bitmap`. `room` runs those and decides who is told what, and
`wording` and `picture` say it. `command`, `lobby`, `running_time`, `silence`, `talk` and `main` are
the server, in which `lobby` limits newcomers and rings each room's alarms. In test/, `strength` and
`dead_ends` measure computer players, and the other scripts try the built server under load or
stalled. `topology`, `secrecy` and src/proofs/ are only for the prover, which saves its longer
searches in proofs/found/.
