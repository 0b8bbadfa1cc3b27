# Doughnut into Mug

Doughnut into Mug is a sculpting game for one to four players, and this program is its server.
Players reach it over plain TCP, and can play alone, against each other or against the computer.

You share a doughnut of 24 clay cubes in a 7×7×7 grid, and each of you holds three secret cards,
such as a mug, a key or a needle. You move one or two cubes a turn, without making or closing a
hole, and claim a card when the clay is close enough to it. The first to claim two cards wins.

## Running the server

    stet build
    tmp/main --listen 127.0.0.1:9000

Each player then connects with a line-by-line client, such as `nc 127.0.0.1 9000`.

## Your first game

Begin with a game by yourself, in which it's always your turn. Connect, and type these lines:

    join studio ann
    start
    fit mug
    move 4b2 3a3
    move 4c2 3b3

The first line puts you in a room called studio, under the name ann. The second deals your cards,
and tells you how many cubes are out of place for each. Then `fit mug` lays the mug over the clay,
turned and shifted to fit as well as it can. That works whether or not you hold the mug.

    The mug at its best fit, with 10 cubes out of place:
      slice 3            slice 4
      a b c d e f g      a b c d e f g
    1 . . . . . . .    1 . . . . . . .
    2 . . . . . . .    2 . x x x x . .
    3 o o o . . . .    3 # # # # # # .
    4 o o o . . . .    4 # x o . x # .
    5 o o o . . . .    5 # # # # # # .
    6 . . . . . . .    6 . x x x x . .
    7 . . . . . . .    7 . . . . . . .
    # fits, x is out of place, and o is where a cube is wanted.

The grid is drawn in slices, which are stacked in order. Cell `4b2` is in slice 4, column b and
row 2. Each of your two moves took a cube from an x to an o, and the second ended your turn.

Now do the same for one of your own cards. When the server says that you can claim it, type `claim`
and the card's name. Your second claim wins the game.

To play with friends, have them join your room before you type `start`. To play against the
computer, type `bot` before `start`. Either way, the server says whose turn it is, and you have to
wait for yours.

## Commands

| Command | What it does |
|-|-|
| `join ROOM NAME` | Enters a room, which is made if it's new |
| `bot`, `bot easy`, `bot hard` | Adds a computer player, between games. Plain `bot` is easy |
| `drop NAME` | Removes a computer player, between games |
| `start` | Deals the cards to everyone in the room, with 300 seconds for each turn |
| `start SECONDS` | Does the same, with 10 to 1800 seconds for each turn of that game |
| `look` | Shows the clay, the score and whose turn it is |
| `hand` | Shows how many cubes are out of place for each of your cards |
| `fit CARD` | Lays a card over the clay at its best fit |
| `move FROM TO` | Moves a cube from one cell to another |
| `undo` | Takes back your last move of this turn, up to three times in a game |
| `claim CARD` | Claims a card, which ends your turn |
| `done` | Ends your turn |
| `cards`, `card CARD` | Lists the deck, or shows a card's shape |
| `help`, `quit` | Explains the game, or leaves it |

## The rules

**Moves.** The clay has to stay in one piece, with one hole and no sealed hollow, even while a cube
is lifted. It may not be *pinched*, with cubes or air meeting at just an edge or a corner. Your
second move ends your turn, unless the clay is then close enough to any card in the deck.

**Claims.** A card may be turned and shifted to fit, but not mirrored. A claim may have 3 cubes out
of place, which is the *allowance*. That goes up by one for every two rounds without a claim, as far
as 8, and a claim sets it back.

**Undo.** If you mistype a move, `undo` returns the cube for all to see, and you have that move to
make again. A second `undo` takes back the move before it. A move stands once its turn has ended. A
refused `undo` isn't one of your three.

**The clock.** With two or more people, each turn has a clock, which nothing restarts. If turns are
60 seconds or longer, you're warned when 30 are left. When time runs out, your turn ends as `done`
would end it. You *miss* a turn if it runs out with no cube moved, not even one that you took back.
If you miss two in a row, you're disconnected, and the others play on. One person has no clock,
whether alone or among computer players.

NOTES.md has the finer rules.

## Computer players

A computer player takes one of the four seats, under a name like `easybot-1`, and stays from game to
game. It plays by your rules and sees only its own cards. It claims whenever it can, never takes
back a move, and pauses for about a second before each move, claim or pass. If a person joins a full
room between games, the one with the highest number makes way. They all go when the last person
does.

Both levels move cubes from x to o for their nearest card. When no such move is allowed, they look
for a route of several moves to a nearer clay, and keep to it unless someone else moves a cube. If
they find none, they pass when the allowance will grow to be enough, and otherwise move at random.
An easy one sometimes stops after one move. A hard one picks the moves that also take the clay away
from cards that others may hold, until the allowance reaches 8.

Each figure below was measured in 2,000 two-player games. A *plain player* claims whenever they can,
or else makes a random allowed x-to-o move for their nearest card, or else passes.

| Level | Wins against a plain player | Wins within 30 rounds against one who only passes |
|-|-|-|
| easy | 28.8% (576) | 100%, in at most 14 rounds |
| hard | 86.1% (1,721) | 100%, in at most 13 rounds |

These commands repeat that, in about ten minutes:

    stet build test/strength.stet -o tmp/strength
    tmp/strength 2000

In 8,000 games in which three people reshaped the clay and then only passed, the computer player
always won within 17 rounds of their first pass. test/dead_ends.stet plays those, if given 1000.

## Limits

**Load.** A turn runs out within a second of its time, with up to 2,000 rooms that each have three
hard computer players at play. The server can be later than that if over 1,000 or so turns run out,
or games start, in the same second.

Computer players all think on the server's one core, one at a time. With three hard ones playing in
each of 50 rooms for a minute, their pauses took 0.9 to 1.1 seconds, and a `look` in another room
took at most 0.02. With 2,000 such rooms, their pauses can reach about 8 seconds. Those in timed
games wait only for each other.

**Stalls.** If the server stands still for more than two seconds, that doesn't count toward your
turn or its warning. A shorter stall may count, and so does being busy.

**Floods.** So that nobody can flood you with news, a room takes in at most 40 newcomers at once and
then 40 a second, whether they're people or computer players. Beyond that, a `join` waits its turn
and `bot` is refused. If you read 10 KB a second, you'll keep up with whatever others send.

## What is proved

`stet prove` shows that everything in this list holds for every input. The proofs are about calls
that return, so they don't rule out a panic.

**The clay**
- It always has 24 cubes, in one piece, with no sealed hollow and no pinch, and Euler's formula
  gives it one hole. src/topology.stet defines those words, independently of the code that checks
  them.
- A move is accepted exactly when it's your turn, you have a move left, it takes a cube to an empty
  cell, and the clay has that form both while the cube is lifted and once it's set down. Then that
  cube moves and no other does. Nothing else in a game changes the clay, except `undo`.
- A refused move, `undo`, claim or `done` changes nothing in the game.

**Undo**
- It succeeds exactly when it's your turn, a move that you made in this turn still stands, and you
  have an undo left. So nobody else can take back your move.
- The clay is then exactly as it was before the last such move, and you have one more move and one
  less undo. Nothing else in the game changes, and no turn has more than two moves that stand.
- Each player is dealt three undos, and nothing in a game gives one back.

**Claims and turns**
- A card is judged by its best fit: no other rotation or shift matches more cubes, or matches as
  many and sticks out of the grid less. Turning a card doesn't bend, stretch or mirror it.
- A claim succeeds exactly when it's your turn, you hold the card, and some rotation and shift of it
  has no more cubes out of place than the allowance. The card then leaves your hand, your turn ends
  and the allowance goes back to 3. Nobody else's cards change.
- Your second move ends your turn, unless the clay is then close enough to any card in the deck.
- The allowance grows by one, as far as 8, when a turn ends by a move, `done` or the clock and
  everyone still playing has had two turns since the last claim or growth. Nothing else raises it.
- A game ends only when a claim wins it or its last person leaves. When anyone else leaves, only the
  leaver's turn is cut short, and the clay, the allowance and the others' cards stay as they were.

**The clock**
- Each turn gets the time that `start` set, counted from when it began. Nothing restarts that or
  changes its length.
- When the server checks the clock, the turn ends exactly if its time is up and two or more people
  are in the room. The game then changes just as it would for `done`. A check is scheduled for no
  later than the moment that the time is up.
- You're picked to be disconnected exactly when you miss a turn, and you've missed another since you
  last played. A computer player is never picked.

**Computer players**
- One acts only in its own turn, once its pause is over, and is scheduled to act by then.
- It chooses a move, a claim or a pass that the rules allow, never an `undo`, and chooses a claim
  whenever it holds a card that's close enough.
- Its choice, its plan and its pause don't depend on the cards that others hold, or on their plans.
- They never keep you out between games. A room accepts you exactly when there's no game, your name
  is free and fewer than four people are in it. A refused join changes nothing.
- When the last person leaves, any game ends and the computer players go too.

**Secrets**
- Nothing that a room tells you depends on the cards that others hold, whatever anyone does, and
  whoever is refused, leaves or runs out of time. The one exception is that you hear a claim that
  succeeds. Nor do those cards affect when a turn runs out, or who is disconnected for missing it.

## What is only tested

`stet test --scripts` tries everything in this list, but no proof covers it.

**What the proofs rely on**
- The constants that they use, such as two moves a turn, have the values that this page gives.
- Euler's formula counts holes. That's a known theorem, and is tested against homology.
- None of the 24 rotations is missing.
- The server checks the clock on time and before each action, and disconnects whoever is picked.
- A room handles a computer player's choice as it would a person's command. When one acts, what's
  proved of the clock, of a game's end and of secrets relies on that.
- Each command counts as its sender's, and what's meant for you goes to your connection alone.

**The game**
- The deal is random, no card is dealt twice, and a game's players are just those in its room.
- Every card can be sculpted exactly, and simple players finish games of one to four.
- Commands are read rightly, and the replies and pictures say what happened.
- The warning comes on time, and a turn's time leaves out a stall.

**Computer players**
- They're as strong as this page says, get out of dead ends, and keep their pace on a real clock.
- `bot` and `drop` add and remove them, and the one with the highest number makes way.

**The server**
- It keeps the rules when players act at once.
- It makes and removes rooms, and notices when someone has disconnected or gone silent.
- It limits newcomers, has them wait their turn at a busy room, and lets a slow reader keep up.
- It keeps time under the load that's given above.

Neither list rules out guessing at someone's cards from the moves that they choose, or from how long
the server takes to work out a reply.

## The code

| In src/ | What it does |
|-|-|
| `grid`, `form`, `lump` | Hold the clay, and decide which moves it allows |
| `cards`, `rotation`, `fit` | Hold the deck, and compare shapes |
| `game`, `turn_clock` | Keep one game's turns, undos and claims, and their time |
| `bot`, `route`, `bitmap` | Make a computer player's choices, and search ahead for it |
| `seats`, `outbox` | Seat a room's people and computer players, and hold each person's news |
| `session` | Plays a game with its clock, and tells the seats of each step |
| `room`, `room/` | Decide who may join and what an action does, and when a turn runs out or a computer player acts |
| `command`, `wording`, `picture` | Read what players type, and put the answers into words |
| `lobby` | Holds all the rooms and their members |
| `newcomers` | Limits how fast a room takes in newcomers, and has people wait their turn |
| `alarms`, `running_time` | Run each room's clock and computer players, by a time that leaves out stalls |
| `main`, `talk`, `silence` | Listen, handle each connection, and end those that have gone silent |
| `topology`, `secrecy`, `proofs/` | Serve only the prover, which saves its longer searches in the project's proofs/found/ |

A module's tests are beside it, in a .tests file. The tests in src/scenes/ talk to the real
`main` over a simulated network, with a file for each subject.

The scripts in test/ use the real build. `strength` and `dead_ends` measure computer players.
`crowd`, `many_bots`, `floods`, `heavy_clients` and `stall` try the server under load or stalled.
test/helpers/ has what the scripts share with each other and with the tests.
