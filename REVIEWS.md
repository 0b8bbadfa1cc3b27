# Reviews

## 2027-01-09, at d292537
No bug was found. Four limits that could hurt a player are listed below, for the owner to decide.

### What was tried
All of it was on the built server, over real sockets.
- About 90,000 random moves, undos, claims, passes and departures, in over 300 games of one to four
  people. Each was checked against a separate model of the form, the fit, the turns and who is told
  what, and they all agreed.
- The real clock: the warning, a miss after an `undo`, two people who both miss turns beside a
  computer player, and half a line left unfinished for 150 seconds.
- 120 games of one to three computer players against someone who only passes. All of them ended,
  within 10 rounds for one computer player and 39 for three.
- Lines on either side of 256 bytes, whole and in pieces, CR LF, control and non-ASCII bytes, odd
  numbers after `start`, first lines that resemble HTTP, and a client that closes its half early.
- Floods of commands from up to 500 connections, which delayed no other room's clock or computer
  players. Also 9,000 games at once, a full server, and a shutdown during a game.
- Timing the reply to `done` against the next player's cards, a gap that README.md names. With 100
  samples for each of 40 hands, noise hid any difference. That doesn't rule out a finer measurement.

### For the owner to decide
1. **A mistyped second move usually can't be taken back.** This is the open question in NOTES.md.
   Ann is alone, and sends `start`, `move 4b2 5c3`, `move 5c3 5d3` and `undo`. She reads "Refused:
   you have no move to take back. A move stands once its turn has ended." The ticket asks for her
   last move "in this game", and nobody else has played. In a game of two, the same refusal comes
   before the other player has done anything. Should `undo` reach such a move?
2. **Someone in my room can have me disconnected between games.** Ann and bob are in a room, and she
   reads steadily, at up to 1 MB a second. He sends `bot` and `drop easybot-1` 150,000 times over
   without waiting, and reads faster than she does. After 0.3 seconds she's out of the room, with
   "You fell too far behind. Goodbye." That follows the 64 KB rule in NOTES.md, but it lets any
   stranger who knows the room's name put a person out, which `drop` refuses to do. She can join
   again, and a client that read at the loopback's full speed kept its place. Should one player be
   able to make that much news?
3. **Many rooms of computer players make the clock late in other rooms.** Each of N clients joins a
   room of its own, sends `bot hard` three times and `start`, and answers its turns with `done`.
   Meanwhile two people elsewhere play with `start 10`, and stay silent. NOTES.md says that a turn
   runs out within a second of when it should, and gives no limit on load. That held for the 50
   rooms that were asked for, and for 300, but one address can open many more. Should the server
   limit computer players, or should the rule name a load?

   | N | The longer of two 10-second turns | A computer player's longest pause |
   |-|-|-|
   | 50 | 10.1 s | 1.0 s |
   | 300 | 10.4 s | 1.6 s |
   | 500 | 11.0 s | 2.3 s |
   | 1,000 | 13.7 s | 4.2 s |
   | 3,000 | 15.1 s | 13.0 s |

4. **A stalled server can cost a person their turn.** Two people play with `start 10`. The server is
   stopped for 11 seconds by SIGSTOP, and the first player sends `move 4b2 5c3` as that begins. When
   it resumes, they read that they ran out of time, and then "Refused: it isn't your turn." The move
   was sent with over 9 seconds left. NOTES.md makes allowance for a stall only for computer
   players. Should it for people too?

## 2027-01-09, a second review, at 44bea8b
One bug was found, in the computer players. Two more limits are listed for the owner to decide.

### Bug: a computer player can get stuck for good, moving one cube back and forth
**Input.** Ann sends `join studio ann`, then `bot easy` or `bot hard`, and `start`. In each of her
first 8 turns she makes the two allowed moves that take a cube furthest toward 1a1, by slice plus
column plus row. Ties go to the first in alphabetical order, so from the doughnut she begins with
`move 4e6 3a3` and `move 4f5 2a3`. From then on she answers each turn with `done`.

**The right answer.** With nobody pulling against it, the computer player works its way to a card
and wins. NOTES.md says that it "plays toward its cards", README.md that both levels "fill in a bend
when they're stuck", and its ticket that both "should look purposeful". The rule of 99% within 30
rounds is for someone who never moves, and that still holds.

**What the program did.** Of 600 such games on the built server, 595 ended within 25 rounds of her
first pass. In the other 5 (4 easy, 1 hard) the computer player still hadn't won after 150, with the
allowance at 8. In one of them, hardbot-1's last 295 moves were "4d2 to 4e1" and "4e1 to 4d2" by
turns, so each of its turns left the clay as it was. An easy one reached the same clay, and did the
same. The other three kept shuffling the cubes of one arm. Ann still gets her turns.

The deal is random, so here is that clay:

    1a2 1a3 2a2 2a3 3a3 4b1 4f1 4b2 4c2 4d2 4f2 4g2 4a3 4b3 4c3 4d3 4e3 4f3 4b4 4d4 4e4 4b5 4c5 4d5

Give it to `bot.choose` with an allowance of 8, and a hand of the hanger and any hard card, and keep
making the move that it chooses. In all 40 tries, at both levels, it made the same two moves for
1,000 moves and never claimed. With the mug, needle or basket in place of the hanger, it got out.

It doesn't take that one way of playing. These games were played by calling `Game` and `bot.choose`.
The people moved for 3 to 16 rounds and then passed, and the table counts the games that the one
computer player hadn't won 100 rounds later.

| How the people moved | One person | Three people |
|-|-|-|
| Toward 1a1 | easy 4 of 400, hard 2 of 400 | easy 29 of 400, hard 22 of 400 |
| At random | easy 1 of 400 | easy 5 of 400 |
| As plain players | easy 0 of 400 | easy 1 of 400, hard 2 of 1,000 |

### What else was tried
All of it was on the built server, unless it says otherwise, and nothing else went wrong.
- A real hour. Silence ended on time for a visitor, a lone player, one among computer players, one
  left alone, one who kept getting news, and one with half a line. Turns of 300 and 1,800 seconds
  and their warnings were on time, and those who waited silently for over an hour kept their places.
- 20,000 four-player deals. No card was dealt twice, and hands and orders of play were evenly
  spread. Memory stayed at 3 MB through all of those rooms.
- 1,200 games against a separately written plain player. Easy won 27.7% and hard 84.8%, which agrees
  with README.md. By calling the code, 2,400 games of one to three computer players against someone
  who only passes all ended, within 41 rounds.
- Clients that stop reading: one put out by the clock while a namesake takes their place, one cut
  off after a minute, and 193 at once under a memory limit of 32 MB, beside a game that went on.
- Typing a byte at a time, telnet's control bytes, pasting the server's own text back, names like a
  computer player's, and odd values of `--listen`.
- Guessing the next player's cards by timing `done`, with 100 samples in each of 600 games. Guesses
  were right 23% to 33% of the time, where chance gives 25%, even on the loopback.

### For the owner to decide
Both follow from rules that you chose.
1. **An unwanted game can only be ended by leaving.** Ann waits in a room for bob. A stranger joins,
   sends `start 1800` and disconnects. Bob's `join` and ann's `start` both get "Refused: a game is
   under way in that room." She has to win it, or quit and connect again. Should a lone player be
   able to end a game?
2. **A dropped connection costs a player the game.** Ann's connection is reset, and she sends `join`
   with the same room and name 0.2 seconds later. She gets that same refusal, and is out until the
   others finish. Should her seat be kept for a short while?
