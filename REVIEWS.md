# Reviews

## 2027-01-09, at d292537
No bug was found. Four limits that could hurt a player are listed below, for the owner to decide.

### What was tried
All of it was on the built server, over real sockets.
- About 90,000 random moves, undos, claims, passes and departures, in over 300 games of one to four
  people. Each was checked against a separate model of the form, the fit, the turns and who is told
  what, and they all agreed.
- The real clock: the warning, a miss after an `undo`, two people who both miss turns beside a
  computer player, and half a line left unfinished for 150 seconds.
- 120 games of one to three computer players against someone who only passes. All of them ended,
  within 10 rounds for one computer player and 39 for three.
- Lines on either side of 256 bytes, whole and in pieces, CR LF, control and non-ASCII bytes, odd
  numbers after `start`, first lines that resemble HTTP, and a client that closes its half early.
- Floods of commands from up to 500 connections, which delayed no other room's clock or computer
  players. Also 9,000 games at once, a full server, and a shutdown during a game.
- Timing the reply to `done` against the next player's cards, a gap that README.md names. With 100
  samples for each of 40 hands, noise hid any difference. That doesn't rule out a finer measurement.

### For the owner to decide
1. **A mistyped second move usually can't be taken back.** This is the open question in NOTES.md.
   Ann is alone, and sends `start`, `move 4b2 5c3`, `move 5c3 5d3` and `undo`. She reads "Refused:
   you have no move to take back. A move stands once its turn has ended." The ticket asks for her
   last move "in this game", and nobody else has played. In a game of two, the same refusal comes
   before the other player has done anything. Should `undo` reach such a move?
2. **Someone in my room can have me disconnected between games.** Ann and bob are in a room, and she
   reads steadily, at up to 1 MB a second. He sends `bot` and `drop easybot-1` 150,000 times over
   without waiting, and reads faster than she does. After 0.3 seconds she's out of the room, with
   "You fell too far behind. Goodbye." That follows the 64 KB rule in NOTES.md, but it lets any
   stranger who knows the room's name put a person out, which `drop` refuses to do. She can join
   again, and a client that read at the loopback's full speed kept its place. Should one player be
   able to make that much news?
3. **Many rooms of computer players make the clock late in other rooms.** Each of N clients joins a
   room of its own, sends `bot hard` three times and `start`, and answers its turns with `done`.
   Meanwhile two people elsewhere play with `start 10`, and stay silent. NOTES.md says that a turn
   runs out within a second of when it should, and gives no limit on load. That held for the 50
   rooms that were asked for, and for 300, but one address can open many more. Should the server
   limit computer players, or should the rule name a load?

   | N | The longer of two 10-second turns | A computer player's longest pause |
   |-|-|-|
   | 50 | 10.1 s | 1.0 s |
   | 300 | 10.4 s | 1.6 s |
   | 500 | 11.0 s | 2.3 s |
   | 1,000 | 13.7 s | 4.2 s |
   | 3,000 | 15.1 s | 13.0 s |

4. **A stalled server can cost a person their turn.** Two people play with `start 10`. The server is
   stopped for 11 seconds by SIGSTOP, and the first player sends `move 4b2 5c3` as that begins. When
   it resumes, they read that they ran out of time, and then "Refused: it isn't your turn." The move
   was sent with over 9 seconds left. NOTES.md makes allowance for a stall only for computer
   players. Should it for people too?
