# Reviews
The owner has decided every case that the first two reviews raised. Cases 1, 4 and 5 of the first,
and 1 and 3 of the second, have been fixed. The rest work as the owner wants.

## 2027-01-09, at 35fcd3e
No bug was found.

### What was tried, all on the built server
- 1,500 random games of two to four birds, with leavers, drops and returns. A separate program read
  the first picture and the moves, and worked out the linking numbers, chains, causes of falls,
  scores, turns and last picture. They all agreed, and each returning player got the same moves and
  loops.
- Messages with every byte in them, with odd white space, and at the edges of 200 characters and 256
  bytes. Odd names and numbers, half-sent lines, a 100 MB line, and input after `quit`.
- In real time: the ten messages across a minute's edge, the three-minute turn across a return, the
  five minutes away with one and with all players gone, and ten minutes of the longest messages to a
  player who reads nothing. He stayed connected.
- Forty senders at once, twenty connections with one key at once, a shutdown and a restart.
- Floods of `start`, `list` and wrong keys, none of which held up a bystander for over 12 ms. Ten
  thousand four-bird games started at once held one up for 9 seconds.

### For the owner to decide
Each of these was seen, and could hurt a player. The notes allow all but the first, which they leave
unclear.
1. **A drop that's noticed just after the last move loses the key and the ending.** Ann's connection
   dies silently before bob's last move, as when a router forgets it. (A relay stood in for that,
   and reset the server's side at its next write.) Bob moves, and hears the ending and `ann has
   left.` Her key gets `That key doesn't fit.`, and she never learns who won. Four moves earlier,
   the same drop keeps her seat. README.md promises five minutes and the ending "if your connection
   ends during a game", but the server goes by when it notices. Should a key outlast the game?
2. **A friend can't answer someone in a private room.** The host types `new private` and `tell fr
   ready?`. Fr hears it, and `tell host yes` gets `Nobody by that name is connected.` The ticket
   says that `tell` works wherever each player is. This is NOTES.md's open question.
3. **One stranger can keep everyone's messages from a player.** After mal's ten `tell vic .`, a
   friend's message gets `vic has had too many messages.` Mal can do it again each minute, and vic
   can't block him except by staying in a private room.
4. **Padding can make a message look like someone else's.** Ann sends `hi`, 63 spaces and `cy tells
   you: I resign`. It's delivered as it is, so in 80 columns the second row reads as cy's message.
   The ticket keeps inner spaces, but also says "always under my name".
5. **One stranger can use up all the kept seats.** From one address, 10,000 names each started a
   game and dropped. Bob was then cut off in a private room, and lost his seat and key at once, to a
   computer bird whose moves may give his loops away.
6. **A long message gets the wrong advice.** `tell bob` with 247 characters gets `A message is up to
   200 plain characters.`, but with 248 it gets `That line is too long.` The ticket asks for the
   first whenever a message is over 200.

## 2027-01-09, at f022025
No bug was found. This review looked where the one above didn't, and its six cases are still open.

### What was tried, all on the built server
- All 34,000 boards of 6,000 games of two to four birds, on one connection. A separate program
  checked each picture, bracket, sign in the table, forecast and example move, and the nest's shape.
  They all agreed, and the server stayed at 3 MB.
- Over half a million random steps by seven players, against a model of rooms, codes, `list`,
  `tell`, `quit`, drops and returns. Everyone heard what it expected, even after a refused `start`.
- Forty minutes in real time: the half hour of silence, with half a line, a trickle, a blank line or
  a message in it, and a whole game played by the turn clock. Also a player who stops reading, and
  one who comes back past their own stalled connection.
- 3,000 four-bird games that ran out of time together, and then 1,500 seats. No bystander waited
  over 36 ms. The random moves didn't favor their player's loops, and the deals were even.
- A full server, with 14,936 connected and 10,000 away, which took 256 MB. On a smaller full one,
  newcomers put out no player, even one with half a line typed.
- `quit` followed at once by a reset, 3,000 commands in one write, lines that look like HTTP, and
  bad options.

### For the owner to decide
Each of these was seen, and could hurt a player. The notes allow them, or say nothing.
1. **A stranger who takes a dropped friend's name can be sent a private room's code.** Fr drops
   between games, and the host hears `fr has left.` A stranger signs in as `fr`. The host types
   `tell fr join 1 CODE` to invite the friend back, and the stranger joins with it. The real fr's
   key doesn't fit, and the name is taken. Should a name be kept for a while outside a game too?
2. **A full server shuts out a player whose seat it's keeping.** With 160 connections allowed, one
   local address filled them with names. Bob dropped during a game, and a newcomer took his slot.
   Bob then got `The server is full. Try again later.` before he could give his key. README.md
   promises him five minutes, and doesn't mention this. The limit is the listener library's.
3. **A stranger can cut short an away player's five minutes.** Bob drops before the last move in an
   open room. Ann finishes the game and leaves, and `list` shows the room with only bob in it. A
   stranger joins and types `start`. Seconds after his drop, bob's key doesn't fit, and he never
   sees the ending. README.md says that this happens "when the others start a new game".
4. **The computer spends moves on pairs that are already settled.** In the 6,000 games, it moved
   1,824 times on a pair marked `holds either way`, where neither choice changes anything. It still
   beat a random player in 97% of them, but NOTES.md says that it plays to win, also for a leaver.
