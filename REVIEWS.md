# Reviews

## 2027-01-09, at 35fcd3e
No bug was found.

### What was tried, all on the built server
- 1,500 random games of two to four birds, with leavers, drops and returns. A separate program read
  the first picture and the moves, and worked out the linking numbers, chains, causes of falls,
  scores, turns and last picture. They all agreed, and each returning player got the same moves and
  loops.
- Messages with every byte in them, with odd white space, and at the edges of 200 characters and 256
  bytes. Odd names and numbers, half-sent lines, a 100 MB line, and input after `quit`.
- In real time: the ten messages across a minute's edge, the three-minute turn across a return, the
  five minutes away with one and with all players gone, and ten minutes of the longest messages to a
  player who reads nothing. He stayed connected.
- Forty senders at once, twenty connections with one key at once, a shutdown and a restart.
- Floods of `start`, `list` and wrong keys, none of which held up a bystander for over 12 ms. Ten
  thousand four-bird games started at once held one up for 9 seconds.

### For the owner to decide
Each of these was seen, and could hurt a player. The notes allow all but the first, which they leave
unclear.
1. **A drop that's noticed just after the last move loses the key and the ending.** Ann's connection
   dies silently before bob's last move, as when a router forgets it. (A relay stood in for that,
   and reset the server's side at its next write.) Bob moves, and hears the ending and `ann has
   left.` Her key gets `That key doesn't fit.`, and she never learns who won. Four moves earlier,
   the same drop keeps her seat. README.md promises five minutes and the ending "if your connection
   ends during a game", but the server goes by when it notices. Should a key outlast the game?
2. **A friend can't answer someone in a private room.** The host types `new private` and `tell fr
   ready?`. Fr hears it, and `tell host yes` gets `Nobody by that name is connected.` The ticket
   says that `tell` works wherever each player is. This is NOTES.md's open question.
3. **One stranger can keep everyone's messages from a player.** After mal's ten `tell vic .`, a
   friend's message gets `vic has had too many messages.` Mal can do it again each minute, and vic
   can't block him except by staying in a private room.
4. **Padding can make a message look like someone else's.** Ann sends `hi`, 63 spaces and `cy tells
   you: I resign`. It's delivered as it is, so in 80 columns the second row reads as cy's message.
   The ticket keeps inner spaces, but also says "always under my name".
5. **One stranger can use up all the kept seats.** From one address, 10,000 names each started a
   game and dropped. Bob was then cut off in a private room, and lost his seat and key at once, to a
   computer bird whose moves may give his loops away.
6. **A long message gets the wrong advice.** `tell bob` with 247 characters gets `A message is up to
   200 plain characters.`, but with 248 it gets `That line is too long.` The ticket asks for the
   first whenever a message is over 200.
