# Notes

## Rules that must always hold
1. A loop stays exactly when a chain of holding pairs joins it to the hoop, whoever owns it. Two
   loops hold when their linking number isn't zero, so one that's on top at all its crossings falls.
2. Each crossing is decided once, for the bird whose turn it is, and never changes after that.
3. Every fall is explained, and the explanation is true.
4. Nobody is told which loops are mine until the nest is shaken, even if I'm away. The moves that
   are made for me when I'm out of time don't depend on who owns any loop.
5. The computer knows no more than a player in its seat would.
6. Nobody can predict the deal, or work it out from the nest or the order of turns.
7. A player who leaves, stalls or stops reading can't keep the others from finishing.
8. Nobody gets into a private room without its code, which the server tells to nobody outside it.
   Nothing typed without that code, or a member's key, changes the room or sends its members a line.
9. Whether I'm connected or away, nobody can take my name or my place without my key. The server
   tells that key to nobody else, and nothing that others type stops it working.
10. I come back to the same seat and the same loops, and never to more time for a turn.
11. A stranger at one other address can't use up my chance of being kept.
12. My message goes to nobody but the player that I named, and can't drive their terminal. It's
    always under my name, on every row in 80 columns.
13. Nobody can get me disconnected by dropping and coming back, or by a flood of messages.

## Other rules
These are the ones that SPEC.md and README.md don't give.

### The game
- The first turn is one crossing and the rest are two, because whoever decides the last crossing of
  a pair decides whether it holds, and every pair crosses an even number of times. With one crossing
  a turn, the second of two players could settle every pair in the nest.
- A loop that stays scores a point for each hold in its shortest chain, and a tie is shared. With
  fixed points for staying, nearly every game between two computer birds was a tie.
- Two, three or four birds get 6, 8 or 10 loops, with 24, 30 or 40 crossings, so each bird decides
  equally many. Nobody can pass.
- Half of the loops cross the hoop, and each of the rest crosses one of those. Each bird owns one
  loop of each half. The two that are left belong to nobody, and hold and fall like any other.
- Loops are rectangles, so none crosses itself, and two of them cross 0, 2 or 4 times. Every nest
  has a pair that crosses four times.
- In a turn that has run out, each undecided crossing and either strand is as likely to be picked,
  since playing to win would give the player's loops away. The player keeps the seat.
- The computer takes over a leaver's seat and loops for the rest of the game, and there's no way to
  come back to it. Like any computer bird, it plays to win.

### Rooms
- A room holds four players, and any of them may start a game. Nobody can join during one. The room
  stays together afterward, and closes when its last member leaves.
- A room lets players in 30 times in any minute, and asks any more to try again later. Wrong codes
  and returns with a key aren't among the 30, and a return needs no code.
- `list` shows the 20 newest open rooms that have a free seat, and counts the older ones. It leaves
  out a private room even for that room's members.
- A private room's code lasts until the room closes, and is shown once, to the player who opened it.
  An open room ignores a code.
- With a wrong code or none, a private room answers as one that doesn't exist, whatever state it's
  in. Such tries aren't limited.

### Names, keys and being away
- A name is 1 to 16 ASCII letters or digits. A key or a code is ten random lowercase letters and
  digits. Names, keys, codes and commands ignore case.
- A wrong key gets the same answer as a name that nobody has. Such tries aren't limited, and aren't
  among the ten returns in any minute, which count whether or not the player was away.
- When a key replaces a connection that's still open, the others hear nothing.
- The five minutes run from the latest drop, and the turn clock counts an away player as a player.
  If a turn is overdue when they end, it's played at random first.
- A `start` doesn't count those who are away, and puts them out only if it's accepted. A room hears
  no more of a player who has been put out.
- An away player's address is that of the connection that dropped. Nobody is put out to make room
  for another.
- A player who comes back in a room is told which. Between games they get its last ending if they
  had a seat when that game ended, even if they've been out of the room since. A new owner of the
  name doesn't. Apart from moves and endings, nothing that they missed is repeated.
- A player who was put out while away keeps the ending that they'd have got just then, even if that
  room closes or plays again. One who types `leave` takes no ending along.

### Messages
- A message is the rest of a `tell` line, without the ASCII white space at its ends. It's passed on
  even if it gives away a code, a key or a loop, and is lost if its player's connection ends or is
  replaced before it's sent.
- It's refused for the first of these that applies: it has no name or no text, it isn't up to 200
  printable ASCII characters, it's to its sender, nobody by that name is connected, or they've had
  too many. A player who's away, or has been told goodbye, isn't connected.
- While the rest of a long message doesn't fit on a line, it's cut just after the last space that
  fits, or at the limit if there's none. It counts as one message, and its sender is answered once.
- Refused messages aren't among a player's ten in any minute. Coming back doesn't reset the count,
  and a new owner of the name has their own.
- A player who's more than 16 KB behind has had too many messages, until they catch up. Otherwise
  ten a minute could add up to the 64 KB that disconnects a slow reader.

### Connections
- A line over 256 bytes is ignored with `That line is too long.` In place of a name, it ends the
  connection.
- A connection ends after a minute of silence before it has a name. After that, it ends when 30
  minutes pass in which its player types no line and is told nothing, which can't happen in a game
  with another player. It also ends if its player reads nothing for a minute while output is
  waiting, or falls 64 KB behind.
