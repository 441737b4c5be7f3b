# Notes

## Rules that must always hold
1. A loop stays exactly when a chain of holding pairs joins it to the hoop. Two loops hold when
   their linking number isn't zero.
2. A loop that lies on top at all its crossings always falls.
3. Each crossing is decided once, for the bird whose turn it is, and never changes after that.
4. Who owns a loop has no effect on what holds.
5. Nobody is told which loops are mine until the nest is shaken.
6. Every fall is explained, and the explanation is true.
7. A player who leaves, stalls or stops reading can't keep the others from finishing.
8. The computer knows no more than a player in its seat would.
9. Nobody can predict the deal, or work it out from the nest or the order of turns.
10. Nobody gets into a private room without its code, and the server tells that code to nobody
    outside the room.
11. Nothing that someone without the code, or a member's key, types can change a private room, or
    send its members a line.
12. The moves that are made for me when I'm out of time don't depend on who owns any loop.
13. Nobody can take my place without my key, and the server tells that key to nobody else.
14. I come back to the same seat and the same loops, and my being away tells nobody which loops they
    are.
15. Dropping and coming back never gives me more time for a turn, or gets another player
    disconnected.
16. My message goes to nobody but the player that I named, and always under my name.
17. No message can drive my terminal, and no flood of them can get me disconnected.
18. While I'm away, nobody else can have my name, and nothing that others type stops my key working.
19. In 80 columns, every row of a message is under its sender's name.
20. A stranger at one other address can't use up my chance of being kept.

## Other rules
- A turn is two crossings, except that the first turn is one. Whoever decides the last crossing of a
  pair decides whether it holds, and every pair crosses an even number of times. So with one
  crossing a turn, the second of two players could settle every pair in the nest.
- Each player owns one loop that crosses the hoop and one that doesn't. A loop that stays scores a
  point for each hold in its shortest chain, the most points win, and a tie is shared. With fixed
  points for staying, nearly every game between two computer birds was a tie.
- While another player is in the room, a turn may take three minutes, so that nobody can hold up the
  game. Then each crossing that's left in that turn is picked at random from the undecided ones, and
  either strand is as likely to go on top. The player keeps the seat. Playing to win for them would
  give their loops away.
- The computer takes over a leaver's seat and loops for the rest of the game, so that the others can
  finish, and there's no way to come back to it. Like any computer bird, it plays to win.
- Loops are rectangles, so none crosses itself, and two of them cross 0, 2 or 4 times. Every nest has
  a pair that crosses four times.
- Two, three or four birds get 6, 8 or 10 loops, with 24, 30 or 40 crossings, so each bird decides
  equally many. Half of the loops cross the hoop, and each of the rest crosses one of those.
- One loop of each half belongs to nobody. Such loops hold and fall like any other.
- The order of turns is random. Nobody can pass, and every crossing is decided before the shake.
- If every bird's loops fall, nobody wins.
- A name is 1 to 16 ASCII letters or digits, and is taken only while its player is connected or
  away. Names, keys and commands ignore case.
- A room holds four players, and any of them may start a game. Nobody can join during one. The room
  stays together afterward, and closes when its last member leaves.
- A room lets players in 30 times in any minute, and asks any more to try again later.
- `list` shows the 20 newest open rooms that have a free seat, and counts the older ones. It leaves
  out a private room even for that room's members.
- A private room's code is ten random lowercase letters and digits, and lasts until the room closes.
  It's shown once, to the player who opened the room. An open room ignores a code.
- With a wrong code or none, a private room answers as one that doesn't exist, whatever state it's
  in. Such tries aren't limited, and don't count toward its 30 joins.
- A player's key is ten random lowercase letters and digits. It's shown after the greeting and just
  above their first board of each game, and lasts until they quit or their name is freed.
- A player whose connection ends, for any reason but `quit`, is away, and keeps their name and key.
  During a game they keep their seat and place in the room too, and the turn clock counts them as a
  player. Outside a game they leave their room at once, and it hears no more of them.
- Five minutes after the latest drop, an away player leaves any room and their name is freed. If a
  turn is overdue at that moment, it's played at random first.
- If their game ends meanwhile, an away player is put out of the room just before the next one
  starts, and that `start` doesn't count them. The room hears no more of them. A refused `start`
  changes nothing.
- Once 10,000 players are away, in games or not, a player who drops is kept only if fewer than ten
  away players dropped from their address, up to 12,000 in all. Otherwise they leave at once, and
  their name is freed. Nobody is put out to make room. The address is that of the connection that
  dropped, and an IPv6 /48 counts as one.
- A player who comes back in a room is told which. During a game they get every move so far, as it
  was announced, and their board. Between games they get the ending of the room's last game if they
  had a seat when it ended, even if they've been out of the room since. A new owner of the name
  doesn't. Nothing else that they missed is repeated. It isn't a join, so it needs no code and isn't
  one of the room's 30.
- A player who was put out of a room while away comes back in no room, and needs the code to enter a
  private one. They get the ending, if any, that they'd have got just before they were put out. They
  get it on each return until they next enter a room, even if theirs has closed or played again.
- A key also works while the player's old connection is open. That one is closed, nothing more that
  it sends has any effect, and the others hear nothing.
- A player may come back ten times in any minute, whether or not they were away. A wrong key gets
  the same answer as a name that nobody has. Such tries aren't limited, and aren't among the ten.
- A message is the rest of a `tell` line, without the ASCII white space at its ends. It's refused
  for the first of these that applies: it has no name or no text, it isn't up to 200 printable ASCII
  characters, it's to its sender, nobody by that name is connected, or they've had too many.
- A message that would make a line of over 80 characters arrives as consecutive lines, which each
  begin `ann tells you: ` and have at most 80 in all. While the rest doesn't fit, it's cut just
  after the last space that fits, or at the limit if there's none. No character is dropped. It
  counts as one message, and its sender is answered once.
- For a message, a player isn't connected if they're away or have been told goodbye, or if they're
  in a private room that the sender isn't in. Having been in that room before makes no difference.
- A player hears ten messages in any minute, from all senders together. Refused ones aren't among
  the ten. Coming back doesn't reset the count, and a new owner of the name has their own.
- A player who's more than 16 KB behind has had too many messages too, until they catch up.
  Otherwise ten a minute could add up to the 64 KB that disconnects a slow reader.
- A message is its sender's own words, so it's passed on even if it gives away a code, a key or a
  loop. It isn't kept, and is lost if its player's connection ends or is replaced before it's sent.
- A line over 256 bytes is ignored with `That line is too long.`, even if it's a `tell`. In place of
  a name, it ends the connection.
- A connection ends after a minute of silence before its name, even after `You've come back too
  often.` Once it has a name, it ends when 30 minutes pass in which its player types no line and is
  told nothing, not even a message, which can't happen in a game with another player. It also ends
  if its player reads nothing for a minute while output is waiting, or falls 64 KB behind.
