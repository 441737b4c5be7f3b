# Over, Under, Hold

This is a server for a game of two to four young weaverbirds, which you play by typing lines over
plain TCP. Loops of grass lie over one another and over a hoop that hangs from the branch. Two of
them are secretly yours. Birds take turns deciding which strand goes on top at each crossing, and
then the nest is shaken. A loop stays if a chain of holds joins it to the hoop, and the lower it
hangs, the more it scores.

## Your first game
Build the server and start it. It prints `listening on 127.0.0.1:7000`, and runs until you press
Ctrl-C.

    stet build
    tmp/main --listen 127.0.0.1:7000

In another terminal, connect with any line-by-line client.

    nc 127.0.0.1 7000

Give a name, type `start` to play a computer bird, and then type the move that the prompt suggests.
Below, `>` marks the three lines that were typed, and `...` stands for lines that are left out.

    Over, Under, Hold
    What's your name, weaverbird?
    > ann
    Hello, ann.
    If you're cut off, connect again and give this as your name: ann zukw9br5z6
    Commands:
      rules        explain the game
      ...
    > start

    The grass is scattered. Order of turns: ann, robo-1.
    If you're cut off, connect again and give this as your name: ann zukw9br5z6

    ~~~~~~~~~~~~~~~~~~~~~~~~~~~~~~~~~~~~~~~~~~~~~~~~~~~~~~~~~~~~~~~~~~~~~~~~~~~~~
                                          #
              O=======================================================O
              #                                                       #
              #                                  [C]-----[C]          #
              #                                   |       |           #
          A---2-------A               B-----------7---B   |           #
          |   #       |               |           |   |   |           #
          |   O=======1===============3===========5===4===6===========O
          |           |               |           |   |   |
     [E]--13----------14---------[E]  |           |   |   |
      |   |           |           |   |           |   |   |
      |   |   D-------9-----------17--11--D      [C]--8--[C]
      |   |   |       |           |   |   |           |
      |   |   |       |       F---24--20--22------F   |
      |   |   |       |       |   |   |   |       |   |
      |   |   D-------10------21--18--12--D       |   |
      |   |           |       |   |   |           |   |
      |   |           |       |   |   B-----------19--B
      |   |           |       |   |               |
     [E]--15----------16------23-[E]              |
          |           |       |                   |
          A-----------A       F-------------------F

    Pair  So far              Crossings: who's on top, and what that counts
    O-A   open                 1: O+/A-    2: A+/O-
    O-B   open                 3: O-/B+    4: O+/B-
    O-C   open                 5: O-/C+    6: O+/C-
    B-C   open                 7: B+/C-    8: C+/B-
    A-D   open                 9: D-/A+   10: D+/A-
    B-D   open                11: D+/B-   12: D-/B+
    A-E   open                13: E+/A-   14: E-/A+   15: E-/A+   16: E+/A-
    D-E   open                17: D-/E+   18: D+/E-
    B-F   open                19: B+/F-   20: F+/B-
    D-F   open                21: D-/F+   22: F-/D+
    E-F   open                23: E-/F+   24: F-/E+

    Your secret loops are [C] and [E].
    Your turn, with 1 crossing to decide. For example: over 1 O
    > over 1 O
    ann puts O over A at 1. O-A: holds if A tops 2.
    robo-1 puts A over O at 2. O-A: HOLDS (link 1).
    robo-1 puts O over C at 5. O-C: holds if C tops 6.
    ...

The key after your name, the nest and its table, your two loops, the order of turns and robo-1's
moves are random. So yours will differ, and the suggested move may too. If robo-1 goes first, you'll
see its move above your board, and have two crossings to decide.

In the picture, O is the hoop, your loops are in brackets, and a number marks an undecided crossing.
The table says which pairs hold so far. Two loops that cross twice hold if each is on top once, and
`rules` explains the rest. Keep moving until every crossing is decided, and you'll be shown which
loops fell and why, and who won.

## Commands
To play with friends, type `new`, have them type the `join` line that you're shown, and then type
`start`. While another player is in the room, a turn may take three minutes, and then the rest of it
is played at random.

| Type | To |
|-|-|
| `rules`, `help` | learn the game, or list the commands |
| `start` | play those in your room, or a computer bird if you're alone |
| `start 4` | play with 2, 3 or 4 birds, with the computer in the empty seats |
| `over 1 A`, or `1 A` | put loop A on top at crossing 1 |
| `under 1 A` | put it underneath |
| `look` | see the nest again |
| `new`, `list`, `join 1`, `leave` | open, find, enter and leave a room |
| `new private` | open a room that isn't listed, and get a code to give your friends |
| `join 1 CODE` | enter private room 1 |
| `tell bob Good game` | send bob a message |
| `quit` | disconnect |

## Messages
Type `tell bob Ready when you are`, and bob hears `ann tells you: Ready when you are`. It works in
any room or none, during a game or not, and doesn't touch the game or the turn clock. The exception
is a private room, whose members hear only from each other. They can send a message out, but anyone
outside who tries to reach them is told `Nobody by that name is connected.`

A message is up to 200 printable ASCII characters. A long one arrives as lines of at most 80, which
each begin with the sender's name. A narrower terminal still wraps them, so a row there could pass
for someone else's.

A player hears at most ten messages a minute, from all senders together, and none while they're far
behind with their reading. Messages aren't kept, so you can't send one to a player who's away, and
none is repeated when they come back.

## If you're cut off
When you arrive, and above your first board of each game, you're shown a key of ten letters and
digits. Keep it to yourself, since whoever has it can take your place.

    If you're cut off, connect again and give this as your name: ann 4k09xq2mzb

If your connection ends for any reason but `quit`, you're away, and your name and key are kept for 5
minutes. Meanwhile nobody can have that name without the key, not even you. Connect again, and give
both on one line. The key also works when the server hasn't noticed the drop, and it closes your old
connection. You can come back ten times a minute. A full server turns away every new connection
before it asks for a name, so it turns you away even if you have a key.

During a game your seat is kept too, and you come back to the moves so far and your board. The turn
clock doesn't wait for you, and a turn that runs out is played at random. If the game has ended
meanwhile, you're shown its ending.

If you drop outside a game, or a new game starts while you're away, you're put out of the room. You
then come back in no room, and need the code to enter a private one. If you had a seat at the end of
its last game, you're shown that ending each time you come back, until you enter a room.

After the 5 minutes, or at once if you `quit`, you leave any room and your name is free. Anyone can
take a free name, so make sure that it's still your friend's before you send a code to it.

Once 10,000 players are away, you're kept only if fewer than ten of them dropped from your address,
and only up to 12,000 in all. Otherwise a drop is the same as `quit`. Players who share an address,
or an IPv6 /48 network, share its ten.

Games are kept in memory only, so a restart loses them and every key. There are no passwords and no
encryption, so whoever can read a player's connection can read their key, their messages and a
room's code too.

## What's proved
`stet prove` shows that the code for each of these rules keeps it for every input. The proofs stop
at that code. They don't cover reading a player's line, passing it on under the right name or
sending the answer to the right connection, and they don't show that the server never panics.

**The nest and the shake**
- A nest has one crossing wherever two loops pass across each other, and no others. Once those
  are decided, two loops hold exactly when their linking number isn't zero.
- A loop stays exactly when a chain of holding pairs joins it to the hoop, and the chain that it's
  given is a true one and a shortest one. The shake isn't given the owners.
- A loop that lies on top at all its crossings falls.
- A true cause is picked for each loop that fell, and for no other.
- Given the scores, the winners are the birds with the highest, unless it's zero.

**Moves and turns**
- A move is accepted exactly when it's that bird's turn, and it names an undecided crossing and one
  of its loops. It does just what was asked, whoever owns the loops. A refused move changes nothing,
  and a decided crossing never changes.
- The first turn is one crossing. Then the seats go round with two each, or one if that's all that's
  left.
- The computer's moves and the random ones are legal. A game never gets stuck at a computer bird's
  turn, and a room never keeps one that's over.
- Handing over a leaver's seat gives it to the computer, and finishing an overdue turn decides at
  least one crossing.

**Secret loops**
- Your board doesn't depend on the other birds' loops, and is addressed only to you.
- The computer's move doesn't depend on its rivals' loops, and it never moves for a player who's
  still in the game. A move that's made when your time is up is picked without knowing any owner.
- Until the last move, the rest of the server asks src/game.stet who owns a loop only to show a
  board or to pick a computer bird's move. Whose turn it is, and why a move is refused, don't depend
  on the owners. This doesn't cover the time that a reply takes.
- The deal's seed is drawn from the system's random source, out of at least 2^62.

**Private rooms**
- No command from outside a private room gets anyone in or changes the room, except a `join` with
  its code.
- A room's code never changes. It's drawn from the system's random source, out of at least 2^51, and
  so is a player's key.

**Names and keys**
- Coming back under a name takes that player's key, and a refused try changes nothing. A name alone
  is refused while anyone has it. Once you're back, an older connection's commands and its closing
  change nothing.
- Nobody else's arrival, return, drop or command takes your name or key, or changes how long you've
  been away. The clock that frees names waits until you've been marked as away for five minutes.
- If you're cut off while the server's counts of away players are within the limits above, you keep
  your name and key. During a game you stay in your room too. Neither that drop nor any return
  changes a seat, a loop or a turn clock.
- The line that shows a key is made in one place, and is queued for just one player.

**Messages,** from a sender whose name is at most 16 letters or digits
- An accepted message is queued whole for the player who was named, in lines of at most 80 printable
  characters that each begin with the sender's name. Nothing is queued for a third player.
- A message changes no room, and a refused one changes nothing. One to a member of a private room is
  accepted only from inside that room.
- A message never leaves 17 KB or more in its player's queue, and it takes 64 KB to disconnect them.

## What's only tested
Everything else rests on tests, which `stet test --scripts` runs. These are the main things.

- **The nest and the shake.** Tests check the pictures, the table's forecasts, the words of each
  explanation and the adding up of scores. They compare linking numbers with Gauss's integral, and
  check that nests are fair and varied, and that no seat has a large advantage.
- **Moves and turns.** Tests check that a turn runs out, and a seat is handed over, when it should.
  Random play picks evenly and stops at the end of that turn, a room drops no game that someone is
  still in, and a player who moves when asked sees the game out.
- **Secret loops.** Generated games check that nothing the others are told before the scores depends
  on a bird's loops, given the same moves and apart from messages. Tests also check that each bird
  gets its own loops, that every deal can come up, and that nothing public shares its seed.
- **Private rooms.** Tests check that the right code lets a friend in, and that leaving makes a
  member an outsider. The server doesn't list the room, tell an outsider its code, answer their
  `join` as if it existed, or let their other commands send its members a line.
- **Names and keys.** Tests check that a name is plain, that you're told your own key and nobody
  else is, and that it lets you back in ten times a minute. They check what everyone is then told,
  including endings, when you're put out of a room, and that just your five minutes from the latest
  drop free your name. Counting away players and telling their addresses apart are only tested too.
- **Messages.** Tests check when a message is accepted, which refusal it gets otherwise, where it's
  cut, the limit of ten a minute, and that none is repeated.
- **Connections.** Tests check the limits on lines and silence, and players who act at once or stop
  reading. They check that others can't get you disconnected by coming and going, or use up your
  returns by guessing.
- **Load.** On the built server, test/run.stet plays a hundred games at once and floods a player
  with messages. slow/away.stet, which is run by hand, drops 10,000 players and brings them back.

## What's checked as it runs
A few assumptions are checked where they're used, such as that a room's member has a seat. If one
failed, that change would be dropped. The connection that asked for it would end, or the clock that
did would log it and try again. If the change was the end of a connection, that player's name and
place in the room would stay taken.
