# Over, Under, Hold

A game for two to four young weaverbirds, served over plain TCP. Loops of grass lie over one another
and over a hoop that hangs from the branch. Two of them are secretly yours. Birds take turns deciding
which strand goes on top at each crossing, and then the nest is shaken. A loop stays if a chain of
holds joins it to the hoop, and the lower it hangs, the more it scores.

## Run it

    stet build
    tmp/main --listen 127.0.0.1:7000

Connect with any line-by-line client, such as `nc 127.0.0.1 7000`, and give a name. Then:

| Type | To |
|-|-|
| `rules`, `help` | learn the game, or list the commands |
| `start` | play those in your room, or a computer bird if you're alone |
| `start 4` | play with 2, 3 or 4 birds, with the computer in the empty seats |
| `over 1 A`, or `1 A` | put loop A on top at crossing 1 |
| `under 1 A` | put it underneath |
| `look` | see the nest again |
| `new`, `list`, `join 1`, `leave` | open, find, enter and leave a room |
| `new private` | open a room that isn't listed, and get a code to give your friends |
| `join 1 CODE` | enter private room 1 |
| `tell bob Good game` | send bob a message |
| `quit` | disconnect |

Here is a very small nest. O is the hoop, B is yours, and a number marks an undecided crossing.

    ~~~~~~~~~~~~~~~~~
            #
      O===========O      [B]-------------[B]
      #           #       |               |
      #       A-- # ----------A       C---5-------C
      #       |   #       |   |       |   |       |
      #       A-----------4---A       C---6-------C
      #           #       |               |
      O===========O      [B]-------------[B]

    Pair  So far              Crossings: who's on top, and what that counts
    O-A   HOLDS (link 1)       1: O+       2: A+
    A-B   holds if B tops 4    3: A+       4: A-/B+
    B-C   open                 5: C-/B+    6: C+/B-

## Messages
Type `tell bob Ready when you are`, and bob hears `ann tells you: Ready when you are`. It works in
any room or none, during a game or not, and doesn't touch the game or the turn clock. The exception
is a private room, whose members hear only from each other. They can send a message out, but anyone
outside who tries to reach them is told `Nobody by that name is connected.`

A message is up to 200 printable ASCII characters. A long one arrives as lines of at most 80, which
each begin with the sender's name. A narrower terminal still wraps them, so a row there could pass
for someone else's.

A player hears at most ten messages a minute, from all senders together, and none while they're far
behind with their reading. Messages aren't kept, so you can't send one to a player who's away, and
none is repeated when they come back.

## If you're cut off
When you arrive, and above your first board of each game, you're shown a key of ten letters and
digits. Keep it to yourself, since whoever has it can take your place.

    If you're cut off, connect again and give this as your name: ann 4k09xq2mzb

If your connection ends for any reason but `quit`, you're away, and your name and key are kept for 5
minutes. Meanwhile nobody can have that name without the key, not even you. Connect again, and give
both on one line. The key also works when the server hasn't noticed the drop, and it closes your old
connection. You can come back ten times a minute, but not while the server is full.

During a game your seat is kept too, and you come back to the moves so far and your board. The turn
clock doesn't wait for you, and a turn that runs out is played at random. If the game has ended
meanwhile, you're shown its ending.

If you drop outside a game, or a new game starts while you're away, you're put out of the room. You
then come back in no room, and need the code to enter a private one. If you had a seat at the end of
its last game, you're shown that ending each time you come back, until you enter a room.

After the 5 minutes, or at once if you `quit`, you leave any room and your name is free. Anyone can
take a free name, so make sure that it's still your friend's before you send a code to it.

Once 10,000 players are away, you're kept only if fewer than ten of them dropped from your address,
and only up to 12,000 in all. Otherwise a drop is the same as `quit`. Players who share an address,
or an IPv6 /48 network, share its ten.

Games are kept in memory only, so a restart loses them and every key. There are no passwords and no
encryption, so whoever can read a player's connection can read their key, their messages and a
room's code too.

## What's proved
For every rule below, three jobs are only tested: reading a player's line, passing it to that rule
under the right name, and sending each answer to the right connection. It isn't proved that the
server never panics.

**What holds** (src/tangle.stet, src/geometry.stet)
- A nest has one crossing wherever two loops pass across each other, and no others. Each crossing's
  sign follows from the directions of its two strands.
- Once their crossings are decided, two loops hold exactly when their linking number isn't zero. The
  claim defines that number separately from the code, as the sum of the signs where one loop passes
  over the other.

**The shake** (src/shake.stet, src/explain.stet)
- A loop stays exactly when a chain of holding pairs joins it to the hoop, and the chain that it's
  given is a true one and a shortest one. The shake isn't given the owners at all.
- A loop that lies on top at all its crossings falls, however the loops were laid.
- An explanation is made for each loop that fell, and for no other. The cause that's picked is true:
  the loop is on top everywhere, is on top nowhere, holds nothing, or holds just the loops that are
  listed, which fall too. Where a pair is said to slip, its signs add up to zero. Putting that into
  words is only tested.
- Given the scores, the winners are the birds with the highest, unless it's zero. Adding up the
  scores is only tested.

**Moves and turns** (src/game.stet, src/round.stet, src/room.stet)
- Within a game, a decided crossing never changes, whoever moves, stalls or leaves.
- A move is accepted exactly when it comes from the seat whose turn it is, and names an undecided
  crossing and one of its two loops. It changes no other crossing, and a refused move changes
  nothing. Who owns a loop affects neither the answer nor what the move does.
- A player's `over` or `under` is accepted only if the seat whose turn it is has their name, and it
  puts the loop where they asked.
- The first turn is one crossing. Then the seats go round in order, with two crossings each, or one
  if that's all that's left.
- A move that's picked by the computer, or at random, is legal.
- A game never gets stuck at a computer bird's turn, and a room never keeps one that's over. That a
  room doesn't drop an unfinished game is only tested.
- Handing over a leaver's seat gives it to the computer, and finishing an overdue turn decides at
  least one crossing. That each happens when it should, and that random play stops at the end of
  that turn, are only tested.

**Secrets** (src/secrecy.stet, src/game.stet, src/main.stet)
- The board that a seat is shown doesn't depend on the other birds' loops, whoever's turn it is, and
  it's addressed only to that seat's player.
- The computer's move doesn't depend on the loops of the birds that it's playing against. It does
  depend on the loops of the seat that it's playing for, and often gives one of them away. So it
  never picks a move for a player who's still in the game.
- Each move that's made for a player who's out of time comes from a function that's given only the
  nest, which has no owners in it. That it picks crossings and strands evenly is only tested.
- Until every crossing is decided, the server asks who owns a loop only to show a bird its board or
  to pick a computer bird's move. Whose turn it is, and why a move is refused, don't depend on the
  owners. These proofs don't cover the time that a reply takes, or new code in src/game.stet that
  gave the owners out.
- The deal is seeded by a number that's drawn from the system's random source, out of at least 2^62.
  That nothing public shares that seed, and that every deal can come up, are only tested.

**Private rooms** (src/lobby.stet, src/room.stet)
- No command from someone outside a private room gets them in, or changes anything about that room,
  unless it's a `join` with that room's code. A member who's away still counts as inside. That
  leaving makes a member an outsider is only tested.
- `new private` puts its player in a room whose code was just drawn from the system's random source,
  out of at least 2^51. Nothing that's done in a room changes its code.

**Coming back** (src/lobby.stet, src/key.stet, src/main.stet)
- Coming back under a name takes that player's own key, and a try that's refused changes nothing. A
  name alone is refused while anyone has it. A key is drawn from the system's random source, out of
  at least 2^51.
- Whether you're connected or away, you keep your name and key whoever else arrives, comes back,
  drops or types a command, and none of that changes how long you've been away. That other players
  can't get you disconnected, or use up your ten returns, is only tested.
- The clock that frees names takes yours only once you've been marked as away for five minutes. That
  the mark has the time of your latest drop, and that the turn clock frees no name, are only tested.
- Once a player has come back, no command on an older connection changes anything, and nor does its
  closing.
- A player who's cut off, in a game or not, keeps their name and key if the server counts fewer than
  10,000 as away, or fewer than 12,000 with under ten from that address. Telling addresses apart and
  keeping those counts are only tested.
- If the server notices that drop during a game, they stay in their room. Neither such a drop nor
  any return changes a room, so seats, loops and turn clocks stay as they were.
- That a key is told only to its owner is partly proved: the line that shows it is made in one
  place, and goes to just one player. That it's that player's own key, and that nothing else gives a
  key out, are only tested.

**Messages** (src/lobby.stet, src/message.stet)

These assume that the sender's name is at most 16 letters or digits. Checking that is only tested.
- A message that's accepted is queued whole for the player who was named, in lines of at most 80
  printable ASCII characters that each begin with its sender's name. Just where it's cut is only
  tested. Nothing is queued for any third player, and a refusal changes nothing.
- A message never leaves its player with 17 KB or more in their queue, and it takes 64 KB to
  disconnect them. A player who reads nothing for a minute while output waits is still disconnected.
- A message changes no room, so games and turn clocks stay as they were. One to a member of a
  private room is accepted only from someone in that room.

## What's only tested
- That a message is accepted when it should be, and which refusal it gets otherwise. That a player
  hears ten a minute, even if they come back, and that none is repeated. test/run.stet has a hundred
  players flood one on the built server.
- That the right key lets a player back in, at most ten times a minute, and what they and the others
  are then told, including the ending that follows a player out of a room. When an away player is
  put out of their room, that their name is freed after five minutes, and that their overdue turns
  are played at random. That dropping and coming back can't get another player disconnected.
- That a stranger at one address can't use up the places for away players, and that a drop past the
  limits frees the name. slow/away.stet fills the built server with 10,000 away players from one
  address, and brings them back.
- That the right code lets a friend in. That someone without it can't send a private room's members
  a line by a command other than `tell`, isn't told the code unless a player sends it, doesn't see
  the room in `list`, and has a `join` answered as if it didn't exist.
- That the linking number agrees with Gauss's integral over the same loops in space.
- That nothing the others are told before the scores depends on a bird's loops, as long as the
  players and the computer choose the same moves, and apart from what players say in messages.
  Generated games try this from every seat, with looks, refusals, leavers, overdue turns and
  computer birds.
- That the picture after the shake, the verdicts, the scores and the winners all follow from the
  holds that were announced during the game.
- The other pictures, the table's forecasts and the wording. The chains, partners and slips in an
  explanation are read back from its text and compared with the nest.
- That scattering finds a fair nest, that the nest and the order of turns vary, that each bird is
  dealt loops of its own, and that no seat has a large advantage among computer birds.
- Names, rooms, the turn clock, the limits on lines and silence, and players who act at once, leave
  or stop reading. test/run.stet plays a hundred four-bird games at once on the built server, and
  moves every player to a new connection halfway.
- That a player who moves when asked sees the game out, however long they waited for it, and that
  someone who comes and goes can't get another player disconnected.

## What's checked as it runs
A few assumptions are checked where they're used, such as that a room's member has a seat, and that
the computer finds a crossing to decide. If one failed, that change to the lobby would be dropped.
The connection that asked for it would end, or the clock that did would log it and try again. If
the change was the end of a connection, that player's name and place in the room would stay taken.
