# Over, Under, Hold

A game for two to four young weaverbirds, served over plain TCP. Loops of grass lie over one another
and over a hoop that hangs from the branch. Two of them are secretly yours. Birds take turns deciding
which strand goes on top at each crossing, and then the nest is shaken. A loop stays if a chain of
holds joins it to the hoop, and the lower it hangs, the more it scores.

## Run it

    stet build
    tmp/main --listen 127.0.0.1:7000

Connect with any line-by-line client, such as `nc 127.0.0.1 7000`, and give a name. Then:

| Type | To |
|-|-|
| `rules`, `help` | learn the game, or list the commands |
| `start` | play those in your room, or a computer bird if you're alone |
| `start 4` | play with 2, 3 or 4 birds, with the computer in the empty seats |
| `over 1 A`, or `1 A` | put loop A on top at crossing 1 |
| `under 1 A` | put it underneath |
| `look` | see the nest again |
| `new`, `list`, `join 1`, `leave` | open, find, enter and leave a room |
| `quit` | disconnect |

Here is a very small nest. O is the hoop, B is yours, and a number marks an undecided crossing.

    ~~~~~~~~~~~~~~~~~
            #
      O===========O      [B]-------------[B]
      #           #       |               |
      #       A-- # ----------A       C---5-------C
      #       |   #       |   |       |   |       |
      #       A-----------4---A       C---6-------C
      #           #       |               |
      O===========O      [B]-------------[B]

    Pair  So far              Crossings: who's on top, and what that counts
    O-A   HOLDS (link 1)       1: O+       2: A+
    A-B   holds if B tops 4    3: A+       4: A-/B+
    B-C   open                 5: C-/B+    6: C+/B-

Games are kept in memory only. There are no passwords and no encryption.

## What's proved
- The shake keeps a loop exactly when a chain of holding pairs joins it to the hoop, and the chain
  that it gives is a true one (src/shake.stet).
- A loop that lies on top at all its crossings falls, however the loops were laid.
- A decided crossing never changes. A move is accepted exactly when it comes from the seat whose turn
  it is, and names an undecided crossing and one of its two loops. It changes no other crossing, and
  a refused move changes nothing (src/game.stet).
- Who owns a loop doesn't affect which moves are allowed or what they do to the crossings. The shake
  isn't given the owners at all.
- The view from which a bird's board is drawn, and from which a computer bird plays, doesn't depend
  on the other birds' loops.
- The cause that's picked for a fall is true: the loop is on top everywhere, is on top nowhere, holds
  nothing, or holds just the loops that are named (src/explain.stet).

## What's only tested
- That the signed count is the true linking number. It's compared with Gauss's integral over the same
  loops in space.
- That a chain is a shortest one, the scores, and the order of turns.
- That nothing a player is sent before the scores depends on the others' loops, when the same moves
  are made.
- The pictures and the wording, that every fall gets its explanation, and that the loops which a
  fallen loop holds fall too.
- That scattering finds a fair nest, and that no seat has a large advantage among computer birds.
- Names, rooms, which player has which seat, the turn clock, and players who act at once, leave or
  stop reading. test/run.stet plays a hundred four-bird games at once on the built server.
