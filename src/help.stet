// What `help` and `rules` show. Each number comes from the module that enforces it.
import ./away { away_minutes }
import ./message { max_message_size }
import ./round { turn_minutes }

pub const commands = """
  Commands:
    rules        explain the game
    start        start a game with those in your room, or against the computer
    start 4      the same for 2, 3 or 4 birds, with the computer in empty seats
    over 7 B     put loop B on top at crossing 7 (or just: 7 B)
    under 7 B    put loop B underneath at crossing 7
    look         show the nest again
    new          open a room that anyone can join
    new private  open a room that only those with its code can join
    list         show the open rooms that have a free seat
    join 3       go into room 3
    join 3 CODE  go into private room 3
    leave        leave your room
    tell bob hi  send bob a message of up to {max_message_size} plain characters. If bob is in
                 a private room, you have to be in it too
    NAME KEY     cut off? Connect again and give this as your name, to carry on
                 where you were. A seat in a game is kept for {away_minutes} minutes
    help         show this list
    quit         disconnect
  """

pub const rules = """
  Loops of grass lie over one another and over the hoop, O, which hangs from the
  branch. Two of them are secretly yours, and two belong to nobody.

  Birds take turns deciding which strand goes on top at the numbered crossings.
  The first turn is one crossing, and each later turn is two. A crossing is
  decided once. If another player is waiting, a turn may take {turn_minutes} minutes.
  When time runs out, the rest of that turn is played at random.

  A crossing counts +1 or -1, as the table shows: "7: A+/B-" means that crossing
  7 counts +1 with A on top, and -1 with B on top. Half the sum of two loops'
  crossings is their linking number, and they hold unless that's zero. So loops
  that cross twice hold if each is on top once:

          B-------B            B-------B
      A-- | --A   |        A-- | --A   |
      |   |   |   |        |   |   |   |
      A-------A   |        A-- | --A   |
          B-------B            B-------B
         holds                slips

  When every crossing is decided, the nest is shaken. A loop stays if a chain of
  holding pairs joins it to the hoop, and scores a point for each hold in its
  shortest chain. The lower it dares to hang, the more it's worth. A loop that
  falls scores nothing, and the bird with the most points wins.
  """
