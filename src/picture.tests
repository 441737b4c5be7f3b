import random
import ./samples { any_tangle, decided, plus_sign, row_of_four, tangle_of }
import ./scatter { BirdCount }

test "a picture shows numbers, strands on top, and the player's own loops" {
  expect draw(decided(row_of_four(), [0, 1, 1]), [2], _ => true) == """
    ~~~~~~~~~~~~~~~~~
            #
      O===========O      [B]-------------[B]
      #           #       |               |
      #       A-- # ----------A       C---5-------C
      #       |   #       |   |       |   |       |
      #       A-----------4---A       C---6-------C
      #           #       |               |
      O===========O      [B]-------------[B]
    """
}

test "a loop that isn't shown leaves no gap or number" {
  expect draw(decided(plus_sign(), [1]), [], strand => strand == hoop) == """
    ~~~~~~~~~~~~~~~~~~~~~~~~~
                #
                #
                #
      O===================O
      #                   #
      #                   #
      #                   #
      O===================O
    """
}

test "the loops that are shown look as they would if the rest had never been laid" (
  seed: Int,
  hidden_from: u8,
) {
  nest = any_tangle(seed)
  count = min(1 + Int(hidden_from) % 11, nest.rings.size)
  tops = nest.crossings.filter(at => max(at.across, at.down) < count).filter_map(at => at.top)
  fewer = decided(tangle_of(nest.rings[..count]), tops)
  expect draw(nest, [], strand => strand < count) == draw(fewer, [], _ => true)
}

test "the table says what each crossing counts, and what would make a pair hold" {
  expect pair_table(decided(row_of_four(), [0, 1, 1])) == """
    Pair  So far              Crossings: who's on top, and what that counts
    O-A   HOLDS (link 1)       1: O+       2: A+
    A-B   holds if B tops 4    3: A+       4: A-/B+
    B-C   open                 5: C-/B+    6: C+/B-
    """
  expect pair_table(decided(plus_sign(), [0, 1, 1])).contains("O-A   holds either way")
  expect pair_table(decided(plus_sign(), [0, 0, 1, 1])).contains("O-A   slips")
}

// Players choose their moves by this, so it's compared with what each choice really leads to.
test "what's said of a pair with one crossing left comes true" {
  tops: List<Loop> = [each(0, 1), each(0, 1), each(0, 1), each(0, 1)]
  last = each(0..4)
  var nest = plus_sign()
  for index, top in tops {
    if index != last { nest.decide(index, top) }
  }

  forecast = outlook(nest, 0, 1)
  nest.decide(last, tops[last])
  was_promised =
    forecast == "holds either way" or forecast == "holds if {letter(tops[last])} tops {last + 1}"
  expect nest.holds(0, 1) == was_promised
  expect outlook(nest, 0, 1).starts_with(if was_promised { "HOLDS" } else { "slips" })
}

test "every crossing's number can be read, in 80 columns" (seed: Int, birds: BirdCount) {
  var rng = random.new(seed)
  nest = scatter.scatter(birds, edit rng)
  drawing = draw(nest, [1, 2, 3], _ => true)
  expect "{drawing}\n{pair_table(nest)}".lines().all(line => line.size < 80)

  numbers = drawing.split_in(ascii_set_where(c => not c.is_digit())).filter_map(it => it.to_int())
  expect numbers.sorted() == List.filled_by(nest.crossings.size, i => i + 1)
}

expect loop_named("b") == 2 and loop_named("O") == hoop
expect loop_named("i") is none and loop_named("ab") is none and loop_named("") is none
