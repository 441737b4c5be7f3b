import ./samples { any_tangle, decided, plus_sign, row_of_four }

fn explained(nest: Tangle) -> Text { explain(nest, shake.shake(nest)) }

test "loops that hold each other fall together" {
  expect explained(decided(row_of_four(), [0, 1, 1, 1, 2, 3])) == """
    A stays, by the chain O-A.
    B falls: it holds only C, with no chain to the hoop.
        It slips past A: crossings 3, 4 count +1 -1 = 0.
    C falls: it holds only B, with no chain to the hoop.
    """
}

test "a loop lifts off, drops out or cancels" {
  expect explained(decided(row_of_four(), [1, 1, 1, 1, 2, 2])) == """
    A falls: it lies on top at all its crossings, and lifts straight off.
        It slips past O: crossings 1, 2 count -1 +1 = 0.
        It slips past B: crossings 3, 4 count +1 -1 = 0.
    B falls: its crossings with each loop cancel out, so it holds none.
        It slips past A: crossings 3, 4 count +1 -1 = 0.
        It slips past C: crossings 5, 6 count +1 -1 = 0.
    C falls: it lies underneath at all its crossings, and drops straight out.
        It slips past B: crossings 5, 6 count +1 -1 = 0.
    """
}

test "four crossings may cancel" {
  expect explained(decided(plus_sign(), [0, 0, 1, 1])) == """
    A falls: its crossings with each loop cancel out, so it holds none.
        It slips past O: crossings 1, 2, 3, 4 count +1 -1 +1 -1 = 0.
    """
}

test "every fall is explained, and each sum that's shown is right" (seed: Int) {
  nest = any_tangle(seed)
  if nest.rings.size > 11 { return }  // Only so many have letters, and no game has more.
  chains = shake.shake(nest)
  lines = explain(nest, chains).lines().map(line => "{line}")
  for strand in 1..chains.size {
    verdict = if chains[strand] is none { "falls: " } else { "stays, " }
    expect lines.count(line => line.starts_with("{letter(strand)} {verdict}")) == 1
    if chains[strand] is none and cause_of_fall(nest, strand) is :holds_only(partners) {
      expect partners.all(partner => chains[partner] is none)
    }
  }

  for line in lines { expect line.count("+1") == line.count("-1") }
}

fn loops_in(text: Str, separator: Str) -> List<Loop> {
  text.split_text(separator).map(word => picture.loop_named(word) else panic("{word} isn't a loop"))
}

// The text is read back as a player would read it, and each statement is held against the nest.
test "the chains, partners and slips that are named are the real ones" (seed: Int) {
  nest = any_tangle(seed)
  if nest.rings.size > 11 { return }
  chains = shake.shake(nest)
  everyone = List.filled_by(nest.rings.size, strand => Loop(strand))
  var subject = hoop, slips = List<(Loop, Loop)>()
  for line in explain(nest, chains).lines() {
    if not line.starts_with(" ") { subject = loops_in(line[..1], " ")[0] }
    if line.cut_text("by the chain ").1 is some(rest) {
      expect chains[subject] == loops_in(rest.trim_suffix("."), "-")
    } else if line.cut_text("it holds only ").1 is some(rest) {
      expect loops_in(rest.cut(',').0, " and ")
        == everyone.filter(other => nest.holds(other, subject))
    } else if line.cut_text("It slips past ").1 is some(rest) {
      other = loops_in(rest[..1], " ")[0]
      slips.push((subject, other))
      (numbers, signs) = rest.cut_text(" count ")
      listed = numbers.words().filter_map(word => word.trim_suffix(",").to_int())
      expect listed.size == nest.rings[subject].crossing_count(nest.rings[other])
      for i, number in listed {
        crossing = nest.crossings[number - 1]
        expect crossing.joins(subject, other)
        expect signs?.words().get(i)?.to_int() == crossing.sign()
      }
    }
  }

  for strand in everyone {
    for other in everyone {
      do_cross = nest.crossings.any(crossing => crossing.joins(strand, other))
      is_due = chains[strand] is none and do_cross and not nest.holds(strand, other)
      expect slips.count(slip => slip == (strand, other)) == Int(is_due)
    }
  }
}
