// Says why each loop of a shaken nest stayed or fell.
import ./picture { crossing_number, letter }
import ./shake { Chain }
import ./tangle { Loop, Tangle, hoop }

type Cause =
  | on_top_everywhere
  | underneath_everywhere
  | holds_nothing
  | holds_only(List<Loop>)  // Those loops fall too, or this one would have a chain through them.

fn cause_of_fall(nest: Tangle, strand: Loop) -> Cause {
  claim (result is :holds_only(_)) == any other in 0..nest.rings.size { nest.holds(other, strand) }
  claim if result is :holds_only(partners) {
    every other: Loop {
      partners.has(other) == (other < nest.rings.size and nest.holds(other, strand))
    }
  }

  claim if result is :on_top_everywhere {
    every crossing in nest.crossings {
      if crossing.involves(strand) { crossing.top == strand }
    }
  }

  claim if result is :underneath_everywhere {
    every crossing in nest.crossings {
      if crossing.involves(strand) { crossing.top != strand }
    }
  }

  var partners = List<Loop>()
  for other in 0..nest.rings.size {
    if nest.holds(other, strand) { partners.push(other) }
  }

  if not partners.is_empty() { return :holds_only(partners) }
  own = nest.crossings.filter(crossing => crossing.involves(strand))
  if own.all(crossing => crossing.top == strand) { return :on_top_everywhere }
  if own.all(crossing => crossing.top != strand) { return :underneath_everywhere }
  :holds_nothing
}

// `chains` is what shaking this nest gave. The loops that stay come first.
pub fn explain(nest: Tangle, chains: [Chain?]) -> Text {
  proved require chains == shake.shake(nest)
  proved require every crossing in nest.crossings { crossing.top is not none }

  // A fall is reported only of a loop that fell, and a slip only where the signs add up to zero.
  claim before explain_fall(_, strand) { shake.shake(nest)[strand] is none }
  claim before explain_slip(_, strand, other) { nest.signed_count(strand, other) == 0 }

  // No fall is left out.
  claim every strand, found in chains {
    if found is none {
      any explain_fall(_, fallen) returned _ { fallen == strand }
    }
  }

  var stays = List<Text>(), falls = List<Text>()
  for strand, found in chains {
    if strand == hoop { continue }
    match found {
      some(chain) => stays.push("{letter(strand)} stays, by the chain {joined(chain, "-")}.")
      none => falls.append(explain_fall(nest, strand))
    }
  }

  (stays + falls).join("\n")
}

fn explain_fall(nest: Tangle, strand: Loop) -> List<Text> {
  reason = match cause_of_fall(nest, strand) {
    :on_top_everywhere => "it lies on top at all its crossings, and lifts straight off"
    :underneath_everywhere => "it lies underneath at all its crossings, and drops straight out"
    :holds_nothing => "its crossings with each loop cancel out, so it holds none"
    :holds_only(partners) => "it holds only {joined(partners, " and ")}, with no chain to the hoop"
  }

  slipped = nest.neighbors(strand).filter(other => not nest.holds(other, strand))
  ["{letter(strand)} falls: {reason}."] + slipped.map(other => explain_slip(nest, strand, other))
}

fn explain_slip(nest: Tangle, strand: Loop, other: Loop) -> Text {
  meetings = nest.meetings(strand, other)
  numbers = meetings.map(index => "{crossing_number(index)}").join(", ")
  signs =
    meetings.map(index => if nest.crossings[index].sign() > 0 { "+1" } else { "-1" }).join(" ")
  "    It slips past {letter(other)}: crossings {numbers} count {signs} = 0."
}

fn joined(loops: [Loop], separator: Str) -> Text {
  loops.map(strand => letter(strand)).join(separator)
}
