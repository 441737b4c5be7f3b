const names: List<Text> = ["ann", "bob", "cy"]

// Three players in a fixed order, whose nest depends on one seed and whose deal on another.
fn sample_round(nest_seed: Int, deal_seed: Int) -> Round {
  var nest_rng = random.new(nest_seed), deal_rng = random.new(deal_seed)
  dealt = Game.deal(3, scatter.scatter(3, edit nest_rng), edit deal_rng)
  birds = names.map(name => Bird { name, is_player: true })
  Round { game: dealt, birds, rng: nest_rng, turn_began: Clock.monotonic() }
}

// Returns all that `listener` is told when `name` makes a choice, including any rejection.
fn Round.heard(edit self, listener: Str, name: Str, choice: Choice) -> Text {
  var notices = List<Notice>()
  @play(edit notices, name, choice) catch e { notices.push(Notice { to: name, text: e.message }) }
  notices.filter(notice => notice.to == listener).map(notice => notice.text).join("\n")
}

fn over(number: Size, strand: Loop) -> Choice { Choice { number, strand, is_over: true } }

test "a move is announced with what it did, and a refusal says what's wrong" {
  var sample = sample_round(1, 1)
  expect sample.heard("bob", "bob", over(1, 0)) == "It's ann's turn."
  expect sample.heard("ann", "ann", over(each(0, 31), 0))
    == "The crossings are numbered from 1 to 30."
  expect sample.heard("ann", "ann", over(1, 10)) == "Crossing 1 is between O and A."
  expect sample.heard("cy", "ann", over(1, 0))
    == "ann puts O over A at 1. O-A: holds if A tops 2.\nIt's bob's turn."
  expect sample.heard("bob", "bob", over(1, 1)) == "Crossing 1 is already decided."

  reply = sample.heard("bob", "bob", Choice { number: 2, strand: 0, is_over: false })
  expect reply.starts_with("bob puts A over O at 2. O-A: HOLDS (link ")
  expect reply.contains("\nYour turn, with 1 crossing to decide.")
}

test "a scoreboard shows who owned what, and who won" {
  var sample = sample_round(1, 1)
  (ann, bob) = (sample.game.hand(0), sample.game.hand(1))
  var chains = List<Chain?>.filled(sample.game.nest.rings.size, none)
  expect sample.scoreboard(chains).contains("\nEvery bird's loops fell, so nobody wins.\n")

  chains[ann.inner] = [0, ann.inner]
  chains[bob.inner] = [0, bob.inner]
  expect sample.scoreboard(chains).contains("\nann and bob share the win.\n")

  chains[bob.outer] = [0, bob.inner, bob.outer]
  lines = sample.scoreboard(chains).lines().map(line => "{line}")
  expect lines[0] == "ann owned {letter(ann.inner)} (1) and {letter(ann.outer)} (fell): 1 point."
  expect lines[1] == "bob owned {letter(bob.inner)} (1) and {letter(bob.outer)} (2): 3 points."
  expect lines[3] == "bob wins!"
}

// Two games differ only in the loops of bob and cy. Everyone makes the same choices in both, many
// of them refused.
test "nothing that a player hears before the scores depends on the others' loops" (seed: u32) {
  var rng = random.new(seed), one = sample_round(seed, 0), other = sample_round(seed, 0)
  while other.game.hand(0) != one.game.hand(0) or other.game.hand(1) == one.game.hand(1) {
    other.game = redealt(one.game, edit rng)
  }

  var openings = [List<Notice>(), List<Notice>()]
  one.begin(edit openings[0])
  other.begin(edit openings[1])
  expect openings[0].filter(it => it.to == "ann") == openings[1].filter(it => it.to == "ann")

  while not one.is_over() {
    name = names[if rng.chance(0.8) { one.mover() } else { rng.below(3) }]
    index = rng.below(one.game.nest.crossings.size)
    strand = if rng.chance(0.8) { one.game.nest.crossings[index].down } else { rng.below(11) }
    choice = Choice { number: index + 1, strand, is_over: rng.chance(0.5) }
    expect before_scores(one.heard("ann", name, choice))
      == before_scores(other.heard("ann", name, choice))
  }

  expect one.game.nest.crossings == other.game.nest.crossings
}

fn redealt(dealt: Game, edit rng: random.Rng) -> Game { Game.deal(3, dealt.nest, edit rng) }

fn before_scores(heard: Str) -> Text { heard.cut_text("\n\nann owned ").0 }
