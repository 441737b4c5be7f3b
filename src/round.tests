const names: List<Text> = ["ann", "bob", "cy"]

// Three players in a fixed order, whose nest depends on one seed and whose deal on another.
fn sample_round(nest_seed: Int, deal_seed: Int) -> Round {
  var nest_rng = random.new(nest_seed), deal_rng = random.new(deal_seed)
  dealt = Game.deal(3, scatter.scatter(3, edit nest_rng), edit deal_rng)
  birds = names.map(name => Bird { name, is_player: true })
  Round { game: dealt, birds, rng: nest_rng, turn_began: Clock.monotonic() }
}

// Returns all that `listener` is told when `name` makes a choice, including any rejection.
fn Round.heard(edit self, listener: Str, name: Str, choice: Choice) -> Text {
  var notices = List<Notice>()
  @play(edit notices, name, choice) catch e { notices.push(Notice { to: name, text: e.message }) }
  notices.filter(notice => notice.to == listener).map(notice => notice.text).join("\n")
}

fn over(number: Size, strand: Loop) -> Choice { Choice { number, strand, is_over: true } }

test "a move is announced with what it did, and a refusal says what's wrong" {
  var sample = sample_round(1, 1)
  expect sample.heard("bob", "bob", over(1, 0)) == "It's ann's turn."
  expect sample.heard("ann", "ann", over(each(0, 31), 0))
    == "The crossings are numbered from 1 to 30."
  expect sample.heard("ann", "ann", over(1, 10)) == "Crossing 1 is between O and A."
  expect sample.heard("cy", "ann", over(1, 0))
    == "ann puts O over A at 1. O-A: holds if A tops 2.\nIt's bob's turn."
  expect sample.heard("bob", "bob", over(1, 1)) == "Crossing 1 is already decided."

  reply = sample.heard("bob", "bob", Choice { number: 2, strand: 0, is_over: false })
  expect reply.starts_with("bob puts A over O at 2. O-A: HOLDS (link ")
  expect reply.contains("\nYour turn, with 1 crossing to decide.")
}

test "the player whose turn begins is shown the board, and the others are told who it is" {
  var sample = sample_round(1, 1)
  for turn in 1..=3 {
    next = names[turn % 3]
    told = sample.take_step(:stall).last_items(3).map(notice => copy notice)
    expect told.map(notice => notice.to) == names
    for notice in told {
      if notice.to == next {
        expect notice.text.contains("Your secret loops")
          and notice.text.contains("Your turn, with 2")
      } else {
        expect notice.text == "It's {next}'s turn."
      }
    }
  }
}

test "a scoreboard shows who owned what, and who won" {
  var sample = sample_round(1, 1)
  (ann, bob) = (sample.game.view(0).hand, sample.game.view(1).hand)
  var chains = List<Chain?>.filled(sample.game.nest.rings.size, none)
  expect sample.scoreboard(chains).contains("\nEvery bird's loops fell, so nobody wins.\n")

  chains[ann.inner] = [0, ann.inner]
  chains[bob.inner] = [0, bob.inner]
  expect sample.scoreboard(chains).contains("\nann and bob share the win.\n")

  chains[bob.outer] = [0, bob.inner, bob.outer]
  lines = sample.scoreboard(chains).lines().map(line => "{line}")
  expect lines[0] == "ann owned {letter(ann.inner)} (1) and {letter(ann.outer)} (fell): 1 point."
  expect lines[1] == "bob owned {letter(bob.inner)} (1) and {letter(bob.outer)} (2): 3 points."
  expect lines[3] == "bob wins!"
}

fn start_pair() -> Round {
  var notices = List<Notice>()
  Round.start(edit notices, ["ann", "bob"], 2)
}

// The loops of the first seat, and then those of the second.
fn Round.deal(self) -> List<Loop> { @game.view(0).hand.loops() + @game.view(1).hand.loops() }

test "each game has its own nest, and any order of turns and any deal may come up" {
  rounds = List.filled_by(600, _ => start_pair())
  expect Set.of(rounds.map(it => it.deal())).size == 6 * 6
  expect 240 < rounds.count(it => it.birds[0].name == "ann") < 360
  expect rounds.count(it => it.game.nest.rings == rounds[0].game.nest.rings) == 1
}

// A game starts from three random numbers. If the deal shared one with anything that a player can
// see, that would give it away.
test "any deal may go with the same nest, order of turns and computer moves" {
  rounds = List.filled_by(400, deal_seed => {
    for answer in [1, 2, deal_seed] { Random.below.answer_next(answer) }
    start_pair()
  })

  expect Set.of(rounds.map(it => it.deal())).size == 6 * 6
  expect rounds.all(it => it.game.nest.rings == rounds[0].game.nest.rings)
  expect rounds.all(it => it.birds == rounds[0].birds)
  expect Set.of(rounds.map(it => first_draw(it.rng))).size == 1
}

fn first_draw(take rng: random.Rng) -> u64 { rng.next() }

type Step = begin | look(Seat) | choose(Seat, Choice) | stall | leave(Seat)

// Mostly a fair move by the player whose turn it is. Like a room, it lets only players act.
fn Round.any_step(self, edit rng: random.Rng) -> Step {
  players = List.filled_by(@birds.size, seat => Seat(seat)).filter(seat => @birds[seat].is_player)
  anyone = players[rng.below(players.size)]
  index = rng.below(@game.nest.crossings.size)
  strand = if rng.chance(0.8) { @game.nest.crossings[index].down } else { rng.below(11) }
  choice = Choice { number: index + 1, strand, is_over: rng.chance(0.5) }
  match rng.below(40) {
    0 => :leave(anyone)
    1..=3 => :stall
    4..=9 => :look(anyone)
    10..=15 => :choose(anyone, choice)
    else => :choose(@mover(), choice)
  }
}

// Returns what everyone is told, including any rejection. Like a room, it announces the ending.
fn Round.take_step(edit self, step: Step) -> List<Notice> {
  var notices = List<Notice>()
  match step {
    :begin => {
      @begin(edit notices)
      for bird in @birds { @look(edit notices, bird.name) }
    }
    :look(seat) => @look(edit notices, @birds[seat].name)
    :choose(seat, choice) => @play(edit notices, @birds[seat].name, choice) catch e {
      notices.push(Notice { to: @birds[seat].name, text: e.message })
    }
    :stall => @finish_turn(edit notices)
    :leave(seat) => @replace_player(edit notices, @birds[seat].name)
  }

  if @is_over() { _ = @announce_ending(edit notices) }
  notices
}

// Any of the seats but one may have a computer bird.
fn any_round(count: BirdCount, edit rng: random.Rng) -> Round {
  nest = scatter.scatter(count, edit rng)
  var birds =
    List.filled_by(count, i => Bird { name: "b{i}", is_player: i == 0 or rng.chance(0.7) })
  rng.shuffle(edit birds)
  dealt = Game.deal(count, nest, edit rng)
  Round { game: dealt, birds, rng: random.new(rng.next()), turn_began: Clock.monotonic() }
}

// The same round at the same point, but dealt from this seed.
fn Round.redealt(self, seed: Int) -> Round {
  var rng = random.new(seed)
  Round { ..self, game: Game.deal(BirdCount(@birds.size), @game.nest, edit rng) }
}

// Finds a deal that gives `owner` the two loops that belong to nobody, and changes no other hand.
fn Round.seed_that_swaps(self, owner: Seat) -> Int {
  hands = List.filled_by(@birds.size, seat => @game.view(seat).hand)
  var seed = 0
  loop {
    seed += 1
    other = @redealt(seed)
    is_swapped = every seat, hand in hands {
      kept = other.game.view(seat).hand.loops().count(strand => hand.loops().has(strand))
      kept == if seat == owner { 0 } else { 2 }
    }

    if is_swapped { return seed }
  }
}

// Each step is also taken in a second round, which differs only in the loops of one bird.
test "nothing that the others hear before the scores depends on a bird's loops" (
  seed: Int,
  count: BirdCount,
) {
  var rng = random.new(seed)
  var one = any_round(count, edit rng), step: Step = :begin
  owner: Seat = rng.below(count)
  swapping = one.seed_that_swaps(owner)
  name = copy one.birds[owner].name
  loop {
    var other = one.redealt(swapping)
    luck = random.new(rng.next())
    heard = overheard(one.take_step_with(luck, step), name)
    heard_otherwise = overheard(other.take_step_with(luck, step), name)

    // When the computer has the owner's seat, it rightly goes by the owner's loops. Once it has
    // made a different move, the two games can't be compared.
    fork = if not one.birds[owner].is_player {
      first_other_move(heard, heard_otherwise, one.birds[owner].name)
    } else {
      none
    }

    if fork is some(at) {
      expect heard[..at] == heard_otherwise[..at]
    } else {
      expect heard == heard_otherwise
    }

    if one.is_over() { return }
    step = one.any_step(edit rng)
  }
}

// What all but the owner are told, up to the scores.
fn overheard(notices: [Notice], owner: Str) -> List<Notice> {
  notices
    .filter(notice => notice.to != owner)
    .map(notice => Notice { to: notice.to, text: before_scores(notice.text) })
}

fn before_scores(text: Str) -> Text {
  if text.contains("The wind shakes") { text.cut_text(" owned ").0 } else { text }
}

// The first place where both lists announce a move by `mover`, and it isn't the same move.
fn first_other_move(one: [Notice], other: [Notice], mover: Str) -> Size? {
  for at in 0..min(one.size, other.size) {
    moves = [one[at], other[at]].map(notice => "{notice.text.cut('.').0}")
    if moves.all(move => move.starts_with("{mover} puts ")) and moves[0] != moves[1] { return at }
  }

  none
}

// Plays a round to its end. Returns the round, and all that's said to a player who stays in it.
fn play_out(count: BirdCount, seed: Int) -> (Round, List<Text>) {
  var rng = random.new(seed)
  var played = any_round(count, edit rng)
  var notices = played.take_step(:begin)
  while not played.is_over() {
    step = played.any_step(edit rng)
    if step is :leave(seat) and played.birds[seat].name == "b0" { continue }
    notices.append(played.take_step(step))
  }

  (played, notices.filter(notice => notice.to == "b0").map(notice => notice.text))
}

// How many holds each loop that stays is from the hoop, going only by what the announcements said.
fn announced_depths(heard: [Text]) -> Map<Text, Int> {
  holds = heard
    .filter(text => text.contains(" puts ") and text.contains(": HOLDS"))
    .map(text => "{text.cut(':').0.last_bytes(3)}")
  var depths = Map<Text, Int>.of_pairs([("O", 0)])
  for depth in 0..holds.size {
    for pair in holds {
      for (upper, lower) in [(pair[..1], pair[2..]), (pair[2..], pair[..1])] {
        if depths.get(upper) == depth and not depths.has(lower) { depths[lower] = depth + 1 }
      }
    }
  }

  depths
}

test "the last picture, the verdicts and the scores all follow from the holds that were announced" (
  seed: Int,
  count: BirdCount,
) {
  (played, heard) = play_out(count, seed)
  depths = announced_depths(heard)
  ending = heard[heard.size - 1]
  [_, drawing, verdicts, scores] = ending.split_text("\n\n").list() else panic("a strange ending")

  // A loop is drawn with its letter at each of its corners.
  for strand in 0..played.game.nest.rings.size {
    stays = depths.has(letter(strand))
    expect drawing.count(letter(strand)) == if stays { 4 } else { 0 }
    if strand > 0 {
      expect verdicts.count("{letter(strand)} stays, ") == Int(stays)
      expect verdicts.count("{letter(strand)} falls: ") == Int(not stays)
    }
  }

  lines = scores.lines()
  var totals = List<Int>()
  for seat, bird in played.birds {
    owned = played.game.hand(seat).loops().map(strand => "{letter(strand)}")
    shown =
      owned.map(name => if depths.get(name) is some(n) { "{name} ({n})" } else { "{name} (fell)" })
    totals.push(owned.sum(name => depths.get(name) else 0))
    expect lines[seat].starts_with("{bird.name} owned {shown.join(" and ")}: {totals[seat]} point")
  }

  for seat, bird in played.birds {
    is_winner = totals[seat] > 0 and totals.max() == totals[seat]
    expect lines[count].words().has(bird.name) == is_winner
  }
}

test "a player is shown both of their own loops, in words and in the picture" (
  seed: Int,
  count: BirdCount,
) {
  (played, heard) = play_out(count, seed)
  hand = played.game.hand(played.seat_of("b0"))
  (inner, outer) = ("[{letter(hand.inner)}]", "[{letter(hand.outer)}]")
  boards = heard.filter(text => text.contains("Your secret loops"))
  expect not boards.is_empty()
  for board in boards {
    expect board.contains("Your secret loops are {inner} and {outer}.")
    expect board.count(inner) == 5 and board.count(outer) == 5 and board.count("[") == 10
  }
}

// Stands in for the system's random numbers, so that a test can draw the same ones twice.
type Dice { rng: random.Rng }

Dice is Random {
  fn below(edit self, n: Int) -> Int {
    if n > 0 { @rng.below(n) } else { 0 }
  }

  fn bytes(edit self, n: Int) -> List<u8> { @rng.bytes(n) }
}

fn Round.take_step_with(edit self, luck: random.Rng, step: Step) -> List<Notice> {
  with Random = Dice { rng: luck } { @take_step(step) }
}

// The second round has another deal. It has another generator for the computer too, since what's
// left of that depends on the loops of the computer birds that have used it.
test "the moves that are made for a player who's out of time don't depend on who owns any loop" (
  seed: Int,
  count: BirdCount,
) {
  var rng = random.new(seed)
  var played = any_round(count, edit rng)
  _ = played.take_step(:begin)
  while not played.is_over() {
    slow = copy played.birds[played.mover()].name
    luck = random.new(rng.next())
    var one = copy played
    var other = Round { ..played.redealt(rng.below(1000)), rng: random.new(rng.next()) }
    moves = moves_by(slow, one.take_step_with(luck, :stall))
    expect not moves.is_empty() and moves == moves_by(slow, other.take_step_with(luck, :stall))
    _ = played.take_step(played.any_step(edit rng))
  }
}

fn moves_by(mover: Str, notices: [Notice]) -> List<Notice> {
  notices.filter(notice => notice.text.starts_with("{mover} puts "))
}

// Two players, of whom the first has decided one of the hoop's crossings.
fn second_player_to_move() -> Round {
  var played = start_pair()
  _ = played.take_step(:choose(0, over(1, tangle.hoop)))
  expect played.mover() == 1
  played
}

// Whether `hits` in `tries` is within four standard deviations of what this chance would give.
fn is_about(hits: Int, tries: Int, chance: F64) -> Bool {
  (F64(hits) - F64(tries) * chance).abs() < 4.0 * (F64(tries) * chance * (1.0 - chance)).sqrt()
}

test "a pair that an overdue turn settles at the hoop holds half the time, whoever's loop it is"
    with Random = Dice { rng: random.new(1) } {
  var own = List<Bool>(), others = List<Bool>()
  for _ in 0..100 {
    start = second_player_to_move()
    for deal in 0..50 {
      var played = start.redealt(deal)
      _ = played.take_step(:stall)
      nest = played.game.nest
      for strand in nest.neighbors(tangle.hoop) {
        if nest.meetings(tangle.hoop, strand).any(at => nest.crossings[at].top is none) { continue }
        edit outcomes = if strand == played.game.view(1).hand.inner { own } else { others }
        outcomes.push(nest.holds(tangle.hoop, strand))
      }
    }
  }

  for outcomes in [own, others] {
    (held, settled) = (outcomes.count(holds => holds), outcomes.size)
    expect settled > 100 and is_about(held, settled, 0.5)
  }
}

test "an overdue turn is as likely to pick one undecided crossing or strand as another"
    with Random = Dice { rng: random.new(2) } {
  start = second_player_to_move()
  var picked = List.filled(24, 0), across_on_top = List.filled(24, 0)
  for _ in 0..3000 {
    var played = copy start
    _ = played.take_step(:stall)
    for at, crossing in played.game.nest.crossings {
      picked[at] += Int(crossing.top is not none)
      across_on_top[at] += Int(crossing.top == crossing.across)
    }
  }

  // The first player decided the first crossing, and the turn is two of the other 23.
  for at in 1..24 {
    expect is_about(picked[at], 3000, 2.0 / 23.0) and is_about(across_on_top[at], picked[at], 0.5)
  }
}

test "a computer bird still plays to win, even in a leaver's seat" (seed: Int) {
  var played = sample_round(seed, seed)
  var rng = copy played.rng
  best = computer.choose_move(played.game.view(0), edit rng)
  _ = played.take_step(:leave(0))
  expect played.game.nest.crossings[best.index].top == best.top
}
