// Proves that a round keeps each bird's loops secret. Nothing calls this code. Each function does
// one thing twice, in rounds that were dealt differently, and gets the same result. The claim in
// main.stet says that no other code takes a seat's view.
part of round

// The board that a seat is shown doesn't depend on the other birds' loops, whoever's turn it is.
pub fn board_hides_rivals(one: Round, redealt: Game, seat: Seat) -> Bool fails nothing {
  proved require game.differ_only_in_rivals(one.game, redealt, seat)
  claim result

  other = Round { ..one, game: redealt }
  var told = List<Notice>(), told_otherwise = List<Notice>()
  one.show_board(edit told, seat)
  other.show_board(edit told_otherwise, seat)
  told == told_otherwise
}

// The computer can't cheat. Its move doesn't depend on the loops of the birds that it's playing
// against, and nor does the generator that it leaves for its next move.
pub fn computer_ignores_rivals(take one: Round, redealt: Game, seat: Seat) -> ProofOnly<Bool>
    fails nothing {
  proved require one.game.seat_to_move() == seat and not waits_for_player(one)
  proved require game.differ_only_in_rivals(one.game, redealt, seat)
  claim result

  var other = Round { ..one, game: redealt }
  is_same_move = one.computer_move() == other.computer_move()
  proof_only(is_same_move and identical(one.rng, other.rng))
}
