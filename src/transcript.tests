// Reads what a player has been told, for the tests of the lobby and of the whole server.

// The birds' names, from the opening of a game.
pub fn order_of_turns(opening: Str) -> List<Text> {
  order = opening.cut_text("Order of turns: ").1?.cut('.').0 else panic("no order of turns")
  order.split_text(", ").map(name => "{name}")
}

// The move in the last line's prompt, if it's this player's turn.
pub fn suggested_move(heard: Str) -> Text? {
  "{try heard.lines().last()?.cut_text("For example: ").1}\n"
}

// Just the lines that announce moves.
pub fn moves_in(heard: Str) -> Text {
  heard.lines().filter(line => line.contains(" puts ")).map(line => "{line}\n").join("")
}
