// A club builds its own variant, and its recorder checks a game of it.
import draughts { Board, Game, Rule, Variant, king, man }
import ../rules { diagonals, forward_diagonals }

// The house rule: a man may vault forward over one of its own side.
fn vault() -> Rule {
  var rule = Rule.new()
  rule.choose(forward_diagonals)
  rule.step()
  rule.test(:friend)
  rule.step()
  rule.finish()
  rule
}

fn club_variant() -> Variant {
  var variant = Variant.new(Board { files: 6, ranks: 6 })
  variant.place(man, :rows(1, 2))
  variant.add_walk(man, rules.walk(forward_diagonals))
  variant.add_walk(man, vault())
  variant.add_capture(man, rules.jump(diagonals))
  variant.add_promotion(man, :far_row, king)
  variant.add_walk(king, rules.slide(diagonals))
  variant.add_capture(king, rules.flying_jump(diagonals))
  variant.set_priorities([:most_pieces])
  variant
}

fn record(edit game: Game, text: Str) {
  move = game.play(text) catch rejection { return Console.print("{text} is rejected: {rejection}") }

  Console.print("{move} is played")
}

fn main() {
  var game = Game.new(club_variant())
  Console.print("White can play {game.legal_moves().map(move => move.notation).join(", ")}")
  Console.print("Positions after 6 turns: {game.count_positions(6)}")

  for text in ["b2-b3", "e1-c3", "a5-b4", "b2-a3", "c3xa5"] { record(edit game, text) }

  game.set_fen("W:Wa1,f2:Bb2,b4,e3,f6")
  Console.print("From {game.fen()}")
  for text in ["f2xd4", "a1xa5"] { record(edit game, text) }
  Console.print("That leaves {game.fen()}")
}
