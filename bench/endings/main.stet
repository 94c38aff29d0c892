// Times deep counts of small endings, in which a turn has up to 1.3 million different positions.
import draughts { Game }
import /variants

fn count(fen: Str, depth: Size) {
  var game = Game.new(variants.international())
  game.set_fen(fen)
  start = Clock.monotonic()
  total = game.count_positions(depth).with_commas()
  Console.print("{fen}, {depth} deep: {total} in {(Clock.monotonic() - start).ms()} ms")
}

fn main() {
  for depth in [11, 13, 15] { count("W:WK46,K47:BK3,K4", depth) }
  count("W:WK46,K47,K48:BK3", 13)
}
