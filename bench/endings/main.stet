// Times deep counts of small endings, in which a turn has up to 1.3 million different positions.
import draughts { Game, Variant }
import /variants { frisian, international }

fn count(variant: Variant, fen: Str, depth: Size) {
  var game = Game.new(variant)
  game.set_fen(fen)
  start = Clock.monotonic()
  total = game.count_positions(depth).with_commas()
  Console.print("{fen}, {depth} deep: {total} in {(Clock.monotonic() - start).ms()} ms")
}

fn main() {
  for depth in [11, 13, 15] { count(international(), "W:WK46,K47:BK3,K4", depth) }
  count(international(), "W:WK46,K47,K48:BK3", 13)

  // Runs of walks would multiply these positions, though they can never hold a king here.
  count(frisian(), "W:WK46,K47:BK3,K4", 13)
}
