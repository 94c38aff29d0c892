// Counts that come near the largest Int, or pass it. A few pieces get there in moments.
import big { Integer }
import draughts {
  Board, Game, Instruction, Piece, Position, Side, Square, TooManyPositions, Variant, man,
}
import random { Rng }
import ../rules { toward }
import ../src/helpers { rule_of }
import ../variants
import ./helpers/sampling { pick }

test "a count that's too large is refused, and the game goes on" {
  var game = Game.new(variants.international())
  game.set_fen("W:WK1:BK50")
  expect game.count_positions(19) fails TooManyPositions {}
  expect game.count_positions(18) == 1_129_466_017_814_748_126
}

test "a count is given even if too many lines have died out on the way" {
  var variant = Variant.new(Board { files: each(6, 14, 26), ranks: 9, pattern: :all_squares })
  variant.add_walk(man, rules.walk([toward(0, 1)]))

  // Each side's 24 steps can come in over nine billion orders, and then the game is over.
  var game = Game.new(variant)
  game.set_fen("W:Wa1-c1:Bd9-f9")
  expect game.count_positions(49) == 0
}

// The counts from one turn deep to `depth`, in numbers of any size.
fn exact_counts(take game: Game, depth: Size) -> List<Integer> {
  zero = Integer.from_int(0)
  var level = Map.of_pairs([(game.fen(), Integer.from_int(1))]), counts = List<Integer>()
  for _ in 0..depth {
    var next = Map<Text, Integer>(), count = copy zero
    for fen, lines in level {
      game.set_fen(fen)
      for move in game.legal_moves() {
        var after = copy game
        after.play_move(move)
        edit sum = next.get_or_insert(after.fen(), zero)
        (sum, count) = (sum.add(lines), count.add(lines))
      }
    }

    level = next
    counts.push(count)
  }

  counts
}

// Each side has one piece on a track of its own, so there are few positions and many lines.
fn on_tracks(edit rng: Rng, board: Board, walk: [Instruction]) -> Game {
  var variant = Variant.new(board), position = Position { turn: pick(edit rng, Side.all) }
  variant.add_walk(man, rule_of(walk))
  for file, side in Side.all {
    position.pieces[Square { file, rank: rng.below(board.ranks) }] = Piece { side, kind: man }
  }

  var game = Game.new(variant)
  game.set_position(position)
  game
}

test "a count is exact, or else refused because it's too large" {
  // The boards take one word, two or more, and a `become` leaves the walk to the machine.
  var rng = random.new(u64(each(0..3)))
  board = Board { files: each(2, 20, 26), ranks: 5 + rng.below(2), pattern: :all_squares }
  var walk = rules.slide([toward(0, 1), toward(0, -1)]).instructions
  if each(false, true) { walk.insert(0, :become(man)) }

  var game = on_tracks(edit rng, board, walk)
  counts = exact_counts(game, 42).map(count => count.to_int())
  expect counts.has(none)
  for index, count in counts {
    expect (some(game.count_positions(index + 1)) catch _ { none }) == count
  }
}
