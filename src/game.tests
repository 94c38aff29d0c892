import ./board { Direction, Square }
import ./helpers { rule_of, up_left, up_right }
import ./position { Piece, king, man }
import ./rule { Instruction }

const down_left = Direction { right: -1, forward: -1 }
const down_right = Direction { right: 1, forward: -1 }

// Men walk forward, and jump in any direction.
fn jumpers() -> Variant {
  var variant = Variant.new(Board { files: 8, ranks: 8 })
  face: Instruction = :choose([up_left, up_right, down_left, down_right])
  jump: List<Instruction> = [:label("a"), face, :step, :capture(:after_move), :step, :test(:empty)]
  variant.add_walk(man, rule_of([:choose([up_left, up_right]), :step, :finish]))
  variant.add_capture(man, rule_of(jump + [:land, :prefer("a"), :finish]))
  variant.set_value(king, 2)
  variant
}

fn moves(variant: Variant, fen: Str) -> List<Text> {
  var game = Game.new(variant)
  game.set_fen(fen)
  game.legal_moves().map(move => move.notation).sorted()
}

expect moves(jumpers(), "W:Wa1,c1:Bh8") == ["a1-b2", "c1-b2", "c1-d2"]
expect moves(jumpers(), "B:Wa1,c1:Bh8") == ["h8-g7"]
expect moves(jumpers(), "B:Wa1:B") == []

test "the priorities choose among captures, whether or not a player has to capture" {
  fen = "W:Wa1,h2:Bb2,b4,g3"
  var variant = jumpers()
  expect moves(variant, fen) == ["a1xc3xa5", "h2xf4"]

  variant.set_priorities([:most_pieces])
  expect moves(variant, "{fen}:Wh6") == ["a1xc3xa5"]

  variant.set_must_capture(false)
  expect moves(variant, "{fen}:Wh6") == ["a1xc3xa5", "h6-g7"]
}

test "a square that's landed on twice is written twice" {
  var variant = Variant.new(Board { files: 8, ranks: 8 })
  jump: List<Instruction> = [:label("a"), :choose([up_right]), :step, :capture(:after_move), :step]
  variant.add_capture(man, rule_of(jump + [:test(:empty), :land, :land, :prefer("a"), :finish]))
  expect moves(variant, "W:Wa1:Bb2") == ["a1xc3xc3"]
}

test "going round a ring either way is one move" {
  expect moves(jumpers(), "W:Wc1:Bb2,d2,b4,d4") == ["c1xa3xc5xe3xc1"]
}

test "routes between the same squares are two moves if they take different pieces" {
  var variant = Variant.new(Board { files: 8, ranks: 8 })
  jump: List<Instruction> = [:choose([up_left, up_right]), :step, :capture(:at_once), :step, :land]
  variant.add_capture(man, rule_of(jump + jump + [:finish]))
  expect moves(variant, "W:Wc1:Bb2,d2,b4,d4") == ["c1xa3xc5", "c1xe3xc5"]
}

test "two rules that give the same move list it once, unless it leaves another kind of piece" {
  var variant = jumpers()
  variant.add_walk(man, rule_of([:choose([up_right, up_right]), :step, :finish]))
  expect moves(variant, "W:Wa1") == ["a1-b2"]

  variant.add_walk(man, rule_of([:choose([up_right]), :step, :become(king), :finish]))
  expect moves(variant, "W:Wa1") == ["a1-b2", "a1-b2"]
}

test "of two moves that are written the same, either can be played" {
  var variant = jumpers()
  variant.add_walk(man, rule_of([:choose([up_right]), :step, :become(king), :finish]))
  var game = Game.new(variant)
  game.set_fen("W:Wa1")
  expect game.play("a1-b2") fails :ambiguous([_, _])

  (kind, after) = each((man, "B:Wb2:B"), (king, "B:WKb2:B"))
  legal = game.legal_moves()
  game.play_move(try legal.first_where(move => move.becomes == kind))
  expect game.fen() == after
}

test "a position that's refused changes nothing" {
  var game = Game.new(jumpers())
  game.set_fen("B:Wa1:BKh8")
  expect game.set_fen("W:Wc1,Ta1") fails :unknown_kind('T')

  stray = (Square { file: each(-1, 1, 8), rank: 0 }, Piece { side: :white, kind: man })
  position = Position { turn: :white, pieces: Map.of_pairs([stray]) }
  expect game.set_position(position) fails :no_such_square(_)
  expect game.fen() == "B:Wa1:BKh8"
}

// A man goes along one row, takes any enemies that it likes, and stops on the last of them.
fn mowers() -> Variant {
  east = Direction { right: 1, forward: 0 }
  mow: List<Instruction> = [:label("a"), :step, :fork("a"), :capture(:at_once), :fork("a"), :finish]
  var variant = Variant.new(Board { files: 11, ranks: 1, pattern: :all_squares })
  variant.add_capture(man, rule_of([Instruction.choose([east, east])] + mow))
  variant
}

test "a capture isn't merged with one that takes the same pieces and more" {
  // The piece can take any of the ten, and finds each choice of them twice.
  expect moves(mowers(), "W:Wa1:Bb1-k1").size == 1023
}

test "a smaller capture is shown a larger one, even if they're written the same" {
  var variant = mowers()
  var free = Game.new(variant)
  free.set_fen("W:Wa1:Bb1,c1")
  legal = free.legal_moves()
  smaller = try legal.first_where(move => move.notation == "a1xc1" and move.captured.size == 1)

  variant.set_priorities([:most_pieces])
  var strict = Game.new(variant)
  strict.set_position(free.position())
  expect strict.play_move(smaller) fails :outranked(:most_pieces, Move { captured: [_, _], .. })
}

test "the moves are listed anew after a move or a new position" {
  var game = Game.new(jumpers())
  game.set_fen("W:Wa1:Bh8")
  expect game.legal_moves().map(move => move.notation) == ["a1-b2"]

  game.set_fen("W:Wh2:Bh8")
  expect game.check("a1-b2") fails :no_piece(_)
  expect game.set_fen("W:WTa1") fails :unknown_kind(_)
  _ = game.play("h2-g3")
  expect game.legal_moves().map(move => move.notation) == ["h8-g7"]
}

test "a smaller capture is shown a larger one, even if a forbidden route is written the same" {
  east: Instruction = :choose([Direction { right: 1, forward: 0 }])
  mow: List<Instruction> = [:step, :capture(:at_once)]
  var variant = Variant.new(Board { files: 4, ranks: 1, pattern: :all_squares })
  variant.set_priorities([:most_pieces])
  variant.add_capture(man, rule_of([east, :step, :step] + mow + [:finish]))

  // This would take three pieces, but only if it couldn't take two.
  (two, three) = (mow + mow + [:finish], mow + mow + mow + [:finish])
  variant.add_capture(man, rule_of([east, :prefer("two")] + three + [:label("two")] + two))

  var game = Game.new(variant)
  game.set_fen("W:Wa1:Bb1-d1")
  expect game.check("a1xd1") fails :outranked(:most_pieces, Move { notation: "a1xc1", .. })
}

test "a route that its rule forbids is rejected, even if it has a legal move's effects" {
  var variant = Variant.new(Board { files: 8, ranks: 8 })
  var walk: List<Instruction> = [:choose([up_right]), :prefer("a"), :step, :land, :step, :finish]
  walk += [:label("a"), :step, :step, :finish]
  variant.add_walk(man, rule_of(walk))

  var game = Game.new(variant)
  game.set_fen("W:Wa1")
  expect game.check("a1-b2-c3") fails :no_such_move([Move { notation: "a1-c3", .. }])
}

test "a text is accepted by its first route, even if the listed one ranks higher" {
  var variant = Variant.new(Board { files: 8, ranks: 8 })
  face: Instruction = :choose([up_left, up_right, down_left, down_right])
  jump: List<Instruction> = [:label("a"), face, :step, :capture(:after_move), :step, :test(:empty)]
  variant.add_capture(man, rule_of(jump + [:prefer("a"), :finish]))
  variant.set_value(king, 2)
  variant.set_priorities([:strongest_first])

  var game = Game.new(variant)
  game.set_fen("W:Wc1:Bb2,Kd2,b4,d4")
  expect game.legal_moves()[0].captured[0] == Square { file: 3, rank: 1 }
  expect game.check("c1xc1").captured[0] == Square { file: 1, rank: 1 }
}

test "a rejected text is explained by its longest reading" {
  east: Instruction = :choose([Direction { right: 1, forward: 0 }])
  west: Instruction = :choose([Direction { right: -1, forward: 0 }])
  mow: List<Instruction> = [:step, :capture(:at_once)]
  var variant = Variant.new(Board { files: 5, ranks: 1, pattern: :all_squares })
  variant.add_capture(man, rule_of([east, :step] + mow + [:finish]))
  for face in [east, west] {
    variant.add_capture(man, rule_of([face] + mow + mow + [:finish]))
  }

  variant.set_value(king, 2)
  variant.set_priorities([:most_pieces, :most_value])

  var game = Game.new(variant)
  game.set_fen("W:Wc1:Ba1,Kb1,d1,e1")
  expect game.check("c1xe1") fails :outranked(:most_value, _)
}
