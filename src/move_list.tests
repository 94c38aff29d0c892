import ./board { Board, Direction, Square }
import ./bytecode { compile }
import ./generator { Generator }
import ./helpers { rule_of }
import ./machine { Machine }
import ./position { Position, man }
import ./variant { Variant }

// The hash keeps most unlike moves from ever being compared, so this compares every pair.
test "a route has the effects of just one listed move" {
  var variant = Variant.new(Board { files: 5, ranks: 1, pattern: :all_squares })
  east = Direction { right: 1, forward: 0 }
  takes_any = rule_of([
    :choose([east]),
    :label("a"),
    :step,
    :fork("a"),
    :capture(:at_once),
    :fork("a"),
    :finish,
  ])
  variant.add_capture(man, takes_any)
  code = compile(variant)
  start = code.layout.place(Square { file: 0, rank: 0 })

  var grid = copy Generator.new(code, Position.from_fen(variant.board, "W:Wa1:Bb1-e1")).grid
  var list = MoveList.new(), machine = Machine.new()
  machine.run(code, edit grid, 0, start, route => list.add(route, route.piece))
  expect list.moves.size == 15

  machine.run(code, edit grid, 0, start, route => {
    expect list.moves.count(move => list.has_effects_of(move, route, route.piece)) == 1
  })
}
