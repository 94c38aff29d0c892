import ./board { Board, Direction, Square }
import ./helpers { ready_to_move, rule_of }
import ./machine { Machine }
import ./position { man }
import ./variant { Variant, code_of }

// The hash keeps most unlike moves from ever being compared, so this compares every pair.
test "a route has the effects of just one listed move" {
  var variant = Variant.new(Board { files: 5, ranks: 1, pattern: :all_squares })
  east = Direction { right: 1, forward: 0 }
  takes_any = rule_of([
    :choose([east]),
    :label("a"),
    :step,
    :fork("a"),
    :capture(:at_once),
    :fork("a"),
    :finish,
  ])
  variant.add_capture(man, takes_any)
  code = code_of(variant)
  var (setup, grid, mover) = ready_to_move(code, "W:Wa1:Bb1-e1", Square { file: 0, rank: 0 })
  var list = MoveList.new(), machine = Machine.new()
  machine.run(code, setup, edit grid, 0, mover, route => list.add(mover.at, route, route.tag))
  expect list.moves.size == 15

  machine.run(code, setup, edit grid, 0, mover, route => {
    expect list.moves.count(
      move => list.has_effects(move, mover.at, route.to, route.victims, route.tag)
    ) == 1
  })
}
