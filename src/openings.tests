import ./board { Board, Direction }
import ./bytecode { PieceCode, compile }
import ./grid { cell_of }
import ./helpers { rule_of }
import ./position { man }
import ./rule { Instruction }
import ./variant { Variant }

const left = Direction { right: -1, forward: 0 }
const right = Direction { right: 1, forward: 0 }
const remove: Instruction = :capture(:at_once)

fn compiled(walk: [Instruction], capture: [Instruction]) -> PieceCode {
  var variant = Variant.new(Board { files: 8, ranks: 1, pattern: :all_squares })
  variant.add_walk(man, rule_of(walk + [:finish]))
  variant.add_capture(man, rule_of(capture + [:finish]))
  compile(variant).pieces[cell_of(:white, man)]
}

// The offsets of each opening's probes, with 0 for no probe.
fn probed(capture: [Instruction]) -> List<(i16, i16)> {
  compiled([], capture).capture_openings
    .map(each => (each.first.offset, each.second.offset))
    .sorted()
}

expect probed([:choose([left, right]), :step, remove, :step, :test(:empty)]) == [(-1, -2), (1, 2)]
expect probed([:choose([right]), :step, :step, :step, remove]) == [(0, 0)]

test "a cell that the route has changed isn't probed" {
  expect probed([:choose([right]), :test(:empty), :step, remove, :test(:empty)]) == [(1, 0)]
}

expect compiled([:choose([left, right, left]), :step], [remove]).single_steps == [-1, 1]
expect compiled([:choose([left]), :step, :step], [remove]).single_steps is none
