import ./board { Board, Direction, Square }
import ./helpers { ready_to_move, rule_of }
import ./position { king, man }
import ./rule { Instruction, Removal }
import ./variant { Variant, code_of }

const left = Direction { right: -1, forward: 0 }
const right = Direction { right: 1, forward: 0 }
const face: Instruction = :choose([left, right])

// Runs a rule for the piece on d1 of a single row, which has a hole at h1. Each route is given as
// the piece, the squares that it lands on, and those that it captures.
fn routes(fen: Str, instructions: [Instruction]) -> List<Text> {
  board = Board { files: 9, ranks: 1, pattern: :all_squares, holes: [Square { file: 7, rank: 0 }] }
  var variant = Variant.new(board)
  variant.set_value(king, 2)
  if instructions.any(instruction => instruction is :capture(_)) {
    variant.add_capture(man, rule_of(instructions))
  } else {
    variant.add_walk(man, rule_of(instructions))
  }

  code = code_of(variant)
  var (setup, grid, mover) = ready_to_move(code, fen, Square { file: 3, rank: 0 })
  var machine = Machine.new(), found = List<Text>()
  before = (grid.empty, grid.prey)
  machine.run(code, setup, edit grid, 0, mover, route => {
    path = (route.via() + [route.to]).map(at => board.name(code.layout.square(at)))
    victims = route.victims.map(victim => " x{board.name(code.layout.square(victim))}")
    found.push("{Char(code.pieces[route.tag].kind)}{path.join(",")}{victims.join("")}")
  })

  expect (grid.empty, grid.prey) == before
  found
}

test "a slide stops at the edge, at a hole and at a piece" {
  slide: List<Instruction> = [face, :label("a"), :step, :test(:empty), :fork("a"), :finish]
  expect routes("W:Wd1", slide) == ["Mc1", "Mb1", "Ma1", "Me1", "Mf1", "Mg1"]
  expect routes("W:Wd1,b1:Be1", slide) == ["Mc1"]
}

test "a piece may pass over others, but can't stop on one or cross a hole" {
  expect routes("W:Wd1,e1:Bg1", [:choose([right]), :label("a"), :step, :fork("a"), :finish])
    == ["Mf1"]
}

test "Black's right is White's left" {
  expect routes("B:Bd1", [:choose([right]), :step, :finish]) == ["Mc1"]
}

test "a test tells friends, enemies, kinds and zones apart" {
  expect routes("W:Wd1,c1:Be1", [face, :step, :test(:friend), :step, :finish]) == ["Mb1"]
  expect routes("W:Wd1,c1:Be1", [face, :step, :test(:enemy), :step, :finish]) == ["Mf1"]
  expect routes("W:Wd1:BKc1,e1", [face, :step, :test(:enemy_of_kind(king)), :step, :finish])
    == ["Mb1"]

  c1 = Square { file: 2, rank: 0 }
  expect routes("W:Wd1", [face, :step, :test(:inside(:squares([c1], []))), :finish]) == ["Mc1"]
  expect routes("W:Wd1", [face, :step, :test(:outside(:squares([c1], []))), :finish]) == ["Me1"]
}

test "backtracking undoes a change of kind" {
  expect routes("W:Wd1", [:fork("a"), :become(king), :label("a"), :finish]) == ["Kd1", "Md1"]
}

test "a capture goes on while it can, and never takes a piece twice" {
  take_it: Instruction = :capture(each(Removal.all))
  jump: List<Instruction> = [:label("a"), face, :step, take_it, :step, :test(:empty), :land]
  fen = "W:Wd1:Bc1,e1"
  expect routes(fen, jump + [:prefer("a"), :finish]) == ["Mb1 xc1", "Mf1 xe1"]
}

test "prefer falls back only on the branch that found nothing, and fork always does" {
  trample: List<Instruction> = [face, :label("a"), :step, :capture(:at_once), :land]
  fen = "W:Wd1:Bb1,c1,e1"
  expect routes(fen, trample + [:prefer("a"), :finish]) == ["Mc1,b1 xc1 xb1", "Me1 xe1"]
  expect routes(fen, trample + [:fork("a"), :finish]) == ["Mc1 xc1", "Mc1,b1 xc1 xb1", "Me1 xe1"]
}

test "a marked piece is in the way, and a removed one isn't" {
  strike: List<Instruction> = [:choose([right]), :step]
  expect routes("W:Wd1:Be1", strike + [:capture(:after_move), :finish]) == []
  expect routes("W:Wd1:Be1", strike + [:capture(:at_once), :finish]) == ["Me1 xe1"]
}

test "choose may face back, and turn may not" {
  expect routes("W:Wd1", [:choose([right]), :step, face, :step, :finish]) == ["Md1", "Mf1"]
  expect routes("W:Wd1", [:choose([right]), :step, :turn([left, right]), :step, :finish]) == ["Mf1"]
}

test "a loop of two steps isn't fused as if it were a loop of one" {
  start: List<Instruction> = [face, :label("a"), :step, :step]
  expect routes("W:Wd1", start + [:test(:empty), :fork("a"), :finish]) == ["Mb1", "Mf1"]

  scan: List<Instruction> = [:fork("b"), :test(:empty), :jump("a"), :label("b"), :finish]
  expect routes("W:Wd1", start + scan) == ["Mb1", "Mf1"]
}
