import ./board { Direction, Square }
import ./bytecode { Code }
import ./grid { Grid }
import ./machine { Mover }
import ./places { narrowed }
import ./position { Position }
import ./setup { Setup }
import ./rule { Instruction, Rule }

pub const up_left = Direction { right: -1, forward: 1 }
pub const up_right = Direction { right: 1, forward: 1 }

// Builds a rule by the calls that an organizer would make.
pub fn rule_of(instructions: [Instruction]) -> Rule {
  var rule = Rule.new()
  for instruction in instructions {
    match instruction {
      :choose(directions) => rule.choose(directions)
      :turn(directions) => rule.turn(directions)
      :step => rule.step()
      :test(condition) => rule.test(condition)
      :capture(removal) => rule.capture(removal)
      :land => rule.land()
      :become(kind) => rule.become(kind)
      :label(name) => rule.label(name)
      :jump(label) => rule.jump(label)
      :fork(label) => rule.fork(label)
      :prefer(label) => rule.prefer(label)
      :finish => rule.finish()
    }
  }

  rule
}

// A position's pieces, on a small board.
pub fn setup_of(code: Code, fen: Str) -> Setup<1> {
  var setup = Setup<1>.empty()
  for square, piece in Position.from_fen(code.board, fen).pieces {
    tag = code.find_tag(piece.kind) else panic("an unknown kind")
    setup.put(code.layout.place(square), piece.side, tag)
  }

  setup
}

// What the machine needs to move the piece on a square, on a small board.
pub fn ready_to_move(code: Code, fen: Str, from: Square) -> (Setup<1>, Grid<1>, Mover) {
  (setup, turn) = (setup_of(code, fen), Position.from_fen(code.board, fen).turn)
  var grid = Grid<1>.new()
  empty = narrowed<1>(code.layout.playable).without(setup.occupied())
  grid.set_up(empty, setup.of_side(turn.opponent()))
  at = code.layout.place(from)
  (setup, grid, Mover { at, side: turn, tag: setup.tag_at(at) })
}
