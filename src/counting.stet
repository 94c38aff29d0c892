// Counts lines of play.
import ./bytecode { Code }
import ./generator { Generator }
import ./move_list { MoveList }

// This keeps its own stack, since a line of forced moves can be followed to any depth.
pub fn count_positions<n>(code: Code, start: Generator<n>, depth: Size) -> Int {
  if depth == 0 { return 1 }

  var generator = Generator.new(start.setup, start.turn), list = MoveList.new(), total = 0
  var waiting = [(start.setup, start.turn, Int(depth))].list()
  while waiting.pop() is some((setup, turn, left)) {
    (generator.setup, generator.turn) = (setup, turn)
    generator.generate(code, edit list)
    if left == 1 {
      total += list.moves.size
    } else {
      for move in list.moves {
        waiting.push((generator.after(list, move), turn.opponent(), left - 1))
      }
    }
  }

  total
}
