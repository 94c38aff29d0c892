// Counts lines of play, by making and taking back moves on the one board.
import ./bytecode { Code }
import ./generator { Generator }
import ./move_list { MoveList }

// One position of the line that's being followed, and how many of its moves have been tried.
type Level { list: MoveList = MoveList.new(), tried: Size = 0 }

// This keeps its own stack, since a line of forced moves can be followed to any depth.
pub fn count_positions(code: Code, edit generator: Generator, depth: Size) -> Int {
  if depth == 0 { return 1 }

  var levels: List<Level> = [Level {}], at = 0, total = 0
  generator.generate(code, edit levels[0].list)
  loop {
    edit level = levels[at]
    if at == depth - 1 {
      total += level.list.moves.size
    } else if level.tried < level.list.moves.size {
      generator.make(level.list, level.list.moves[level.tried])
      level.tried += 1
      at += 1
      if at == levels.size { levels.push(Level {}) }
      levels[at].tried = 0
      generator.generate(code, edit levels[at].list)
      continue
    }

    if at == 0 { return total }
    at -= 1
    parent = levels[at]
    generator.unmake(parent.list, parent.list.moves[parent.tried - 1])
  }
}
