// Plays or counts all the moves of many positions, which have the same side to move.
import ./board { Side }
import ./bytecode { Code }
import ./frontier { Entry }
import ./generator { Generator }
import ./move_list { MoveList }
import ./setup { Setup }

pub type Expander<n> { generator: Generator<n>, list: MoveList }

pub fn Expander.new() -> Expander<n> {
  Expander { generator: Generator.new(Setup<n>.empty(), :white), list: MoveList.new() }
}

// Replaces the children with the positions after each of the parents' moves.
pub fn Expander.expand(
  edit self,
  code: Code,
  parents: [Entry<n>],
  turn: Side,
  edit children: List<Entry<n>>,
) {
  children.clear()
  for parent in parents { @expand_one(code, parent, turn, edit children) }
}

// The number of lines that go one move beyond these positions.
pub fn Expander.count(edit self, code: Code, entries: [Entry<n>], turn: Side) -> Int {
  entries.sum(entry => @count_one(code, entry, turn))
}

fn Expander.expand_one(
  edit self,
  code: Code,
  parent: Entry<n>,
  turn: Side,
  edit children: List<Entry<n>>,
) {
  @list_moves(code, parent.setup, turn)
  for move in @list.moves {
    children.push(Entry { setup: @generator.after(@list, move), lines: parent.lines })
  }
}

fn Expander.count_one(edit self, code: Code, entry: Entry<n>, turn: Side) -> Int {
  @list_moves(code, entry.setup, turn)
  entry.lines * @list.moves.size
}

fn Expander.list_moves(edit self, code: Code, setup: Setup<n>, turn: Side) {
  (@generator.setup, @generator.turn) = (setup, turn)
  @generator.generate(code, edit @list)
}
