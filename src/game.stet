// A position under one variant's rules.
import ./board { Board }
import ./counting
import ./generator { Generator }
import ./grid { kind_of }
import ./move { Move }
import ./move_list { ListedMove, MoveList }
import ./position { BadPosition, Position }
import ./variant { Flaw, Variant }

pub type Game { generator: Generator }

// Checks and compiles a variant's rules, and sets up its starting position.
pub fn Game.new(variant: Variant) -> Game fails Flaw {
  var generator = Generator.new(variant)
  generator.load(variant.start())
  Game { generator }
}

pub fn Game.board(self) -> read Board { @generator.variant.board }

pub fn Game.position(self) -> Position { @generator.position() }

// Sets up a position. If that's refused, the game stays as it was.
pub fn Game.set_position(edit self, position: Position) fails BadPosition {
  for square, piece in position.pieces {
    if not @board().has(square) {
      fail :no_such_square("at file {square.file}, rank {square.rank}")
    }

    if not @generator.variant.powers.has(piece.kind) { fail :unknown_kind(piece.kind) }
  }

  @generator.load(position)
}

pub fn Game.fen(self) -> Text { @position().fen(@board()) }

// Sets up a position from text such as "W:W31-35,K50:B1,2".
pub fn Game.set_fen(edit self, fen: Str) fails BadPosition {
  @set_position(Position.from_fen(@board(), fen))
}

// Lists the legal moves. The machine works on the game's own board, and leaves it as it was.
pub fn Game.legal_moves(edit self) -> List<Move> {
  claim @has_board_of(old self)

  var list = MoveList.new()
  @generator.generate(edit list)
  list.moves.map(move => @unpack(list, move))
}

// Counts the positions that are exactly `depth` moves away, once for each line of play that leads
// to them. This is the count that's known as perft.
pub fn Game.count_positions(edit self, depth: Size) -> Int {
  counting.count_positions(edit @generator, depth)
}

fn Game.unpack(self, list: MoveList, move: ListedMove) -> Move {
  layout = @generator.code.layout
  Move {
    from: layout.square(move.mover.at),
    via: list.via_of(move).map(at => layout.square(at)),
    to: layout.square(move.to),
    captured: list.victims_of(move).map(victim => layout.square(victim.at)),
    becomes: kind_of(move.becomes),
  }
}

spec fn Game.has_board_of(self, other: Game) -> Bool {
  @generator.grid.cells == other.generator.grid.cells and @generator.turn == other.generator.turn
}
