// A position under one variant's rules.
import ./board { Board }
import ./bytecode { Code, compile }
import ./engine { Engine }
import ./places { Place, max_words }
import ./setup { Setup }
import ./move { Move }
import ./move_list { ListedMove, MoveList }
import ./position { BadPosition, Kind, Piece, Position }
import ./referee { Rejection, Written, overruled }
import ./variant { Flaw, Variant }

// `names` has the name of each square, by its place.
pub type Game { variant: Variant, code: Code, engine: Engine, names: Map<Place, Text> }

// Checks and compiles a variant's rules, and sets up its starting position.
pub fn Game.new(variant: Variant) -> Game fails Flaw {
  code = compile(variant)
  engine = engine_at(code, variant.start())
  board = variant.board
  names = Map.of(board.squares(), square => (code.layout.place(square), board.name(square)))
  Game { variant, code, engine, names }
}

fn engine_at(code: Code, position: Position) -> Engine {
  var setup = Setup<max_words>.empty()
  for square, piece in position.pieces {
    tag = code.find_tag(piece.kind) else panic("a game has only its variant's pieces")
    setup.put(code.layout.place(square), piece.side, tag)
  }

  Engine.new(code, setup, position.turn)
}

pub fn Game.board(self) -> read Board { @code.board }

pub fn Game.position(self) -> Position {
  var position = Position { turn: @engine.turn() }
  @code.layout.playable.for_each(at => {
    if @engine.side_at(at) is some(side) {
      position.pieces[@code.layout.square(at)] = Piece { side, kind: @kind_at(at) }
    }
  })

  position
}

fn Game.kind_at(self, at: Place) -> Kind { @code.pieces[@engine.tag_at(at)].kind }

// Sets up a position. If that's refused, the game stays as it was.
pub fn Game.set_position(edit self, position: Position) fails BadPosition {
  for square, piece in position.pieces {
    if not @board().has(square) {
      fail :no_such_square("at file {square.file}, rank {square.rank}")
    }

    if not @variant.powers.has(piece.kind) { fail :unknown_kind(piece.kind) }
  }

  @engine = engine_at(@code, position)
}

pub fn Game.fen(self) -> Text { @position().fen(@board()) }

// Sets up a position from text such as "W:W31-35,K50:B1,2".
pub fn Game.set_fen(edit self, fen: Str) fails BadPosition {
  @set_position(Position.from_fen(@board(), fen))
}

// Lists the legal moves. The machine works on the game's own board, and leaves it as it was.
pub fn Game.legal_moves(edit self) -> List<Move> {
  tested claim @has_board_of(old self)

  var list = MoveList.new()
  @engine.generate(@code, edit list)
  @unpack_all(list)
}

// Counts the positions that are exactly `depth` moves away, once for each line of play that leads
// to them. This is the count that's known as perft.
pub fn Game.count_positions(edit self, depth: Size) -> Int { @engine.count_positions(@code, depth) }

// Returns the legal move that's written as "32-28", "28x19x10" or just "28x10", or says why there's
// none.
pub fn Game.check(edit self, text: Str) -> Move fails Rejection {
  tested claim @has_board_of(old self)

  written = Written.parse(@board(), text)
  legal = @legal_moves()
  allowed = Set.of(legal.map(move => move.effects()))
  readings = @readings(written, is_lenient: false).filter(move => allowed.has(move.effects()))
  match readings {
    [] => fail @explain(written, legal, _ => true)
    [move] => move
    else => fail :ambiguous(readings)
  }
}

// Checks a written move and plays it. If it's rejected, the game stays as it was.
pub fn Game.play(edit self, text: Str) -> Move fails Rejection {
  tested claim if fails { @has_board_of(old self) }

  move = @check(text)
  @apply(move)
  move
}

// Plays one of the moves that `legal_moves` or a rejection gave, even if another is written the
// same.
pub fn Game.play_move(edit self, move: Move) fails Rejection {
  tested claim if fails { @has_board_of(old self) }

  legal = @legal_moves()
  effects = move.effects()
  if not legal.any(other => other.effects() == effects) {
    written = Written.parse(@board(), move.notation)
    fail @explain(written, legal, reading => reading.effects() == effects)
  }

  @apply(move)
}

fn Game.apply(edit self, move: Move) {
  var position = @position()
  for square in move.captured + [move.from] { _ = position.pieces.swap_remove(square) }
  position.pieces[move.to] = Piece { side: position.turn, kind: move.becomes }
  position.turn = position.turn.opponent()
  @engine = engine_at(@code, position)
}

// `is_meant` picks out the player's move, if several are written the same.
fn Game.explain(
  edit self,
  written: Written,
  legal: [Move],
  is_meant: fn(Move) -> Bool,
) -> Rejection {
  position = @position()
  if legal.is_empty() { return :game_over(position.turn) }
  if written.obstacle(@board(), position) is some(rejection) { return rejection }

  attempts = @readings(written, is_lenient: true).filter(is_meant)
  if attempts.max_by(move => move.captured.size) is some(attempt) {
    if overruled(attempt, legal, @variant, position) is some(rejection) { return rejection }
  }

  written.impossibility(legal, @board(), position)
}

// The moves that a text could mean. Two squares are short for a longer route only if the piece
// can't go straight between them, or else a jump that's too small could pass for a larger capture.
fn Game.readings(edit self, written: Written, is_lenient: Bool) -> List<Move> {
  is_short =
    written.via.is_empty() and @routes_like(written, is_lenient: true, is_short: false).is_empty()
  @routes_like(written, is_lenient, is_short)
}

fn Game.routes_like(edit self, written: Written, is_lenient: Bool, is_short: Bool) -> List<Move> {
  layout = @code.layout
  (start, to) = (layout.place(written.from), layout.place(written.to))
  via = written.via.map(square => layout.place(square))
  if @engine.side_at(start) != @engine.turn() { return [] }
  var list = MoveList.new()
  @engine.routes_where(@code, start, written.purpose, is_lenient, edit list, route => {
    route.to == to and (is_short or route.via() == via)
  })

  @unpack_all(list)
}

fn Game.unpack_all(self, list: MoveList) -> List<Move> {
  list.moves.map(move => @unpack(list, move))
}

fn Game.unpack(self, list: MoveList, move: ListedMove) -> Move {
  layout = @code.layout
  path = [move.from] + list.via_of(move) + [move.to]
  names = path.map(at => @names.get(at) else panic("every square has a name"))
  Move {
    from: layout.square(move.from),
    via: list.via_of(move).map(at => layout.square(at)),
    to: layout.square(move.to),
    captured: list.victims_of(move).map(victim => layout.square(victim)),
    becomes: @code.pieces[move.becomes].kind,
    notation: names.join(if list.victims_of(move).is_empty() { "-" } else { "x" }),
  }
}

spec fn Game.has_board_of(self, other: Game) -> Bool { @engine.has_board_of(other.engine) }
