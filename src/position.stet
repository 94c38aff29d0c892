// Pieces on a board, and the FEN text of Portable Draughts Notation that describes them.
import ./board { Board, Side, Square }

// A kind of piece is known by its letter in FEN.
pub type Kind = u8 where 'A' <= it <= 'Z'

pub const man: Kind = 'M'
pub const king: Kind = 'K'

pub data Piece { side: Side, kind: Kind }
pub data Position { turn: Side, pieces: Map<Square, Piece> = Map() }

pub type BadPosition =
  | unreadable(Text)
  | no_such_square(Text)
  | square_used_twice(Text)
  | unknown_kind(Kind)

pub BadPosition is Shown {
  fn text(self) -> Text {
    match self {
      :unreadable(part) => "can't read \"{part}\" in the position"
      :no_such_square(name) => "the board has no square {name}"
      :square_used_twice(name) => "there are two pieces on {name}"
      :unknown_kind(kind) => "the variant has no piece {Char(kind)}"
    }
  }
}

// Reads text such as "W:W31-35,K50:B1,2": the side to move, and then each side's pieces.
pub fn Position.from_fen(board: Board, fen: Str) -> Position fails BadPosition {
  (turn, rest) = fen.trim().trim_suffix(".").cut(':')
  var position = Position { turn: side_of(turn.trim()) else fail :unreadable(turn) }
  armies = rest else fail :unreadable(fen)
  for army in armies.split(':').map(part => part.trim()) {
    side = side_of(army.first_bytes(1)) else fail :unreadable(army)
    for entry in army[1..].split(',') {
      if not entry.is_blank() { position.add_entry(board, side, entry.trim()) }
    }
  }

  position
}

// Adds the pieces of an entry such as "K50", "c3" or "31-35".
fn Position.add_entry(edit self, board: Board, side: Side, entry: Str) fails BadPosition {
  require not entry.is_empty()

  letter = Kind.of(entry[0])
  (first, last) = (if letter is none { entry } else { entry[1..] }).cut('-')
  squares = board.squares()
  start = index_of(board, first) else fail :no_such_square(first)
  end = index_of(board, last else first) else fail :no_such_square(last else first)
  if end < start { fail :unreadable(entry) }

  for square in squares[start..end + 1] {
    if @pieces.has(square) { fail :square_used_twice(board.name(square)) }
    @pieces[square] = Piece { side, kind: letter else man }
  }
}

fn index_of(board: Board, name: Str) -> Int? { board.squares().find(try board.square(name)) }

fn side_of(letter: Str) -> Side? { Side.all.first_where(side => letter_of(side) == letter) }

fn letter_of(side: Side) -> Str {
  if side is :white { "W" } else { "B" }
}

pub fn Position.fen(self, board: Board) -> Text {
  require @pieces.all((square, _) => board.has(square))

  "{letter_of(@turn)}:{@army_text(board, :white)}:{@army_text(board, :black)}"
}

fn Position.army_text(self, board: Board, side: Side) -> Text {
  var entries = List<Text>()
  for square in board.squares() {
    if @pieces.get(square) is some(piece) and piece.side == side {
      name = board.name(square)
      entries.push(if piece.kind == man { name } else { "{Char(piece.kind)}{name}" })
    }
  }

  letter_of(side) + entries.join(",")
}
