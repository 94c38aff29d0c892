// The shape of a board, and the names of its squares.

// A file is named by one letter.
pub type Length = Int where 1 <= it <= 26

pub table Side | title: Str {
  white        | "White"
  black        | "Black"
}

pub fn Side.opponent(self) -> Side {
  if self is :white { :black } else { :white }
}

// Both count from 0 at White's near left corner, which is a1.
pub data Square { file: Int, rank: Int }

// Stands in for the name of a square that a board lacks.
pub fn whereabouts(square: Square) -> Text { "at file {square.file}, rank {square.rank}" }

// Which squares are played on: all of them, those of a1's color, or those of b1's.
pub type Pattern = all_squares | like_a1 | like_b1

// Numbers run as one reads a page, from the home row of the side that's named, seen by its
// opponent.
pub type Naming = coordinates | numbers_from_black | numbers_from_white

pub data Board {
  files: Length,
  ranks: Length,
  pattern: Pattern = :like_a1,
  naming: Naming = :coordinates,
  holes: List<Square> = [],
}

// Whether a square is played on.
pub fn Board.has(self, square: Square) -> Bool {
  if not (0 <= square.file < @files and 0 <= square.rank < @ranks) { return false }
  is_in_pattern = match @pattern {
    :all_squares => true
    :like_a1 => (square.file + square.rank) % 2 == 0
    :like_b1 => (square.file + square.rank) % 2 == 1
  }

  is_in_pattern and not @holes.has(square)
}

// The squares that are played on, in the order of their numbers.
pub fn Board.squares(self) -> List<Square> {
  var squares = List<Square>()
  for rank in reverse 0..@ranks {
    for file in 0..@files {
      if @has(Square { file, rank }) { squares.push(Square { file, rank }) }
    }
  }

  if @naming is :numbers_from_white { squares.reverse() }
  squares
}

// A square's name, such as "c3" or "32".
pub fn Board.name(self, square: Square) -> Text {
  require @has(square)

  if @naming is :coordinates { return "{Char(u8('a' + square.file))}{square.rank + 1}" }
  index = @squares().find(square) else panic("a square that's played on has a number")
  "{index + 1}"
}

// Finds a square by its coordinates, or by its number if the board has numbers.
pub fn Board.square(self, name: Str) -> Square? {
  first = try name.get(0)
  if first is 'a'..='z' {
    rank = try Length.of(try name.bytes[1..].to_u64())
    square = Square { file: first - 'a', rank: rank - 1 }
    return if @has(square) { square } else { none }
  }

  if @naming is :coordinates { return none }
  number = try Size.of(try name.to_u64())
  @squares().get(number - 1)
}

// A set of squares for each side. `rows(first, last)` counts from 1 at the side's own edge, and
// `squares(white, black)` lists each side's squares.
pub type Zone = far_row | rows(Length, Length) | squares(List<Square>, List<Square>)

pub fn Board.is_in_zone(self, square: Square, zone: Zone, side: Side) -> Bool {
  if not @has(square) { return false }
  row = if side is :white { square.rank + 1 } else { @ranks - square.rank }
  match zone {
    :far_row => row == @ranks
    :rows(first, last) => first <= row <= last
    :squares(white, black) => if side is :white { white.has(square) } else { black.has(square) }
  }
}

// Whether every row or square that a zone names is on this board.
pub fn Board.has_zone(self, zone: Zone) -> Bool {
  match zone {
    :far_row => true
    :rows(first, last) => first <= last <= @ranks
    :squares(white, black) => (white + black).all(square => @has(square))
  }
}

// One step, as the player who moves sees it.
pub data Direction { right: Int, forward: Int }

// Whether two steps go the same way along one line, whatever their lengths.
pub inline fn Direction.points_like(self, other: Direction) -> Bool {
  @right * other.forward == @forward * other.right
    and @right * other.right + @forward * other.forward > 0
}

// Whether a step is a real one that's shorter than the board, and keeps to the board's color.
pub fn Board.has_direction(self, direction: Direction) -> Bool {
  Direction { right, forward } = direction
  if right == 0 and forward == 0 { return false }
  if not (-@files < right < @files and -@ranks < forward < @ranks) { return false }
  @pattern is :all_squares or (right + forward) % 2 == 0
}
