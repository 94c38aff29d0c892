// Where each square is kept in the grid.
//
// The rows lie end to end, with enough wall between and around them to stop the variant's longest
// step. So a direction is one offset from every square, and a step needs no test of its file or
// rank. A checkered board keeps only its own color.
import ./board { Board, Direction, Side, Square }
import ./grid { Grid, Place, empty, wall }
import ./openings { max_steps }
import ./screen { block_size }

// `blocks` has the first place of each block that has to be screened to cover the board.
pub type Layout {
  pub readonly blocks: List<Place>,
  stride: Int,
  squares_per_cell: Int,
  margin: Int,
  squares: List<Square?>,
}

// `reach` is the most files or ranks that one step may cross.
pub fn Layout.new(board: Board, reach: Int) -> Layout {
  require 0 <= reach < 26

  // A stride of over twice the reach gives each direction its own offset. An odd one makes the
  // colors alternate across the ends of rows too.
  stride = (max(board.files, reach + 1) + reach) | 1
  squares_per_cell = if board.pattern is :all_squares { 1 } else { 2 }
  margin = max_steps * reach * (stride + 1) / squares_per_cell
  block_count = ((board.ranks - 1) * stride + board.files).ceil_div(squares_per_cell * block_size)
  blocks = List.filled_by(block_count, index => u16(margin + index * block_size))
  size = margin + block_count * block_size + margin

  var layout = Layout { blocks, stride, squares_per_cell, margin, squares: List.filled(size, none) }
  for square in board.squares() { layout.squares[layout.place(square)] = square }
  layout
}

pub fn Layout.place(self, square: Square) -> Place {
  u16(@margin + (square.rank * @stride + square.file) / @squares_per_cell)
}

pub fn Layout.square(self, at: Place) -> Square {
  @squares[at] else panic("no piece stands in a wall")
}

// Black sits across the board, so its right and its forward are both the opposite of White's.
pub fn Layout.offset(self, direction: Direction, side: Side) -> i16 {
  offset = (direction.forward * @stride + direction.right) / @squares_per_cell
  i16(if side is :white { offset } else { -offset })
}

// Says for each place whether it's a square that passes a test.
pub fn Layout.places_where(self, passes: fn(Square) -> Bool) -> List<Bool> {
  @squares.map(entry => entry is some(square) and passes(square))
}

pub fn Layout.empty_grid(self) -> Grid {
  Grid.new(@squares.map(square => if square is none { wall } else { empty }))
}
