import ./board { Pattern }

type Distance = Int where -25 <= it <= 25

fn expect_true_steps(board: Board, direction: Direction) {
  layout = Layout.new(board, max(direction.right.abs(), direction.forward.abs()))
  expect layout.offset(direction, :black) == -layout.offset(direction, :white)
  for square in board.squares() {
    expect layout.square(layout.place(square)) == square
    next = Square { file: square.file + direction.right, rank: square.rank + direction.forward }
    reached = layout.squares[Int(layout.place(square)) + layout.offset(direction, :white)]
    expect reached == if board.has(next) { some(next) } else { none }
  }
}

test "a step reaches the right square, or else a wall" (
  board: Board,
  right: Distance,
  forward: Distance,
) {
  direction = Direction { right: right % board.files, forward: forward % board.ranks }
  if board.has_direction(direction) { expect_true_steps(board, direction) }
}

test "the largest board has room for the longest step" {
  board = Board { files: 26, ranks: 26, pattern: each(Pattern.all) }
  expect_true_steps(board, Direction { right: each(-25, 25), forward: each(-25, 25) })
}
