import ./board { Pattern }

type Distance = Int where -25 <= it <= 25

fn expect_true_steps(board: Board, direction: Direction) {
  layout = Layout.new(board)
  heading = layout.heading(board, direction)
  for square in board.squares() {
    at = layout.place(square)
    expect layout.square(at) == square
    next = Square { file: square.file + direction.right, rank: square.rank + direction.forward }
    expect heading.sources.has(at) == board.has(next)
    if board.has(next) { expect layout.square(u16(at + heading.offset)) == next }
  }
}

test "a step reaches the right square, or else none" (
  board: Board,
  right: Distance,
  forward: Distance,
) {
  direction = Direction { right: right % board.files, forward: forward % board.ranks }
  if board.has_direction(direction) { expect_true_steps(board, direction) }
}

test "the largest board has room for the longest step" {
  board = Board { files: 26, ranks: 26, pattern: each(Pattern.all) }
  expect_true_steps(board, Direction { right: each(-25, 25), forward: each(-25, 25) })
}
