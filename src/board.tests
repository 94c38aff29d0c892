const international = Board { files: 10, ranks: 10, naming: :numbers_from_black }

test "squares are numbered as the federations number them" {
  expect international.squares().size == 50
  expect international.square("1") == Square { file: 1, rank: 9 }
  expect international.name(try international.square("a1")) == "46"

  spanish = Board { files: 8, ranks: 8, pattern: :like_b1, naming: :numbers_from_white }
  expect spanish.name(try spanish.square("h1")) == "1"
}

test "a name that isn't a square's finds nothing" {
  name = each("", "0", "51", "-1", "a", "a2", "k1", "a0", "a11", "é", "18446744073709551615")
  expect international.square(name) is none
}

test "a hole has no number" {
  board = Board { ..international, holes: [Square { file: 1, rank: 9 }] }
  expect board.square("b10") is none and board.square("1") == board.square("d10")
}

test "a square is found by its own name" (board: Board, pick: Size) {
  squares = board.squares()
  if squares.is_empty() { return }
  square = squares[pick % squares.size]
  expect board.square(board.name(square)) == square
}

test "each side counts rows from its own edge" {
  corner = Square { file: 0, rank: 0 }
  expect international.is_in_zone(corner, :rows(1, 4), :white)
  expect not international.is_in_zone(corner, :rows(1, 4), :black)
  expect international.is_in_zone(corner, :far_row, :black)
  expect not international.is_in_zone(corner, :squares([corner], []), :black)
}

test "a direction has to keep to the board and its color" {
  expect international.has_direction(Direction { right: 0, forward: 2 })
  expect not international.has_direction(Direction { right: 0, forward: each(0, 1, -1, 10) })
}
