test "a cell holds any piece" (piece: Piece) {
  expect piece_of(cell_of(piece.side, piece.kind)) == piece
  expect piece_of(each(wall, empty, marked)) is none
}

test "rewinding puts back the latest pieces first" {
  white = cell_of(:white, 'M')
  black = cell_of(:black, 'K')
  var grid = Grid.new([white, black, empty])
  grid.lift(0, empty)
  grid.lift(1, marked)
  expect grid.cells == [empty, marked, empty]

  grid.rewind(1)
  expect grid.cells == [empty, black, empty]

  grid.rewind(0)
  expect grid.cells == [white, black, empty]
}
