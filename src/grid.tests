fn Grid.words(self) -> (u64, u64) { (@empty.words[0], @prey.words[0]) }

test "rewinding puts back the latest pieces first" {
  var grid = Grid<1>.new()
  grid.set_up(Places { words: [0b100] }, Places { words: [0b011] })
  grid.capture(0, :at_once)
  grid.capture(1, :after_move)
  expect grid.words() == (0b101, 0b000)

  grid.rewind(1)
  expect grid.words() == (0b101, 0b010)

  grid.rewind(0)
  expect grid.words() == (0b100, 0b011)
}
