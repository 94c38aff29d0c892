test "indexes with one hash are met in order, round the end of the table" {
  var table = HashIndex.new()
  table.reset(4)
  for index in u32(7)..10 { table.add(3, index) }
  expect List.filled_by(4, passed => table.probe(3, passed)) == [some(7), some(8), some(9), none]
}
