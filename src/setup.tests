test "the largest setup holds any piece" (side: Side) {
  (at, tag) = (u16(each(0, 63, 64, 675)), u8(each(0, 1, 2, 15, 16, 25)))
  var setup = Setup<max_words>.empty()
  setup.put(at, side, tag)
  expect setup.side_at(at) == side and setup.tag_at(at) == tag and setup.side_at(1) is none
  for other in 0..26 {
    expect setup.of_kind(side, u8(other)).has(at) == (other == tag)
  }

  setup.clear(at)
  expect setup == Setup<max_words>.empty()
}

expect has_room<1>(64, 2) and not has_room<1>(65, 2) and not has_room<1>(64, 3)
expect has_room<max_words>(26 * 26, 26)
