fn set_of<n>(places: [Int]) -> Places<n> {
  var set = Places<n>.empty()
  for at in places { set.add(u16(at)) }
  set
}

fn Places.list(self) -> List<Int> {
  var places = List<Int>()
  @for_each(at => places.push(at))
  places
}

fn expect_like_lists<n>(some_picks: [u16], other_picks: [u16], shift: i16) {
  all = List.filled_by(64 * n, at => at)
  a = all.filter(at => some_picks.any(pick => pick % all.size == at))
  b = all.filter(at => other_picks.any(pick => pick % all.size == at))
  (first, second) = (set_of<n>(a), set_of<n>(b))
  expect first.list() == a and first.is_empty() == a.is_empty()
  expect all.filter(at => first.has(u16(at))) == a
  expect first.both(second).list() == a.filter(at => b.has(at))
  expect first.either(second).list() == all.filter(at => a.has(at) or b.has(at))
  expect first.without(second).list() == a.filter(at => not b.has(at))
  expect first.inside(set_of<max_words>(b)) == first.both(second)

  var rest = copy first
  second.for_each(at => rest.remove(at))
  expect rest == first.without(second)

  var left = copy first
  for at in a { expect left.pop_first() == u16(at) }
  expect left.pop_first() is none

  offset = shift % all.size
  staying = a.filter(at => 0 <= at + offset < all.size)
  expect set_of<n>(staying).shifted(offset).list() == staying.map(at => at + offset)
}

test "sets of each size act like lists of places" (a: List<u16>, b: List<u16>, shift: i16) {
  expect_like_lists<1>(a, b, shift)
  expect_like_lists<2>(a, b, shift)
  expect_like_lists<max_words>(a, b, shift)
}
