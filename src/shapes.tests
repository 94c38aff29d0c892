const face: Op = :choose(Fan { start: 0, end: 1 })
const mark: Op = :capture(:after_move)

// Whether each opening flies, and whether it needs room.
fn openings(ops: [Op]) -> List<(Bool, Bool)>? {
  (try openings_of(ops, 0)).map(strike => (strike.flies, strike.needs_room))
}

expect openings([face, :step, mark, :step, :finish]) == [(false, true)]
expect openings([face, :step, :test(:enemy), :capture(:at_once), :finish]) == [(false, false)]
expect openings([face, :step, :step, mark, :step, :finish]) is none

test "a flight is recognized however its loop is written" {
  approach = each<List<Op>>(
    [:step, :fork(5), :test(:empty), :jump(1)],
    [:prefer(5), :step, :test(:empty), :jump(1), :step],
  )

  expect openings([face].list() + approach + [mark, :step, :finish]) == [(true, true)]
}

test "a flight over pieces, or of two steps at a time, isn't a strike" {
  expect openings([face, :step, :fork(1), mark, :step, :finish]) is none
  expect openings([face, :step, :fork(6), :test(:empty), :step, :jump(1), mark, :step, :finish])
    is none
}
