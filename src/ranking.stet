// Keeps the best captures. Each is ranked as it's found, since there can be far more routes than
// best ones.
import ./bytecode { Code }
import ./effect { Effect }
import ./machine { Mover, Route }
import ./move_list { MoveList }
import ./places { Place }
import ./priority { Haul, Value, Values, ranks_below }
import ./setup { Setup }

// `best` and `latest` are the hauls of the best capture so far and of the latest, and are here to
// reuse their memory. `found` has every capture that was added, whether or not it was kept.
pub type Ranking {
  best: Haul = Haul {},
  latest: Haul = Haul {},
  pub readonly found: ProofOnly<List<Effect>> = proof_only([]),
}

pub fn Ranking.new() -> Ranking { Ranking {} }

pub inline fn Ranking.reset(edit self) {
  claim identical(self, Ranking.new())

  (@best.capturer, @latest.capturer) = (0, 0)
  @best.victims.clear()
  @latest.victims.clear()
  @forget_found()
}

pub inline fn Ranking.forget_found(edit self) { @found = proof_only([]) }

// The list has to hold only captures, which all rank the same.
pub inline fn Ranking.add<n>(
  edit self,
  code: Code,
  setup: Setup<n>,
  mover: Mover,
  route: Route,
  edit list: MoveList,
) {
  require not route.victims.is_empty()
  claim @found.last() is some(last)
    and last.victims == route.victims
    and @found == old @found + [last]
  claim if (old list).has_no_repeats() and (old list).is_open_to(mover.at, true) {
    list.has_no_repeats() and list.is_open_to(mover.at, true)
  }

  claim every move in list.moves {
    (old list.moves).has(move) or (move.is_capture and move.from == mover.at)
  }

  claim if (old self).has_only_best(old list, code, setup) { @has_only_best(list, code, setup) }

  becomes = code.promoted(route.tag, mover.side, route.to)
  spec effect = Effect { from: mover.at, to: route.to, victims: route.victims, becomes }
  @found = proof_only(@found + [effect])

  if not code.priorities.is_empty() and list.moves.first() is some(first) {
    weigh(code, setup, first.from, list.victims_of(first), edit @best)
    weigh(code, setup, mover.at, route.victims, edit @latest)
    prove @best.values() == values_of(list.effect(0), code, setup)
    prove @latest.values() == values_of(effect, code, setup)
    match @latest.against(@best, code.priorities) {
      :below(_) => return
      :level => {}
      :above(_) => list.clear()
    }
  }

  list.add(mover.at, route, becomes)
}

// Replaces a haul with that of a capture.
fn weigh<n>(code: Code, setup: Setup<n>, from: Place, victims: [Place], edit haul: Haul) {
  claim haul.capturer == value_at(from, code, setup)
  claim haul.victims == victims.map(at => value_at(at, code, setup))
  claim haul.victims.size == victims.size

  haul.capturer = code.pieces[setup.tag_at(from)].value
  haul.victims.clear()
  for victim in victims { haul.victims.push(code.pieces[setup.tag_at(victim)].value) }
}

// Whether a list's captures are just the best of those that were found.
pub spec fn Ranking.has_kept_best<n>(self, list: MoveList, code: Code, setup: Setup<n>) -> Bool {
  are_best = every i in 0..list.moves.size {
    if list.moves[i].is_capture {
      @found.has(list.effect(i))
        and every other in @found { not is_outranked(list.effect(i), other, code, setup) }
    }
  }

  are_best and every capture in @found {
    list.moves.size > 0
      and list.moves[0].is_capture
      and (is_outranked(capture, list.effect(0), code, setup) or list.has_like(capture))
  }
}

pub spec fn Ranking.has_only_best<n>(self, list: MoveList, code: Code, setup: Setup<n>) -> Bool {
  @has_kept_best(list, code, setup) and every move in list.moves { move.is_capture }
}

spec fn is_outranked<n>(capture: Effect, other: Effect, code: Code, setup: Setup<n>) -> Bool {
  ranks_below(values_of(capture, code, setup), values_of(other, code, setup), code.priorities)
}

spec fn values_of<n>(capture: Effect, code: Code, setup: Setup<n>) -> Values {
  victims = capture.victims.map(at => value_at(at, code, setup))
  Values { capturer: value_at(capture.from, code, setup), victims }
}

spec fn value_at<n>(at: Place, code: Code, setup: Setup<n>) -> Value {
  code.pieces.get(setup.tag_at(at))?.value else 0
}
