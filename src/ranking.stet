// Keeps the best captures. Each is ranked as it's found, since there can be far more routes than
// best ones.
import ./bytecode { Code }
import ./machine { Mover, Route }
import ./move_list { MoveList }
import ./places { Place }
import ./priority { Haul }
import ./setup { Setup }

// The hauls of the best capture so far and of the latest. They're here to reuse their memory.
pub type Ranking { best: Haul = Haul {}, latest: Haul = Haul {} }

pub fn Ranking.new() -> Ranking { Ranking {} }

pub inline fn Ranking.reset(edit self) {
  claim identical(self, Ranking.new())

  (@best.capturer, @latest.capturer) = (0, 0)
  @best.victims.clear()
  @latest.victims.clear()
}

// The list has to hold only captures, which all rank the same.
pub inline fn Ranking.add<n>(
  edit self,
  code: Code,
  setup: Setup<n>,
  mover: Mover,
  route: Route,
  edit list: MoveList,
) {
  require not route.victims.is_empty()
  claim if (old list).has_no_repeats() and (old list).is_open_to(mover.at, true) {
    list.has_no_repeats() and list.is_open_to(mover.at, true)
  }

  claim every move in list.moves {
    (old list.moves).has(move) or (move.is_capture and move.from == mover.at)
  }

  if not code.priorities.is_empty() and list.moves.first() is some(first) {
    weigh(code, setup, first.from, list.victims_of(first), edit @best)
    weigh(code, setup, mover.at, route.victims, edit @latest)
    match @latest.against(@best, code.priorities) {
      :below(_) => return
      :level => {}
      :above(_) => list.clear()
    }
  }

  list.add(mover.at, route, code.promoted(route.tag, mover.side, route.to))
}

// Replaces a haul with that of a capture.
fn weigh<n>(code: Code, setup: Setup<n>, from: Place, victims: [Place], edit haul: Haul) {
  claim haul.victims.size == victims.size

  haul.capturer = code.pieces[setup.tag_at(from)].value
  haul.victims.clear()
  for victim in victims { haul.victims.push(code.pieces[setup.tag_at(victim)].value) }
}
