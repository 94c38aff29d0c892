// Finds the legal captures that can be written by their ends.
import ./bytecode { Code }
import ./engine { Engine }
import ./machine { Search }
import ./move_list { ListedMove, MoveList }
import ./places { Place }

// Shortens each capture whose ends would be read as that move. They aren't if another legal capture
// has them too, or if `find_readings` would take them for an illegal single jump.
pub fn shorten_captures(code: Code, engine: Engine, edit legal: MoveList) {
  // Only the writing changes.
  claim legal.has_moves_of(old legal)

  // A move is only shortened if it's the one capture between its ends.
  claim every i, move in legal.moves {
    if move.is_short and not (old legal).moves[i].is_short {
      move.is_capture and captures_between((old legal).moves, move.from, move.to) == 1
    }
  }

  var sharing = Map<(Place, Place), Int>()
  for done, move in legal.moves {
    invariant every ends: (Place, Place) {
      (sharing.get(ends) else 0) == captures_between(legal.moves[..done], ends.0, ends.1)
    }

    if move.is_capture { sharing.increment((move.from, move.to)) }
  }

  // A piece can have very many routes, so they're explored once for all of its captures.
  var jumps_by_piece = Map<Place, MoveList>()
  for index in 0..legal.moves.size {
    move = legal.moves[index]
    if not move.is_capture or sharing[(move.from, move.to)] > 1 { continue }
    if not legal.via_of(move).is_empty() {
      jumps = jumps_by_piece.get_or_insert_by(move.from, () => {
        single_jumps(code, engine, move.from, :lenient)
      })

      if is_hidden_by(jumps, move, legal, code, engine) { continue }
    }

    legal.shorten(index)
  }
}

// Whether a single jump has a capture's ends, and isn't just another way to play it.
fn is_hidden_by(
  jumps: MoveList,
  move: ListedMove,
  legal: MoveList,
  code: Code,
  engine: Engine,
) -> Bool {
  if not jumps.moves.any(jump => jump.to == move.to) { return false }
  if not has_like(jumps, move, legal) { return true }
  not has_like(single_jumps(code, engine, move.from, :strict), move, legal)
}

fn has_like(jumps: MoveList, move: ListedMove, legal: MoveList) -> Bool {
  jumps.find(move.from, move.to, legal.victims_of(move), move.becomes) is not none
}

// A piece's captures that have no landings to write, whatever the priorities say of them.
fn single_jumps(code: Code, engine: Engine, from: Place, search: Search) -> MoveList {
  var scratch = copy engine, jumps = MoveList.new()
  scratch.routes_where(code, from, :capture, search, edit jumps, route => route.via().is_empty())
  jumps
}

spec fn captures_between(moves: [ListedMove], from: Place, to: Place) -> Int {
  moves.count(move => move.is_capture and move.from == from and move.to == to)
}
