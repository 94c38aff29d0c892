// Finds the routes that a written move could mean, whether or not they're legal.
import ./bytecode { Code }
import ./engine { Engine }
import ./machine { Search }
import ./move_list { MoveList }
import ./notation { Written }

// Lists the moves that a text could mean, if it starts from a piece of the side to move. Two
// squares are short for a longer route only if the piece can't go straight between them, or else a
// jump that's too small could pass for a larger capture.
pub fn find_readings(
  code: Code,
  edit engine: Engine,
  written: Written,
  search: Search,
  edit readings: MoveList,
) {
  claim if (old engine).is_tidy() { identical(engine, old engine) }

  Written { purpose, from, via, to } = written
  var is_short = false
  if via.is_empty() {
    var arrives = false
    engine.routes_where(code, from, purpose, :lenient, edit readings, route => {
      arrives |= route.to == to
      route.to == to and route.via().is_empty()
    })

    is_short = arrives and readings.moves.is_empty()
    if search is :lenient and not is_short { return }
  }

  engine.routes_where(code, from, purpose, search, edit readings, route => {
    route.to == to and (is_short or route.via() == via)
  })
}

// The moves between two squares by any route, if the first has a piece of the side to move.
pub fn moves_between(code: Code, engine: Engine, ends: Written) -> MoveList {
  var scratch = copy engine, moves = MoveList.new()
  Written { purpose, from, to, .. } = ends
  scratch.routes_where(code, from, purpose, :lenient, edit moves, route => route.to == to)
  moves
}

// The lenient readings, for claims to name.
pub fn attempts_at(code: Code, engine: Engine, written: Written) -> MoveList {
  var scratch = copy engine, readings = MoveList.new()
  find_readings(code, edit scratch, written, :lenient, edit readings)
  readings
}
