// Finds the legal captures that can be written by their ends.
import ./bytecode { Code }
import ./engine { Engine }
import ./move_list { ListedMove, MoveList }
import ./places { Place }
import ./readings { direct_captures, is_read_by_ends }

// Shortens each capture whose ends would be read as that move. They aren't if another legal capture
// has them too, or if they'd be taken for an illegal single jump.
pub fn shorten_captures(code: Code, engine: Engine, edit legal: MoveList) {
  // Only the writing changes.
  claim legal.has_moves_of(old legal)

  // A move is only shortened if it's the one capture between its ends.
  claim every i, move in legal.moves {
    if move.is_short and not (old legal).moves[i].is_short {
      move.is_capture and captures_between((old legal).moves, move.from, move.to) == 1
    }
  }

  var sharing = Map<(Place, Place), Int>()
  for done, move in legal.moves {
    invariant every ends: (Place, Place) {
      (sharing.get(ends) else 0) == captures_between(legal.moves[..done], ends.0, ends.1)
    }

    if move.is_capture { sharing.increment((move.from, move.to)) }
  }

  // A piece can have very many routes, so they're explored once for all of its captures.
  var direct_by_piece = Map<Place, MoveList>()
  for index in 0..legal.moves.size {
    move = legal.moves[index]
    if not move.is_capture or sharing[(move.from, move.to)] > 1 { continue }
    if not legal.via_of(move).is_empty() {
      direct = direct_by_piece.get_or_insert_by(move.from, () => {
        direct_captures(code, engine, move.from, :lenient)
      })

      if not is_read_by_ends(code, engine, legal, move, direct) { continue }
    }

    legal.shorten(index)
  }
}

spec fn captures_between(moves: [ListedMove], from: Place, to: Place) -> Int {
  moves.count(move => move.is_capture and move.from == from and move.to == to)
}
