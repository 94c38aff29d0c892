// Runs the machine for each piece of the side to move, and keeps what the variant's priorities
// allow.
import ./board { Side }
import ./bytecode { Code, exactly }
import ./grid { Cell, Grid, Lifted, Place, cell_of, empty, piece_of }
import ./machine { Machine, Route }
import ./move_list { ListedMove, MoveList }
import ./position { Position }
import ./priority { Haul }
import ./screen { cells_opening, cells_passing, each_place }
import ./verifier { Purpose }

pub type Generator {
  pub readonly grid: Grid,
  pub readonly turn: Side = :white,
  machine: Machine = Machine.new(),
  // The hauls of the best capture so far and of the latest. They're here to reuse their memory.
  best: Haul = Haul {},
  latest: Haul = Haul {},
}

// The pieces have to be of the variant's kinds, and on its squares. Later calls take the same code.
pub fn Generator.new(code: Code, position: Position) -> Generator {
  var grid = code.layout.empty_grid()
  for square, piece in position.pieces {
    grid.put(code.layout.place(square), cell_of(piece.side, piece.kind))
  }

  Generator { grid, turn: position.turn }
}

pub fn Generator.position(self, code: Code) -> Position {
  var position = Position { turn: @turn }
  for at, cell in @grid.cells {
    if piece_of(cell) is some(piece) { position.pieces[code.layout.square(u16(at))] = piece }
  }

  position
}

// Plays a move that was listed for this position.
pub inline fn Generator.make(edit self, list: MoveList, move: ListedMove) {
  @grid.put(move.mover.at, empty)
  for victim in list.victims_of(move) { @grid.put(victim.at, empty) }
  @grid.put(move.to, move.becomes)
  @turn = @turn.opponent()
}

// Takes back the move that was made last.
pub inline fn Generator.unmake(edit self, list: MoveList, move: ListedMove) {
  @turn = @turn.opponent()
  @grid.put(move.to, empty)
  for victim in list.victims_of(move) { @grid.put(victim.at, victim.piece) }
  @grid.put(move.mover.at, move.mover.piece)
}

// Replaces the list's moves with the legal ones.
pub simd fn Generator.generate(edit self, code: Code, edit list: MoveList) {
  claim @grid.cells == old @grid.cells and @turn == old @turn

  list.clear()
  for piece in code.armies[Int(@turn)] {
    for block in code.layout.blocks { @add_captures_in(code, block, piece, edit list) }
  }

  if code.variant.must_capture and not list.moves.is_empty() { return }
  for piece in code.armies[Int(@turn)] {
    for block in code.layout.blocks { @add_walks_in(code, block, piece, edit list) }
  }
}

inline fn Generator.add_captures_in(
  edit self,
  code: Code,
  block: Place,
  piece: Cell,
  edit list: MoveList,
) {
  movers = cells_passing(@grid.cells, block, exactly(piece))
  if movers == 0 { return }
  hopeful = movers & cells_opening(@grid.cells, block, code.pieces[piece].capture_openings)
  each_place(block, hopeful, start => @add_captures(code, start, edit list))
}

inline fn Generator.add_walks_in(
  edit self,
  code: Code,
  block: Place,
  piece: Cell,
  edit list: MoveList,
) {
  movers = cells_passing(@grid.cells, block, exactly(piece))
  if movers == 0 { return }
  offsets = code.pieces[piece].single_steps
    else return each_place(block, movers, start => @add_walks(code, start, edit list))

  // For a single step, the screen's answer is exact, and leaves the machine nothing to do.
  promoted = code.pieces[piece].promoted[..]
  for offset in offsets {
    free = cells_passing(@grid.cells, Int(block) + offset, exactly(empty))
    each_place(block, movers & free, at => {
      to = u16(Int(at) + offset)
      list.add_step(Lifted { at, piece }, to, promoted[to])
    })
  }
}

// Each capture is ranked as it's found, since there can be far more routes than best ones. The list
// has no walks yet.
fn Generator.add_captures(edit self, code: Code, start: Place, edit list: MoveList) {
  for entry in code.pieces[@grid.cells[start]].captures {
    @machine.run(code, edit @grid, entry, start, route => {
      weigh(route, code, edit @latest)
      standing = @latest.against(@best, code.variant.priorities)
      if list.moves.is_empty() or standing is :above(_) {
        list.clear()
        swap(edit @best, edit @latest)
      } else if standing is :below(_) {
        return
      }

      list.add(route, final_piece(route, code))
    })
  }
}

fn Generator.add_walks(edit self, code: Code, start: Place, edit list: MoveList) {
  for entry in code.pieces[@grid.cells[start]].walks {
    @machine.run(code, edit @grid, entry, start, route => list.add(route, final_piece(route, code)))
  }
}

// Lists some of one piece's routes, whatever the priorities say of them.
pub fn Generator.routes_where(
  edit self,
  code: Code,
  take machine: Machine,
  start: Place,
  purpose: Purpose,
  is_wanted: fn(Route) -> Bool,
) -> MoveList {
  claim @grid.cells == old @grid.cells and @turn == old @turn

  var list = MoveList.new()
  for entry in code.pieces[@grid.cells[start]].entries(purpose) {
    machine.run(code, edit @grid, entry, start, route => {
      if is_wanted(route) { list.add(route, final_piece(route, code)) }
    })
  }

  list
}

// What the mover is once its move is over.
fn final_piece(route: Route, code: Code) -> Cell { code.pieces[route.piece].promoted[route.to] }

// Replaces a haul with a route's.
fn weigh(route: Route, code: Code, edit haul: Haul) {
  claim haul.victims.size == route.victims().size

  haul.capturer = code.pieces[route.mover().piece].value
  haul.victims.clear()
  for victim in route.victims() { haul.victims.push(code.pieces[victim.piece].value) }
}
