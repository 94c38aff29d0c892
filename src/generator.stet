// Runs the machine for each piece of the side to move, and keeps what the variant's priorities
// allow.
import ./board { Side }
import ./bytecode { Code, compile }
import ./grid { Cell, Grid, Place, cell_of, empty, piece_of, side_bit }
import ./machine { Machine, Route }
import ./move_list { ListedMove, MoveList }
import ./position { Position }
import ./priority { Haul }
import ./variant { Flaw, Variant }
import ./verifier { Purpose }

pub type Generator {
  pub readonly variant: Variant,
  pub readonly code: Code,
  pub readonly grid: Grid,
  pub readonly turn: Side = :white,
  machine: Machine = Machine.new(),
  // The hauls of the best capture so far and of the latest. They're here to reuse their memory.
  best: Haul = Haul {},
  latest: Haul = Haul {},
}

// Starts with an empty board.
pub fn Generator.new(take variant: Variant) -> Generator fails Flaw {
  code = compile(variant)
  Generator { variant, grid: code.layout.empty_grid(), code }
}

// The pieces have to be of the variant's kinds, and on its squares.
pub fn Generator.load(edit self, position: Position) {
  @turn = position.turn
  @grid = @code.layout.empty_grid()
  for square, piece in position.pieces {
    @grid.put(@code.layout.place(square), cell_of(piece.side, piece.kind))
  }
}

pub fn Generator.position(self) -> Position {
  var position = Position { turn: @turn }
  for at, cell in @grid.cells {
    if piece_of(cell) is some(piece) { position.pieces[@code.layout.square(u16(at))] = piece }
  }

  position
}

// Plays a move that was listed for this position.
pub inline fn Generator.make(edit self, list: MoveList, move: ListedMove) {
  @grid.put(move.mover.at, empty)
  for victim in list.victims_of(move) { @grid.put(victim.at, empty) }
  @grid.put(move.to, move.becomes)
  @turn = @turn.opponent()
}

// Takes back the move that was made last.
pub inline fn Generator.unmake(edit self, list: MoveList, move: ListedMove) {
  @turn = @turn.opponent()
  @grid.put(move.to, empty)
  for victim in list.victims_of(move) { @grid.put(victim.at, victim.piece) }
  @grid.put(move.mover.at, move.mover.piece)
}

// Replaces the list's moves with the legal ones.
pub fn Generator.generate(edit self, edit list: MoveList) {
  claim @grid.cells == old @grid.cells and @turn == old @turn

  list.clear()
  for at in 0..@grid.cells.size {
    if @is_to_move(@grid.cells[at]) { @add_captures(u16(at), edit list) }
  }

  if @variant.must_capture and not list.moves.is_empty() { return }
  for at in 0..@grid.cells.size {
    if @is_to_move(@grid.cells[at]) { @add_walks(u16(at), edit list) }
  }
}

fn Generator.is_to_move(self, cell: Cell) -> Bool { (cell & side_bit(@turn)) != 0 }

// Each capture is ranked as it's found, since there can be far more routes than best ones. The list
// has no walks yet.
fn Generator.add_captures(edit self, start: Place, edit list: MoveList) {
  for entry in @code.pieces[@grid.cells[start]].captures {
    @machine.run(@code, edit @grid, entry, start, route => {
      weigh(route, @code, edit @latest)
      standing = @latest.against(@best, @variant.priorities)
      if list.moves.is_empty() or standing is :above(_) {
        list.clear()
        swap(edit @best, edit @latest)
      } else if standing is :below(_) {
        return
      }

      list.add(route, final_piece(route, @code))
    })
  }
}

fn Generator.add_walks(edit self, start: Place, edit list: MoveList) {
  for entry in @code.pieces[@grid.cells[start]].walks {
    @machine.run(
      @code,
      edit @grid,
      entry,
      start,
      route => list.add(route, final_piece(route, @code)),
    )
  }
}

// Lists some of one piece's routes, whatever the priorities say of them.
pub fn Generator.routes_where(
  edit self,
  take machine: Machine,
  start: Place,
  purpose: Purpose,
  is_wanted: fn(Route) -> Bool,
) -> MoveList {
  claim @grid.cells == old @grid.cells and @turn == old @turn

  var list = MoveList.new()
  for entry in @code.pieces[@grid.cells[start]].entries(purpose) {
    machine.run(@code, edit @grid, entry, start, route => {
      if is_wanted(route) { list.add(route, final_piece(route, @code)) }
    })
  }

  list
}

// What the mover is once its move is over.
pub fn final_piece(route: Route, code: Code) -> Cell { code.pieces[route.piece].promoted[route.to] }

// Replaces a haul with a route's.
pub fn weigh(route: Route, code: Code, edit haul: Haul) {
  claim haul.victims.size == route.victims().size

  haul.capturer = code.pieces[route.mover().piece].value
  haul.victims.clear()
  for victim in route.victims() { haul.victims.push(code.pieces[victim.piece].value) }
}
