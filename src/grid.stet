// The machine's one board, and the trail from which its changes are undone.
import ./board { Side }
import ./position { Kind, Piece }

// A cell's index. layout.stet says which square that is.
pub type Place = u16

// A cell is one of the three constants below, or a side's bit with the low bits of a kind's letter.
pub type Cell = u8

pub const wall: Cell = 0
pub const empty: Cell = 1
pub const marked: Cell = 2  // A captured piece that's still in the way.

pub fn side_bit(side: Side) -> u8 {
  if side is :white { 0x40 } else { 0x80 }
}

pub fn is_piece(cell: Cell) -> Bool { cell >= 0x40 }
pub fn cell_of(side: Side, kind: Kind) -> Cell { side_bit(side) | (kind & 0x1f) }
pub fn kind_of(cell: Cell) -> Kind { 0x40 | (cell & 0x1f) }

pub fn piece_of(cell: Cell) -> Piece? {
  if not is_piece(cell) { return none }
  Piece { side: if cell < side_bit(:black) { :white } else { :black }, kind: kind_of(cell) }
}

// A piece, and the place that it was lifted from.
pub data Lifted { at: Place, piece: Cell }

pub type Grid { pub readonly cells: List<Cell>, pub readonly trail: List<Lifted> }
  // A piece that's on the trail is off the board, and so can't be captured again.
  claim every lifted in @trail { lifted.at < @cells.size and not is_piece(@cells[lifted.at]) }
  claim are_distinct(@trail)

pub fn Grid.new(take cells: List<Cell>) -> Grid { Grid { cells, trail: [] } }

// Changes a cell for good, as playing a move does.
pub inline fn Grid.put(edit self, at: Place, cell: Cell) {
  require @trail.is_empty()

  @cells[at] = cell
}

// Moves a piece from the board to the trail.
pub inline fn Grid.lift(edit self, at: Place, leaving: Cell) {
  require is_piece(@cells[at]), not is_piece(leaving)
  claim @original() == (old self).original()

  @trail.push(Lifted { at, piece: @cells[at] })
  @cells[at] = leaving
}

// Puts back all but the first `size` pieces of the trail.
pub inline fn Grid.rewind(edit self, size: Size) {
  claim @original() == (old self).original()
  claim @trail.size == min(size, old @trail.size)

  while @trail.size > size {
    lifted = @trail.pop() else panic("the trail isn't empty")
    @cells[lifted.at] = lifted.piece
  }
}

// The cells as they'd be with the whole trail undone.
pub spec fn Grid.original(self) -> [Cell] { undone(@cells, @trail) }

spec fn undone(cells: [Cell], trail: [Lifted]) -> [Cell] {
  last = trail.last() else return cells
  if last.at >= cells.size { return cells }
  undone(cells.with_item_at(last.at, last.piece), trail[..trail.size - 1])
}

pub spec fn are_distinct(pieces: [Lifted]) -> Bool {
  every i in 0..pieces.size {
    every j in 0..i { pieces[i].at != pieces[j].at }
  }
}
