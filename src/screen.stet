// Tests a block of cells at once, with vector instructions. An answer has a bit for each cell.
import ./bytecode { CellTest }
import ./grid { Cell, Place }
import ./openings { Opening }

pub const block_size = 64

pub inline fn cells_passing(cells: [Cell], start: Int, test: CellTest) -> u64 {
  block = cells[start..start + block_size]
  var passing: u64 = 0
  for k in 0..block_size {
    passing |= if test.passes(block[k]) { u64(1) << k } else { 0 }
  }

  passing
}

// The cells from which a piece would pass one of the openings.
pub inline fn cells_opening(cells: [Cell], start: Int, openings: [Opening]) -> u64 {
  var passing: u64 = 0
  for Opening { first, second } in openings {
    passing |= cells_passing(cells, start + first.offset, first.test)
      & cells_passing(cells, start + second.offset, second.test)
  }

  passing
}

// Visits the place of each bit that's set in a block's answer.
pub inline fn each_place(block: Place, bits: u64, visit: fn(Place)) {
  var left = bits
  while left != 0 {
    visit(block + u16(left.trailing_zeros()))
    left &= left - 1
  }
}
