// Which bit stands for each square.
//
// The rows lie end to end, so a direction is one offset from every square that it can leave. A
// checkered board keeps only its own color. Most boards then fit in one word.
import ./board { Board, Direction, Naming, Square }
import ./heading { Heading }
import ./places { Mask, Place }

// `size` is the number of places, of which some may be holes or gaps between rows. `in_order` has
// the playable ones, in the order of their squares' numbers.
pub type Layout {
  pub readonly size: Size,
  pub readonly in_order: List<Place> = [],
  pub readonly playable: Mask = Mask.empty(),
  stride: Int,
  squares_per_place: Int where 1 <= it <= 2,
  sites: List<Site>,
}
  // No two places stand for one square.
  claim every at, site in @sites {
    (Int(site.rank) * @stride + site.file) >> (@squares_per_place - 1) == at
  }

// A name is padded, so that it can be copied without a loop.
data Site {
  name: [Ascii; 4] = [0; 4],
  name_size: u16 where it <= 3 = 0,
  file: u8 = 0,
  rank: u8 = 0,
}

fn Site.new(square: Square, naming: Naming, number: Int) -> Site {
  var site = Site { file: u8(square.file), rank: u8(square.rank) }
  if naming is :coordinates { site.add_letter('a' + square.file) }
  shown = if naming is :coordinates { square.rank + 1 } else { number }
  for unit in [100, 10, 1] {
    if shown >= unit { site.add_letter('0' + shown / unit % 10) }
  }

  site
}

fn Site.add_letter(edit self, letter: Int) {
  @name[@name_size] = u8(letter)
  @name_size += 1
}

pub fn Layout.new(board: Board) -> Layout {
  // An odd stride makes the colors alternate across the ends of rows too.
  squares_per_place = if board.pattern is :all_squares { 1 } else { 2 }
  stride = if squares_per_place == 1 { board.files } else { board.files | 1 }
  size = ((board.ranks - 1) * stride + board.files).ceil_div(squares_per_place)

  // A hole or a gap has coordinates, but no name.
  sites = List.filled_by(size, at => {
    Site { file: u8(at * squares_per_place % stride), rank: u8(at * squares_per_place / stride) }
  })

  var layout = Layout { size, stride, squares_per_place, sites }
  for square in board.squares() {
    at = layout.place(square)
    layout.in_order.push(at)
    layout.playable.add(at)
    layout.sites[at] = Site.new(square, board.naming, layout.in_order.size)
  }

  layout
}

pub fn Layout.place(self, square: Square) -> Place {
  u16((square.rank * @stride + square.file) >> (@squares_per_place - 1))
}

// The place of a square that's within the board's edges, if it's played on.
pub inline fn Layout.find(self, square: Square) -> Place? {
  at = @place(square)
  if @playable.has(at) and @square(at) == square { at } else { none }
}

pub fn Layout.name(self, at: Place) -> Text { Text.of(@sites[at].name[..@sites[at].name_size]) }

// Adds a square's name, and a sign after it.
pub inline fn Layout.add_name(self, at: Place, sign: Ascii, edit letters: List<Ascii>) {
  size = letters.size + @sites[at].name_size
  letters.extend(@sites[at].name)
  letters[size] = sign
  letters.truncate(size + 1)
}

pub inline fn Layout.join_names(self, from: Place, sign: Ascii, to: Place) -> Text {
  var letters = List<Ascii>.filled(8, 0)
  first = @sites[from]
  second = @sites[to]
  letters[..4].copy_from(first.name)
  letters[first.name_size] = sign
  letters[first.name_size + 1..][..4].copy_from(second.name)
  letters.truncate(first.name_size + 1 + second.name_size)
  Text.of(letters)
}

pub fn Layout.square(self, at: Place) -> Square {
  claim @is_square_of(at, result)

  Square { file: @sites[at].file, rank: @sites[at].rank }
}

pub spec fn Layout.is_square_of(self, at: Place, square: Square) -> Bool {
  at < @sites.size and square.file == @sites[at].file and square.rank == @sites[at].rank
}

// Each place has its own square.
pub proof fn squares_differ(layout: Layout, a: Place, b: Place, one: Square, other: Square) {
  about layout.is_square_of(a, one), layout.is_square_of(b, other)
  claim if layout.is_square_of(a, one) and layout.is_square_of(b, other) {
    (a == b) == (one == other)
  }
}

pub fn Layout.heading(self, board: Board, direction: Direction) -> Heading {
  Direction { right, forward } = direction
  sources = @places_where(square => {
    board.has(Square { file: square.file + right, rank: square.rank + forward })
  })

  Heading.new(direction, (forward * @stride + right) / @squares_per_place, sources)
}

pub fn Layout.places_where(self, passes: fn(Square) -> Bool) -> Mask {
  var mask = Mask.empty()
  for at in @in_order {
    if passes(@square(at)) { mask.add(at) }
  }

  mask
}

// Single steps are listed a band of the board at a time. A band is 64 places of rows that are
// padded by `reach`, the most files or ranks that one step crosses. The bands only decide the order
// of the moves. A caller sees that order in `legal_moves` and in rejections, so another length or
// padding would change answers, which tests/answers.tests would catch.
pub fn Layout.bands(self, board: Board, reach: Int) -> List<Mask> {
  stride = (max(board.files, reach + 1) + reach) | 1
  length = 64 * @squares_per_place
  List.filled_by(((board.ranks - 1) * stride + board.files).ceil_div(length), band => {
    @places_where(square => 0 <= square.rank * stride + square.file - band * length < length)
  })
}
