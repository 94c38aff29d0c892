// Compiles a variant's rules to the code that the machine runs. Both sides run the same code.
import ./board { Board, Direction, Side, Zone }
import ./chains { Chain, chain_of }
import ./fusion { fused }
import ./heading { Heading }
import ./layout { Layout }
import ./outcome { Draws }
import ./places { Mask, Place, max_words }
import ./position { Kind }
import ./priority { Priority, Value }
import ./program { Program }
import ./rule { Instruction, Removal, Rule }
import ./setup { Setup, Tag }
import ./shapes { Strike, openings_of }
import ./strides { Stride, check_apart, lead_apart, with_strides_of }
import ./verifier { Purpose }

// An index into a program's ops.
pub type Address = u32

// An index into Code.headings, which holds each heading next to its opposite.
pub type Bearing = u16

pub fn opposite(bearing: Bearing) -> Bearing { bearing ^ 1 }

// Black sits across the board, so its right and its forward are both the opposite of White's.
pub fn seen_by(bearing: Bearing, side: Side) -> Bearing { bearing ^ u16(Int(side)) }

// The run of Code.bearings that an op chooses from.
pub data Fan { start: u32, end: u32 }

// What's on a square. A marked piece has been captured, but is still in the way.
pub type Content = empty | enemy | friend | marked

// `test_zone` holds an index into Code.zones, and whether the cursor has to be inside that zone.
pub type Op =
  | choose(Fan)
  | turn(Fan)
  | step
  | test(Content)
  | test_kind(Tag)
  | test_zone(u32, Bool)
  | capture(Removal)
  | land
  | become(Tag)
  | jump(Address)
  | fork(Address)
  | prefer(Address)
  | finish
  // fusion.stet says which ops each of these stands for.
  | strike(Strike)
  | capture_and_land(Removal)
  | slide

// One kind of piece. For each side, `promotions` has what it becomes if it stops at each place, and
// `changes_on` has the places where that's another kind. The last four fields describe its rules,
// if they have the usual shapes: `strides` are just its walks, every capture begins with one of
// `openings`, and `chain` is its only way to capture.
pub data PieceCode {
  kind: Kind,
  promotions: List<[Tag?; 2]>,
  changes_on: [Mask; 2] = [Mask.empty(); 2],
  value: Value = 1,
  walk_limit: Int? = none,
  walks: List<Address> = [],
  captures: List<Address> = [],
  strides: List<Stride>? = [],
  only_steps: Bool = true,
  openings: List<Strike>? = [],
  chain: Chain? = none,
}

pub fn PieceCode.entries(self, purpose: Purpose) -> [Address] {
  if purpose is :walk { @walks } else { @captures }
}

// `pieces` is indexed by a Tag, and `army` has the tags in the order that their moves are listed. A
// zone has a mask for each side.
pub type Code {
  pub readonly board: Board,
  pub readonly layout: Layout,
  pub readonly program: Program,
  pub readonly bearings: List<Bearing> = [],
  pub readonly headings: List<Heading> = [],
  pub readonly zones: List<[Mask; 2]> = [],
  pub readonly bands: List<Mask> = [],
  pub readonly pieces: List<PieceCode> = [],
  pub readonly army: List<Tag> = [],
  pub readonly start: Setup<max_words> = Setup<max_words>.empty(),
  pub first_turn: Side = :white,
  pub priorities: List<Priority> = [],
  pub must_capture: Bool = true,
  pub draws: Draws = Draws {},
  pub short_captures: Bool = false,
  reach: Int = 0,
}
  // Each kind has one tag, and its moves are listed once.
  claim @pieces.all_distinct(piece => piece.kind)
  claim @army.all_distinct(tag => tag) and every tag in @army { tag < @pieces.size }
  claim every piece in @pieces {
    if piece.only_steps and piece.strides is some(steps) { lead_apart(@headings, steps) }
  }

pub fn Code.new(board: Board) -> Code {
  Code { board, layout: Layout.new(board), program: Program.empty() }
}

pub inline fn Code.fan(self, fan: Fan) -> [Bearing] {
  from self

  @bearings[fan.start..fan.end]
}

// The heading that a rule's bearing stands for, when a side runs it.
pub inline fn Code.heading(self, bearing: Bearing, side: Side) -> read Heading {
  @headings[seen_by(bearing, side)]
}

// Whether one bearing goes the opposite way along another's line, by a step of any length.
pub inline fn Code.is_straight_back(self, bearing: Bearing, earlier: Bearing) -> Bool {
  @headings[bearing].direction.points_like(@headings[opposite(earlier)].direction)
}

// What a piece is once its move has ended at a place.
pub inline fn Code.promoted(self, tag: Tag, side: Side, at: Place) -> Tag {
  @pieces[tag].promotions[at][Int(side)] else tag
}

pub fn Code.find_tag(self, kind: Kind) -> Tag? {
  u8(try @pieces.find_where(piece => piece.kind == kind))
}

// Whether every kind that's named has a rule, a promotion or a value.
pub fn Code.knows_its_kinds(self) -> Bool { @army.size == @pieces.size }

pub fn Code.has_walk_limit(self) -> Bool { @pieces.any(piece => piece.walk_limit is not none) }

// Returns false if a square gets two pieces.
pub fn Code.place(edit self, kind: Kind, zone: Zone) -> Bool {
  (tag, masks) = (@tag_of(kind), @masks_of(zone))
  for side in Side.all {
    if not masks[Int(side)].both(@start.occupied()).is_empty() { return false }
    masks[Int(side)].for_each(at => @start.put(at, side, tag))
  }

  true
}

pub fn Code.set_value(edit self, kind: Kind, value: Value) {
  tag = @enlist(kind)
  @pieces[tag].value = value
}

pub fn Code.set_walk_limit(edit self, kind: Kind, walks: Int) {
  tag = @tag_of(kind)
  @pieces[tag].walk_limit = walks
}

pub fn Code.add_promotion(edit self, kind: Kind, zone: Zone, becomes: Kind) {
  (tag, new_tag) = (@enlist(kind), @tag_of(becomes))
  for side, mask in @masks_of(zone) {
    mask.for_each(at => {
      edit piece = @pieces[tag]
      if piece.promotions[at][side] is not none { return }
      piece.promotions[at][side] = new_tag
      piece.changes_on[side].add_if(at, new_tag != tag)
    })
  }
}

// The rule has to be one that the verifier accepts, with directions that the board has.
pub fn Code.add_rule(edit self, kind: Kind, purpose: Purpose, rule: Rule) {
  var ops = copy @program.ops
  (tag, entry) = (@enlist(kind), u32(ops.size))
  var labels = Map<Text, Address>(), address = entry
  for instruction in rule.instructions {
    if instruction is :label(name) { labels[name] = address } else { address += 1 }
  }

  for instruction in rule.instructions {
    if @translate(instruction, labels) is some(op) { ops.push(op) }
  }

  match purpose {
    :walk => @add_walk(tag, ops, entry)
    :capture => @add_capture(tag, ops, entry)
  }

  faster = List.filled_by(ops.size - entry, index => fused(ops, entry + u32(index)))
  ops[entry..].copy_from(faster)
  @program = Program.of(ops) else panic("the verifier refuses a rule that could loop forever")
}

fn Code.add_capture(edit self, tag: Tag, ops: [Op], entry: Address) {
  chain = if @pieces[tag].captures.is_empty() { chain_of(self, ops, entry) } else { none }
  edit piece = @pieces[tag]
  piece.captures.push(entry)
  piece.chain = chain
  if openings_of(ops, entry) is some(more) and edit piece.openings is some(openings) {
    openings.extend(more)
  } else {
    piece.openings = none
  }
}

fn Code.add_walk(edit self, tag: Tag, ops: [Op], entry: Address) {
  strides = if @pieces[tag].strides is some(known) {
    with_strides_of(self, ops, entry, known)
  } else {
    none
  }

  is_step = ops[entry..] is [:choose(_), :step, :finish, ..]
  edit piece = @pieces[tag]
  piece.walks.push(entry)
  piece.only_steps &= is_step and strides is some(steps) and check_apart(@headings, steps)
  piece.strides = strides
}

fn Code.translate(edit self, instruction: Instruction, labels: Map<Text, Address>) -> Op? {
  match instruction {
    :choose(directions) => :choose(@add_fan(directions))
    :turn(directions) => :turn(@add_fan(directions))
    :step => :step
    :test(:empty) => :test(:empty)
    :test(:enemy) => :test(:enemy)
    :test(:enemy_of_kind(kind)) => :test_kind(@tag_of(kind))
    :test(:friend) => :test(:friend)
    :test(:inside(zone)) => :test_zone(@add_zone(zone), true)
    :test(:outside(zone)) => :test_zone(@add_zone(zone), false)
    :capture(removal) => :capture(removal)
    :land => :land
    :become(kind) => :become(@tag_of(kind))
    :label(_) => none
    :jump(label) => :jump(address_of(label, labels))
    :fork(label) => :fork(address_of(label, labels))
    :prefer(label) => :prefer(address_of(label, labels))
    :finish => :finish
  }
}

fn address_of(label: Str, labels: Map<Text, Address>) -> Address {
  labels.get(label) else panic("the verifier refuses an unknown label")
}

// A kind gets its tag when it's first named, which may be before it has any powers.
fn Code.tag_of(edit self, kind: Kind) -> Tag {
  claim result < @pieces.size

  if @find_tag(kind) is some(tag) { return tag }
  @pieces.push(PieceCode { kind, promotions: List.filled(@layout.size, [none, none]) })
  u8(@pieces.size - 1)
}

fn Code.enlist(edit self, kind: Kind) -> Tag {
  tag = @tag_of(kind)
  @army.push_unique(tag)
  tag
}

fn Code.add_fan(edit self, directions: [Direction]) -> Fan {
  start = u32(@bearings.size)
  for direction in directions {
    bearing = @bearing_of(direction)
    @bearings.push(bearing)
  }

  Fan { start, end: u32(@bearings.size) }
}

fn Code.bearing_of(edit self, direction: Direction) -> Bearing {
  if @headings.find_where(known => known.direction == direction) is some(at) { return u16(at) }

  Direction { right, forward } = direction
  reach = max(right.abs(), forward.abs())
  if reach > @reach { (@reach, @bands) = (reach, @layout.bands(@board, reach)) }

  @headings.push(@layout.heading(@board, direction))
  @headings.push(@layout.heading(@board, Direction { right: -right, forward: -forward }))
  u16(@headings.size - 2)
}

fn Code.add_zone(edit self, zone: Zone) -> u32 {
  masks = @masks_of(zone)
  if @zones.find(masks) is some(index) { return u32(index) }
  @zones.push(masks)
  u32(@zones.size - 1)
}

fn Code.masks_of(self, zone: Zone) -> [Mask; 2] {
  [
    @layout.places_where(square => @board.is_in_zone(square, zone, :white)),
    @layout.places_where(square => @board.is_in_zone(square, zone, :black)),
  ]
}
