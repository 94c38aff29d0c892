// Compiles a variant's rules to the code that the machine runs. Each side gets its own copy, in
// which a direction is an offset and a condition is a mask.
import ./board { Direction, Side, Zone }
import ./fusion { Gate, fused, gate_of }
import ./grid { Cell, cell_of, empty, marked, side_bit }
import ./layout { Layout }
import ./openings { Opening, openings_of, single_steps }
import ./position { Kind }
import ./priority { Value }
import ./rule { Instruction, Rule }
import ./variant { Flaw, Powers, Promotion, Variant }
import ./verifier { Purpose }

// An index into Code.ops and Code.gates.
pub type Address = u32

pub data CellTest { mask: u8, bits: u8 }

pub const any_cell = CellTest { mask: 0, bits: 0 }

pub fn CellTest.passes(self, cell: Cell) -> Bool { (cell & @mask) == @bits }
pub fn exactly(cell: Cell) -> CellTest { CellTest { mask: 0xff, bits: cell } }
fn any_piece(side: Side) -> CellTest { CellTest { mask: side_bit(side), bits: side_bit(side) } }

// The number in `choose` and `turn` is an index into Code.fans, and the one in `test_zone` is an
// index into Code.zones. `capture` holds what it takes, and what it leaves.
pub type Op =
  | choose(u32)
  | turn(u32)
  | step
  | test(CellTest)
  | test_zone(u32)
  | capture(CellTest, Cell)
  | land
  | become(Cell)
  | jump(Address)
  | fork(Address)
  | prefer(Address)
  | finish
  // fusion.stet says which ops each of these stands for.
  | step_and_test(CellTest)
  | slide_and_finish(CellTest)
  | scan(CellTest, Address)

// One kind of piece, of one side. `promoted` has what it becomes if it stops at each place.
pub data PieceCode {
  value: Value = 0,
  walks: List<Address> = [],
  captures: List<Address> = [],
  promoted: List<Cell> = [],
  single_steps: List<i16>? = none,
  capture_openings: List<Opening> = [],
}

pub fn PieceCode.entries(self, purpose: Purpose) -> [Address] {
  if purpose is :walk { @walks } else { @captures }
}

// A fan is a list of offsets to choose from. `pieces` is indexed by a Cell, and `armies` says which
// of them each side has.
pub type Code {
  pub readonly variant: Variant,
  pub readonly layout: Layout,
  pub readonly ops: List<Op> = [],
  pub readonly gates: List<Gate> = [],
  pub readonly fans: List<List<i16>> = [],
  pub readonly zones: List<List<Bool>> = [],
  pub readonly pieces: List<PieceCode> = List.filled(256, PieceCode {}),
  pub readonly armies: [List<Cell>; 2] = [[], []],
}

pub fn compile(variant: Variant) -> Code fails Flaw {
  variant.check_rules()
  var code = Code { variant, layout: Layout.new(variant.board, reach_of(variant)) }
  for side in Side.all {
    for kind, powers in variant.powers { code.add_piece(side, kind, powers) }
  }

  code
}

fn Code.add_piece(edit self, side: Side, kind: Kind, powers: Powers) {
  walks = powers.walks.map(rule => @add_rule(rule, side))
  captures = powers.captures.map(rule => @add_rule(rule, side))
  @armies[Int(side)].push(cell_of(side, kind))
  @pieces[cell_of(side, kind)] = PieceCode {
    value: powers.value,
    single_steps: single_steps(self, walks),
    capture_openings: captures.flat_map(entry => openings_of(self, entry)),
    walks,
    captures,
    promoted: @promotion_table(side, kind, powers.promotions),
  }
}

// The most files or ranks that any step of the variant crosses.
fn reach_of(variant: Variant) -> Int {
  var reach = 0
  for _, powers in variant.powers {
    for instruction in (powers.walks + powers.captures).flat_map(rule => rule.instructions) {
      if instruction is :choose(directions) | :turn(directions) {
        for step in directions {
          reach = max(reach, max(step.right.abs(), step.forward.abs()))
        }
      }
    }
  }

  reach
}

fn Code.promotion_table(self, side: Side, kind: Kind, promotions: [Promotion]) -> List<Cell> {
  var promoted = @layout.empty_grid().cells
  for square in @variant.board.squares() {
    promotion = promotions.first_where(each => @variant.board.is_in_zone(square, each.zone, side))
    promoted[@layout.place(square)] = cell_of(side, promotion?.kind else kind)
  }

  promoted
}

// Returns the address at which the rule starts.
fn Code.add_rule(edit self, rule: Rule, side: Side) -> Address {
  entry = u32(@ops.size)
  var labels = Map<Text, Address>(), address = entry
  for instruction in rule.instructions {
    if instruction is :label(name) { labels[name] = address } else { address += 1 }
  }

  for instruction in rule.instructions {
    if @translate(instruction, side, labels) is some(op) { @ops.push(op) }
  }

  // Both of these only look ahead, at ops that haven't been fused yet.
  for at in entry..u32(@ops.size) {
    @gates.push(gate_of(@ops, at))
    @ops[at] = fused(@ops, at)
  }

  entry
}

fn Code.translate(
  edit self,
  instruction: Instruction,
  side: Side,
  labels: Map<Text, Address>,
) -> Op? {
  enemy = side.opponent()
  match instruction {
    :choose(directions) => :choose(@add_fan(directions, side))
    :turn(directions) => :turn(@add_fan(directions, side))
    :step => :step
    :test(:empty) => :test(exactly(empty))
    :test(:enemy) => :test(any_piece(enemy))
    :test(:enemy_of_kind(kind)) => :test(exactly(cell_of(enemy, kind)))
    :test(:friend) => :test(any_piece(side))
    :test(:inside(zone)) => :test_zone(@add_zone(zone, side, is_inside: true))
    :test(:outside(zone)) => :test_zone(@add_zone(zone, side, is_inside: false))
    :capture(:after_move) => :capture(any_piece(enemy), marked)
    :capture(:at_once) => :capture(any_piece(enemy), empty)
    :land => :land
    :become(kind) => :become(cell_of(side, kind))
    :label(_) => none
    :jump(label) => :jump(address_of(label, labels))
    :fork(label) => :fork(address_of(label, labels))
    :prefer(label) => :prefer(address_of(label, labels))
    :finish => :finish
  }
}

fn address_of(label: Str, labels: Map<Text, Address>) -> Address {
  labels.get(label) else panic("the verifier refuses an unknown label")
}

fn Code.add_fan(edit self, directions: [Direction], side: Side) -> u32 {
  @fans.push(directions.map(direction => @layout.offset(direction, side)))
  u32(@fans.size - 1)
}

fn Code.add_zone(edit self, zone: Zone, side: Side, is_inside: Bool) -> u32 {
  @zones.push(
    @layout.places_where(square => @variant.board.is_in_zone(square, zone, side) == is_inside)
  )
  u32(@zones.size - 1)
}
