// A variant, as an organizer puts it together.
import ./board { Board, Direction, Side, Zone }
import ./bytecode { Code }
import ./outcome { Draws }
import ./position { Kind, Piece, Position }
import ./priority { Priority, Value }
import ./rule { Instruction, Rule }
import ./verifier { Purpose, RuleFlaw, verify }

// A piece that ends its move in the zone becomes this kind.
pub data Promotion { zone: Zone, kind: Kind }

// All that one kind of piece can do.
pub data Powers {
  value: Value = 1,
  walks: List<Rule> = [],
  captures: List<Rule> = [],
  promotions: List<Promotion> = [],
}

pub fn Powers.rules(self, purpose: Purpose) -> [Rule] {
  if purpose is :walk { @walks } else { @captures }
}

// Each part is checked and compiled as it's added, so that a new game only has to copy the code. A
// part with a flaw is left out of it. The code isn't a Frozen, since a variant may be a constant.
pub type Variant {
  pub readonly board: Board,
  pub readonly powers: Map<Kind, Powers> = Map(),
  pub readonly priorities: List<Priority> = [],
  pub readonly must_capture: Bool = true,
  pub readonly walk_limits: Map<Kind, Int> = Map(),
  placements: List<(Kind, Zone)> = [],
  code: Code,
  has_flaw: Bool = false,
}
  claim @code.priorities == @priorities and @code.must_capture == @must_capture

// Starts a variant with no pieces, in which White moves first and a player who can capture must.
pub fn Variant.new(take board: Board) -> Variant { Variant { code: Code.new(board), board } }

// Gives a kind of piece one more way to move without capturing.
pub fn Variant.add_walk(edit self, kind: Kind, take rule: Rule) {
  @compile_rule(kind, :walk, rule)
  @powers.get_or_insert(kind, Powers {}).walks.push(rule)
}

// Gives a kind of piece one more way to capture.
pub fn Variant.add_capture(edit self, kind: Kind, take rule: Rule) {
  @compile_rule(kind, :capture, rule)
  @powers.get_or_insert(kind, Powers {}).captures.push(rule)
}

fn Variant.compile_rule(edit self, kind: Kind, purpose: Purpose, rule: Rule) {
  {
    verify(rule, purpose)
    for instruction in rule.instructions { @check_fits_board(instruction) }
    @code.add_rule(kind, purpose, rule)
  } catch _ {
    @has_flaw = true
  }
}

// Promotes a piece that ends its move in a zone. Where zones overlap, the first one added applies.
pub fn Variant.add_promotion(edit self, kind: Kind, take zone: Zone, becomes: Kind) {
  if @board.has_zone(zone) { @code.add_promotion(kind, zone, becomes) } else { @has_flaw = true }
  @powers.get_or_insert(kind, Powers {}).promotions.push(Promotion { zone, kind: becomes })
}

// Sets what a kind of piece is worth to the priorities, which is otherwise 1.
pub fn Variant.set_value(edit self, kind: Kind, value: Value) {
  @code.set_value(kind, value)
  @powers.get_or_insert(kind, Powers {}).value = value
}

// Allows only the captures that are best by the first priority, then by the second, and so on.
pub fn Variant.set_priorities(edit self, priorities: [Priority]) {
  claim @priorities == priorities

  @priorities = priorities
  @code.priorities = priorities
}

// If a player needn't capture, the priorities still apply to one who does.
pub fn Variant.set_must_capture(edit self, must_capture: Bool) {
  claim @must_capture == must_capture

  @must_capture = must_capture
  @code.must_capture = must_capture
}

// Lets a piece of this kind walk only so many times in a row, while its side has a piece of another
// kind. Any other move by its side ends the run, and so does a change of kind.
pub fn Variant.set_walk_limit(edit self, kind: Kind, walks: Int) {
  @walk_limits[kind] = walks
  @code.set_walk_limit(kind, walks)
}

// Draws a game when the same pieces and side to move have occurred so many times, counting the
// position that was set up.
pub fn Variant.set_repetition_draw(edit self, occurrences: Int) {
  @code.draws.occurrences = occurrences
}

// Draws a game when so many turns in a row, counting both sides', are walks by these kinds.
pub fn Variant.set_quiet_draw(edit self, turns: Int, kinds: [Kind]) {
  @code.draws.quiet_turns = turns
  @code.draws.quiet_kinds = kinds
}

pub fn Variant.draws(self) -> read Draws { @code.draws }

// Has a game write a capture by its ends, as 32x14, unless it needs its landings to be read back.
pub fn Variant.set_short_captures(edit self, are_short: Bool) { @code.short_captures = are_short }

pub fn Variant.set_first_turn(edit self, side: Side) { @code.first_turn = side }

// Fills each side's zone with pieces of one kind, at the start of a game.
pub fn Variant.place(edit self, kind: Kind, take zone: Zone) {
  if not (@board.has_zone(zone) and @code.place(kind, zone)) { @has_flaw = true }
  @placements.push((kind, zone))
}

pub type Flaw =
  | bad_rule(Kind, Purpose, RuleFlaw)
  | undefined_kind(Kind)
  | impossible_direction(Direction)
  | zone_off_the_board
  | placed_twice(Text)
  | walk_limit_too_low(Kind)
  | too_few_occurrences
  | too_few_quiet_turns

pub Flaw is Shown {
  fn text(self) -> Text {
    match self {
      :bad_rule(kind, purpose, flaw) => "in a {purpose.name} of piece {Char(kind)}, {flaw}"
      :undefined_kind(kind) => "piece {Char(kind)} is used, but has no rule or value"
      :impossible_direction(step) =>
        "this board has no step of {step.right} right and {step.forward} forward"
      :zone_off_the_board => "a zone names rows or squares that this board doesn't have"
      :placed_twice(name) => "two pieces start on {name}"
      :walk_limit_too_low(kind) => "piece {Char(kind)} has to be allowed at least 1 walk in a row"
      :too_few_occurrences => "a draw by repetition takes at least 2 occurrences"
      :too_few_quiet_turns => "a draw by quiet play takes at least 1 turn"
    }
  }
}

// The variant's code, or else its first flaw.
pub fn code_of(variant: Variant) -> Code fails Flaw {
  variant.check_limits()
  if not variant.has_flaw and variant.code.knows_its_kinds() { return variant.code }
  variant.check_rules()
  _ = variant.start()
  panic("one of those checks finds any flaw")
}

pub fn Variant.start(self) -> Position fails Flaw {
  var position = Position { turn: @code.first_turn }
  for (kind, zone) in @placements {
    @check_kind(kind)
    @check_zone(zone)
    for side in Side.all {
      for square in @board.squares().filter(square => @board.is_in_zone(square, zone, side)) {
        if position.pieces.has(square) { fail :placed_twice(@board.name(square)) }
        position.pieces[square] = Piece { side, kind }
      }
    }
  }

  position
}

// Fails with the first flaw in the pieces' rules and promotions.
pub fn Variant.check_rules(self) fails Flaw {
  for kind, powers in @powers {
    for promotion in powers.promotions {
      @check_kind(promotion.kind)
      @check_zone(promotion.zone)
    }

    for purpose in Purpose.all {
      for rule in powers.rules(purpose) {
        verify(rule, purpose) catch flaw { fail :bad_rule(kind, purpose, flaw) }
        for instruction in rule.instructions { @check_instruction(instruction) }
      }
    }
  }
}

// A limit or a draw can be set again, so only the last one is checked.
fn Variant.check_limits(self) fails Flaw {
  for kind, walks in @walk_limits {
    @check_kind(kind)
    if walks < 1 { fail :walk_limit_too_low(kind) }
  }

  if @draws().occurrences is some(occurrences) and occurrences < 2 { fail :too_few_occurrences }
  if @draws().quiet_turns is some(turns) and turns < 1 { fail :too_few_quiet_turns }
  for kind in @draws().quiet_kinds { @check_kind(kind) }
}

fn Variant.check_instruction(self, instruction: Instruction) fails Flaw {
  if instruction is :become(kind) | :test(:enemy_of_kind(kind)) { @check_kind(kind) }
  @check_fits_board(instruction)
}

fn Variant.check_fits_board(self, instruction: Instruction) fails Flaw {
  match instruction {
    :choose(directions) | :turn(directions) => for direction in directions {
      if not @board.has_direction(direction) { fail :impossible_direction(direction) }
    }
    :test(:inside(zone)) | :test(:outside(zone)) => @check_zone(zone)
    else => {}
  }
}

fn Variant.check_kind(self, kind: Kind) fails Flaw {
  if not @powers.has(kind) { fail :undefined_kind(kind) }
}

fn Variant.check_zone(self, zone: Zone) fails Flaw {
  if not @board.has_zone(zone) { fail :zone_off_the_board }
}
