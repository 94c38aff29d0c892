// Makes up variants and positions, most of which no club would play.
import draughts {
  Board, Condition, Direction, Instruction, Kind, Pattern, Piece, Position, Priority, Purpose,
  Removal, Rule, Side, Square, Variant, Zone, king, man,
}
import random { Rng }
import ../../src/helpers { rule_of }
import ./sampling { pick }

const kinds: List<Kind> = ['M', 'K', 'Z']

// Each square has a piece with the given chance, in percent.
pub fn random_position(edit rng: Rng, variant: Variant, chance: Int) -> Position {
  var position = Position { turn: pick(edit rng, Side.all) }
  for square in variant.board.squares() {
    piece = Piece { side: pick(edit rng, Side.all), kind: pick(edit rng, variant.powers.keys()) }
    if rng.below(100) < chance { position.pieces[square] = piece }
  }

  position
}

// The side to move has a few men among many enemies, which makes for long captures.
pub fn outnumbered(edit rng: Rng, variant: Variant) -> Position {
  var position = random_position(edit rng, variant, 50)
  turn = position.turn
  for _, edit piece in position.pieces {
    piece.side = if rng.below(4) == 0 { turn } else { turn.opponent() }
    if piece.side == turn { piece.kind = man }
  }

  position
}

// A man has just this rule, and a king stands still.
pub fn variant_with(rule: [Instruction], purpose: Purpose) -> Variant {
  var variant = Variant.new(Board { files: 7, ranks: 7 })
  variant.set_value(king, 2)
  variant.add_promotion(man, :far_row, king)
  match purpose {
    :walk => variant.add_walk(man, rule_of(rule))
    :capture => variant.add_capture(man, rule_of(rule))
  }

  variant
}

pub fn random_variant(edit rng: Rng) -> Variant {
  holes = List.filled_by(rng.below(3), _ => Square { file: rng.below(3), rank: rng.below(3) })
  pattern = pick(edit rng, Pattern.all)
  board = Board { files: 3 + rng.below(10), ranks: 3 + rng.below(10), pattern, holes }

  var variant = Variant.new(board)
  for kind in kinds {
    variant.set_value(kind, u32(rng.below(3)))
    for _ in 0..rng.below(3) { variant.add_walk(kind, random_walk(edit rng, board)) }
    for _ in 0..rng.below(3) { variant.add_capture(kind, random_capture(edit rng, board)) }
    for _ in 0..rng.below(3) {
      zone = random_zone(edit rng, board)
      variant.add_promotion(kind, zone, pick(edit rng, kinds))
    }
  }

  variant.set_priorities(List.filled_by(rng.below(4), _ => pick(edit rng, Priority.all)))
  variant.set_must_capture(rng.below(2) == 0)
  variant
}

fn random_walk(edit rng: Rng, board: Board) -> Rule {
  var code: List<Instruction> = [:choose(random_directions(edit rng, board))]
  add_filler(edit rng, board, edit code)
  if rng.below(4) > 0 { code.push(:step) }
  add_filler(edit rng, board, edit code)
  rule_of(code + [:finish])
}

fn random_capture(edit rng: Rng, board: Board) -> Rule {
  var code: List<Instruction> = [:label("again"), :choose(random_directions(edit rng, board))]
  usual: List<Instruction> = [
    :step,
    :capture(pick(edit rng, Removal.all)),
    :step,
    :test(:empty),
    :land,
  ]
  is_repeated = rng.below(3) > 0
  for instruction in usual {
    // One that's repeated keeps its jump, or a crowded board would give it millions of routes.
    if is_repeated or instruction is :capture(_) or rng.below(4) > 0 { code.push(instruction) }
    if rng.below(2) == 0 { add_filler(edit rng, board, edit code) }
  }

  if is_repeated { code.push(random_branch(edit rng, "again")) }
  rule_of(code + [:finish])
}

// Adds nothing, an instruction, an instruction that may be skipped, or a loop that goes straight
// on.
fn add_filler(edit rng: Rng, board: Board, edit code: List<Instruction>) {
  label = "at {code.size}"
  branch = random_branch(edit rng, label)
  instruction = random_instruction(edit rng, board)
  condition = pick(edit rng, [Condition.empty, :empty, :friend, :enemy])
  match rng.below(8) {
    0 | 1 => code.push(instruction)
    2 => code += [branch, instruction, :label(label)]
    3 => code += [:label(label), :step, :test(condition), branch]
    4 => code += [
      :label("{label} on"),
      :step,
      branch,
      :test(condition),
      :jump("{label} on"),
      :label(label),
    ]
    else => {}
  }
}

pub fn random_branch(edit rng: Rng, label: Str) -> Instruction {
  if rng.below(2) == 0 { :fork(label) } else { :prefer(label) }
}

pub fn random_instruction(edit rng: Rng, board: Board) -> Instruction {
  match rng.below(11) {
    0 => :choose(random_directions(edit rng, board))
    1 => :turn(random_directions(edit rng, board))
    2 => :step
    3 => :land
    4 => :become(pick(edit rng, kinds))
    5 => :test(:empty)
    6 => :test(:enemy)
    7 => :test(:friend)
    8 => :test(:enemy_of_kind(pick(edit rng, kinds)))
    9 => :test(:inside(random_zone(edit rng, board)))
    else => :test(:outside(random_zone(edit rng, board)))
  }
}

pub fn random_directions(edit rng: Rng, board: Board) -> List<Direction> {
  reach = 1 + rng.below(2)
  width = 2 * reach + 1
  near = List.filled_by(width * width, i => Direction {
    right: i % width - reach,
    forward: i / width - reach,
  })

  possible = near.filter(direction => board.has_direction(direction))
  List.filled_by(rng.below(5), _ => pick(edit rng, possible))
}

pub fn random_zone(edit rng: Rng, board: Board) -> Zone {
  match rng.below(3) {
    0 => :far_row
    1 => :rows(1 + rng.below(2), board.ranks - 1)
    else => {
      white = board.squares().filter(_ => rng.below(2) == 0)
      :squares(white, board.squares().filter(_ => rng.below(2) == 0))
    }
  }
}
