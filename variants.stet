// Well-known variants. Each is an ordinary Variant, to which a club can add its own rules.

pub module

import ./draughts { Board, Length, Rule, Variant, king, man }
import ./rules { diagonals, forward_and_sideways, forward_diagonals, orthogonals, toward }

const ten_by_ten = Board { files: 10, ranks: 10, naming: :numbers_from_black }
const twelve_by_twelve = Board { files: 12, ranks: 12, naming: :numbers_from_black }

// Each is compiled along with the program, so a caller only pays for a copy.
const international_variant = with_draws(international_on(ten_by_ten, 4), 50)
const brazilian_variant = international_on(Board { files: 8, ranks: 8 }, 3)
const canadian_variant = with_draws(international_on(twelve_by_twelve, 5), 50)
const russian_variant = with_draws(build_russian(), 30)
const spanish_variant = build_spanish()
const english_variant = with_draws(build_english(), 80)
const italian_variant = build_italian()
const frisian_variant = build_frisian()
const turkish_variant = build_turkish()

pub fn international() -> Variant { international_variant }
pub fn brazilian() -> Variant { brazilian_variant }
pub fn canadian() -> Variant { canadian_variant }
pub fn russian() -> Variant { russian_variant }
pub fn spanish() -> Variant { spanish_variant }
pub fn english() -> Variant { english_variant }
pub fn italian() -> Variant { italian_variant }
pub fn frisian() -> Variant { frisian_variant }
pub fn turkish() -> Variant { turkish_variant }

// The international rules on any board, with so many rows of men for each side, and no draws.
pub fn international_on(board: Board, rows: Length) -> Variant {
  var variant = with_men(board, rows, rules.jump(diagonals))
  add_flying_kings(edit variant)
  variant.set_priorities([:most_pieces])
  variant
}

fn build_russian() -> Variant {
  var variant = with_men(Board { files: 8, ranks: 8 }, 3, rules.crowning_jump(diagonals))
  add_flying_kings(edit variant)
  variant
}

fn build_spanish() -> Variant {
  board = Board { files: 8, ranks: 8, pattern: :like_b1, naming: :numbers_from_white }
  var variant = with_men(board, 3, rules.jump(forward_diagonals))
  add_flying_kings(edit variant)
  variant.set_priorities([:most_pieces, :most_value])
  variant
}

fn build_english() -> Variant {
  board = Board { files: 8, ranks: 8, naming: :numbers_from_black }
  var variant = with_men(board, 3, rules.jump(forward_diagonals))
  add_short_kings(edit variant)
  variant.set_first_turn(:black)
  variant
}

fn build_italian() -> Variant {
  board = Board { files: 8, ranks: 8, pattern: :like_b1, naming: :numbers_from_black }
  var variant = with_men(board, 3, rules.jump(forward_diagonals, victim: :enemy_of_kind(man)))
  add_short_kings(edit variant)
  variant.set_priorities([:most_pieces, :strongest_capturer, :most_value, :strongest_first])
  variant
}

fn build_frisian() -> Variant {
  lines = diagonals + [toward(0, 2), toward(-2, 0), toward(2, 0), toward(0, -2)]
  var variant = with_men(ten_by_ten, 4, rules.jump(lines))
  variant.add_walk(king, rules.slide(diagonals))
  variant.add_capture(king, rules.flying_jump(lines))
  variant.set_walk_limit(king, 3)

  // Any number of kings is worth less than twice as many men, but more than one man fewer.
  variant.set_value(man, 100)
  variant.set_value(king, 199)
  variant.set_priorities([:most_value, :strongest_capturer])
  variant
}

fn build_turkish() -> Variant {
  var variant = Variant.new(Board { files: 8, ranks: 8, pattern: :all_squares })
  variant.place(man, :rows(2, 3))
  variant.add_walk(man, rules.walk(forward_and_sideways))
  variant.add_capture(man, rules.jump(forward_and_sideways, :at_once))
  variant.add_promotion(man, :far_row, king)
  variant.add_walk(king, rules.slide(orthogonals))
  variant.add_capture(king, rules.flying_jump(orthogonals, :at_once))
  variant.set_value(king, 2)
  variant.set_priorities([:most_pieces])
  variant
}

fn with_men(board: Board, rows: Length, capture: Rule) -> Variant {
  var variant = Variant.new(board)
  variant.place(man, :rows(1, rows))
  variant.add_walk(man, rules.walk(forward_diagonals))
  variant.add_capture(man, capture)
  variant.add_promotion(man, :far_row, king)
  variant.set_value(king, 2)
  variant
}

fn with_draws(take variant: Variant, quiet_turns: Int) -> Variant {
  variant.set_repetition_draw(3)
  variant.set_quiet_draw(quiet_turns, [king])
  variant
}

fn add_short_kings(edit variant: Variant) {
  variant.add_walk(king, rules.walk(diagonals))
  variant.add_capture(king, rules.jump(diagonals))
}

fn add_flying_kings(edit variant: Variant) {
  variant.add_walk(king, rules.slide(diagonals))
  variant.add_capture(king, rules.flying_jump(diagonals))
}
