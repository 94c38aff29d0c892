import ./board { Square }
import ./helpers { rule_of, up_left }
import ./position { king, man }

fn with_walk(instructions: [Instruction]) -> Variant {
  var variant = Variant.new(Board { files: 4, ranks: 4 })
  variant.add_walk(man, rule_of(instructions))
  variant
}

test "each side's pieces start in its own zone" {
  var variant = with_walk([:finish])
  variant.place(man, :rows(1, 1))
  variant.set_first_turn(:black)
  expect variant.start().fen(variant.board) == "B:Wa1,c1:Bb4,d4"

  variant.place(man, :rows(2, 3))
  expect variant.start() fails :placed_twice("a3")
}

test "a flaw in a rule names its piece" {
  expect with_walk([:step, :finish]).check_rules() fails :bad_rule('M', :walk, :no_direction_yet(0))
  with_walk([:choose([up_left]), :step, :finish]).check_rules()
}

test "a rule can only name what the variant has" {
  sideways = Direction { right: each(1, 4, Int.min_value()), forward: 0 }
  expect with_walk([:choose([sideways]), :finish]).check_rules() fails :impossible_direction(_)
  expect with_walk([:become(king), :finish]).check_rules() fails :undefined_kind('K')
  expect with_walk([:test(:inside(:rows(4, 5))), :finish]).check_rules() fails :zone_off_the_board
}

test "promotions and placements can only name what the variant has" {
  var variant = with_walk([:finish])
  light_square: Zone = :squares([], [Square { file: 1, rank: 0 }])
  variant.add_promotion(man, light_square, king)
  variant.place(king, light_square)
  expect variant.check_rules() fails :undefined_kind('K')
  expect variant.start() fails :undefined_kind('K')

  variant.set_value(king, 2)
  expect variant.check_rules() fails :zone_off_the_board
  expect variant.start() fails :zone_off_the_board
}

test "each kind of flaw keeps a variant from being played" {
  var variant = with_walk([:finish])
  match each(0..10) {
    0 => variant.add_capture(man, rule_of([:finish]))
    1 => variant.add_walk(man, rule_of([:choose([Direction { right: 1, forward: 0 }]), :finish]))
    2 => variant.add_walk(man, rule_of([:test(:outside(:rows(4, 5))), :finish]))
    3 => variant.add_walk(man, rule_of([:become(king), :finish]))
    4 => variant.add_walk(man, rule_of([:test(:enemy_of_kind(king)), :finish]))
    5 => variant.add_promotion(man, :far_row, king)
    6 => variant.add_promotion(man, :rows(4, 5), man)
    7 => variant.place(king, :rows(1, 1))
    8 => variant.place(man, :rows(5, 5))
    else => variant.place(man, :rows(1, 3))
  }

  expect code_of(variant) fails _
}

test "a kind may be named before it has any powers" {
  var variant = with_walk([:become(king), :finish])
  variant.place(king, :rows(1, 1))
  variant.set_value(king, 2)
  _ = code_of(variant)
}

test "a walk limit is at least 1, and of a kind that the variant has" {
  var variant = with_walk([:finish])
  variant.set_walk_limit(man, each(0, -1, Int.min_value()))
  expect code_of(variant) fails :walk_limit_too_low('M')

  variant.set_walk_limit(man, each(1, Int.max_value()))
  _ = code_of(variant)

  variant.set_walk_limit(king, 3)
  expect code_of(variant) fails :undefined_kind('K')
}

test "a draw takes at least 2 occurrences or 1 turn, of kinds that the variant has" {
  var variant = with_walk([:finish])
  variant.set_repetition_draw(each(1, 0, Int.min_value()))
  expect code_of(variant) fails :too_few_occurrences

  variant.set_repetition_draw(2)
  variant.set_quiet_draw(each(0, Int.min_value()), [man])
  expect code_of(variant) fails :too_few_quiet_turns

  variant.set_quiet_draw(1, [man, king])
  expect code_of(variant) fails :undefined_kind('K')

  variant.set_quiet_draw(1, [man])
  _ = code_of(variant)
}
