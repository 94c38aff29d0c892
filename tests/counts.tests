// The perft counts that authors of other draughts programs compare their own with, and those
// that come from playing every line.
import draughts { Board, Game, Square, Variant }
import random
import ../bench/club
import ../variants
import ./helpers/house_rules { random_position, random_variant }
import ./helpers/playing { plain_count }
import ./helpers/spellings { usual_variant }

fn expect_counts(variant: Variant, counts: [Int], fen: Str? = none) {
  var game = Game.new(variant)
  if fen is some(text) { game.set_fen(text) }
  before = game.fen()
  expect List.filled_by(counts.size, index => game.count_positions(index + 1)) == counts
  expect game.fen() == before
}

test "international" {
  expect_counts(variants.international(), [9, 81, 658, 4265, 27117, 167140])
}

test "Brazilian" {
  expect_counts(variants.brazilian(), [7, 49, 302, 1469, 7473, 37628, 187302])
}

test "Canadian" {
  expect_counts(variants.canadian(), [11, 121, 1222, 10053, 79049])
}

test "Russian" {
  expect_counts(variants.russian(), [7, 49, 302, 1469, 7482, 37986, 190146])
}

test "Spanish" {
  expect_counts(variants.spanish(), [7, 49, 302, 1469, 7361, 36473, 177532])
}

test "English" {
  expect_counts(variants.english(), [7, 49, 302, 1469, 7361, 36768, 179740])
}

test "Italian" {
  expect_counts(variants.italian(), [7, 49, 302, 1469, 7361, 36473, 177532])
}

test "Frisian" {
  expect_counts(variants.frisian(), [9, 81, 658, 3874, 21265, 102431])
}

test "Turkish" { expect_counts(variants.turkish(), [8, 64, 708, 7538, 85090]) }

test "international kings, with many routes that are the same move" {
  fen = "B:BK17,K24:W6,9,10,11,20,21,22,23,30,K31,33,37,41,42,43,44,46"
  expect_counts(variants.international(), [14, 55, 1168, 5432, 87195], fen)
}

test "the Woldouby position" {
  fen = "W:B12,13,14,16,18,19,21,23,24,26:W25,27,28,30,32,33,34,35,37,38"
  expect_counts(variants.international(), [6, 12, 30, 73, 215, 590, 1944, 6269, 22369, 88050], fen)
}

test "a finished game has one position, and none after it" {
  var game = Game.new(variants.english())
  game.set_fen("W:B1")
  expect game.count_positions(0) == 1 and game.count_positions(each(1, 1 << 56)) == 0
}

test "a line of forced moves can be very long" {
  two_islands = Board { files: 2, ranks: 5, holes: [Square { file: 0, rank: 2 }] }
  var game = Game.new(variants.international_on(two_islands, 1))
  game.set_fen("W:WKa1:BKa5")
  expect game.count_positions(100_000) == 1
}

// Goes a turn deeper each time, until there are too many lines to play.
fn expect_plain_counts(edit rng: random.Rng, variant: Variant, max_lines: Int) {
  var game = Game.new(variant)
  for chance in [10, 25, 70] {
    game.set_position(random_position(edit rng, variant, chance))
    for depth in 1..=6 {
      count = plain_count(game, depth)
      expect game.count_positions(depth) == count
      if count > max_lines { break }
    }
  }
}

test "well-known variants are counted as if every line were played" {
  variant = each(
    variants.international(),
    variants.canadian(),
    variants.russian(),
    variants.spanish(),
    variants.english(),
    variants.italian(),
    variants.frisian(),
    variants.turkish(),
    club.variant(),
  )

  var rng = random.new(u64(each(0..4)))
  expect_plain_counts(edit rng, variant, 300)
}

test "made-up variants are counted as if every line were played" {
  seed = each(0..200)
  var rng = random.new(u64(seed))
  variant = if seed % 4 == 0 { random_variant(edit rng) } else { usual_variant(edit rng) }
  expect_plain_counts(edit rng, variant, 60)
}

test "a king that's demoted is counted as a man from then on" {
  var variant = variants.english(), rng = random.new(1)
  variant.add_promotion('K', :rows(4, 5), 'M')
  expect_plain_counts(edit rng, variant, 300)
}
