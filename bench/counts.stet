// Deep counts, each with the answer that's known for it.
import draughts { Variant }
import /variants { brazilian, english, frisian, international, italian, russian, spanish, turkish }
import ./club

// A count with no `fen` is from the variant's starting position.
pub data Count { name: Text, variant: Variant, depth: Size, known: Int, fen: Text? }

const flying_kings = "B:BK17,K24:W6,9,10,11,20,21,22,23,30,K31,33,37,41,42,43,44,46"
const woldouby = "W:B12,13,14,16,18,19,21,23,24,26:W25,27,28,30,32,33,34,35,37,38"
const two_kings_each = "W:WK46,K47:BK3,K4"
const three_kings_to_one = "W:WK46,K47,K48:BK3"

fn count(name: Str, take variant: Variant, depth: Size, known: Int, fen: Str? = none) -> Count {
  Count { name, variant, depth, known, fen }
}

// Those that authors of other draughts programs compare their own with.
pub fn well_known() -> List<Count> {
  [
    count("International", international(), 9, 41_022_423),
    count("International, Woldouby position", international(), 13, 9_872_645, woldouby),
    count("English", english(), 11, 85_242_128),
    count("Russian", russian(), 10, 22_444_032),
    count("Brazilian", brazilian(), 10, 21_560_022),
    count("Italian", italian(), 10, 17_761_384),
    count("Spanish", spanish(), 10, 17_743_464),
    count("Frisian", frisian(), 9, 15_605_069),
    // The usual figure is 10,782,382, which counts routes with identical effects separately.
    count("Turkish", turkish(), 7, 10_782_308),
  ]
}

// Those of a federation's heavy day.
pub fn day() -> List<Count> {
  [
    count("International", international(), 10, 258_895_763),
    count("Russian", russian(), 11, 110_917_189),
    count("Frisian", frisian(), 10, 85_817_725),
    count("Turkish", turkish(), 8, 123_285_642),
    count("International, flying kings", international(), 8, 86_724_219, flying_kings),
    count("Club", club.variant(), 8, 112_148_405),
  ]
}

// Small endings, in which a turn has up to 1.3 million different positions.
pub fn endings() -> List<Count> {
  [
    ending("International", international(), 11, 16_032_900_777_825, two_kings_each),
    ending("International", international(), 13, 4_033_107_313_494_478, two_kings_each),
    ending("International", international(), 15, 1_015_271_195_992_817_509, two_kings_each),
    ending("International", international(), 13, 1_080_456_988_928_655, three_kings_to_one),
    // Runs of walks would multiply these positions, though they can never hold a king here.
    ending("Frisian", frisian(), 13, 67_769_273_529_229, two_kings_each),
  ]
}

fn ending(name: Str, take variant: Variant, depth: Size, known: Int, fen: Str) -> Count {
  count("{name}, {fen}", variant, depth, known, fen)
}
