// Times deep counts, and compares each with the count that's known for it.
import draughts { Game, Variant }
import ../variants

const kings = "B:BK17,K24:W6,9,10,11,20,21,22,23,30,K31,33,37,41,42,43,44,46"
const woldouby = "W:B12,13,14,16,18,19,21,23,24,26:W25,27,28,30,32,33,34,35,37,38"

// Returns whether the count was right.
fn measure(name: Str, variant: Variant, depth: Size, known: Int, fen: Str? = none) -> Bool {
  var game = Game.new(variant)
  if fen is some(text) { game.set_fen(text) }
  start = Clock.monotonic()
  count = game.count_positions(depth)
  seconds = (Clock.monotonic() - start).float_seconds()
  verdict = if count == known { "" } else { ", but should be {known.with_commas()}" }
  Console.print("{name}, {depth} deep: {count.with_commas()} in {seconds.to_fixed(2)} s{verdict}")
  count == known
}

fn main() -> u8 {
  results = [
    measure("International", variants.international(), 9, 41_022_423),
    measure("International kings", variants.international(), 8, 86_724_219, kings),
    measure("Woldouby", variants.international(), 13, 9_872_645, woldouby),
    measure("English", variants.english(), 11, 85_242_128),
    measure("Russian", variants.russian(), 10, 22_444_032),
    measure("Brazilian", variants.brazilian(), 10, 21_560_022),
    measure("Italian", variants.italian(), 10, 17_761_384),
    measure("Spanish", variants.spanish(), 10, 17_743_464),
    measure("Frisian", variants.frisian(), 9, 15_605_069),
    // The usual figure is 10,782,382, which counts routes with identical effects separately.
    measure("Turkish", variants.turkish(), 7, 10_782_308),
  ]

  if results.has(false) { 1 } else { 0 }
}
