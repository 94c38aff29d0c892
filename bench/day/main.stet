// Times a federation's heavy day: six deep counts, and a season of recorded games. An argument of
// "counts" or "season" runs just that half.
import draughts { Game, Variant }
import /variants
import ./club
import ./season

const kings = "B:BK17,K24:W6,9,10,11,20,21,22,23,30,K31,33,37,41,42,43,44,46"

fn count(name: Str, variant: Variant, depth: Size, fen: Str? = none) {
  var game = Game.new(variant)
  if fen is some(text) { game.set_fen(text) }
  start = Clock.monotonic()
  total = game.count_positions(depth).with_commas()
  Console.print("{name}, {depth} deep: {total} in {(Clock.monotonic() - start).ms()} ms")
}

fn run_counts() {
  count("International", variants.international(), 10)
  count("Russian", variants.russian(), 11)
  count("Frisian", variants.frisian(), 10)
  count("Turkish", variants.turkish(), 8)
  count("Flying kings", variants.international(), 8, kings)
  count("Club", club.variant(), 8)
}

fn run_season() {
  all: List<Variant> = [
    variants.international(),
    variants.brazilian(),
    variants.canadian(),
    variants.russian(),
    variants.spanish(),
    variants.english(),
    variants.italian(),
    variants.frisian(),
    variants.turkish(),
    club.variant(),
  ]

  records = season.make_up(all, 20_000)
  start = Clock.monotonic()
  totals = season.check(all, records)
  Console.print("Season: {totals} in {(Clock.monotonic() - start).ms()} ms")
}

fn main() {
  args = Env.args()
  if not args.any(arg => arg == "season") { run_counts() }
  if not args.any(arg => arg == "counts") { run_season() }
}
