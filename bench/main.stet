// Times deep counts and a season of recorded games, and exits with 1 if an answer is wrong. The
// arguments name the suites to run, and with none it runs them all.
import draughts { Game, Variant }
import /variants
import ./club
import ./counts { Count }
import ./season { Totals }

type Suite = well_known | day | season | endings

// Each of these returns whether its answers were right.
fn Suite.run(self) -> Bool {
  match self {
    :well_known => time_counts(counts.well_known())
    :day => time_counts(counts.day())
    :season => time_season()
    :endings => time_counts(counts.endings())
  }
}

fn time_counts(all: [Count]) -> Bool { not all.map(count => time_count(count)).has(false) }

fn time_count(count: Count) -> Bool {
  var game = Game.new(count.variant)
  if count.fen is some(fen) { game.set_fen(fen) }
  title = "{count.name}, {count.depth} deep"
  time(title, count.known.with_commas(), () => game.count_positions(count.depth).with_commas())
}

fn time_season() -> Bool {
  all: List<Variant> = [
    variants.international(),
    variants.brazilian(),
    variants.canadian(),
    variants.russian(),
    variants.spanish(),
    variants.english(),
    variants.italian(),
    variants.frisian(),
    variants.turkish(),
    club.variant(),
  ]

  records = season.make_up(all, 20_000)
  known = Totals { listed: 14_099_817, played: 1_839_063, rejected: 190_328, letters: 8_944_477 }
  time("Season", "{known}", () => "{season.check(all, records)}")
}

fn time<E>(title: Str, known: Str, work: fn() -> Text fails E) -> Bool fails E {
  start = Clock.monotonic()
  answer = work()
  elapsed = Clock.monotonic() - start
  complaint = if answer == known { "" } else { ", but should be {known}" }
  Console.print("{title}: {answer} in {elapsed.ms()} ms{complaint}")
  answer == known
}

fn main() -> u8 {
  names = Env.args()
  if not names.all(name => Suite.all.any(suite => name == suite.name)) {
    Log.line("the suites are well_known, day, season and endings")
    return 2
  }

  chosen = Suite.all.filter(suite => names.is_empty() or names.any(name => name == suite.name))
  if chosen.map(suite => suite.run()).has(false) { 1 } else { 0 }
}
