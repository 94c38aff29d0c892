import random
import ../variants
import ./board { Board }
import ./helpers { setup_of }
import ./position { king }
import ./runs { no_runs }
import ./setup { narrowed }
import ./variant { code_of }

test "a count is the same however its work is divided" {
  code = code_of(variants.russian())
  tuning = Tuning {
    group_size: each(1, 20),
    chunk_size: each(3, 1024),
    level_size: each(0, 300, 100_000),
  }

  expect count_positions(code, narrowed<1>(code.start), :white, no_runs, 7, tuning) == 190_146
}

test "a count in parts stops as soon as it's too large" {
  code = code_of(variants.russian())
  setup = setup_of(code, "W:WKc1:BKf8")
  tuning = Tuning { level_size: each(500, 5000) }
  expect count_positions(code, setup, :white, no_runs, 100, tuning) fails _
}

// So many kings for each side, on any squares.
fn scattered_kings(edit rng: random.Rng, code: Code, white: Size, black: Size) -> Setup<1> {
  tag = code.find_tag(king) else panic("the variant has kings")
  var places = copy code.layout.in_order, setup = Setup<1>.empty()
  rng.shuffle(edit places)
  for index, at in places[..white + black] {
    setup.put(at, if index < white { :white } else { :black }, tag)
  }

  setup
}

// Counts by keeping each position of a turn just once. Also gives the most that any turn had.
fn count_by_map(code: Code, setup: Setup<1>, depth: Size) -> (Int, Size) {
  var level: List<Entry<1, 0>> = [Entry { setup, runs: [], lines: Lines.of(1) }], most = 1
  var expander = Expander<1, 0>.new(), children = List<Entry<1, 0>>()
  for turn in 0..depth {
    expander.expand(code, level, Side.all[turn % 2], edit children)
    var next = Map<(u64, u64), Entry<1, 0>>()
    for child in children {
      kings = (child.setup.sides[0].words[0], child.setup.sides[1].words[0])
      next.get_or_insert(kings, Entry { ..child, lines: Lines.of(0) }).lines.add(child.lines)
    }

    (level, most) = (next.values(), max(most, next.size))
  }

  (Int(level.sum(entry => entry.lines.count)), most)
}

// This is a real count in miniature. If it were worked in parts, each turn would multiply its time,
// and it would pass the time limit by far.
test "an ending whose positions fit in a third of a level is counted quickly, however deep" {
  code = code_of(variants.international_on(Board { files: 6, ranks: 6 }, 1))
  (white, black) = each((1, 1), (2, 1), (1, 2), (2, 2), (3, 1))
  var rng = random.new(u64(each(0..2)))
  setup = scattered_kings(edit rng, code, white, black)

  (count, most) = count_by_map(code, setup, 22)
  tuning = Tuning { group_size: 8, chunk_size: 32, level_size: 3 * most }
  expect count_positions(code, setup, :white, no_runs, 22, tuning) == count
}

test "a part stays near its limit, even if all of its parents are in one group" {
  code = code_of(variants.international())
  setup = setup_of(code, "W:WK46-50:B1")
  tuning = Tuning { chunk_size: 2 }

  // White makes every move, so Black's pieces are the same in each entry.
  var found: List<List<Entry<1, 0>>> = [[Entry { setup, runs: [], lines: Lines.of(1) }]]
  for _ in 0..4 {
    var level = Level.of(found, :white, 10, tuning)
    found = level.advance(code, 1000, tuning)
  }

  expect 1000 < found.sum(entries => entries.size) < 2200
}
