type Few = u64 where it < 3

fn entries_of(picks: [(Few, Few, Few, u8)]) -> List<Entry<1>> {
  picks.map(((white, black, plane, lines)) => {
    sides: [Places<1>; 2] = [Places { words: [white] }, Places { words: [black] }]
    Entry<1> { setup: Setup { sides, planes: [Places { words: [plane] }] }, lines: Lines.of(lines) }
  })
}

fn totals(entries: [Entry<1>]) -> Map<Setup<1>, Int> {
  var lines = Map<Setup<1>, Int>()
  for entry in entries {
    lines.get_or_insert(entry.setup, 0) += Int(entry.lines.count)
  }

  lines
}

test "merging keeps each position's lines" (rounds: List<List<(Few, Few, Few, u8)>>) {
  var merger = Merger.new()
  for picks in rounds {
    var entries = entries_of(picks)
    merger.merge(edit entries)
    expect totals(entries) == totals(entries_of(picks))
  }
}

test "a position that comes twice is merged" {
  var entries = entries_of([(1, 2, 0, 3), (1, 2, 0, 4)]), merger = Merger.new()
  merger.merge(edit entries)
  expect entries == entries_of([(1, 2, 0, 7)])
}

test "each entry is in just one group" (picks: List<(Few, Few, Few, u8)>, moved: Side) {
  groups = each(1, 2, 7)
  shard = Shard.of(entries_of(picks), moved, groups)
  var all = List<Entry<1>>()
  for group in 0..groups { all.extend(shard.group(group)) }
  expect all.size == picks.size and totals(all) == totals(entries_of(picks))
}
