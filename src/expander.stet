// Plays or counts all the moves of many positions, which have the same side to move.
import cpu/simd512
import ./batch { Batch, Family }
import ./board { Side }
import ./bytecode { Code }
import ./frontier { Entry, has_walk_limit }
import ./generator { Generator }
import ./lines { Lines }
import ./move_list { MoveList }
import ./places { for_each_bit }
import ./row { Row, lanes }
import ./runs { Run, no_runs }
import ./setup { Setup }

pub type Expander<n, r> { generator: Generator<n>, list: MoveList }

pub fn Expander.new() -> Expander<n, r> {
  Expander { generator: Generator.new(Setup<n>.empty(), :white, no_runs), list: MoveList.new() }
}

// Replaces the children with the positions after each of the parents' moves.
pub fn Expander.expand(
  edit self,
  code: Code,
  parents: [Entry<n, r>],
  turn: Side,
  edit children: List<Entry<n, r>>,
) {
  children.clear()
  if n == 1 { return @expand_batches(code, parents, turn, edit children) }
  for parent in parents { @expand_one(code, parent, turn, edit children) }
}

// The number of lines that go one move beyond these positions.
pub fn Expander.count(edit self, code: Code, entries: [Entry<n, r>], turn: Side) -> Lines {
  if n == 1 { return @count_batches(code, entries, turn) }
  var total = Lines.of(0)
  for entry in entries { total.add(@count_one(code, entry, turn)) }
  total
}

simd fn Expander.count_batches(edit self, code: Code, entries: [Entry<n, r>], turn: Side) -> Lines {
  simd512.enable()
  var total = Lines.of(0)
  for chunk in entries.chunks(lanes) {
    batch = Batch.of(code, chunk, turn)
    captures = batch.captures(code)
    var unsure = copy captures.unsure
    if has_walk_limit<r>() {
      for lane, entry in chunk {
        if entry.runs[Int(turn)].held(code, entry.setup, turn) is not none {
          unsure.words[lane] = 1
        }
      }
    }

    var counts = captures.count.unless(unsure)
    batch.for_each_walk(code, unsure, captures, (_, ends) => counts = counts.plus_sizes(ends))

    for lane, entry in chunk { total.add(entry.lines.times(counts.words[lane])) }
    for_each_bit(unsure.used_lanes(), lane => total.add(@count_one(code, chunk[lane], turn)))
  }

  total
}

simd fn Expander.expand_batches(
  edit self,
  code: Code,
  parents: [Entry<n, r>],
  turn: Side,
  edit children: List<Entry<n, r>>,
) {
  simd512.enable()
  for chunk in parents.chunks(lanes) {
    batch = Batch.of(code, chunk, turn)
    captures = batch.captures(code)
    var skipped = captures.unsure.either(captures.going_on)
    if has_walk_limit<r>() { skipped = skipped.either(batch.limited(code)) }
    batch.for_each_jump(
      code,
      skipped,
      (family, ends) => add_children(code, batch, chunk, family, ends, edit children),
    )
    batch.for_each_walk(
      code,
      skipped,
      captures,
      (family, ends) => add_children(code, batch, chunk, family, ends, edit children),
    )
    for_each_bit(skipped.used_lanes(), lane => @expand_one(code, chunk[lane], turn, edit children))
  }
}

// Each pass plays one of the family's moves in every lane that still has one. None of those
// lanes has a limited piece to move, so the move leaves its side with no run.
inline fn add_children<n, r>(
  code: Code,
  batch: Batch,
  parents: [Entry<n, r>],
  family: Family,
  ends: Row,
  edit children: List<Entry<n, r>>,
) {
  side = Int(batch.turn)
  changes_on = code.pieces[family.tag].changes_on[side].words[0]
  ends_as_second = Row.of(if family.tag == 0 { changes_on } else { ~changes_on })
  taken = Row.of(if family.is_jump { u64.max_value() } else { 0 })

  var left = ends
  while not left.is_empty() {
    to = left.map(word => word & (0 -% word))
    cleared = to.shifted(-family.offset).either(to.shifted(-family.offset / 2).both(taken))
    (own, enemy) = (batch.own.without(cleared).either(to), batch.enemy.without(cleared))
    second = batch.second.without(cleared).either(to.both(ends_as_second))
    (white, black) = if side == 0 { (own, enemy) } else { (enemy, own) }
    for_each_bit(left.used_lanes(), lane => {
      var runs = parents[lane].runs
      if has_walk_limit<r>() { runs[side] = Run {} }
      children.push(Entry {
        setup: Setup<n>.of_words(white.words[lane], black.words[lane], second.words[lane]),
        runs,
        lines: parents[lane].lines,
      })
    })

    left = left.without(to)
  }
}

fn Expander.expand_one(
  edit self,
  code: Code,
  parent: Entry<n, r>,
  turn: Side,
  edit children: List<Entry<n, r>>,
) {
  @list_moves(code, parent, turn)
  for move in @list.moves {
    var runs = parent.runs
    if has_walk_limit<r>() { runs.copy_from(@generator.runs_after(code, move)) }
    children.push(Entry { setup: @generator.after(@list, move), runs, lines: parent.lines })
  }
}

fn Expander.count_one(edit self, code: Code, entry: Entry<n, r>, turn: Side) -> Lines {
  @list_moves(code, entry, turn)
  entry.lines.times(u64(@list.moves.size))
}

fn Expander.list_moves(edit self, code: Code, entry: Entry<n, r>, turn: Side) {
  (@generator.setup, @generator.turn) = (entry.setup, turn)
  if has_walk_limit<r>() { @generator.runs.copy_from(entry.runs) }
  @generator.generate(code, edit @list)
}
