import random
import ../tests/helpers/house_rules { random_position }
import ../tests/helpers/spellings { usual_variant }
import ../variants
import ./setup { has_room }
import ./variant { Variant, code_of }

fn in_order(entries: [Entry<1, 0>]) -> List<Entry<1, 0>> {
  entries.sorted_by(entry => {
    Setup { sides, planes } = entry.setup
    (entry.lines.count, sides[0].words[0], sides[1].words[0], planes[0].words[0])
  })
}

// Most of the pieces are men, since a king often leaves its whole position to the machine.
fn expect_batches_agree(edit rng: random.Rng, variant: Variant, positions: Size) {
  code = code_of(variant)
  if not has_room<1>(code.layout.size, code.pieces.size) { return }  // It would never be batched.
  parents = List.filled_by(positions, index => {
    var setup = Setup<1>.empty()
    for square, piece in random_position(edit rng, variant, 15 + index % 50).pieces {
      setup.put(code.layout.place(square), piece.side, u8(rng.below(20) == 0))
    }

    Entry<1, 0> { setup, runs: [], lines: Lines.of(u64(index + 1)) }
  })

  var expander = Expander<1, 0>.new(), batched = List<Entry<1, 0>>()
  for turn in Side.all {
    var plain = List<Entry<1, 0>>()
    for parent in parents { expander.expand_one(code, parent, turn, edit plain) }
    expander.expand(code, parents, turn, edit batched)
    expect in_order(batched) == in_order(plain)
    expect expander.count(code, parents, turn).count == plain.sum(child => child.lines.count)
  }
}

test "a batch has the moves that its positions have one at a time" {
  var rng = random.new(1)
  variant = each(variants.russian(), variants.italian(), variants.frisian(), variants.turkish())
  expect_batches_agree(edit rng, variant, 1000)
}

test "a batch has those moves under made-up rules too" {
  set_time_limit(120s)
  var rng = random.new(u64(each(0..100)))
  variant = usual_variant(edit rng)
  expect_batches_agree(edit rng, variant, 50)
}

test "two worthless men are no better than one" {
  var variant = variants.frisian(), rng = random.new(1)
  variant.set_value('M', 0)
  expect_batches_agree(edit rng, variant, 200)
}
