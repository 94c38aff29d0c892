fn standing(capturer: Value, victims: [Value], priorities: [Priority]) -> Standing {
  Haul { capturer, victims }.against(Haul { capturer: 1, victims: [1, 2] }, priorities)
}

expect standing(2, [2], Priority.all) == :below(:most_pieces)
expect standing(1, [1, 1, 1], Priority.all) == :above(:most_pieces)
expect standing(2, [1, 1], [:most_value, :strongest_capturer]) == :below(:most_value)
expect standing(2, [1, 1], [:strongest_capturer, :most_value]) == :above(:strongest_capturer)
expect standing(1, [2, 1], Priority.all) == :above(:strongest_first)
expect standing(1, [2, 1], [:most_pieces, :most_value]) == :level
expect standing(1, [1], []) == :level
expect standing(1, [u32.max_value(), u32.max_value()], [:most_value]) == :above(:most_value)
