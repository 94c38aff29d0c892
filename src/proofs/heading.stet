// Why counting zeros along a line finds the end of a slide.
part of heading

spec fn reach(heading: Heading, blocked: u64, from: Int) -> Int {
  require 0 <= from < 64

  if heading.offset > 0 {
    ((blocked >> from) & heading.line).trailing_zeros()
  } else {
    ((blocked <<% (63 - from)) & heading.line).leading_zeros()
  }
}

proof fn zeros_reach_the_end<n>(heading: Heading, empty: Places<n>, blocked: u64, from: Place) {
  require n == 1, from < 64, heading.fits<n>()
  require every at in 0..64 { has_bit(blocked, at) != heading.enters(u16(at), empty) }
  decreases heading.room_ahead(from)
  claim heading.slides_to(from, empty)
    == from + heading.offset.sign() * reach(heading, blocked, from)
  claim 0 <= heading.slides_to(from, empty) < 64

  if heading.enters(from, empty) {
    zeros_reach_the_end(heading, empty, blocked, u16(from + heading.offset))
    if heading.offset > 0 {
      one_step_up(heading.line, blocked, from, heading.offset)
    } else {
      one_step_down(heading.line, blocked, from, -heading.offset)
    }
  } else {
    no_step(heading.line, blocked, from)
  }
}

proof fn one_step_up(line: u64, blocked: u64, from: Int, step: Int) {
  spec rest = ((blocked >> (from + step)) & line).trailing_zeros()

  require 0 <= from < 64, 0 < step < 64, from + step < 64, from + step + rest < 64
  require line == (line <<% step) | 1, not has_bit(blocked, from)

  claim ((blocked >> from) & line).trailing_zeros() == step + rest by bits
}

proof fn one_step_down(line: u64, blocked: u64, from: Int, step: Int) {
  spec rest = ((blocked <<% (63 - (from - step))) & line).leading_zeros()

  require 0 <= from < 64, 0 < step <= from, step + rest <= from
  require line == (line >> step) | (1 << 63), not has_bit(blocked, from)

  claim ((blocked <<% (63 - from)) & line).leading_zeros() == step + rest

  ahead = blocked <<% (63 - from)
  prove blocked <<% (63 - (from - step)) == ahead <<% step and not has_bit(ahead, 63) by bits
  line_repeats_down(line, ahead, step)
  shifting_adds_zeros((ahead <<% step) & line, step)
}

proof fn line_repeats_down(line: u64, word: u64, step: Int) {
  require 0 < step < 64, line == (line >> step) | (1 << 63), not has_bit(word, 63)
  claim word & line == ((word <<% step) & line) >> step by { cases step }
}

proof fn shifting_adds_zeros(word: u64, step: Int) {
  require 0 < step < 64, step + word.leading_zeros() < 64
  claim (word >> step).leading_zeros() == step + word.leading_zeros() by bits
}

proof fn no_step(line: u64, blocked: u64, from: Int) {
  require 0 <= from < 64, has_bit(blocked, from)
  claim if has_bit(line, 0) { ((blocked >> from) & line).trailing_zeros() == 0 } by bits
  claim if has_bit(line, 63) { ((blocked <<% (63 - from)) & line).leading_zeros() == 0 } by bits
}
