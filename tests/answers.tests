// Digests of the package's answers, down to the order of the moves and the words of each rejection.
// A digest should only change along with a rule.
import draughts { Board }
import random
import ../bench/club
import ../variants
import ./helpers/house_rules { random_variant }
import ./helpers/sampling { pick }
import ./helpers/spellings { usual_variant }
import ./helpers/transcript { digest, transcript, transcript_of_routes }

const tall = Board { files: 13, ranks: 15 }
const plain = Board { files: 9, ranks: 7, pattern: :all_squares }

test "well-known variants keep their answers" {
  (variant, known) = each(
    (variants.international(), u64(0x20a6_8f2a_03b1_1b88)),
    (variants.brazilian(), u64(0x036f_5f97_3038_f2e8)),
    (variants.canadian(), u64(0x0516_1591_5e98_db23)),
    (variants.russian(), u64(0x3553_eb8a_133d_c608)),
    (variants.spanish(), u64(0x1c89_73f2_48de_a56b)),
    (variants.english(), u64(0x48a0_07dc_b53f_1604)),
    (variants.italian(), u64(0xa33c_61ea_dac0_c444)),
    (variants.frisian(), u64(0xcaf0_cffa_ad9f_1d9c)),
    (variants.turkish(), u64(0x486a_9778_fd9a_cb62)),
    (club.variant(), u64(0xe1fc_3c3e_6c9e_ec6c)),
    (variants.international_on(tall, 3), u64(0x5033_f9da_ed99_61bf)),
    (variants.international_on(plain, 2), u64(0x4561_4940_38d2_7ed2)),
  )

  var rng = random.new(1)
  expect digest(transcript(edit rng, variant, 6)) == known
}

test "made-up variants keep their answers" {
  known: List<u64> = [
    0xde43_7007_e51c_116b, 0x530c_f685_e5b7_612d, 0x1a65_fe69_51c7_9369, 0x6747_aade_83ec_9b93,
  ]
  group = each(0..4)
  var rng = random.new(u64(group)), text = ""
  for _ in 0..25 {
    variant = if group < 2 { random_variant(edit rng) } else { usual_variant(edit rng) }
    text.add(transcript(edit rng, variant, 2))
  }

  expect digest(text) == known[group]
}

test "routes that are written by their ends or handed over keep their answers" {
  known: List<u64> = [
    0x18b9_4fac_03ec_1392, 0x2480_f4d9_0a72_3a3d, 0xa33c_9b84_fe75_07e3, 0x6e38_e6e5_0aff_791d,
  ]
  group = each(0..4)
  var rng = random.new(u64(group)), text = ""
  for _ in 0..15 {
    var variant = match group {
      0 => pick(edit rng, [variants.italian(), variants.russian(), variants.turkish()])
      1 => random_variant(edit rng)
      else => usual_variant(edit rng)
    }

    variant.set_short_captures(rng.below(2) == 0)
    text.add(transcript_of_routes(edit rng, variant, 4))
  }

  expect digest(text) == known[group]
}
