// A club's own variant, built from instructions.
import draughts { Board, Rule, Square, Variant, king, man }
import /rules { diagonals, forward_diagonals }

pub fn variant() -> Variant {
  holes: List<Square> = [Square { file: 3, rank: 3 }, Square { file: 6, rank: 4 }]
  var club = Variant.new(Board { files: 10, ranks: 8, holes })
  club.place(man, :rows(1, 3))
  club.add_walk(man, rules.walk(forward_diagonals))
  club.add_walk(man, vault())
  club.add_capture(man, rules.jump(diagonals))
  club.add_promotion(man, :far_row, king)
  club.add_walk(king, rules.slide(diagonals))
  club.add_capture(king, fly_and_stop_behind())
  club.set_priorities([:most_pieces])
  club
}

fn vault() -> Rule {
  var rule = Rule.new()
  rule.choose(forward_diagonals)
  rule.step()
  rule.test(:friend)
  rule.step()
  rule.finish()
  rule
}

fn fly_and_stop_behind() -> Rule {
  var rule = Rule.new()
  rule.label("again")
  rule.choose(diagonals)
  rule.label("approach")
  rule.step()
  rule.fork("take")
  rule.test(:empty)
  rule.jump("approach")

  rule.label("take")
  rule.capture()
  rule.step()
  rule.test(:empty)
  rule.land()
  rule.prefer("again")
  rule.finish()
  rule
}
