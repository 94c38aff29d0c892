// The rules in which the well-known variants differ, each on a position worked out by hand.
import draughts { Game, Variant, king }
import ../variants {
  brazilian, english, frisian, international, italian, russian, spanish, turkish,
}
import ./helpers/playing { game_after }

// Each move is written in coordinates, with the kind that the piece ends as.
fn moves(variant: Variant, fen: Str) -> List<Text> {
  var game = Game.new(variant)
  game.set_fen(fen)
  board = draughts.Board { ..variant.board, naming: :coordinates }
  texts = game.legal_moves().map(move => {
    names = ([move.from] + move.via + [move.to]).map(square => board.name(square))
    "{names.join(if move.is_capture() { "x" } else { "-" })} {Char(move.becomes)}"
  })

  texts.sorted()
}

test "a man that passes the far row is crowned in Russia, but not in Brazil, and stops in England" {
  fen = "W:Wb6:Bc7,e7"
  expect moves(russian(), fen) == ["b6xd8xf6 K", "b6xd8xg5 K", "b6xd8xh4 K"]
  expect moves(brazilian(), fen) == ["b6xd8xf6 M"]
  expect moves(english(), fen) == ["b6xd8 K"]
  expect moves(russian(), "W:Wb6:Bc7") == ["b6xd8 K"]
}

test "a flying king has to land where it can go on" {
  expect moves(russian(), "W:WKa1:Bc3,f4") == ["a1xe5xg3 K", "a1xe5xh2 K"]
}

test "a captured piece stays in the way until the move is over" {
  // The king would go on from d4 to take b6, if c5 weren't still there.
  expect moves(brazilian(), "W:WKa3:Bc5,f6,g3,e3,b6") == ["a3xe7xh4xf2xd4 K"]
}

test "a Turkish king crosses the squares that it has cleared, but never turns straight back" {
  expect moves(turkish(), "W:WKc1:Bb1,g1") == ["c1xa1 K", "c1xh1 K"]
  expect moves(turkish(), "W:WKa3:Bc3,e4,d5,c2") == ["a3xe3xe5xc5xc1 K"]
}

test "an Italian man can't take a king" { expect moves(italian(), "W:Wb1:BKc2") == ["b1-a2 M"] }

test "Italy ranks by number, then capturer, then kings taken, then the earliest king" {
  expect moves(italian(), "W:WKh1,b1:Bg2,c2,c4") == ["b1xd3xb5 M"]
  expect moves(italian(), "W:WKh1,b1:Bg2,c2") == ["h1xf3 K"]
  expect moves(italian(), "W:WKh1,Kb1:Bg2,Kc2") == ["b1xd3 K"]
  expect moves(italian(), "W:WKh1,Kb1:BKg2,g4,c2,Kc4") == ["h1xf3xh5 K"]
}

test "Spain takes the most pieces, and then the most kings" {
  expect moves(spanish(), "W:Wh1,b1:BKg2,c2") == ["h1xf3 M"]
  expect moves(spanish(), "W:Wh1,b1:BKg2,c2,c4") == ["b1xd3xb5 M"]
}

test "in Friesland a king is worth more than one man and less than two" {
  expect moves(frisian(), "W:Wa1,i1:BKa3,i3") == ["a1xa5 M"]
  expect moves(frisian(), "W:Wa1,i1:BKa3,i3,i7") == ["i1xi5xi9 M"]
}

test "where a king lands between two captures on one line makes no difference" {
  expect moves(international(), "W:WKa1:Bb2,i9") == ["a1xc3xj10 K"]
}

test "a range of squares on a board without numbers runs from Black's side" {
  expect game_after(russian(), "W:Wf2-c1:Bh8", "").fen() == "W:Wf2,h2,a1,c1:Bh8"
}

test "a man that's set up on the far row stays a man" {
  expect game_after(international(), "W:W1,32:B19", "32-27").fen() == "B:W1,27:B19"
}

test "only one promotion applies to a move" {
  var variant = brazilian()
  variant.set_value('Q', 3)
  variant.add_promotion(king, :far_row, 'Q')
  expect game_after(variant, "W:Wa7:Bh6", "a7-b8").fen() == "B:WKb8:Bh6"
  expect game_after(variant, "W:WKa7:Bh6", "a7-b8").fen() == "B:WQb8:Bh6"
}

test "two pieces' moves are both listed, even if they leave the same board" {
  var game = game_after(frisian(), "W:WK26,K27:B17,18,33,37", "")
  round_trip = each("26x12x29x42x26", "27x7x29x47x27")
  legal = game.legal_moves()
  expect legal.size == 18 and legal.any(move => move.notation == round_trip)

  _ = game.play(round_trip)
  expect game.fen() == "B:WK26,K27:B"
}

const opening = Game.new(english())

test "a game can be a constant" {
  var game = copy opening
  expect game.legal_moves().size == 7
}
