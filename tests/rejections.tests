// What a recorder is told about each move that it checks.
import draughts { Board, Game, Move, Square, Variant, king }
import ../variants { brazilian, english, international, international_on, italian, russian }

// Plays a text, and gives its move and the next position, or else its reason.
fn played(variant: Variant, fen: Str, text: Str) -> Text {
  var game = Game.new(variant)
  game.set_fen(fen)
  move = game.play(text) catch rejection { return "{rejection}" }
  "{move} gives {game.fen()}"
}

test "a move that makes no sense on this board" {
  (text, reason) = each(
    ("", `"" isn't written like 32-28 or c3xe5xg7`),
    ("32", `"32" isn't written like 32-28 or c3xe5xg7`),
    ("32-", `"32-" isn't written like 32-28 or c3xe5xg7`),
    ("32-28x19", `"32-28x19" isn't written like 32-28 or c3xe5xg7`),
    ("32é28", `"32é28" isn't written like 32-28 or c3xe5xg7`),
    ("32-51", "the board has no square 51"),
    ("33-28", "there's no piece on 33"),
    ("1-6", "it's White's turn"),
    ("37-32", "there's already a piece on 32"),
    ("32-38", "that piece can't move that way, but you can play 32-27 or 32-28"),
    ("32x28", "that piece can't move that way, but you can play 32-27 or 32-28"),
  )

  expect played(international(), "W:W32,37:B1", text) == reason
}

expect played(international(), "W:W32:B1", " d4 - e5 ") == "32-28 gives B:W28:B1"
expect played(international(), "W:W6:B2", "6-1") == "6-1 gives B:WK1:B2"
expect played(international(), "B:W32", "1-6") == "the game is over, since Black has no move"
expect played(international(), "W:W32,50:B28", "50-45") == "you must capture, as 32x23 does"

test "a smaller capture is shown a larger one, whether it's another or stops short" {
  fen = "W:WKa1,h6:Bc3,f4,g7,h8"
  expect played(brazilian(), fen, each("h6xf8", "a1xe5", "a1xd4"))
    == "you must take more pieces, as a1xe5xg3 does"
}

test "with a free choice, a capture may be small but has to be finished" {
  fen = "W:WKa1,h6:Bc3,f4,g7,h8"
  expect played(russian(), fen, "h6:f8") == "h6xf8 gives B:WKf8,Ka1:Bh8,f4,c3"
  expect played(russian(), fen, each("a1xe5", "a1xd4"))
    == "the capture must go on, as a1xe5xg3 does"
}

test "a rejection names the priority that decided it" {
  expect played(italian(), "W:WK32,29:B28,26", "29x22")
    == "you must capture with a more valuable piece, as 32x23 does"
  expect played(italian(), "W:WK32,K29:B28,K26", "32x23")
    == "you must take more valuable pieces, as 29x22 does"
  expect played(italian(), "W:WK32,K29:BK28,20,26,K18", "29x13")
    == "you must take a more valuable piece sooner, as 32x23x16 does"
}

test "a move that's listed once is accepted by any of its routes" {
  route = each("c1xa3xc5xe3xc1", "c1xe3xc5xa3xc1")
  expect played(russian(), "W:Wc1:Bb2,d2,b4,d4", route) == "{route} gives B:Wc1:B"
  expect played(russian(), "W:Wc1:Bb2,d2,b4,d4", "c1xc1") == "c1xa3xc5xe3xc1 gives B:Wc1:B"
}

test "a short form that fits two moves is rejected" {
  expect played(english(), "W:W30:B25,26,17,18", "30x14") == "that could be 30x21x14 or 30x23x14"
}

test "a single jump isn't taken as short for a larger capture that ends on the same square" {
  reason = "you must take more pieces, as a1xc3xa5xc7xe5xc3 does"
  expect played(brazilian(), "W:Wa1:Bb2,b4,d4,b6,d6", "a1xc3") == reason
}

test "an x can be a file" {
  widest = international_on(Board { files: 26, ranks: 26 }, 1)
  expect played(widest, "W:Wx2:By3,y5", "x2xz4xx6") == "x2xz4xx6 gives B:Wx6:B"
}

test "a move from an earlier position isn't played" {
  var game = Game.new(international())
  move = game.check("32-28")
  game.play_move(move)
  expect game.play_move(move) fails :no_piece("32")
}

test "a smaller capture from another club's game is shown a larger one" {
  var numbered = Game.new(english()), strict = Game.new(brazilian())
  numbered.set_fen("W:Wa1,h2:Bb2,d4,g3")
  strict.set_position(numbered.position())
  expect strict.play_move(numbered.check("28x19")) fails :outranked(:most_pieces, _)
}

test "a capture that's finished in another club's game may have to go on in this one" {
  var forward_only = Game.new(english())
  forward_only.set_fen("W:Wa1:Bb2,d2")
  (variant, reason) = each(
    (russian(), "the capture must go on, as a1xc3xe1 does"),
    (brazilian(), "you must take more pieces, as a1xc3xe1 does"),
  )

  var game = Game.new(variant)
  game.set_position(forward_only.position())
  expect game.play_move(forward_only.check("a1xc3")) fails rejection and "{rejection}" == reason
}

test "an outranked capture has the same reason, whichever victim it names first" {
  var game = Game.new(italian())
  game.set_fen("B:W10,K11,20,K28:BK15")
  squares = game.board().squares()
  captured = each([20, 28], [28, 20]).map(number => squares[number - 1])
  (from, to) = (squares[15 - 1], squares[31 - 1])
  move = Move { from, via: [], to, captured, becomes: king, notation: "15x24x31" }
  expect game.play_move(move) fails rejection
    and "{rejection}" == "you must take a more valuable piece sooner, as 15x6x13 does"
}

test "a move to a square that the board lacks is rejected" {
  var game = Game.new(russian())
  file = each(Int.min_value(), -1, 2, 9, Int.max_value())
  move = Move { ..game.check("c3-d4"), to: Square { file, rank: 3 } }
  expect game.play_move(move) fails :no_such_square(name) and name == "at file {file}, rank 3"
}

test "a move that claims other victims is rejected" (captured: List<Square>) {
  var game = Game.new(brazilian())
  game.set_fen("W:Wa1,h2:Bb2,d4,g3")
  move = game.check("a1xe5")
  changed = Move { ..move, captured: captured + each([move.captured[0]], [move.captured[1]]) }
  if changed.effects() != move.effects() { expect game.play_move(changed) fails :no_such_move(_) }
}

test "any text is either played or rejected" (text: Text) {
  _ = played(russian(), "W:Wc3:Bh8", each("", "c3", "c3-") + text)
}
