// How a game writes its captures when they're short.
import draughts { Game, Instruction, Move, Variant, man }
import ../rules { diagonals, toward }
import ../src/helpers { rule_of, up_right }
import ../variants { brazilian, english, international, russian }
import ./helpers/playing { checked, game_after, listed, shortened, written }

fn short_game(variant: Variant, fen: Str?) -> Game { game_after(shortened(variant), fen, "") }

test "legal captures are written by their ends, and keep their landings and victims" {
  var game = short_game(international(), "W:W32,35:B19,28,30")
  expect listed(edit game) == "32x14 35x13"

  move = game.legal_moves().first_where(move => "{move}" == "32x14") else panic("it's listed")
  expect move.via.map(square => game.board().name(square)) == ["23"]
  expect move.captured.map(square => game.board().name(square)) == ["28", "19"]
}

test "short captures can be turned off again" {
  var variant = shortened(international())
  variant.set_short_captures(false)
  var game = game_after(variant, "W:W32,35:B19,28,30", "")
  expect listed(edit game) == "32x23x14 35x24x13"
}

test "a rejection shows a short capture" {
  var game = short_game(international(), "W:W32,45:B19,28")
  (text, reason) = each(
    ("32x23", "you must take more pieces, as 32x14 does"),
    ("45-40", "you must capture, as 32x14 does"),
    ("32x21", "that piece can't move that way, but you can play 32x14"),
    ("45x34", "that piece can't move that way, but you can play 32x14"),
  )

  expect checked(edit game, text) == reason
}

test "a capture is played, remembered and taken back short, however it was written" {
  var game = short_game(international(), "W:W32,45:B19,28")
  expect "{game.play(each("32x23x14", "32x14", "d4:f6:h8"))}" == "32x14"
  expect game.fen() == "B:W14,45:B" and written(game.history()) == "32x14"
  expect "{game.take_back()}" == "32x14"
}

test "a move from another game is written as this one writes it" {
  fen = "W:W32,45:B19,28"
  var full = game_after(international(), fen, ""), short = short_game(international(), fen)
  expect short.play_move(
    game_after(international(), "W:W45:B1", "45-40").history()[0]
  ) fails :must_capture(Move { notation: "32x14", .. })

  short.play_move(full.check("32x14"))
  full.play_move(short.history()[0])
  expect written(short.history()) == "32x14" and written(full.history()) == "32x23x14"
}

test "captures with the same ends keep their landings" {
  var game = short_game(english(), "W:W28,30:B15,17,18,24,25,26")
  expect listed(edit game) == "28x10 30x21x14 30x23x14"
  expect checked(edit game, "30x14") == "that could be 30x21x14 or 30x23x14"

  _ = game.play("30x23x14")
  expect written(game.history()) == "30x23x14"
}

test "an unfinished capture is shown a short one" {
  var game = short_game(russian(), "W:Wc3,h2:Bd4,f6")
  expect checked(edit game, "c3:e5") == "the capture must go on, as c3xg7 does"
  expect checked(edit game, "c3:e5:g7") == "c3xg7"
}

test "a move with several routes is short, and tells the one that was written" {
  var game = short_game(international(), "W:W37:B21,22,31,32")
  expect listed(edit game) == "37x37"

  via = each("26x17x28", "28x17x26")
  move = game.play("37x{via}x37")
  expect "{move}" == "37x37" and move.via.map(square => game.board().name(square)).join("x") == via
}

test "a record's history and its fault's reason are short, but the fault quotes the record" {
  opening = "1. 32-28 18-23 2. 37-32 23-29 3. 34x23 17-22 4. 28x17"
  var game = short_game(international(), none)
  expect game.play_record("{opening} 19x28") fails fault
    and "{fault}"
      == "at turn 8, with Black to move, in 19x28: you must take more pieces, as 19x26 does"
  expect game.play_record("{opening} 19x28x37") fails fault and fault.text == "19x28x37"

  game.play_record("{opening} 19x28x37x26")
  expect written(game.history()) == "32-28 18-23 37-32 23-29 34x23 17-22 28x17 19x26"
}

test "a capture keeps its landings if its ends would be rejected as a single jump" {
  (variant, demand) =
    each((brazilian(), "you must take more pieces"), (russian(), "the capture must go on"))
  var game = short_game(variant, "W:Wa1:Bb2,b4,d4,b6,d6")
  expect checked(edit game, "a1xc3") == "{demand}, as a1xc3xa5xc7xe5xc3 does"
  expect listed(edit game) == "a1xc3xa5xc7xe5xc3"

  game.play_record("a1xc3", captures_by_ends: true)
  expect written(game.history()) == "a1xc3xa5xc7xe5xc3"
}

test "a smaller capture of several jumps doesn't make a legal one keep its landings" {
  var game = short_game(brazilian(), "W:Wa3:Bb2,d2,d4,d6,f6,f4")
  expect listed(edit game) == "a3xe3"
}

test "a walk with a capture's ends doesn't make it keep its landings, and keeps its own" {
  var variant = russian()
  variant.set_must_capture(false)
  variant.add_walk(man, rule_of([:choose([toward(0, 2)]), :step, :land, :step, :finish]))
  var game = short_game(variant, "W:Wa1:Bb2,b4")
  expect listed(edit game) == "a1-a3-a5 a1xa5"
}

// Takes two men in a line, and notes no landing between them.
const double_jump: List<Instruction> = [
  :choose([up_right]),
  :step,
  :capture(:after_move),
  :step,
  :step,
  :capture(:after_move),
  :step,
]

test "a route with no landings is one more route, whichever is found first" {
  var variant = Variant.new(russian().board)
  both = [rules.jump(diagonals), rule_of(double_jump + [:finish])]
  first = each(0, 1)
  variant.add_capture(man, both[first])
  variant.add_capture(man, both[1 - first])

  var game = short_game(variant, "W:Wa1:Bb2,d4")
  expect listed(edit game) == "a1xe5"
  expect checked(edit game, each("a1xe5", "a1xc3xe5")) == "a1xe5"
}

test "a capture keeps its landings if the route that has none may not stop there" {
  var variant = english()
  goes_on: List<Instruction> = [:prefer("on"), :finish, :label("on"), :step, :finish]
  variant.add_capture(man, rule_of(double_jump + goes_on))

  var game = short_game(variant, "W:Wa1:Bb2,d4")
  expect game.check("a1xe5") fails _
  expect listed(edit game) == "29x11 29x22x15"
}
