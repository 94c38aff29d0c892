// Whole records, and the faults that a recorder is told about.
import draughts { Fault, Game, man }
import ../src/helpers { rule_of }
import ../variants { english, international, russian }
import ./helpers/playing { game_after, written }

const white_wins = `[FEN "W:W28:B23"] 1. 28x19`
const black_wins = `[FEN "W:W15:B4,10"]`
const repeated = `[FEN "W:WK47:BK4"] 47-42 4-9 42-47 9-4 47-42 4-9 42-47 9-4`

// Plays a record from the start, and gives its moves or its fault.
fn history_or_fault(record: Str) -> Text {
  var game = Game.new(international())
  game.play_record(record) catch fault { return "{fault}" }
  written(game.history())
}

test "a record is played without its numbers, marks, comments and tags" {
  var game = Game.new(international())
  game.play_record(`[Event "Club night"] 1.32-28 19-23 2. 28x19! {forced} 14x23 0-2`)
  expect written(game.history()) == "32-28 19-23 28x19 14x23" and game.outcome() == :going_on

  for _ in 0..2 { game.take_back() }
  expect written(game.legal_moves()) == "28x19"

  for _ in 0..2 { game.take_back() }
  expect game.position() == international().start()
  expect game.take_back() fails _
}

expect history_or_fault(each("", "*", "\{a}", "1.")) == ""

expect history_or_fault("1.32-28?! 1...19-23 !\r\n2. 28:19\{a}\t2... 14x23[A] * \{b} [C]")
  == "32-28 19-23 28x19 14x23"

test "a record goes on from the current position, and its turns count from 1" {
  var game = game_after(international(), none, "32-28")
  expect game.play_record("19-23 37-32") fails Fault { turn: 2, side: :white, .. }
  game.play_record("1... 19-23")
  expect written(game.history()) == "32-28 19-23"
}

test "a FEN tag sets up its position, and starts a new history" {
  var game = game_after(international(), none, "32-28")
  game.play_record(`[FEN "W:W1"] 1. {a} [FEN "W:W28:B23"] 28x19 2-0`)
  expect written(game.history()) == "28x19" and game.outcome() == :won(:white)

  game.play_record("{repeated} 1-1")
  expect game.history().size == 8 and game.outcome() == :drawn(:repetition)
}

test "a rejected move is a fault, with the usual reason" {
  var game = Game.new(international())
  expect game.play_record("1. 32-28 19-23 2. 37-32 23-29") fails Fault {
    text: "37-32",
    turn: 3,
    side: :white,
    reason: :rejected(:must_capture(move)),
  } and move.notation == "28x19"

  expect game.position() == international().start() and game.history() == []
}

test "the first fault is reported with its text, turn, side and reason" {
  (record, fault) = each(
    ("1.32-29?! \{a", "32-29: that piece can't move that way, but you can play 32-27 or 32-28"),
    ("resigns", `resigns: "resigns" isn't written like 32-28 or c3xe5xg7`),
    ("1.. 32-28", `1..: "1.." isn't written like 32-28 or c3xe5xg7`),
    ("32-28!19-23", `32-28!19-23: "32-28!19-23" isn't written like 32-28 or c3xe5xg7`),
    ("! 32-28", `!: "!" isn't written like 32-28 or c3xe5xg7`),
    ("2-2", "2-2: it's White's turn"),
    ("\{a 32-28", "\{a 32-28: the comment isn't closed"),
    ("* \{a", "\{a: the comment isn't closed"),
    ("[Event 32-28", "[Event 32-28: the tag isn't closed"),
    (`[FEN "B:W51"]`, `[FEN "B:W51"]: the board has no square 51`),
    (`[FEN B:W1]`, `[FEN B:W1]: can't read "[FEN B:W1]" in the position`),
    ("1-1 32-28", "32-28: the record has already ended with a result"),
    ("2-0 0-2", "0-2: the record has already ended with a result"),
  )

  expect history_or_fault(record) == "at turn 1, with White to move, in {fault}"
}

expect history_or_fault(`32-28 [FEN "W:W1"]`)
  == `at turn 2, with Black to move, in [FEN "W:W1"]: a FEN tag has to come before the first move`

expect history_or_fault(`[FEN "B:W32:B1"] 32-28`)
  == "at turn 1, with Black to move, in 32-28: it's Black's turn"

expect history_or_fault("{repeated} 47-42")
  == "at turn 9, with White to move, in 47-42: the game is drawn by repetition"

expect history_or_fault("{white_wins} 1-1")
  == "at turn 2, with Black to move, in 1-1: White has won"

test "a tag that lacks a quote isn't closed by a later one" {
  lines: List<Text> = [
    `[Event "Club night]`,
    `[FEN "W:W32,45:B19,28"]`,
    `[Site "Delft]`,
    "1. 32-27 19-23 *",
  ]

  record = each(
    lines.join("\n"),
    lines.join(" "),
    `[Event "The "Open" Cup"] 1. 32-28`,
    "[Event \"Club night]\n1. 32-28 19-23 2. 37-32\n[Site Delft\"] 33-29",
  )

  var game = Game.new(international())
  expect game.play_record(record) fails fault
    and "{fault}" == "at turn 1, with White to move, in {record}: the tag isn't closed"
  expect game.position() == international().start() and game.history() == []
}

expect history_or_fault(`[Event "The \"Open\" [A] {1}"][ Site "" ][Round 3] 1. 32-28`) == "32-28"

test "a comment that isn't closed doesn't run to the end of the next one" {
  rest = `{good 19-23 2. 37-32 {bad} 20-25`
  expect history_or_fault("1. 32-28 {rest}")
    == "at turn 2, with Black to move, in {rest}: the comment isn't closed"
}

expect history_or_fault(`1. 32-28 {see [1],` + "\n" + `a "classic} {sharp} 19-23`) == "32-28 19-23"

test "a result mustn't contradict a finished game" {
  result = each("2-0", "1-0", "0-2", "0-1", "1-1", "1/2-1/2", "*")
  (moves, allowed) = each(
    (white_wins, "2-0 1-0 *"),
    (black_wins, "0-2 0-1 *"),
    (repeated, "1-1 1/2-1/2 *"),
    ("32-28", "2-0 1-0 0-2 0-1 1-1 1/2-1/2 *"),
  )

  var game = Game.new(international())
  if allowed.words().has(result) {
    game.play_record("{moves} {result}")
  } else {
    expect game.play_record("{moves} {result}") fails Fault { reason: :wrong_result(_), .. }
  }
}

test "a faulty record leaves the position, the history and the progress toward a draw" {
  var game = game_after(international(), "W:WK47:BK4", "47-42 4-9 42-47 9-4 47-42 4-9")
  before = (game.fen(), game.history())
  expect game.play_record(each("{white_wins} 1-1", "42-47 9-4 2-0", "42-48 9-3 \{")) fails _
  expect (game.fen(), game.history()) == before

  game.play_record("42-47 9-4")
  expect game.outcome() == :drawn(:repetition)
}

test "1-1 is a move where a piece may stay on square 1, unless it ends the record" {
  var variant = english()
  variant.add_walk(man, rule_of([:finish]))
  (record, moves) = each(("1-1 21-17", "1-1 21-17"), ("1-1 *", "1-1"), ("1-1", ""))
  var game = Game.new(variant)
  game.play_record(record)
  expect written(game.history()) == moves
}

test "any text is played, or else changes nothing" (parts: List<Text>) {
  var game = game_after(international(), none, "32-28")
  game.play_record(parts.join(each("", " 19-23 ", `[FEN "`, `"]`))) catch _ {
    expect written(game.history()) == "32-28"
  }
}

test "an illegal single jump means the legal capture with its ends, if the caller says so" {
  var game = game_after(international(), "W:WK23:B10,29,37,38,44,K50", "")
  expect game.play_record("23x46") fails Fault {
    turn: 1,
    reason: :rejected(:outranked(:most_pieces, _)),
    ..,
  }

  expect game.check("23x46") fails :outranked(:most_pieces, _)

  game.play_record("23x46", captures_by_ends: true)
  expect written(game.history()) == "23x40x49x32x46" and game.fen() == "B:WK46:B10,K50"
}

test "writing captures by their ends excuses nothing else" {
  var game = game_after(international(), "W:WK23:B10,29,37,38,44,K50", "")
  text = each("23-46", "23x34", "23x40x46", "23x1", "23x51", "23x")
  usual = "{game.check(text)}" catch rejection { "{rejection}" }
  expect game.play_record(text, captures_by_ends: true) fails Fault {
    reason: :rejected(rejection),
    ..,
  } and "{rejection}" == usual
}

test "a single jump with the ends of several legal captures is ambiguous" {
  var game = game_after(international(), "W:WK25:B9,23,30,38,42,44", "")
  expect game.play_record("25x3", captures_by_ends: true) fails fault
    and "{fault.reason}" == "that could be 25x43x32x14x3 or 25x48x37x14x3"
}

test "a legal single jump is never read as a longer capture with its ends" {
  (record, after) = each(("e3xc1", "B:Wc1:Bd6,f6,d4,f4"), ("e3xc5xe7xg5xe3xc1", "B:Wc1:B"))
  var game = game_after(russian(), "W:We3:Bd4,d6,f6,f4,d2", "")
  game.play_record(record, captures_by_ends: each(false, true))
  expect game.fen() == after
}

test "two slips can look like one tag or comment" {
  expect history_or_fault(`[Event "Club night] 1. 32-28 [Site Delft"] 33-29`) == "33-29"
  expect history_or_fault(`1. 32-28 {good 19-23 2. 37-32 bad} 20-25`) == "32-28 20-25"
}

test "move numbers and Result tags aren't checked" {
  var game = Game.new(international())
  game.play_record(`[Result "0-2"] [FEN "W:W28:B23"] 7. 28x19`)
  expect game.outcome() == :won(:white)
}

test "a FEN tag that isn't in capitals is skipped" {
  var game = Game.new(international())
  game.play_record(`[Fen "W:W28:B23"] 32-27`)
  expect game.fen() == game_after(international(), none, "32-27").fen()
}
