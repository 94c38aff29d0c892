// How games end, on positions worked out by hand.
import draughts { Board, Draws, Variant, king, man }
import random
import ../variants { international, international_on }
import ./helpers/playing { game_after }

const there_and_back = "47-42 4-9 42-47 9-4"

fn with_draws(occurrences: Int, quiet_turns: Int) -> Variant {
  var variant = international()
  variant.set_repetition_draw(occurrences)
  variant.set_quiet_draw(quiet_turns, [king])
  variant
}

test "a side with no move has lost" {
  var game = game_after(international(), "W:W28:B23", "")
  expect game.outcome() == :going_on
  _ = game.play("28x19")
  expect game.outcome() == :won(:white) and "{game.outcome()}" == "White has won"

  game.set_fen("W:W15:B4,10")
  expect game.outcome() == :won(:black)
}

test "a drawn game has no moves, but is still counted" {
  var game = game_after(international(), "W:WK47:BK4", "{there_and_back} {there_and_back}")
  expect game.outcome() == :drawn(:repetition) and game.legal_moves() == []
  expect game.play(each("47-42", "1-6", "4x9")) fails rejection
    and "{rejection}" == "the game is drawn by repetition"
  expect game.play("47") fails :unreadable(_)
  expect game.count_positions(1) == 9

  game.take_back()
  expect game.outcome() == :going_on and game.legal_moves().size == 11
  _ = game.play("9-4")
  expect game.outcome() == :drawn(:repetition)

  game.set_position(game.position())
  expect game.outcome() == :going_on
}

test "the same pieces with the other side to move aren't a repetition" {
  var game = game_after(with_draws(2, 50), "W:WK47:BK4", "47-42 4-9 42-38 9-4 38-47")
  expect game.outcome() == :going_on
}

test "a position recurs on a board of any size" {
  var variant = international_on(Board { files: each(8, 20, 26), ranks: each(8, 12) }, 1)
  variant.set_repetition_draw(2)
  var game = game_after(variant, "W:WKa1:BKh2", "a1-b2 h2-g1 b2-a1 g1-h2")
  expect game.outcome() == :drawn(:repetition)
}

test "quiet play counts both sides' turns, and a man's walk ends it" {
  var game = game_after(with_draws(3, 4), "W:WK47,45:BK4,6", "47-42 4-9 42-48 9-3")
  expect game.outcome() == :drawn(:quiet_play)

  game.take_back()
  _ = game.play("6-11")
  expect game.outcome() == :going_on and game.legal_moves().size == 10

  game.take_back()
  _ = game.play("9-3")
  expect game.check("45-40") fails :drawn(:quiet_play)
}

test "neither a king's capture nor the walk that crowns it is quiet" {
  (fen, move) = each(("W:WK47:B42,5", "47x38"), ("W:W6:B5", "6-1"))
  var game = game_after(with_draws(3, 1), fen, move)
  expect game.outcome() == :going_on
}

test "if both draws apply, the reason is repetition" {
  var game = game_after(with_draws(2, 4), "W:WK47:BK4", there_and_back)
  expect game.outcome() == :drawn(:repetition)
}

test "a side with no move loses even where a draw would apply, and even through the walk limit" {
  var variant = international()
  variant.set_walk_limit(king, 1)
  variant.set_quiet_draw(2, [man, king])
  var game = game_after(variant, "W:WK47,15:B4,10,1", "47-42 1-6")
  expect game.outcome() == :won(:black)
  expect game.check("42-48") fails :game_over(:white)
}

// Walks kings about until the game is over, offering no capture and reaching no position three
// times.
fn quiet_turns_allowed(variant: Variant, at_most: Int) -> Int {
  squares = variant.board.squares()
  (first, last) = (variant.board.name(squares[0]), variant.board.name(squares[squares.size - 1]))
  var game = game_after(variant, "W:WK{first}:BK{last}", ""), seen: List<Text> = [game.fen()]
  var rng = random.new(1)
  while game.history().size < at_most and game.outcome() is :going_on {
    safe = game.legal_moves().filter(move => {
      var next = game_after(variant, game.fen(), move.notation)
      seen.count(fen => fen == next.fen()) < 2
        and not next.legal_moves().any(reply => reply.is_capture())
    })

    if rng.choice(safe) is some(move) {
      game.play_move(move)
      seen.push(game.fen())
    } else {
      // A king has been cornered.
      game.take_back()
      seen.pop()
    }
  }

  game.history().size
}

test "four of the well-known variants have draws" {
  (variant, turns) = each(
    (international(), 50),
    (variants.canadian(), 50),
    (variants.russian(), 30),
    (variants.english(), 80),
  )

  expect variant.draws() == Draws { occurrences: 3, quiet_turns: turns, quiet_kinds: [king] }
  expect quiet_turns_allowed(variant, 100) == turns
}

test "the others have none" {
  variant = each(
    variants.brazilian(),
    variants.spanish(),
    variants.italian(),
    variants.frisian(),
    variants.turkish(),
    international_on(Board { files: 10, ranks: 10 }, 4),
  )

  expect variant.draws() == Draws {}
}

test "without draws, a game goes on however often it repeats itself" {
  var game = game_after(variants.frisian(), "W:WK47:BK4", "{there_and_back} ".repeat(50))
  expect game.outcome() == :going_on
}
