const international = Board { files: 10, ranks: 10, naming: :numbers_from_black }

fn rewritten(fen: Str) -> Text { Position.from_fen(international, fen).fen(international) }

expect rewritten("W:W31-33,K50:B2,1") == "W:W31,32,33,K50:B1,2"
expect rewritten(" B: BT7, M8 :Wa1. ") == "B:W46:BT7,8"
expect rewritten("W:W:B") == "W:W:B"
expect rewritten("") fails :unreadable("")
expect rewritten("W") fails :unreadable("W")
expect rewritten("W:é1") fails :unreadable("é1")
expect rewritten("W:W5-3") fails :unreadable("5-3")
expect rewritten("W:W40-51") fails :no_such_square("51")
expect rewritten("W:W1-5:B3") fails :square_used_twice("3")

test "a position reads back as it was written" (turn: Side, pieces: List<(u8, Piece)>) {
  board = Board { ..international, naming: each(:coordinates, :numbers_from_white) }
  squares = board.squares()
  position = Position { turn, pieces: Map.of(pieces, ((at, piece)) => (squares[at % 50], piece)) }
  expect Position.from_fen(board, position.fen(board)) == position
}

test "any text is either read or refused" (text: Text) {
  _ = rewritten(each("", "W:", "W:WK") + text) catch _ { return }
}
