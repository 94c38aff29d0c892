import ./board { Board, Naming, Pattern }

const digits = ascii_set("0123456789")

fn plain_parse(code: Code, text: Str) -> Written fails Rejection {
  var places = List<Place>(), purposes = Set<Purpose>(), rest = text.trim()
  loop {
    name = rest[..rest.skip(rest.find_in(digits) else fail :unreadable(text), digits)]
    places.push(code.layout.place(code.board.square(name) else fail :no_such_square(name)))
    rest = rest[name.size..].trim_start()
    match rest.get(0) else break {
      '-' => purposes.add(:walk)
      'x' | ':' => purposes.add(:capture)
      else => fail :unreadable(text)
    }

    rest = rest[1..].trim_start()
  }

  [purpose] = purposes.keys() else fail :unreadable(text)
  last = places.size - 1
  Written { purpose, from: places[0], via: places[1..last], to: places[last] }
}

fn expect_plain_reading(code: Code, text: Str) {
  plain = ("{plain_parse(code, text)}") catch rejection { "{rejection}" }
  fast = ("{Written.parse(code, text)}") catch rejection { "{rejection}" }
  expect fast == plain
}

const names: List<Text> = [
  "", "1", "0", "12", "50", "51", "007", "676", "6760", "+3", "a1", "b1", "b2", "c03", "a0", "x2",
  "j10", "k1", "a11", "A1", "ab1", "a 1", "é1", "a", "18446744073709551617",
]

test "a move is read as the plain parser reads it" {
  var board = Board { files: 10, ranks: 10, pattern: each(Pattern.all), naming: each(Naming.all) }
  board.holes.push(Square { file: 1, rank: 1 })
  code = Code.new(board)
  for from in names {
    for to in names {
      for text in [
        "{from}{to}",
        "{from}-{to}",
        " {from} x\t{to}\n",
        "a1:{from}x{to}",
        "{from}-c3x{to}",
      ] {
        expect_plain_reading(code, text)
      }
    }
  }
}

test "any text is read as the plain parser reads it" (board: Board, text: Text) {
  expect_plain_reading(Code.new(board), each("", "a1", "1-", "b1x") + text)
}

test "a square has the name that its board gives it" (board: Board, pick: Size) {
  layout = Layout.new(board)
  if layout.in_order.is_empty() { return }
  (from, to) = (layout.in_order[pick % layout.in_order.size], layout.in_order[0])
  expect layout.join_names(from, 'x', to)
    == "{board.name(layout.square(from))}x{board.name(layout.square(to))}"
}
