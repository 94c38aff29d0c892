// Reads a written move, and writes out a listed one.
import ./board { Square, whereabouts }
import ./bytecode { Code }
import ./effect { Effect, equal_part_is_all, has_all }
import ./layout { Layout }
import ./move { Move, all_differ }
import ./move_list { ListedMove, MoveList }
import ./places { Place }
import ./referee { Rejection }
import ./verifier { Purpose }

pub data Written { purpose: Purpose, from: Place, via: List<Place>, to: Place }

// Squares are joined by "-" in a walk, and by "x" or ":" in a capture.
pub inline fn Written.parse(code: Code, text: Str) -> Written fails Rejection {
  claim if fails rejection { rejection is :unreadable(_) | :no_such_square(_) }

  var at: Size = 0
  from = read_square(code, text, edit at)
  var via = List<Place>(), walks = false, captures = false
  loop {
    match text.get(at) else fail :unreadable(text) {
      '-' => walks = true
      'x' | ':' => captures = true
      else => fail :unreadable(text)
    }

    at += 1
    to = read_square(code, text, edit at)
    if at == text.size {
      if walks and captures { fail :unreadable(text) }
      return Written { purpose: if walks { :walk } else { :capture }, from, via, to }
    }

    via.push(to)
  }
}

// Writes a move by its ends. It may be from another game, which names the squares differently.
pub fn Written.ends_of(code: Code, move: Move) -> Written fails Rejection {
  claim if fails rejection { rejection is :no_such_square(_) }

  purpose: Purpose = if move.is_capture() { :capture } else { :walk }
  Written { purpose, from: place_of(code, move.from), via: [], to: place_of(code, move.to) }
}

fn place_of(code: Code, square: Square) -> Place fails Rejection {
  if not code.board.has(square) { fail :no_such_square(whereabouts(square)) }
  code.layout.place(square)
}

// Reads a name and the spaces around it. An x can be a file too, so a name runs to the end of its
// digits, and not to the next x.
inline fn read_square(code: Code, text: Str, edit at: Size) -> Place fails Rejection {
  skip_while(text, edit at, byte => byte.is_space())
  start = at
  skip_while(text, edit at, byte => not byte.is_digit())
  if at == text.size { fail :unreadable(text) }

  letters = text.bytes[start..at]
  var number = 0
  while at < text.size and text[at].is_digit() {
    // A number that's already too large for any square stays too large.
    if number <= 26 * 26 { number = 10 * number + (text[at] - '0') }
    at += 1
  }

  place = find_place(code, letters, number) else fail :no_such_square(text[start..at])
  skip_while(text, edit at, byte => byte.is_space())
  place
}

inline fn skip_while(text: Str, edit at: Size, passes: fn(u8) -> Bool) {
  while at < text.size and passes(text[at]) { at += 1 }
}

inline fn find_place(code: Code, letters: [u8], number: Int) -> Place? {
  board = code.board
  layout = code.layout
  match letters {
    [] if board.naming is not :coordinates => layout.in_order.get(number - 1)
    [letter] if 0 <= Int(letter) - 'a' < board.files and 1 <= number <= board.ranks => {
      layout.find(Square { file: letter - 'a', rank: number - 1 })
    }
    else => none
  }
}

pub inline fn unpack(code: Code, list: MoveList, move: ListedMove) -> Move {
  claim is_unpacked(result, list.effect_of(move), code)
  claim result.takes_each_once()

  unpack_as(code, list, move, move.is_short)
}

pub inline fn unpack_as(code: Code, list: MoveList, move: ListedMove, is_short: Bool) -> Move {
  claim is_unpacked(result, list.effect_of(move), code)
  claim result.takes_each_once()

  layout = code.layout
  Move {
    from: layout.square(move.from),
    via: squares_of(layout, list.via_of(move)),
    to: layout.square(move.to),
    captured: squares_of(layout, list.victims_of(move)),
    becomes: code.pieces[move.becomes].kind,
    notation: notation_of(layout, move, list.via_of(move), is_short),
  }
}

pub inline fn unpack_plain_walk(code: Code, move: ListedMove) -> Move {
  layout = code.layout
  notation = layout.join_names(move.from, '-', move.to)
  becomes = code.pieces[move.becomes].kind
  Move {
    from: layout.square(move.from),
    via: [],
    to: layout.square(move.to),
    captured: [],
    becomes,
    notation,
  }
}

fn squares_of(layout: Layout, places: [Place]) -> List<Square> {
  claim are_squares_of(layout, places, result)

  places.map(at => layout.square(at))
}

fn notation_of(layout: Layout, move: ListedMove, via: [Place], is_short: Bool) -> Text {
  sign: Ascii = if move.is_capture { 'x' } else { '-' }
  if via.is_empty() or is_short { return layout.join_names(move.from, sign, move.to) }

  var letters = List<Ascii>()
  letters.reserve(4 * (via.size + 2))
  layout.add_name(move.from, sign, edit letters)
  for at in via { layout.add_name(at, sign, edit letters) }
  layout.add_name(move.to, sign, edit letters)
  letters.pop()
  Text.of(letters)
}

pub fn unpack_all(code: Code, list: MoveList) -> List<Move> {
  claim are_unpacked(result, list, code)
  claim every move in result { move.takes_each_once() }
  claim if list.has_no_repeats() { all_differ(result) }

  if list.has_only_plain_walks() { return list.moves.map(move => unpack_plain_walk(code, move)) }
  list.moves.map(move => unpack(code, list, move))
}

pub fn has_effects_of(move: Move, code: Code, list: MoveList, listed: ListedMove) -> Bool {
  claim result == has_effect(move, list.effect_of(listed), code)

  layout = code.layout
  layout.square(listed.to) == move.to
    and layout.square(listed.from) == move.from
    and code.pieces[listed.becomes].kind == move.becomes
    and list.victims_of(listed).size == move.captured.size
    and list.victims_of(listed).all(at => move.captured.has(layout.square(at)))
}

// Whether a move has an effect, by whatever route.
pub spec fn has_effect(move: Move, effect: Effect, code: Code) -> Bool {
  code.layout.is_square_of(effect.from, move.from)
    and code.layout.is_square_of(effect.to, move.to)
    and effect.becomes < code.pieces.size
    and code.pieces[effect.becomes].kind == move.becomes
    and move.captured.size == effect.victims.size
    and every at in effect.victims {
      any square in move.captured { code.layout.is_square_of(at, square) }
    }
}

pub spec fn is_listed_in(move: Move, list: MoveList, code: Code) -> Bool {
  move.takes_each_once() and any i in 0..list.moves.size { has_effect(move, list.effect(i), code) }
}

pub spec fn are_unpacked(moves: [Move], list: MoveList, code: Code) -> Bool {
  moves.size == list.moves.size
    and every i in 0..moves.size { is_unpacked(moves[i], list.effect(i), code) }
}

// Whether a move is an effect, with squares for its places and a kind for its tag.
pub spec fn is_unpacked(move: Move, effect: Effect, code: Code) -> Bool {
  code.layout.is_square_of(effect.from, move.from)
    and code.layout.is_square_of(effect.to, move.to)
    and are_squares_of(code.layout, effect.victims, move.captured)
    and effect.becomes < code.pieces.size
    and code.pieces[effect.becomes].kind == move.becomes
}

spec fn are_squares_of(layout: Layout, places: [Place], squares: [Square]) -> Bool {
  squares.size == places.size
    and every i in 0..places.size { layout.is_square_of(places[i], squares[i]) }
}

pub proof fn unpacking_keeps_likeness(one: Move, other: Move, a: Effect, b: Effect, code: Code) {
  about is_unpacked(one, a, code), is_unpacked(other, b, code)
  claim if is_unpacked(one, a, code) and is_unpacked(other, b, code) {
    one.is_like(other) == a.is_like(b)
  } by {
    prove has_all(one.captured, other.captured) == has_all(a.victims, b.victims)
  }
}

pub proof fn has_effect_of_its_like(move: Move, listed: Move, effect: Effect, code: Code) {
  about has_effect(move, effect, code), is_unpacked(listed, effect, code)
  claim if is_unpacked(listed, effect, code) and listed.takes_each_once() {
    has_effect(move, effect, code) == move.is_like(listed)
      and (not move.is_like(listed) or move.takes_each_once())
  } by {
    equal_part_is_all(move.captured, listed.captured)
  }
}

pub proof fn listed_is_among(move: Move, moves: [Move], list: MoveList, code: Code) {
  about is_listed_in(move, list, code), are_unpacked(moves, list, code)
  claim if are_unpacked(moves, list, code) {
    is_listed_in(move, list, code) == move.is_among(moves)
  } by {
    prove every i in 0..moves.size { moves[i].takes_each_once() }
  }
}
