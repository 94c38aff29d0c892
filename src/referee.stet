// Says why a move is rejected.
import ./board { Side, Square }
import ./bytecode { Code }
import ./engine { Engine }
import ./machine { Search }
import ./move { Move }
import ./move_list { MoveList }
import ./notation { Written, has_effects_of, is_listed_in, unpack, unpack_all }
import ./outcome { Draw, Outcome }
import ./priority { Haul, Priority, Value }
import ./readings { attempts_at, find_readings, moves_between }

// Every Move that a rejection holds is a legal one.
pub type Rejection =
  | unreadable(Text)
  | no_such_square(Text)
  | game_over(Side)  // This side is to move, and can't.
  | drawn(Draw)
  | no_piece(Text)
  | not_your_turn(Side)  // This side is to move.
  | occupied(Text)
  | must_capture(Move)
  | outranked(Priority, Move)
  | unfinished(Move)
  | walk_limit(Int)  // The piece has walked this many times in a row.
  | ambiguous(List<Move>)
  | no_such_move(List<Move>)  // The moves that this piece has, or else those of the others.

pub Rejection is Shown {
  fn text(self) -> Text {
    match self {
      :unreadable(text) => "\"{text}\" isn't written like 32-28 or c3xe5xg7"
      :no_such_square(name) => "the board has no square {name}"
      :game_over(side) => "the game is over, since {side.title} has no move"
      :drawn(draw) => "{Outcome.drawn(draw)}"
      :no_piece(name) => "there's no piece on {name}"
      :not_your_turn(side) => "it's {side.title}'s turn"
      :occupied(name) => "there's already a piece on {name}"
      :must_capture(move) => "you must capture, as {move} does"
      :outranked(priority, move) => "you must {priority.demand}, as {move} does"
      :unfinished(move) => "the capture must go on, as {move} does"
      :walk_limit(walks) =>
        "that piece has reached its limit of {walks.with_noun("walk", "walks")} in a row"
      :ambiguous(moves) => "that could be {alternatives(moves)}"
      :no_such_move(moves) =>
        "that piece can't move that way, but you can play {alternatives(moves)}"
    }
  }
}

pub spec fn Rejection.shown(self) -> [Move] {
  match self {
    :must_capture(move) | :outranked(_, move) | :unfinished(move) => [move]
    :ambiguous(moves) | :no_such_move(moves) => moves
    :unreadable(_) | :no_such_square(_) | :game_over(_) | :drawn(_) => []
    :no_piece(_) | :not_your_turn(_) | :occupied(_) | :walk_limit(_) => []
  }
}

// A text that also fits several legal moves is just told which those are.
pub spec fn Rejection.shows_more_than(self, pieces: Int) -> Bool {
  self is :ambiguous([_, _, ..]) or (@shown() is [move] and move.captured.size > pieces)
}

pub spec fn shows_only(rejection: Rejection, legal: MoveList, code: Code) -> Bool {
  every move in rejection.shown() { is_listed_in(move, legal, code) }
}

fn alternatives(moves: [Move]) -> Text {
  var text = ""
  text.reserve(10 * moves.size)
  for index, move in moves {
    if index > 0 { text.add(" or ") }
    text.add(move.notation)
  }

  text
}

// Why a text is rejected, if it means no legal move. `readings` is only passed to reuse its memory.
pub fn explain_text(
  written: Written,
  legal: MoveList,
  draw: Draw?,
  code: Code,
  edit engine: Engine,
  edit readings: MoveList,
) -> Rejection {
  proved require engine.is_tidy()
  claim identical(engine, old engine)
  claim shows_only(result, legal, code) and answers_smaller(result, written, legal, code, engine)

  if obstacle(written, legal, draw, code, engine) is some(rejection) { return rejection }

  readings.clear()
  find_readings(code, edit engine, written, :lenient, edit readings)
  var attempts = unpack_all(code, readings)
  attempts.sort_by(attempt => -attempt.captured.size)
  explain_attempts(attempts, written, legal, code, engine)
}

// Why a move that's handed over is rejected, if no legal move has its effects.
pub fn explain_move(
  move: Move,
  ends: Written,
  legal: MoveList,
  draw: Draw?,
  code: Code,
  engine: Engine,
) -> Rejection {
  claim shows_only(result, legal, code)

  // A smaller capture that the piece could make is shown a larger one.
  claim if engine.side_at(ends.from) == engine.turn()
      and is_too_small(move.captured.size, legal, code)
      and moves_between(code, engine, ends) returns routes
      and is_listed_in(move, routes, code) {
    result is :outranked(:most_pieces, larger) and larger.captured.size > move.captured.size
  }

  if obstacle(ends, legal, draw, code, engine) is some(rejection) { return rejection }

  possible = moves_between(code, engine, ends)
  index = possible.moves.find_where(other => has_effects_of(move, code, possible, other))
    else return explain_attempts([], ends, legal, code, engine)
  explain_attempts([in_best_order(possible, index, code, engine)], ends, legal, code, engine)
}

// The reason that's plain from the board, without asking how the piece moves.
inline fn obstacle(
  written: Written,
  legal: MoveList,
  draw: Draw?,
  code: Code,
  engine: Engine,
) -> Rejection? {
  if legal.moves.is_empty() {
    if standing_draw(draw, code, engine) is some(reason) { return :drawn(reason) }
    return :game_over(engine.turn())
  }

  side = engine.side_at(written.from) else return :no_piece(code.layout.name(written.from))
  if side != engine.turn() { return :not_your_turn(engine.turn()) }
  none
}

// The draw that a game's history has reached, unless the side to move has no move, and so loses.
pub fn standing_draw(draw: Draw?, code: Code, engine: Engine) -> Draw? {
  if draw is none or engine.fresh_list(code).moves.is_empty() { none } else { draw }
}

// The reason that comes from how the piece moves. The attempts are what the player may have meant,
// among the moves that are within its powers, and the first that a legal move overrules gives the
// reason. An earlier one may be a route that its own rule forbids, and that nothing overrules.
fn explain_attempts(
  attempts: [Move],
  written: Written,
  legal: MoveList,
  code: Code,
  engine: Engine,
) -> Rejection {
  claim shows_only(result, legal, code)

  // If any attempt is too small, a capture that's larger than all such attempts is shown.
  claim every attempt in attempts {
    pieces = attempt.captured.size
    if is_too_small(pieces, legal, code) { result.shows_more_than(pieces) }
  }

  if attempts.is_empty() { return impossibility(written, legal, code, engine) }

  moves = unpack_all(code, legal)
  for done, attempt in attempts {
    invariant every k in 0..done { not is_too_small(attempts[k].captured.size, legal, code) }

    if overruled(attempt, moves, code, engine) is some(rejection) { return rejection }
  }

  over_limit(written, code, engine) else impossibility(written, legal, code, engine)
}

// Why a piece may not make a move that's within its powers, if a legal move takes precedence.
fn overruled(attempt: Move, legal: [Move], code: Code, engine: Engine) -> Rejection? {
  // Where the largest capture is required, a smaller one is rejected with a larger one shown.
  claim if code.priorities.first() == :most_pieces
      and attempt.is_capture()
      and legal.any(move => move.captured.size > attempt.captured.size) {
    result is some(:outranked(:most_pieces, larger))
      and larger.captured.size > attempt.captured.size
  }

  // A player who plays the move that's shown won't be rejected again.
  claim if result is some(rejection) {
    rejection.shown() is [shown] and legal.has(shown) and shown.is_capture()
  }

  // Of the largest captures, one that carries on from the attempt is the most help.
  shown = try legal.max_by(move => (move.captured.size, move.goes_beyond(attempt)))
  if not shown.is_capture() { return none }
  if not attempt.is_capture() {
    return if code.must_capture { :must_capture(shown) } else { none }
  }

  standing = haul_of(attempt, code, engine).against(haul_of(shown, code, engine), code.priorities)
  if standing is :below(priority) { return :outranked(priority, shown) }
  :unfinished(try legal.first_where(move => move.goes_beyond(attempt)))
}

// Why a piece may not make a walk that's within its powers, if it has walked too often.
fn over_limit(written: Written, code: Code, engine: Engine) -> Rejection? {
  if written.purpose is :capture or engine.held(code) != written.from { return none }
  :walk_limit(code.pieces[engine.tag_at(written.from)].walk_limit else panic("it's at its limit"))
}

// One of a piece's possible moves, with its victims in the order of its best ranked route. A route
// that a `prefer` forbids only counts if the move has no other.
fn in_best_order(possible: MoveList, index: Int, code: Code, engine: Engine) -> Move {
  claim result.captured.size == possible.effect(index).victims.size

  move = unpack(code, possible, possible.moves[index])
  if move.captured.size < 2 or not code.priorities.has(:strongest_first) { return move }

  from = possible.moves[index].from
  var scratch = copy engine
  for search in [Search.strict, :lenient] {
    var best: Move? = none
    scratch.for_each_route(code, from, :capture, search, (route, becomes) => {
      invariant if best is some(found) { found.captured.size == move.captured.size }

      if possible.find(from, route.to, route.victims, becomes) != index { return }
      other = Move { ..move, captured: route.victims.map(at => code.layout.square(at)) }
      if best.map(found => outranks(other, found, code, engine)) else true { best = other }
    })

    if best is some(found) { return found }
  }

  panic("a possible move has a route")
}

fn outranks(move: Move, other: Move, code: Code, engine: Engine) -> Bool {
  haul_of(move, code, engine).against(haul_of(other, code, engine), code.priorities) is :above(_)
}

fn haul_of(move: Move, code: Code, engine: Engine) -> Haul {
  victims = move.captured.map(square => value_on(square, code, engine))
  Haul { capturer: value_on(move.from, code, engine), victims }
}

fn value_on(square: Square, code: Code, engine: Engine) -> Value {
  code.pieces[engine.tag_at(code.layout.place(square))].value
}

// Why a move is beyond its piece's powers.
fn impossibility(written: Written, legal: MoveList, code: Code, engine: Engine) -> Rejection {
  claim shows_only(result, legal, code)

  if written.to != written.from and engine.side_at(written.to) is not none {
    return :occupied(code.layout.name(written.to))
  }

  own = legal.moves.filter_map(move => {
    if move.from == written.from { some(unpack(code, legal, move)) } else { none }
  })

  :no_such_move(if own.is_empty() { unpack_all(code, legal) } else { own })
}

// Whether a rejection shows a larger capture than each smaller one that the player may have meant.
pub spec fn answers_smaller(
  rejection: Rejection,
  written: Written,
  legal: MoveList,
  code: Code,
  engine: Engine,
) -> Bool {
  if legal.moves.is_empty() or engine.side_at(written.from) != engine.turn() { return true }
  attempts = attempts_at(code, engine, written)
  every i in 0..attempts.moves.size {
    pieces = attempts.effect(i).victims.size
    if is_too_small(pieces, legal, code) { rejection.shows_more_than(pieces) }
  }
}

// Whether the largest capture is required, and one of so many pieces is smaller than a legal one.
spec fn is_too_small(pieces: Int, legal: MoveList, code: Code) -> Bool {
  code.priorities.first() == :most_pieces
    and any i in 0..legal.moves.size { 0 < pieces < legal.effect(i).victims.size }
}

// A move is given the same reason in whatever order it names its captured pieces.
pub proof fn only_effects_are_explained(
  one: Move,
  other: Move,
  ends: Written,
  legal: MoveList,
  draw: Draw?,
  code: Code,
  engine: Engine,
) {
  require one.is_like(other)
  claim if explain_move(one, ends, legal, draw, code, engine) returns first
      and explain_move(other, ends, legal, draw, code, engine) returns second {
    first == second
  }
}
