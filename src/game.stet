// A position under one variant's rules, and the moves that led to it.
import ./board { Board, whereabouts }
import ./bytecode { Code }
import ./counting { TooManyPositions }
import ./diagram { engine_at, fen_of, position_of }
import ./engine { Engine, is_legal_list }
import ./history { History, NothingToTakeBack, is_repetition }
import ./move { Move, all_differ }
import ./move_list { ListedMove, MoveList }
import ./notation { Written, has_effect, has_effects_of, unpack, unpack_all }
import ./outcome { Draw, Outcome }
import ./position { BadPosition, Position }
import ./readings {
  LegalReading, attempts_at, first_with_ends, legal_readings, moves_between, plain_reading,
}
import ./record { Fault, replay }
import ./referee {
  Rejection, answers_smaller, explain_move, explain_text, shows_only, standing_draw,
}
import ./short_captures { shorten_captures }
import ./variant { Flaw, Variant, code_of }

// While `is_listed` is true, `legal` has this position's moves. `readings` has the routes that the
// latest text could mean, and is here to reuse its memory.
pub type Game {
  code: Code,
  engine: Engine,
  past: History = History.new(),
  is_listed: Bool = false,
  legal: MoveList = MoveList.new(),
  readings: MoveList = MoveList.new(),
}
  // The list is never out of date. Only the position, the runs and a draw decide what's in it.
  claim @engine.is_tidy()
  claim if @is_listed { identical(@legal, fresh_list(@code, @engine, @past.draw())) }
  claim if @is_listed { is_legal_list(@legal, @code) }
  // Whether or not its captures are short, it has just the moves that were generated.
  claim if @is_listed {
    if @past.draw() is none {
      @legal.has_moves_of(@engine.fresh_list(@code))
    } else {
      @legal.moves.is_empty()
    }
  }
  claim @past.marks_repetitions(@code.draws, @engine.snapshot())
  // A game keeps the rules that it began with.
  claim every pub method { identical(@code, old @code) }

// Sets up a variant's starting position, unless the variant has a flaw.
pub fn Game.new(variant: Variant) -> Game fails Flaw {
  claim if succeeds {
    result.code.priorities == variant.priorities
      and result.code.must_capture == variant.must_capture
  }

  code = code_of(variant)
  engine = Engine.new(code, code.start, code.first_turn)
  Game { code, engine }
}

pub fn Game.board(self) -> read Board { @code.board }

pub fn Game.position(self) -> Position { position_of(@code, @engine) }

pub fn Game.fen(self) -> Text { fen_of(@code, @engine) }

// Sets up a position, and starts a new history. If that's refused, the game stays as it was.
pub fn Game.set_position(edit self, position: Position) fails BadPosition {
  claim if fails { identical(self, old self) } else { @past.turns.is_empty() }

  for square, piece in position.pieces {
    if not @board().has(square) { fail :no_such_square(whereabouts(square)) }
    if @code.find_tag(piece.kind) is none { fail :unknown_kind(piece.kind) }
  }

  @engine = engine_at(@code, position)
  @past = History.new()
  @is_listed = false
}

// Sets up a position from text such as "W:W31-35,K50:B1,2".
pub fn Game.set_fen(edit self, fen: Str) fails BadPosition {
  claim if fails { identical(self, old self) }

  @set_position(Position.from_fen(@board(), fen))
}

// Lists the legal moves, of which a drawn game has none. The machine explores them on a grid of its
// own, so the game's board stays as it was.
pub fn Game.legal_moves(edit self) -> List<Move> {
  claim terminates
  claim @has_state_of(old self)
  claim if @fresh_moves() returns legal { result == legal }
  claim every move in result { move.takes_each_once() }
  claim all_differ(result)
  claim if @needs_largest() {
    every move in result { not move.is_smaller_capture(result) }
  }

  claim if @code.must_capture and result.any(move => move.is_capture()) {
    every move in result { move.is_capture() }
  }

  @list_legal()
  unpack_all(@code, @legal)
}

inline fn Game.list_legal(edit self) {
  claim @has_state_of(old self) and @is_listed

  if @is_listed { return }
  @legal.clear()
  if @past.draw() is none { @engine.generate(@code, edit @legal) }
  if @code.short_captures { shorten_captures(@code, @engine, edit @legal) }
  @is_listed = true
}

// Says whether the game is going on, who won, or why it's drawn.
pub fn Game.outcome(edit self) -> Outcome {
  claim @has_state_of(old self)
  claim if @fresh_moves() returns legal { (result == :going_on) == (legal.size > 0) }

  // A side loses just if it has no move, whatever the draws say.
  claim if @engine.fresh_list(@code) returns list {
    (result is :won(_)) == list.moves.is_empty() and result != :won(@engine.turn())
  }

  // Otherwise a position that has occurred often enough is a draw, and no other is a repetition.
  claim if result is not :won(_) and not @past.turns.is_empty() {
    (result == :drawn(:repetition)) == is_repetition(@past.turns, @code.draws, @engine.snapshot())
  }

  @list_legal()
  if not @legal.moves.is_empty() { return :going_on }
  if standing_draw(@past.draw(), @code, @engine) is some(draw) { return :drawn(draw) }
  :won(@engine.turn().opponent())
}

// Counts the positions that are exactly `depth` moves away, once for each line of play that leads
// to them. This is the count that's known as perft. It obeys the walk limits, and ignores draws. It
// fails if that doesn't fit in an Int.
pub fn Game.count_positions(edit self, depth: Size) -> Int fails TooManyPositions {
  claim @has_state_of(old self)

  @engine.count_positions(@code, depth)
}

// Returns the legal move that's written as "32-28", "28x19x10" or just "28x10", or says why there's
// none.
pub fn Game.check(edit self, text: Str) -> Move fails Rejection {
  claim terminates
  claim @has_state_of(old self)
  claim if (old self).fresh_moves() returns legal and succeeds { @may_accept(result, legal) }
  claim if (old self).fresh_moves() returns legal and fails rejection {
    shows_only_legal(rejection, legal)
  }

  claim if (old self).fresh_moves() returns legal
      and (old self).attempts(text) returns attempts
      and fails rejection {
    @shows_larger(rejection, attempts, legal)
  }

  @judge(text, captures_by_ends: false).move
}

// Checks a written move and plays it. If it's rejected, the game stays as it was.
pub fn Game.play(edit self, text: Str) -> Move fails Rejection {
  claim terminates
  claim if fails { @has_state_of(old self) }
  claim if succeeds { @follows(old self, result) and @remembers(old self, result) }
  claim if (old self).fresh_moves() returns legal and succeeds { @may_accept(result, legal) }
  claim if (old self).fresh_moves() returns legal and fails rejection {
    shows_only_legal(rejection, legal)
  }

  claim if (old self).fresh_moves() returns legal
      and (old self).attempts(text) returns attempts
      and fails rejection {
    @shows_larger(rejection, attempts, legal)
  }

  @play_text(text, captures_by_ends: false)
}

// Plays a move as `play` does, with the option that only a record has.
internal inline fn Game.play_text(edit self, text: Str, captures_by_ends: Bool) -> Move
    fails Rejection {
  LegalReading { move, listed } = @judge(text, captures_by_ends)
  @make(listed, move)
  move
}

// Returns the one legal move that a text means.
inline fn Game.judge(edit self, text: Str, captures_by_ends: Bool) -> LegalReading fails Rejection {
  claim @has_state_of(old self)
  claim if succeeds { @is_listed and result.is_from(@legal, @code) }
  claim if fails rejection {
    rejection.shown().is_empty() or (@is_listed and shows_only(rejection, @legal, @code))
  }

  claim if Written.parse(@code, text) returns parsed and fails rejection {
    @is_listed and answers_smaller(rejection, parsed, @legal, @code, @engine)
  }

  written = Written.parse(@code, text)
  @list_legal()
  if first_with_ends(@legal, written) is some(first) {
    if plain_reading(@code, @legal, first, written) is some(reading) { return reading }

    var found =
      legal_readings(@code, edit @engine, @legal, written, captures_by_ends, edit @readings)
    if found.size > 1 { fail :ambiguous(found.map(reading => reading.move)) }
    if found.pop() is some(reading) { return reading }
  }

  fail explain_text(written, @legal, @past.draw(), @code, edit @engine, edit @readings)
}

// Plays a move such as `legal_moves` or a rejection gives, in this game or another. It's judged by
// what it does, and not by how it's written.
pub fn Game.play_move(edit self, move: Move) fails Rejection {
  claim terminates
  claim if fails { @has_state_of(old self) }

  // Just the legal moves are accepted or shown.
  claim if (old self).fresh_moves() returns legal { succeeds == move.is_among(legal) }
  claim if (old self).fresh_moves() returns legal and fails rejection {
    shows_only_legal(rejection, legal)
  }

  // A smaller capture is rejected. If the piece could make it, a larger one is shown.
  claim if (old self).fresh_moves() returns legal
      and @needs_largest()
      and move.is_smaller_capture(legal) {
    fails
  }

  claim if (old self).fresh_moves() returns legal
      and (old self).attempts_between(move) returns attempts
      and @needs_largest()
      and move.is_smaller_capture(legal)
      and move.is_among(attempts) {
    fails :outranked(:most_pieces, larger) and larger.captured.size > move.captured.size
  }

  claim if succeeds { @follows(old self, move) and @remembers(old self, move) }

  @list_legal()
  prove if @fresh_moves() returns legal {
    every i in 0..legal.size {
      has_effect(move, @legal.effect(i), @code) == move.is_like(legal[i])
    }
  }

  listed = @legal.moves.first_where(other => has_effects_of(move, @code, @legal, other))
    else fail explain_move(move, Written.ends_of(@code, move), @legal, @past.draw(), @code, @engine)
  @make(listed, unpack(@code, @legal, listed))
}

fn Game.make(edit self, listed: ListedMove, take move: Move) {
  (before, mover) = (@engine.snapshot(), @engine.kind_at(@code, listed.from))
  @engine.make(@code, @legal, listed)
  @past.push(@code.draws, before, move, mover, @engine.snapshot())
  @is_listed = false
}

// The moves that have been played since the position was set up, from the first.
pub fn Game.history(self) -> List<Move> { @past.turns.map(turn => turn.move) }

// Takes back the last move, and returns it.
pub fn Game.take_back(edit self) -> ignorable Move fails NothingToTakeBack {
  claim fails == (old @past.turns).is_empty()
  claim if fails { @has_state_of(old self) }

  // The game is as it was before that move.
  claim if succeeds {
    every before: Game {
      if (old self).remembers(before, result) { @has_state_of(before) }
    }
  }

  claim if succeeds { (old @past.turns).last()?.move == result }

  turn = @past.pop() else fail NothingToTakeBack {}
  @engine = Engine.restored(turn.before)
  @is_listed = false
  turn.move
}

// Plays a whole record, such as `[FEN "W:W28:B23"] 1. 28x19! {the last man} 2-0`, from the current
// position. If it has a fault, the game stays as it was.
//
// With `captures_by_ends`, two squares that would be rejected as an illegal single jump mean the
// legal capture with those ends. That can't catch a player who really made the single jump.
pub fn Game.play_record(edit self, record: Str, captures_by_ends: Bool = false) fails Fault {
  claim if fails { identical(self, old self) }

  var trial = copy self
  replay(edit trial, record, captures_by_ends)
  self = trial
}

// Whether the rules, the position, the runs and the history are the same. The rest of a game is
// scratch space, or is claimed to follow from those.
spec fn Game.has_state_of(self, other: Game) -> Bool {
  identical(@engine, other.engine)
    and identical(@code, other.code)
    and @past.turns == other.past.turns
}

spec fn Game.needs_largest(self) -> Bool { @code.priorities.first() == :most_pieces }

// Only a legal move is accepted, and never a smaller capture where the largest is required.
spec fn Game.may_accept(self, move: Move, legal: [Move]) -> Bool {
  move.is_among(legal)
    and move.takes_each_once()
    and not (@needs_largest() and move.is_smaller_capture(legal))
}

spec fn shows_only_legal(rejection: Rejection, legal: [Move]) -> Bool {
  every shown in rejection.shown() { shown.is_among(legal) and shown.takes_each_once() }
}

// Where the largest capture is required, each smaller one that's attempted is shown a larger one.
spec fn Game.shows_larger(self, rejection: Rejection, attempts: [Move], legal: [Move]) -> Bool {
  not @needs_largest() or every attempt in attempts {
    if attempt.is_smaller_capture(legal) { rejection.shows_more_than(attempt.captured.size) }
  }
}

// Whether the history is an earlier game's with this move added, and remembers that game.
spec fn Game.remembers(self, before: Game, move: Move) -> Bool {
  identical(@code, before.code)
    and @past.turns.last() is some(last)
    and @past.turns == before.past.turns + [last]
    and last.move.is_like(move)
    and identical(Engine.restored(last.before), before.engine)
}

// The legal moves, worked out without the game's own list.
fn Game.fresh_moves(self) -> List<Move> {
  unpack_all(@code, fresh_list(@code, @engine, @past.draw()))
}

fn fresh_list(code: Code, engine: Engine, draw: Draw?) -> MoveList {
  var list = if draw is none { engine.fresh_list(code) } else { MoveList.new() }
  if code.short_captures { shorten_captures(code, engine, edit list) }
  list
}

// Whether this is the game that a move leaves.
spec fn Game.follows(self, before: Game, move: Move) -> Bool {
  identical(@code, before.code) and any listed in @legal.moves {
    has_effect(move, @legal.effect_of(listed), @code)
      and @engine.follows(before.engine, @legal.effect_of(listed))
  }
}

// The moves that a text could mean, whether or not they're legal.
fn Game.attempts(self, text: Str) -> List<Move> {
  written = Written.parse(@code, text) catch _ { return [] }
  if @engine.side_at(written.from) != @engine.turn() { return [] }
  unpack_all(@code, attempts_at(@code, @engine, written))
}

// The moves that begin and end as this one does, whether or not they're legal.
fn Game.attempts_between(self, move: Move) -> List<Move> {
  ends = Written.ends_of(@code, move) catch _ { return [] }
  if @engine.side_at(ends.from) != @engine.turn() { return [] }
  unpack_all(@code, moves_between(@code, @engine, ends))
}
