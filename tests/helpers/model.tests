// A plain reading of the rules, to compare the machine with. It follows a variant's instructions by
// recursion, copies the board at each step, and shares no logic with the package.
import draughts {
  Board, Condition, Direction, Draws, Instruction, Kind, Outcome, Piece, Position, Square, Variant,
  Zone,
}

// A route, and the board as it has left it so far.
pub data Trip {
  from: Square,
  at: Square,
  kind: Kind,
  position: Position,
  heading: Direction = Direction { right: 0, forward: 0 },
  landings: List<Square> = [],
  captured: List<Square> = [],
  in_the_way: List<Square> = [],
}

// Every route of every piece, before any priorities.
pub fn all_trips(variant: Variant, position: Position) -> List<Trip> {
  var trips = List<Trip>()
  for square, piece in position.pieces {
    if piece.side != position.turn { continue }
    var start = Trip { from: square, at: square, kind: piece.kind, position }
    _ = start.position.pieces.swap_remove(square)
    powers = variant.powers.get(piece.kind) else panic("an unknown kind")
    for rule in powers.walks + powers.captures {
      trips.append(follow(variant, rule.instructions, 0, start))
    }
  }

  trips
}

pub fn legal_trips(variant: Variant, position: Position, trips: [Trip]) -> List<Trip> {
  captures = trips.filter(trip => not trip.captured.is_empty())
  scores = captures.map(trip => score(variant, position, trip)).sorted()
  trips.filter(trip => {
    if trip.captured.is_empty() { return captures.is_empty() or not variant.must_capture }
    score(variant, position, trip) == scores[scores.size - 1]
  })
}

pub fn score(variant: Variant, position: Position, trip: Trip) -> List<List<Int>> {
  values = trip.captured.map(square => value_on(variant, position, square))
  variant.priorities.map(priority => {
    part: List<Int> = match priority {
      :most_pieces => [values.size]
      :most_value => [values.sum()]
      :strongest_capturer => [value_on(variant, position, trip.from)]
      :strongest_first => values
    }

    part
  })
}

fn value_on(variant: Variant, position: Position, square: Square) -> Int {
  piece = position.pieces.get(square) else panic("an empty square")
  variant.powers.get(piece.kind)?.value else panic("an unknown kind")
}

fn follow(variant: Variant, rule: [Instruction], index: Int, trip: Trip) -> List<Trip> {
  match rule[index] {
    :jump(label) => follow(variant, rule, index_of(rule, label), trip)
    :fork(label) => {
      follow(variant, rule, index + 1, trip) + follow(variant, rule, index_of(rule, label), trip)
    }
    :prefer(label) => {
      preferred = follow(variant, rule, index_of(rule, label), trip)
      if preferred.is_empty() { follow(variant, rule, index + 1, trip) } else { preferred }
    }
    :finish => if holds(variant.board, :empty, trip) { [finished(variant, trip)] } else { [] }
    else => {
      advance(variant.board, rule[index], trip)
        .flat_map(next => follow(variant, rule, index + 1, next))
    }
  }
}

fn index_of(rule: [Instruction], label: Str) -> Int {
  rule.find(:label(label)) else panic("no label")
}

fn advance(board: Board, instruction: Instruction, take trip: Trip) -> List<Trip> {
  match instruction {
    :choose(directions) => return directions.map(heading => Trip { ..trip, heading })
    :turn(directions) => {
      back = Direction { right: -trip.heading.right, forward: -trip.heading.forward }
      others = directions.filter(heading => shortest(heading) != shortest(back))
      return others.map(heading => Trip { ..trip, heading })
    }
    :step => {
      sign = if trip.position.turn is :white { 1 } else { -1 }
      trip.at.file += sign * trip.heading.right
      trip.at.rank += sign * trip.heading.forward
      is_inside = 0 <= trip.at.file < board.files and 0 <= trip.at.rank < board.ranks
      if not is_inside or board.holes.has(trip.at) { return [] }
    }
    :test(condition) => if not holds(board, condition, trip) { return [] }
    :capture(removal) => {
      if not holds(board, :enemy, trip) { return [] }
      _ = trip.position.pieces.swap_remove(trip.at)
      trip.captured.push(trip.at)
      if removal is :after_move { trip.in_the_way.push(trip.at) }
    }
    :land => trip.landings.push(trip.at)
    :become(kind) => trip.kind = kind
    else => {}
  }

  [trip]
}

// The shortest step that goes the same way.
fn shortest(step: Direction) -> Direction {
  length = step.right.abs().gcd(step.forward.abs())
  Direction { right: step.right / length, forward: step.forward / length }
}

fn holds(board: Board, condition: Condition, trip: Trip) -> Bool {
  piece = trip.position.pieces.get(trip.at)
  is_enemy = piece is some(other) and other.side != trip.position.turn
  match condition {
    :empty => piece is none and not trip.in_the_way.has(trip.at)
    :enemy => is_enemy
    :enemy_of_kind(kind) => is_enemy and piece?.kind == kind
    :friend => piece?.side == trip.position.turn
    :inside(zone) => is_in(board, zone, trip)
    :outside(zone) => not is_in(board, zone, trip)
  }
}

fn is_in(board: Board, zone: Zone, trip: Trip) -> Bool {
  is_white = trip.position.turn is :white
  rows_behind = if is_white { trip.at.rank } else { board.ranks - 1 - trip.at.rank }
  match zone {
    :far_row => rows_behind == board.ranks - 1
    :rows(first, last) => first - 1 <= rows_behind < last
    :squares(white, black) => if is_white { white.has(trip.at) } else { black.has(trip.at) }
  }
}

fn finished(variant: Variant, take trip: Trip) -> Trip {
  powers = variant.powers.get(trip.kind) else panic("an unknown kind")
  if powers.promotions.first_where(each => is_in(variant.board, each.zone, trip))
      is some(promotion) {
    trip.kind = promotion.kind
  }

  trip.position.pieces[trip.at] = Piece { side: trip.position.turn, kind: trip.kind }
  trip.position.turn = if trip.position.turn is :white { :black } else { :white }
  trip
}

// A game, as the position that was set up and the trips since. It keeps no running totals.
pub data Sheet { start: Position, trips: List<Trip> = [] }

pub fn Sheet.position(self) -> Position { @before(@trips.size) }

fn Sheet.before(self, turn: Int) -> Position {
  if turn == 0 { @start } else { @trips[turn - 1].position }
}

fn Sheet.mover(self, turn: Int) -> Kind { @before(turn).pieces[@trips[turn].from].kind }

// Whether a trip is a walk by a piece that has reached its limit.
pub fn Sheet.is_over_limit(self, variant: Variant, trip: Trip) -> Bool {
  position = @position()
  piece = position.pieces[trip.from]
  limit = variant.walk_limits.get(piece.kind) else return false
  var walks = 0, square = trip.from, turn = @trips.size - 2
  while turn >= 0
      and @trips[turn].at == square
      and @trips[turn].captured.is_empty()
      and @mover(turn) == piece.kind {
    (walks, square, turn) = (walks + 1, @trips[turn].from, turn - 2)
  }

  trip.captured.is_empty()
    and walks >= limit
    and position.pieces.any((_, other) => other.side == piece.side and other.kind != piece.kind)
}

// The legal routes, if there were no draws.
pub fn Sheet.open_trips(self, variant: Variant) -> List<Trip> {
  position = @position()
  legal_trips(variant, position, all_trips(variant, position))
    .filter(trip => not @is_over_limit(variant, trip))
}

pub fn Sheet.outcome(self, variant: Variant) -> Outcome {
  now = @position()
  if @open_trips(variant).is_empty() {
    return :won(if now.turn is :white { :black } else { :white })
  }

  Draws { occurrences, quiet_turns, quiet_kinds } = variant.draws()
  positions = [@start] + @trips.map(trip => trip.position)
  if positions.count(position => position == now) == occurrences { return :drawn(:repetition) }

  are_quiet = List.filled_by(
    @trips.size,
    turn => @trips[turn].captured.is_empty() and quiet_kinds.has(@mover(turn)),
  )
  if quiet_turns is some(turns)
      and are_quiet.last_items(turns).count(is_quiet => is_quiet) == turns {
    return :drawn(:quiet_play)
  }

  :going_on
}
