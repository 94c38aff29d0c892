// Gives the model's routes as moves, to compare with a game's.
import draughts { Board, Game, Instruction, Move, Position, Rule, Variant }
import ../../src/helpers { rule_of }
import ./model { Trip, all_trips, legal_trips }

pub fn move_of(trip: Trip, board: Board) -> Move {
  var via = copy trip.landings
  if via.last() == trip.at { _ = via.pop() }
  names = ([trip.from] + via + [trip.at]).map(square => board.name(square))
  notation = names.join(if trip.captured.is_empty() { "-" } else { "x" })
  Move { from: trip.from, via, to: trip.at, captured: trip.captured, becomes: trip.kind, notation }
}

// The routes that the pieces would have if a player could go either way at each `prefer`.
pub fn conceivable_routes(variant: Variant, position: Position) -> List<Move> {
  var lax = Variant.new(variant.board)
  for kind, powers in variant.powers {
    lax.set_value(kind, powers.value)
    for rule in powers.walks { lax.add_walk(kind, with_forks(rule)) }
    for rule in powers.captures { lax.add_capture(kind, with_forks(rule)) }
  }

  all_trips(lax, position).map(trip => move_of(trip, variant.board))
}

fn with_forks(rule: Rule) -> Rule {
  rule_of(rule.instructions.map(instruction => {
    if instruction is :prefer(label) { Instruction.fork(label) } else { instruction }
  }))
}

// Compares the moves, the route that stands for each, and their count. It plays none of them.
pub fn expect_same_moves(edit game: Game, variant: Variant, position: Position) {
  trips = legal_trips(variant, position, all_trips(variant, position))
  routes = trips.map(trip => move_of(trip, variant.board))
  game.set_position(position)
  listed = game.legal_moves()
  expect listed.filter(move => not routes.has(move)) == []
  expect Set.of(listed.map(move => move.effects())) == Set.of(routes.map(move => move.effects()))
  expect game.count_positions(1) == listed.size
}
