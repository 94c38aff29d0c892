// Runs one rule for one piece, and tries every choice on the same board by backtracking.
part proofs/machine

import ./board { Side }
import ./bytecode { Address, Bearing, Code, Content, seen_by }
import ./grid { Grid, are_distinct, trail_is_limited }
import ./heading { Heading }
import ./places { Place, mask_has }
import ./program { slack_at }
import ./setup { Setup, Tag }
import ./shapes { Strike }

// The piece whose routes are explored, as it stands before its move.
pub data Mover { at: Place, side: Side, tag: Tag }

// One way of getting to a `finish`. `tag` is what the mover is by now, before any promotion for
// stopping there.
pub type Route {
  pub readonly victims: [Place],
  pub readonly landings: [Place],
  pub readonly to: Place,
  pub readonly tag: Tag,
}
  // No piece is captured twice.
  claim are_distinct(@victims)

pub inline fn Route.single_jump(victims: [Place], to: Place, tag: Tag) -> Route {
  require victims.size == 1

  Route { victims, landings: [], to, tag }
}

// The landings that are written between the first square and the last.
pub fn Route.via(self) -> [Place] {
  if @landings.last() == @to { @landings[..@landings.size - 1] } else { @landings }
}

data Registers { address: Address, at: Place, bearing: Bearing, tag: Tag }

// A way to go on that hasn't been tried yet. A fallback is the second way of a `prefer`.
data Choice { registers: Registers, trail_size: u16, landing_count: u32, is_fallback: Bool }

// A lenient search goes both ways at a `prefer`, and so also finds the routes that a rule forbids,
// such as a capture that stops too soon.
pub type Search = strict | lenient

// The choices below `fruitful` were made on the way to a route that finished.
pub type Machine {
  pub search: Search = :strict,
  choices: List<Choice> = [],
  landings: List<Place> = [],
  fruitful: Size = 0,
}

pub fn Machine.new() -> Machine { Machine {} }

pub inline fn Machine.reset(edit self) {
  claim identical(self, Machine.new())

  @search = :strict
  @choices.clear()
  @landings.clear()
  @fruitful = 0
}

// Calls `visit` with each route that the rule at `entry` gives the mover. The grid has to show the
// setup as the mover's side sees it.
pub inline fn Machine.run<n>(
  edit self,
  code: Code,
  setup: Setup<n>,
  edit grid: Grid<n>,
  entry: Address,
  mover: Mover,
  visit: fn(Route),
) {
  require grid.trail.is_empty(), mover.at < 64 * n, not grid.empty.has(mover.at)
  require @choices.is_empty()
  claim terminates
  claim grid.undoes_to_same(old grid) and grid.trail.is_empty()

  var now = Registers { address: entry, at: mover.at, bearing: 0, tag: mover.tag }
  @landings.clear()
  grid.lift(mover.at)
  spec lifted = grid
  loop {
    invariant grid.undoes_to_same(lifted)
    invariant are_nested(@choices, grid.trail.size)
    decreases work_of(code, @choices) + work_from(height(code, now, grid.trail.size))

    spec earlier = @choices
    spec captured = grid.trail.size
    spec level = height(code, now, captured)
    proof trail_is_limited(grid)
    goes_on = @execute(code, setup, edit grid, mover, edit now, visit)
    proof branching_is_less_work(code, @choices, earlier, level, captured)

    prove if goes_on {
      work_from(height(code, now, grid.trail.size)) <= work_from(level - 1)
    }

    if goes_on { continue }
    spec saved = @choices
    choice = @next_choice() else break
    now = copy choice.registers
    grid.rewind(choice.trail_size)
    @landings.truncate(choice.landing_count)
    prove grid.trail.size == choice.trail_size
    proof backtracking_is_no_more_work(code, saved, @choices, choice)
  }

  grid.rewind(0)
  grid.put_back(mover.at)
}

// Runs one op, and returns false if the machine has to backtrack.
inline fn Machine.execute<n>(
  edit self,
  code: Code,
  setup: Setup<n>,
  edit grid: Grid<n>,
  mover: Mover,
  edit now: Registers,
  visit: fn(Route),
) -> Bool {
  spec captured = old grid.trail.size
  spec level = height(code, old now, captured)

  claim adds_below(code, @choices, old @choices, level, captured)
  claim grid.trail.size >= captured
  claim if result { height(code, now, grid.trail.size) < level }

  op = code.program.ops[now.address]
  now.address += 1
  match op {
    :choose(fan) | :turn(fan) => {
      for choice in reverse code.fan(fan) {
        invariant adds_below(code, @choices, old @choices, level, captured)

        bearing = seen_by(choice, mover.side)
        if op is :turn(_) and code.is_straight_back(bearing, now.bearing) { continue }
        @save(grid, Registers { ..now, bearing })
      }

      return false
    }
    :step => return now.step<n>(code)
    :test(content) => return content_at(now.at, setup, grid, mover.side) == content
    :test_kind(tag) => return grid.prey.has(now.at) and setup.tag_at(now.at) == tag
    :test_zone(zone, is_inside) => return code.zones[zone][Int(mover.side)].has(now.at) == is_inside
    :capture(removal) => {
      if not grid.prey.has(now.at) { return false }
      grid.capture(now.at, removal)
    }
    :land => @landings.push(now.at)
    :become(tag) => now.tag = tag
    :jump(address) => now.address = address
    :fork(address) => @save(grid, Registers { ..now, address })
    :prefer(address) => {
      @save(grid, now, is_fallback: @search is :strict)
      now.address = address
    }
    :finish => {
      if not grid.empty.has(now.at) { return false }
      visit(Route { victims: grid.trail, landings: @landings, to: now.at, tag: now.tag })
      @fruitful = @choices.size
      return false
    }
    :strike(strike) => {
      @save_strikes(code, grid, strike, mover.side, now)
      return false
    }
    :capture_and_land(removal) => {
      if not grid.prey.has(now.at) { return false }
      grid.capture(now.at, removal)
      if not (now.step<n>(code) and grid.empty.has(now.at)) { return false }
      @landings.push(now.at)
      now.address += 3
    }
    :slide => {
      if not (now.step<n>(code) and grid.empty.has(now.at)) { return false }
      goes_on = code.headings[now.bearing].meets(now.at, grid.empty, grid.empty, needs_room: false)
      @save_if(goes_on, grid, Registers { ..now, address: now.address - 1 })
      now.address += 2
    }
  }

  true
}

// Saves a choice for each direction in which a strike meets an enemy, with the cursor on that
// enemy.
inline fn Machine.save_strikes<n>(
  edit self,
  code: Code,
  grid: Grid<n>,
  strike: Strike,
  side: Side,
  now: Registers,
) {
  spec level = height(code, Registers { ..now, address: now.address -% 1 }, grid.trail.size)

  proved require code.program.ops.get(now.address -% 1) == :strike(strike)
  claim adds_below(code, @choices, old @choices, level, grid.trail.size)

  fan = code.fan(strike.fan)
  var open = if strike.needs_room and not strike.flies {
    jumps_at(code, fan, side, now.at, grid)
  } else {
    passing(code, fan, side, heading => {
      heading.meets(
        approach(strike, heading, now.at, grid),
        grid.prey,
        grid.empty,
        strike.needs_room,
      )
    })
  }

  while open != 0 {
    decreases open

    index = open.bit_width() - 1
    open ^= u64(1) << index
    bearing = seen_by(fan[index], side)
    if strike.is_turn and code.is_straight_back(bearing, now.bearing) { continue }
    at = u16(approach(strike, code.headings[bearing], now.at, grid) + code.headings[bearing].offset)
    @save(grid, Registers { address: strike.next, at, bearing, tag: now.tag })
  }
}

// The square from which a strike's last step is taken.
inline fn approach<n>(strike: Strike, heading: Heading, from: Place, grid: Grid<n>) -> Place {
  if strike.flies { heading.end_of_slide(from, grid.empty) } else { from }
}

// Has a bit for each of a fan's directions in which a neighbor can be jumped.
pub inline fn jumps_at<n>(code: Code, fan: [Bearing], side: Side, at: Place, grid: Grid<n>) -> u64 {
  passing(code, fan, side, heading => heading.meets(at, grid.prey, grid.empty, needs_room: true))
}

inline fn passing(code: Code, fan: [Bearing], side: Side, passes: fn(Heading) -> Bool) -> u64 {
  var bits: u64 = 0
  for bearing in reverse fan {
    bits = bits.rotate_left(1) | u64(passes(code.heading(bearing, side)))
  }

  bits
}

// This has no branch, since the processor could seldom guess it.
inline fn Machine.save_if<n>(edit self, is_saved: Bool, grid: Grid<n>, registers: Registers) {
  size = @choices.size
  @save(grid, registers)
  @choices.truncate(size + Int(is_saved))
}

inline fn content_at<n>(at: Place, setup: Setup<n>, grid: Grid<n>, side: Side) -> Content {
  if grid.empty.has(at) { return :empty }
  if grid.prey.has(at) { return :enemy }
  if setup.sides[Int(side)].has(at) { :friend } else { :marked }
}

// Returns false if the step would leave the board.
inline fn Registers.step<n>(edit self, code: Code) -> Bool {
  heading = code.headings[@bearing]
  if not mask_has<n>(heading.sources, @at) { return false }
  @at = u16(@at + heading.offset)
  true
}

inline fn Machine.save<n>(
  edit self,
  grid: Grid<n>,
  registers: Registers,
  is_fallback: Bool = false,
) {
  trail_size = u16(grid.trail.size)
  @choices.push(Choice { registers, trail_size, landing_count: u32(@landings.size), is_fallback })
}

// Takes the latest choice, and passes over a fallback whose preferred way has finished a route.
inline fn Machine.next_choice(edit self) -> Choice? {
  claim if result is some(choice) { (@choices + [choice]).is_prefix_of(old @choices) }

  while @choices.pop() is some(choice) {
    if @choices.size >= @fruitful { return choice }
    @fruitful = @choices.size
    if not choice.is_fallback { return choice }
  }

  none
}
