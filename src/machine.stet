// Runs one rule for one piece, and tries every choice on the same board by backtracking.
import ./bytecode { Address, Code }
import ./grid { Cell, Grid, Lifted, Place, are_distinct, empty, wall }

// One way of getting to a `finish`. The trail starts with the piece that moves, and goes on with
// those that it takes. `piece` is what the mover is by now, before any promotion for stopping
// there.
pub type Route {
  trail: [Lifted],
  pub readonly landings: [Place],
  pub readonly to: Place,
  pub readonly piece: Cell,
}
  // No piece is captured twice, and none captures itself.
  claim are_distinct(@trail)

pub fn Route.mover(self) -> Lifted { @trail[0] }
pub fn Route.victims(self) -> [Lifted] { @trail[1..] }

// The landings that are written between the first square and the last.
pub fn Route.via(self) -> [Place] {
  if @landings.last() == @to { @landings[..@landings.size - 1] } else { @landings }
}

data Registers { address: Address, at: Place, heading: i16, piece: Cell }

// A way to go on that hasn't been tried yet. A fallback is the second way of a `prefer`.
data Choice { registers: Registers, trail_size: u16, landing_count: u32, is_fallback: Bool }

// The choices below `fruitful` were made on the way to a route that finished.
pub type Machine {
  is_lenient: Bool = false,
  choices: List<Choice> = [],
  landings: List<Place> = [],
  fruitful: Size = 0,
}

pub fn Machine.new() -> Machine { Machine {} }

// A machine that goes both ways at a `prefer`, and so also finds the captures that stop too soon.
pub fn Machine.lenient() -> Machine { Machine { is_lenient: true } }

// Calls `visit` with each route that the rule at `entry` gives the piece at `start`.
pub fn Machine.run(
  edit self,
  code: Code,
  edit grid: Grid,
  entry: Address,
  start: Place,
  visit: fn(Route),
) {
  require grid.trail.is_empty()
  claim grid.cells == old grid.cells and grid.trail.is_empty()

  var now = Registers { address: entry, at: start, heading: 0, piece: grid.cells[start] }
  @landings.clear()
  grid.lift(start, empty)
  loop {
    invariant grid.original() == old grid.cells

    if @execute(code, edit grid, edit now, visit) { continue }
    choice = @next_choice() else break
    now = copy choice.registers
    grid.rewind(choice.trail_size)
    @landings.truncate(choice.landing_count)
  }

  grid.rewind(0)
}

// Runs one op, and returns false if the machine has to backtrack.
inline fn Machine.execute(
  edit self,
  code: Code,
  edit grid: Grid,
  edit now: Registers,
  visit: fn(Route),
) -> Bool {
  op = code.ops[now.address]
  now.address += 1
  match op {
    :choose(fan) => {
      for heading in reverse code.fans[fan] { @offer(code, grid, Registers { ..now, heading }) }
      return false
    }
    :turn(fan) => {
      for heading in reverse code.fans[fan] {
        if heading != -now.heading { @offer(code, grid, Registers { ..now, heading }) }
      }

      return false
    }
    :step => return now.step(grid) != wall
    :test(test) => return test.passes(grid.cells[now.at])
    :test_zone(zone) => return code.zones[zone][now.at]
    :capture(victim, leaving) => {
      if not victim.passes(grid.cells[now.at]) { return false }
      grid.lift(now.at, leaving)
    }
    :land => @landings.push(now.at)
    :become(piece) => now.piece = piece
    :jump(address) => now.address = address
    :fork(address) => @offer(code, grid, Registers { ..now, address })
    :prefer(address) => {
      @save(grid, now, is_fallback: not @is_lenient)
      now.address = address
    }
    :finish => {
      @finish(grid, now, visit)
      return false
    }
    :step_and_test(test) => {
      now.address += 1
      return test.passes(now.step(grid))
    }
    :slide_and_finish(test) => {
      while test.passes(now.step(grid)) { @finish(grid, now, visit) }
      return false
    }
    :scan(test, address) => loop {
      cell = now.step(grid)
      if cell != wall { @offer(code, grid, Registers { ..now, address }) }
      if not test.passes(cell) { return false }
    }
  }

  true
}

// Returns the cell that's reached. A wall passes no rule's test.
inline fn Registers.step(edit self, grid: Grid) -> Cell {
  @at = u16(Int(@at) + @heading)
  grid.cells[@at]
}

inline fn Machine.finish(edit self, grid: Grid, now: Registers, visit: fn(Route)) {
  if grid.cells[now.at] != empty { return }
  visit(Route { trail: grid.trail, landings: @landings, to: now.at, piece: now.piece })
  @fruitful = @choices.size
}

// Saves a choice, unless its first tests are sure to fail.
inline fn Machine.offer(edit self, code: Code, grid: Grid, registers: Registers) {
  gate = code.gates[registers.address]
  (at, heading) = (Int(registers.at), Int(registers.heading))
  passes = gate[0].passes(grid.cells[at])
    & gate[1].passes(grid.cells[at + heading])
    & gate[2].passes(grid.cells[at + 2 * heading])

  if passes { @save(grid, registers) }
}

inline fn Machine.save(edit self, grid: Grid, registers: Registers, is_fallback: Bool = false) {
  trail_size = u16(grid.trail.size)
  @choices.push(Choice { registers, trail_size, landing_count: u32(@landings.size), is_fallback })
}

// Takes the latest choice, and passes over a fallback whose preferred way has finished a route.
inline fn Machine.next_choice(edit self) -> Choice? {
  while @choices.pop() is some(choice) {
    if @choices.size >= @fruitful { return choice }
    @fruitful = @choices.size
    if not choice.is_fallback { return choice }
  }

  none
}
