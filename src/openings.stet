// Works out from a rule's bytecode how its routes can begin, so that most pieces can be ruled out
// without running the machine.
import ./bytecode { Address, CellTest, Code, any_cell }

// How many steps ahead a probe may look. The grid has enough wall around it for that.
pub const max_steps = 2

// A test of the cell that's at an offset from a piece.
pub data Probe { offset: i16, test: CellTest }

const no_probe = Probe { offset: 0, test: any_cell }

// The first two cells that a route tests.
pub data Opening { first: Probe = no_probe, second: Probe = no_probe }

// Probes see the board as it was before the move. So this leaves out the cells that may have
// changed since, which are the mover's own and one that has been probed already.
fn Opening.add(edit self, probe: Probe) {
  if probe.offset == 0 or probe.offset == @first.offset { return }
  if @first == no_probe { @first = probe } else { @second = probe }
}

// The machine's state partway into a rule, on no board in particular.
data Path {
  address: Address,
  offset: i16 = 0,
  heading: i16 = 0,
  steps: Int = 0,
  opening: Opening = Opening {},
}

// Every route of the rule passes both probes of one of these. A piece may pass them and still have
// no route.
pub fn openings_of(code: Code, entry: Address) -> List<Opening> {
  var openings = Set<Opening>(), seen = Set<Path>(), waiting: List<Path> = [Path { address: entry }]
  while waiting.pop() is some(path) {
    if seen.has(path) { continue }
    seen.add(path)

    continuations = path.continuations(code)
    is_out_of_sight = continuations.any(next => next.steps > max_steps)
    if path.opening.second != no_probe or code.ops[path.address] is :finish or is_out_of_sight {
      openings.add(path.opening)
    } else {
      waiting.append(continuations)
    }
  }

  openings.keys()
}

fn Path.continuations(self, code: Code) -> List<Path> {
  var next = Path { ..self, address: @address + 1 }
  match code.ops[@address] {
    :choose(fan) | :turn(fan) => return code.fans[fan].map(heading => Path { ..next, heading })
    :fork(address) | :prefer(address) => return [next, Path { ..next, address }]
    :finish => return []
    :jump(address) => next.address = address
    // The rest of a fused op is still there after it.
    :step | :step_and_test(_) | :slide_and_finish(_) | :scan(_, _) => next = Path {
      ..next,
      offset: @offset + @heading,
      steps: @steps + 1,
    }
    :test(test) | :capture(test, _) => next.opening.add(Probe { offset: @offset, test })
    :test_zone(_) | :land | :become(_) => {}
  }

  [next]
}

// If all that some rules do is take one step, returns the offsets of those steps, each once.
pub fn single_steps(code: Code, entries: [Address]) -> List<i16>? {
  var offsets = Set<i16>()
  for entry in entries {
    [:choose(fan), :step, :finish, ..] = code.ops[entry..] else return none
    offsets.extend(code.fans[fan])
  }

  offsets.keys()
}
