// The instructions in which an organizer says how a piece walks or captures.
//
// A rule starts with the piece lifted from its square. It moves a cursor from there, and each way
// of getting to a `finish` is a route. An instruction that can't go on sends the machine back to
// its latest choice.
import ./board { Direction, Zone }
import ./position { Kind }

// What the cursor's square has to be. A piece that's marked as captured is neither an enemy nor an
// empty square.
pub type Condition = empty | enemy | enemy_of_kind(Kind) | friend | inside(Zone) | outside(Zone)

// When a captured piece leaves the board. Until then, it's in the way.
pub type Removal = after_move | at_once

pub type Instruction =
  | choose(List<Direction>)
  | turn(List<Direction>)
  | step
  | test(Condition)
  | capture(Removal)
  | land
  | become(Kind)
  | label(Text)
  | jump(Text)
  | fork(Text)
  | prefer(Text)
  | finish

pub type Rule { pub readonly instructions: List<Instruction> }

pub fn Rule.new() -> Rule { Rule { instructions: [] } }

// Faces each of the directions in turn.
pub fn Rule.choose(edit self, directions: [Direction]) { @instructions.push(:choose(directions)) }

// Like `choose`, but never faces the opposite way along the same line, by a step of any length.
pub fn Rule.turn(edit self, directions: [Direction]) { @instructions.push(:turn(directions)) }

// Moves the cursor one step, unless that leaves the board or enters a hole.
pub fn Rule.step(edit self) { @instructions.push(:step) }

// Goes on only if the cursor's square meets the condition.
pub fn Rule.test(edit self, take condition: Condition) { @instructions.push(:test(condition)) }

// Captures the enemy at the cursor, and goes on only if there is one.
pub fn Rule.capture(edit self, removal: Removal = :after_move) {
  @instructions.push(:capture(removal))
}

// Notes the cursor's square as one that's written down, like the 19 of 28x19x10.
pub fn Rule.land(edit self) { @instructions.push(:land) }

// Changes the moving piece's kind in the middle of its move.
pub fn Rule.become(edit self, kind: Kind) { @instructions.push(:become(kind)) }

// Names this place in the rule, for `jump`, `fork` and `prefer`.
pub fn Rule.label(edit self, name: Str) { @instructions.push(:label(name)) }

// Goes on from the label.
pub fn Rule.jump(edit self, label: Str) { @instructions.push(:jump(label)) }

// Goes on both from the label and from here.
pub fn Rule.fork(edit self, label: Str) { @instructions.push(:fork(label)) }

// Goes on from the label, and from here only if that finishes no route. This is how a rule says
// that a capture must continue while it can.
pub fn Rule.prefer(edit self, label: Str) { @instructions.push(:prefer(label)) }

// Ends a route by putting the piece down at the cursor, if that square is empty.
pub fn Rule.finish(edit self) { @instructions.push(:finish) }

// The index of the instruction that declares a label.
pub fn Rule.find_label(self, name: Str) -> Int? {
  @instructions.find_where(instruction => instruction is :label(label) and label == name)
}
