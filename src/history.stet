// The moves of a game since its position was set up.
import ./engine { Snapshot }
import ./move { Move }

pub data NothingToTakeBack {}

pub NothingToTakeBack is Shown {
  fn text(self) -> Text { "there's no move to take back" }
}

pub data Turn { before: Snapshot, move: Move }

pub type History { pub readonly turns: List<Turn> = [] }

pub fn History.new() -> History { History {} }

pub fn History.push(edit self, take before: Snapshot, take move: Move) {
  @turns.push(Turn { before, move })
}

pub fn History.pop(edit self) -> Turn? { @turns.pop() }
