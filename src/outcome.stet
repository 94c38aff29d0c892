// How a game can end.
import ./board { Side }
import ./position { Kind }

pub table Draw | title: Str {
  repetition   | "repetition"
  quiet_play   | "quiet play"
}

pub type Outcome = going_on | won(Side) | drawn(Draw)

pub Outcome is Shown {
  fn text(self) -> Text {
    match self {
      :going_on => "the game is going on"
      :won(side) => "{side.title} has won"
      :drawn(draw) => "the game is drawn by {draw.title}"
    }
  }
}

// The draws that a variant has: when a position has occurred so many times, and after so many turns
// in a row that are walks by the quiet kinds.
pub data Draws { occurrences: Int? = none, quiet_turns: Int? = none, quiet_kinds: List<Kind> = [] }
