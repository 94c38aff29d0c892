// Plays the record of a game, as a score sheet or a PDN file gives it.
import ./board { Side }
import ./game { Game }
import ./outcome { Outcome }
import ./position { BadPosition }
import ./referee { Rejection }
import ./tokens { Token, next_token, value_of, without_marks }

// The first thing that's wrong with a record. `turn` counts from 1 within the record, and `side` is
// to move then.
pub data Fault { text: Text, turn: Int, side: Side, reason: FaultReason }

pub type FaultReason =
  | rejected(Rejection)
  | unclosed_comment
  | unclosed_tag
  | bad_fen(BadPosition)
  | late_fen
  | wrong_result(Outcome)  // This is how the game really ended.
  | after_result

pub Fault is Shown {
  fn text(self) -> Text {
    "at turn {@turn}, with {@side.title} to move, in {@text}: {@reason}"
  }
}

pub FaultReason is Shown {
  fn text(self) -> Text {
    match self {
      :rejected(rejection) => "{rejection}"
      :unclosed_comment => "the comment isn't closed"
      :unclosed_tag => "the tag isn't closed"
      :bad_fen(problem) => "{problem}"
      :late_fen => "a FEN tag has to come before the first move"
      :wrong_result(outcome) => "{outcome}"
      :after_result => "the record has already ended with a result"
    }
  }
}

type Result = win(Side) | draw | unknown

table result_of(text: Str) -> Result? {
  "2-0" or "1-0"     => :win(:white)
  "0-2" or "0-1"     => :win(:black)
  "1-1" or "1/2-1/2" => :draw
  "*"                => :unknown
  else               => none
}

// Players may resign or agree a draw, so a game that's going on can have any result.
fn Result.fits(self, outcome: Outcome) -> Bool {
  match (self, outcome) {
    (:unknown, _) | (_, :going_on) | (:draw, :drawn(_)) => true
    (:win(claimed), :won(winner)) => claimed == winner
    (:win(_), :drawn(_)) | (:draw, :won(_)) => false
  }
}

// How far a record has got.
type Reader { captures_by_ends: Bool, played: Int = 0, has_ended: Bool = false }

// If there's a fault, the game is left with the moves before it.
pub fn replay(edit game: Game, record: Str, captures_by_ends: Bool) fails Fault {
  var reader = Reader { captures_by_ends }, rest = record
  while next_token(edit rest) is some(token) {
    reader.read(edit game, token, rest) catch reason {
      text = if token.kind is :word { without_marks(token.text) } else { token.text }
      fail Fault { text, turn: reader.played + 1, side: game.position().turn, reason }
    }
  }
}

fn Reader.read(edit self, edit game: Game, token: Token, rest: Str) fails FaultReason {
  match token.kind {
    :unclosed_comment => fail :unclosed_comment
    :unclosed_tag => fail :unclosed_tag
    :fen_tag if @played > 0 => fail :late_fen
    _ if @has_ended => fail :after_result
    :fen_tag => {
      fen = value_of(token.text) else fail :bad_fen(:unreadable(token.text))
      game.set_fen(fen) catch problem { fail :bad_fen(problem) }
    }
    :marks => if @played == 0 { fail :rejected(:unreadable(token.text)) }
    :word => @read_word(edit game, token.text, rest)
  }
}

fn Reader.read_word(edit self, edit game: Game, word: Str, rest: Str) fails FaultReason {
  if result_of(word) is some(result) and not is_move_after_all(edit game, word, rest) {
    outcome = game.outcome()
    if not result.fits(outcome) { fail :wrong_result(outcome) }
    @has_ended = true
  } else {
    text = without_marks(word)
    _ = game.play_text(text, @captures_by_ends) catch rejection { fail :rejected(rejection) }
    @played += 1
  }
}

// A club's rule may walk back to where it began, so "1-1" is a move if it's legal and isn't last.
fn is_move_after_all(edit game: Game, result: Str, take rest: Str) -> Bool {
  if next_token(edit rest) is none { return false }
  _ = game.check(result) catch _ { return false }
  true
}
