// Draws records that have any number of slips, with a move, a tag or a comment on each line. The
// first slip has to be the fault, whatever follows it, and a record with none is played in full.
import draughts { Game }
import ../variants { international }

// What a tag's value may hold.
table Scrap | text: Str {
  word      | "Café"
  space     | " "
  move      | "32-28"
  opening   | "["
  closing   | "]"
  braces    | `{1}`
  quote     | `\"`
  backslash | `\\`
}

// What follows a value's first quote and its scraps.
table Ending    | text: Str    | closes: Bool {
  usual         | `"]`         | true
  spaced        | "\" \t]"     | true
  late_bracket  | "\"\r\n]"    | true
  no_quote      | "]"          | false
  no_bracket    | `"`          | false
  cut_short     | ""           | false
  escaped_quote | `\"]`        | false
  inner_quotes  | `"Open" b"]` | false
  second_value  | `" "b"]`     | false
  trailing_text | `" 19-23]`   | false
  broken_line   | "\n\"]"      | false
  escaped_break | "\\\n\"]"    | false
}

table LineBreak | text: Str {
  unix          | "\n"
  windows       | "\r\n"
  old_mac       | "\r"
}

type Line =
  | move
  | tag(List<Scrap>, Ending)
  | bare_tag
  | tag_without_first_quote
  | comment(List<Scrap>)
  | open_comment(List<Scrap>)

fn joined(scraps: [Scrap]) -> Text { scraps.map(scrap => "{scrap.text}").join("") }

test "a record is played in full, or its first slip is the fault" (lines: List<Line>) {
  line_break = each(LineBreak.all).text
  var played = Game.new(international()), record = "", slips = List<(Int, Size, Text)>()
  for line in lines {
    (turn, start) = (played.history().size + 1, record.size)
    match line {
      :move => if played.legal_moves().first() is some(move) {
        played.play_move(move)
        record.add(move.notation)
      }
      :tag(scraps, ending) => {
        record.add("[Event \"{joined(scraps)}{ending.text}")
        if not ending.closes { slips.push((turn, start, "tag")) }
      }
      :bare_tag => record.add("[Round{line_break}3]")
      :tag_without_first_quote => {
        record.add(`[Site Delft"]`)
        slips.push((turn, start, "tag"))
      }
      :comment(scraps) => {
        record.add("\{{joined(scraps.filter(scrap => scrap != :braces))}{line_break}}")
      }
      :open_comment(scraps) => {
        record.add("\{{joined(scraps)}")
        slips.push((turn, start, "comment"))
      }
    }

    record.add(line_break)
  }

  var game = Game.new(international())
  if slips.first() is some((turn, start, part)) {
    expect game.play_record(record) fails fault
      and (fault.turn, fault.text) == (turn, record[start..])
      and "{fault.reason}" == "the {part} isn't closed"
    expect game.history() == []
  } else {
    game.play_record(record)
    expect game.history() == played.history()
  }
}
