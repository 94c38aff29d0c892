fn tokens(record: Str) -> Text {
  var rest = record, found = List<Text>()
  while next_token(edit rest) is some(token) { found.push("{token.kind.name} {token.text}") }
  found.join(", ")
}

expect tokens(" \t\r\n") == ""

expect tokens("1. 32-28 1...19-23\n12.c3:e5!? 12... 1-0")
  == "word 32-28, word 19-23, word c3:e5!?, word 1-0"

expect tokens("1.. 2....3-4 ... 5 ?!") == "word 1.., word 2....3-4, word ..., word 5, marks ?!"

expect tokens(`1-6{a [FEN "W:W1"] "é }2-7}`) == "word 1-6, word 2-7}"

expect tokens(`1-6{a [FEN "W:W1"] "é {}2-7}`)
  == `word 1-6, unclosed_comment {a [FEN "W:W1"] "é {}2-7}`

expect tokens(`1-6 {2-7 3-8`) == `word 1-6, unclosed_comment {2-7 3-8`

expect tokens(`[Event "a ] { [ \" é"]1-6[FENCE "b"][]`) == "word 1-6"
expect tokens(`[ FEN  "W:W1" ] 1-6`) == `fen_tag [ FEN  "W:W1" ], word 1-6`
expect tokens(`[Event "a] 1-6`) == `unclosed_tag [Event "a] 1-6`
expect tokens(`[Event "a" 1-6 [Site "b"]`) == `unclosed_tag [Event "a" 1-6 [Site "b"]`

expect value_of(`[ FEN  "W:W1" ]`) == "W:W1"
expect value_of(each("", `[FEN]`, `[FEN W:W1]`, `[FEN "W:W1" x]`)) is none
expect without_marks("28x19!?") == "28x19"

test "any text can be split" (parts: List<Text>) {
  _ = tokens(parts.join(each("", "[", "]", "\{", "}", `"`, `\`, "1.", `[FEN "`)))
}
