# Notes

## Open questions
None.

## Rules that must always hold
1. Asking for the legal moves leaves my board exactly as it was.
2. No piece is captured twice in one move.
3. Routes with identical effects are listed once.
4. When my variant requires the largest capture, every smaller one is rejected, and I'm shown a larger one that I may play.
5. Every move that my variant allows is listed and accepted, and no other.
6. A rule of mine that could loop forever is refused when the game is set up.
7. Taking a move back leaves my game exactly as it was before that move, including its progress toward draws and walk limits.
8. A faulty record leaves my game exactly as it was, history included.
9. A count is what playing every line would give, if there were no draws.
10. Short captures never change which moves are legal, which texts are accepted, or what a move does.
11. With short captures off, every answer is as it was before they could be turned on.
12. A record with an unclosed tag or comment is never accepted.
13. A turn never faces straight back.
14. A move that I hand over gets the same answer, reason included, in whatever order it names its captured pieces.

## Other rules
- A position is counted once for each line of play that reaches it (perft). A turn is one player's move.
- Moves of two different pieces never have identical effects, even if they leave the same board, as two do in Frisian draughts at `W:WK26,K27:B17,18,33,37`.
- Two squares that are the ends of both a legal capture and a smaller one of several jumps are read as the legal one.
- A move that's listed once is accepted by any of its routes, even one that `strongest_first` ranks lower.
- A move that's handed over is rejected for the reason of the best ranked route that has its effects. A route that a `prefer` forbids only counts if there's no other.
- A capture is written with all of its landings or with none.
- Short captures are off until they're turned on, in any variant, and the latest setting counts.
- With short captures on, a game writes a capture by its ends, unless another legal capture has the same ends, or those two squares would be rejected as an illegal single jump. So what it writes short can be read back, without `captures_by_ends`.
- A capture that keeps its landings has those of the route that the player wrote.
- A capture written with `-`, or a walk written with `x`, is rejected.
- Text that fits several legal moves is rejected as ambiguous, and `play_move` plays any of them.
- Text that spells both a legal move and an illegal one is taken as the legal one.
- Text that spells several illegal moves is explained by the largest of them that a legal move overrules.
- Coordinates are accepted on a numbered board. A hole has no number, and one that isn't on a playing square is ignored.
- A range of squares in a position runs in the order of their numbers. On a board without numbers, that's from Black's side, so `f2-c1` is f2, h2, a1 and c1.
- A side with no legal move has every readable move rejected with "the game is over", even a walk that only the walk limit forbids.
- The order of the listed moves is repeatable, but means nothing.
- The priorities value a capturing piece as the kind that it starts as. Under `strongest_first`, a capture ranks below a longer one that begins with the same values.
- A promotion at the end of a move is that of the kind that the piece has by then, and only one applies.
- A direction that can never stay on the board, or on its color, is a flaw in the variant.
- A loop in a rule has to capture, or step without choosing a direction. Any other is refused, even if its tests would end it.
- A position needn't be one that play could reach, and a man that's set up on the far row stays a man.
- Setting up a position starts a new history, with no runs of walks and no progress toward a draw.
- The history has a move as `play` returned it, or as `legal_moves` lists it if it was given to `play_move`.
- A piece at its walk limit may capture but not walk, while its side has a piece of another kind. Any other move by its side ends the run.
- A walk that changes a piece's kind isn't part of any run, so a new Frisian king has three walks. For quiet play, it's a walk by the kind that the piece started as.
- Only a walk that the piece could otherwise make is rejected for the walk limit, and "you must capture" comes first.
- A side with no legal move loses, even where a draw would apply. Repetition comes before quiet play, and ignores runs of walks.
- A drawn game lists no moves, and rejects every readable move with the draw as the reason. It's counted as if it were going on.
- An N that's too low, or a limit or a draw that names a kind which the variant lacks, is a flaw in the variant. The latest setting of each is the one that counts.
- `international_on` has no draws, on any board.
- In a record, a comment or a tag needs no space around it, and `!` and `?` may stand apart from their move. A fault's text leaves out the move's number and those marks.
- A tag that's still open at the next `[` outside its value is unclosed. So is one whose value holds a line feed or a carriage return, even after a backslash.
- A FEN tag is written `[FEN "…"]`, in capitals. If several come before the first move, the last one stands.
- Only comments, tags and move numbers may follow a result. Anything else is the fault, so in `32-28 2-0 19-23` that's `19-23`.
- `*` contradicts no outcome, and a result doesn't end an unfinished game.
- `1-1` at the end of a record is a result. Earlier on it's a move, if the variant has such a walk and it's legal.
