# Notes

## Open questions
None.

## Rules that must always hold
1. Asking for the legal moves leaves my board exactly as it was.
2. No piece is captured twice in one move.
3. Routes with identical effects are listed once.
4. When my variant requires the largest capture, every smaller one is rejected, and I'm shown a larger one that I may play.
5. Every move that my variant allows is listed and accepted, and no other.
6. A rule of mine that could loop forever is refused when the game is set up.
7. Taking a move back leaves my game exactly as it was before that move, including its progress toward draws and walk limits.
8. A faulty record leaves my game exactly as it was, history included.
9. A count is what playing every line would give, if there were no draws.
10. Short captures never change which moves are legal, which texts are accepted, or what a move does.
11. A record with an unclosed tag or comment is never accepted.
12. A turn never faces straight back.
13. A move that I hand over gets the same answer, reason included, in whatever order it names its captured pieces.

## Other rules

### Variants
- A direction that can never stay on the board, or on its color, is a flaw in the variant.
- A loop in a rule has to capture, or step without choosing a direction. Any other is refused, even if its tests would end it.
- The latest setting of a walk limit, a draw or short captures is the one that counts.
- The priorities value a capturing piece as the kind that it starts as. Under `strongest_first`, a capture ranks below a longer one that begins with the same values.
- A promotion at the end of a move is that of the kind that the piece has by then, and only one applies.
- A walk that changes a piece's kind isn't part of any run, so a new Frisian king has three walks. For quiet play, it's a walk by the kind that the piece started as.
- Repetition comes before quiet play, and ignores runs of walks.

### Positions
- Coordinates are accepted on a numbered board. A hole has no number, and one that isn't on a playing square is ignored.
- A range of squares runs in the order of their numbers. On a board without numbers, that's from Black's side, so `f2-c1` is f2, h2, a1 and c1.
- A position needn't be one that play could reach, and a man that's set up on the far row stays a man.
- Setting up a position starts a new history, with no runs of walks and no progress toward a draw.

### Moves
- The order of the listed moves is repeatable, but means nothing.
- Moves of two different pieces never have identical effects, even if they leave the same board, as two do in Frisian draughts at `W:WK26,K27:B17,18,33,37`.
- A written move is returned and remembered by the route that the player wrote. One that's handed over is remembered as `legal_moves` lists it.

### What a text means
- A text spells the routes that have its sign, its ends and all of its landings. Two squares that spell no route, not even one that a `prefer` forbids, are short for every route between them. Anything else, such as a capture with `-` or with only some of its landings, means no move.
- Of the moves that a text means, the legal one is taken, by any of its routes that no `prefer` forbids, even one that `strongest_first` ranks lower. If several are legal, the text is rejected as ambiguous.

### Which reason is given
- A side with no legal move has every readable move rejected with "the game is over", even a walk that only the walk limit forbids. In a drawn game, the reason is the draw.
- A text that means several illegal moves is explained by the largest of them that a legal move overrules. A move that's handed over is explained by the best ranked route that has its effects, and one that a `prefer` forbids only counts if there's no other.
- The walk limit is the reason only for a walk that the piece's rules could make, counting those that a `prefer` forbids, and "you must capture" comes first.

### Records
- A comment or a tag needs no space around it, and `!` and `?` may stand apart from their move. A fault's text leaves out the move's number and those marks.
- A tag that's still open at the next `[` outside its value is unclosed. So is one whose value holds a line feed or a carriage return, even after a backslash.
- If several FEN tags come before the first move, the last one stands.
- Only comments, tags and move numbers may follow a result. Anything else is the fault, so in `32-28 2-0 19-23` that's `19-23`.
- `1-1` at the end of a record is a result. Earlier on it's a move, if the variant has such a walk and it's legal.
