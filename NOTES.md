# Notes

## Open questions
- **Does "count positions" mean distinct positions?** A position is counted once for each line of play that reaches it (perft), since that's what other programs can be compared on. A turn is one player's move.
- **Can moves of two different pieces have "identical effects"?** Effects are the piece that moves, where it ends, what it becomes and the set that it captures. So if two pieces can each take the same set and return to their own squares, those are two moves, though they leave the same board.
- **What if `a1xc3` is both a single jump that's too small or unfinished, and the ends of a legal capture?** It's read as the single jump, and rejected, so that no smaller capture passes for a larger one. The larger one has to be written in full.
- **Does checking a game include rules about earlier moves?** Only the position decides what's legal. There are no draws by repetition or move count, no huffing, and no Frisian limit on a king's walks.

## Rules that must always hold
1. Asking for the legal moves leaves my board exactly as it was.
2. No piece is captured twice in one move.
3. Routes with identical effects are listed once.
4. When my variant requires the largest capture, every smaller one is rejected, and I'm shown a larger one that I may play.
5. Every move that my variant allows is listed and accepted, and no other.
6. A rule of mine that could loop forever is refused when the game is set up.

## Other rules
- A move that's listed once is accepted by any of its routes, even one that `strongest_first` ranks lower.
- A capture is written with all of its landings or with none.
- A capture written with `-`, or a walk written with `x`, is rejected.
- Text that fits several legal moves is rejected as ambiguous, and `play_move` plays any of them.
- Text that spells both a legal move and an illegal one is taken as the legal one.
- Text that spells several illegal moves is explained by the largest of them that a legal move overrules.
- Coordinates are accepted on a numbered board. A hole has no number.
- A side with no legal move has every readable move rejected with "the game is over".
- The order of the listed moves is repeatable, but means nothing.
- The priorities value a capturing piece as the kind that it starts as. Under `strongest_first`, a capture ranks below a longer one that begins with the same values.
- A promotion at the end of a move is that of the kind that the piece has by then, and only one applies.
- A direction that can never stay on the board, or on its color, is a flaw in the variant.
- A loop in a rule has to capture, or step without choosing a direction. Any other is refused, even if its tests would end it.
- A position needn't be one that play could reach, and a man that's set up on the far row stays a man.
