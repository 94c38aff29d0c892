# Reviews

## 2027-01-08, after short captures
There are two bugs, both on unusual input. No listed move, count or outcome was found to be wrong.

### Bugs
Both are in international draughts.

1. **Two tags that each lack a closing quote hide everything between them, and the record is accepted.** Give this to `play_record` in a new game:
   ```
   [Event "Club night]
   [FEN "W:W32,45:B19,28"]
   [Site "Delft]
   1. 32-27 19-23 *
   ```
   - The right answer is a fault, since NOTES.md says that a tag that's still open at the next `[` is unclosed. A quoted value may hold brackets, but no one quoted value holds this FEN tag. With either quote restored, it's "the tag isn't closed". With both, it's "you must capture, as 32x23x14 does".
   - The program accepts the record without warning. It drops the FEN tag, and plays both moves from the usual start.
   - Moves are lost in the same way. This is accepted with a history of just 33-29, though 37-32 misses a capture and a move follows the result:
   ```
   [Event "Club night]
   1. 32-28 19-23 2. 37-32 2-0
   [Event "Club night]
   1. 33-29 *
   ```
2. **A deep count of a small ending takes minutes where seconds would do.** Call `count_positions(15)` from `W:WK46,K47:BK3,K4`.
   - The answer, 1,015,271,195,992,817,509, should take seconds. Four kings have only about 1.4 million positions, and README.md says that lines which reach the same one are followed together. A scratch copy that never works in parts gave that answer in 2.6 s and 286 MB.
   - The program took 258 s on the same four cores. Each turn about triples its time: 3 s at 11 deep, 9 s at 12 and 32 s at 13.

### For the owner to decide
README.md or NOTES.md allows each of these, but each could hurt a user. They're in international draughts, unless they say otherwise.
- **A comment that isn't closed runs to the end of the next one.** `1. 32-28 {good 19-23 2. 37-32 {bad} 20-25` is accepted as 32-28 20-25, which hides an illegal move.
- **A FEN tag that isn't in capitals is skipped.** `[Fen "W:W32,45:B19,28"] 32-27` is accepted, and played from the usual start.
- **Two games with no result between them are joined.** `[Event "a"] 1. 32-28 17-21 [Event "b"] 1. 33-29 20-25 2-0` is accepted as one game.
- **Some harmless text is a fault:** a no-break space, `1. ... 19-23`, `32X28`, and a byte order mark, whose fault quotes nothing that can be seen.
- **A smaller capture can pass for the largest.** In Brazilian at `W:Wa3:Bb2,d2,d4,d6,f6,f4`, `a3xe3` takes six pieces, though the player may have taken two. With `captures_by_ends`, so can the single jump `23x46` at `W:WK23:B10,29,37,38,44,K50`. Without it, that text is rejected even if the player made the legal capture.
- **A longer capture can be read as a legal single jump,** even with `captures_by_ends`. In Russian at `W:We3:Bd4,d6,f6,f4,d2`, `e3xc1` takes one piece, though a legal capture of five has the same ends.
- **One resulting board can be listed twice.** In Frisian at `W:WK26,K27:B17,18,33,37`, 26x12x29x42x26 and 27x7x29x47x27 leave the same position.
- **A rule with no `land()` can have moves that no text plays.** For a man's jump without it, `W:Wc1:Bb2,d2,b4,d4` on an 8x8 board lists c1xc5 twice, and rejects that text with "that could be c1xc5 or c1xc5".
- **No call has a time limit.** Listing the Frisian `W:WK25:B4,8,10,13,15,16,18,20,22,24,27,28,30,31,33,38,39,40,44,47` took 5 s, or 8 s with short captures, and rejecting a move there took 8 s more.

### What was tried
All of it went through a caller that wasn't committed.
- About 500,000 positions from random games were compared with a separate model. It had the nine variants written directly from their rules, and ran 15,000 made-up ones, with edited rules, holes, boards from 1x9 to 26x26, up to nine kinds, tied values, walk limits and draws. The lists, outcomes, 250,000 counts and the verdicts on 3.8 million written routes all agreed.
- Half of those games had short captures. Listed moves were read back, histories were replayed as records, and the games were taken back to their start.
- About 50 odd records, and 200,000 random texts as records, positions and moves. None caused a panic.
- A record of a million turns (4 s), counts on a 26x26 board and past the largest Int, and a search for the slowest captures in Frisian, Canadian and Turkish draughts.
