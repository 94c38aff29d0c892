# Reviews

## 2027-01-08, after short captures
There are two bugs, both on unusual input. No listed move, count or outcome was found to be wrong.

### Bugs
Both are in international draughts.

1. **Two tags that each lack a closing quote hide everything between them, and the record is accepted.** Give this to `play_record` in a new game:
   ```
   [Event "Club night]
   [FEN "W:W32,45:B19,28"]
   [Site "Delft]
   1. 32-27 19-23 *
   ```
   - The right answer is a fault, since NOTES.md says that a tag that's still open at the next `[` is unclosed. A quoted value may hold brackets, but no one quoted value holds this FEN tag. With either quote restored, it's "the tag isn't closed". With both, it's "you must capture, as 32x23x14 does".
   - The program accepts the record without warning. It drops the FEN tag, and plays both moves from the usual start.
   - Moves are lost in the same way. This is accepted with a history of just 33-29, though 37-32 misses a capture and a move follows the result:
   ```
   [Event "Club night]
   1. 32-28 19-23 2. 37-32 2-0
   [Event "Club night]
   1. 33-29 *
   ```
2. **A deep count of a small ending takes minutes where seconds would do.** Call `count_positions(15)` from `W:WK46,K47:BK3,K4`.
   - The answer, 1,015,271,195,992,817,509, should take seconds. Four kings have only about 1.4 million positions, and README.md says that lines which reach the same one are followed together. A scratch copy that never works in parts gave that answer in 2.6 s and 286 MB.
   - The program took 258 s on the same four cores. Each turn about triples its time: 3 s at 11 deep, 9 s at 12 and 32 s at 13.

### For the owner to decide
README.md or NOTES.md allows each of these, but each could hurt a user. They're in international draughts, unless they say otherwise.
- **A comment that isn't closed runs to the end of the next one.** `1. 32-28 {good 19-23 2. 37-32 {bad} 20-25` is accepted as 32-28 20-25, which hides an illegal move.
- **A FEN tag that isn't in capitals is skipped.** `[Fen "W:W32,45:B19,28"] 32-27` is accepted, and played from the usual start.
- **Two games with no result between them are joined.** `[Event "a"] 1. 32-28 17-21 [Event "b"] 1. 33-29 20-25 2-0` is accepted as one game.
- **Some harmless text is a fault:** a no-break space, `1. ... 19-23`, `32X28`, and a byte order mark, whose fault quotes nothing that can be seen.
- **A smaller capture can pass for the largest.** In Brazilian at `W:Wa3:Bb2,d2,d4,d6,f6,f4`, `a3xe3` takes six pieces, though the player may have taken two. With `captures_by_ends`, so can the single jump `23x46` at `W:WK23:B10,29,37,38,44,K50`. Without it, that text is rejected even if the player made the legal capture.
- **A longer capture can be read as a legal single jump,** even with `captures_by_ends`. In Russian at `W:We3:Bd4,d6,f6,f4,d2`, `e3xc1` takes one piece, though a legal capture of five has the same ends.
- **One resulting board can be listed twice.** In Frisian at `W:WK26,K27:B17,18,33,37`, 26x12x29x42x26 and 27x7x29x47x27 leave the same position.
- **A rule with no `land()` can have moves that no text plays.** For a man's jump without it, `W:Wc1:Bb2,d2,b4,d4` on an 8x8 board lists c1xc5 twice, and rejects that text with "that could be c1xc5 or c1xc5".
- **No call has a time limit.** Listing the Frisian `W:WK25:B4,8,10,13,15,16,18,20,22,24,27,28,30,31,33,38,39,40,44,47` took 5 s, or 8 s with short captures, and rejecting a move there took 8 s more.

### What was tried
All of it went through a caller that wasn't committed.
- About 500,000 positions from random games were compared with a separate model. It had the nine variants written directly from their rules, and ran 15,000 made-up ones, with edited rules, holes, boards from 1x9 to 26x26, up to nine kinds, tied values, walk limits and draws. The lists, outcomes, 250,000 counts and the verdicts on 3.8 million written routes all agreed.
- Half of those games had short captures. Listed moves were read back, histories were replayed as records, and the games were taken back to their start.
- About 50 odd records, and 200,000 random texts as records, positions and moves. None caused a panic.
- A record of a million turns (4 s), counts on a 26x26 board and past the largest Int, and a search for the slowest captures in Frisian, Canadian and Turkish draughts.

## 2027-01-08, a second look
This looked where the review above didn't. The code hasn't changed since, so its two bugs stand. Here are three more, all smaller: one needs an unusual rule, and two give a wrong reason for a move that's rightly rejected.

### Bugs
1. **`turn` faces straight back if that step has another length, so an illegal move is accepted.** On an 8x8 board with `pattern: :all_squares`, give a man the walk `choose([toward(0, 1)])`, `step()`, `turn([toward(0, -2)])`, `step()`, `finish()`. Set up `W:Wd4:Bh8`.
   - White should have no move, since README.md says that `turn` never faces straight back. With `toward(0, -1)` in the turn, it has none.
   - The program lists d4-d3, and plays it. No ready-made variant has two lengths of step on one line.
2. **`play_move` gives a false reason, depending on the order of `captured`.** In Italian draughts at `B:W10,K11,20,K28:BK15`, take the `Move` 15x24x31 from a game with no priorities. Replace its `captured` with `move.effects().captured`, which lists 28 before 20, and give it to `play_move`.
   - The right answer is "you must take a more valuable piece sooner, as 15x6x13 does". README.md says that `play_move` goes by the move's effects, and that's the answer for the same effects with 20 first.
   - The program says "that piece can't move that way, but you can play 15x6x13", though the king can move that way. A club's variant with `strongest_first` can also get "the capture must go on" for a finished capture, or be told the wrong priority.
3. **The walk limit is blamed for a walk that the piece could never make.** On the same board as in bug 1, let a man walk one step forward. Have a king go two if it can: `choose([toward(0, 1)])`, `step()`, `test(:empty)`, `prefer("far")`, `finish()`, `label("far")`, `step()`, `finish()`. Call `set_walk_limit(king, 1)`, and from `W:WKa1,h1:Bd8` play `a1-a3 d8-d7 a3-a4`.
   - The right reason is "that piece can't move that way", as it is with no limit. NOTES.md says that only a walk which the piece could otherwise make is rejected for the walk limit.
   - The program says "that piece has reached its limit of 1 walk in a row".

### For the owner to decide
Each of these may be deliberate, but could hurt a user. They're in international draughts, unless they say otherwise.
- **A position may leave a side out, or name one twice.** `[FEN "W:W32,45:W19,28"] 32-27 2-0`, with a W typed for the B, is accepted with four white men, and White has won. So is the same record with the FEN cut short to `W:W32,45`.
- **A result in a tag isn't checked.** `[Result "0-2"] [FEN "W:W28:B23"] 1. 28x19` is accepted, though White has won.
- **Move numbers aren't checked,** so lines that are missing from a score sheet go unnoticed if the rest is legal, as in `1. 32-28 19-23 4. 28x19`.
- **A choice of promotion can't be recorded.** If a man's walk forks between staying a man and `become(king)`, a7-b8 is listed twice, and that text is rejected with "that could be a7-b8 or a7-b8". Only `play_move` plays either, so the game's history can't be replayed.
- **A count of four turns or fewer uses one core,** though README.md says that a count uses every core. It only shows on large boards: 13 kings a side on 26x26 took 24 s at 4 deep.

### What was tried
All of it went through a separate program that added the package by `stet add`, and wasn't committed.
- README.md's three examples print what they say, and `stet prove deps` passes there.
- The reasons for about 70,000 outranked captures were compared with a separate ranking, under ready-made and random priorities and values. Each was given as text, as a `Move`, and as a `Move` with its victims sorted. Only the last kind was ever wrong, which is bug 2.
- 60,000 variants were built by random calls, with extreme numbers and boards from 1x1 to 26x26. Each was refused with a flaw or was set up, and none caused a panic. They were also counted 4 deep, and some 60 of those counts were stopped after a few seconds.
- Counts under eight variants were the same on one core, on four, and under valgrind, which has no AVX-512. Sixteen counts at once, from copies of one game, agreed too.
- Deep counts of lopsided positions stayed under 450 MB, apart from one of 1.7 GB on 26x26. Many were stopped after 30 or 40 s. One was 13 deep from `W:WK46,K47,K48:BK3`, which has under a million positions, and may be another case of the earlier bug 2.
- About 50 odd positions, records and hand-built moves, with repeated victims and squares far off the board.
