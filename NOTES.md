# Notes

## Rules that must always hold
1. Asking for the legal moves leaves my board exactly as it was.
2. No piece is captured twice in one move.
3. Routes with identical effects are listed once.
4. When my variant requires the largest capture, every smaller one is rejected, and I'm shown a larger one that I may play.
5. Every move that my variant allows is listed and accepted, and no other.
6. A rule that I've written wrongly is refused when the game is set up. It never hangs the recorder.
