import ./board { Board }
import ./layout { Layout }

type Distance = Int where -3 <= it <= 3

// A set of two words is looked at a square at a time.
test "a word's tricks agree with single steps" (
  right: Distance,
  forward: Distance,
  a: u64,
  b: u64,
) {
  if right == 0 and forward == 0 { return }
  board = Board { files: 8, ranks: 8, pattern: :all_squares }
  heading = Layout.new(board).heading(board, Direction { right, forward })
  (empty, prey) = (Places { words: [~a, 0] }, Places { words: [a & b, 0] })
  needs_room = each(true, false)
  for at in u16(0)..64 {
    expect heading.end_of_slide(at, Places { words: [~a] }) == heading.end_of_slide(at, empty)
    expect heading.meets(at, Places { words: [a & b] }, Places { words: [~a] }, needs_room)
      == heading.meets(at, prey, empty, needs_room)
  }
}
