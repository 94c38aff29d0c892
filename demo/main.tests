import system { FakeLog, FakeStdout }

test "the recorder follows the club's rules" {
  var stdout = FakeStdout.new()
  code = with Console = edit stdout, Log = FakeLog.new() { main() }
  expect code == 0
  expect stdout.out.utf8_lossy().trim() == """
    White can play a1-c3, c1-a3, c1-e3, e1-c3, b2-a3, b2-c3, d2-c3, d2-e3, f2-e3
    Positions after 6 turns: 30939
    b2-b3 is rejected: the board has no square b3
    e1-c3 is played
    a5-b4 is played
    b2-a3 is rejected: you must capture, as c3xa5 does
    c3xa5 is played
    From W:Wf2,a1:Bf6,b4,e3,b2
    f2xd4 is rejected: you must take more pieces, as a1xc3xa5 does
    a1xc3xa5 is played
    That leaves B:Wa5,f2:Bf6,e3
    """
}
