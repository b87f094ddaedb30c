import system { FakeLog, FakeStdout }

test "the tie for the last place in the final is reported, and then settled" {
  var stdout = FakeStdout.new()
  code = with Console = edit stdout, Log = FakeLog.new() { main() }
  expect code == 0
  expect stdout.out.utf8_lossy() == """
    cake     competition  dense  fractional
    Lemon              1      1         1.0
    Plum               2      2         2.0
    Carrot             3      3         3.5
    Ginger             3      3         3.5
    Walnut             5      4         5.0
    In the final: Lemon, Plum
    Tied for 1 place: Carrot, Ginger

    After a second tasting, Ginger beats Carrot, and Plum is as good as Lemon.
    cake     competition  dense  fractional
    Lemon              1      1         1.5
    Plum               1      1         1.5
    Ginger             3      2         3.0
    Carrot             4      3         4.0
    Walnut             5      4         5.0
    In the final: Lemon, Plum, Ginger

    """
}
