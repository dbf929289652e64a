import system { FakeStdout }

test "the demo lists files and parts in natural order" {
  var stdout = FakeStdout.new()
  with Console = edit stdout { main() }
  expect stdout.out.utf8_lossy().lines() == [
    "Page2.txt, page9.txt, page10.txt, été 9.jpg, Été 10.jpg",
    "ÉTÉ is at 3: été 9.jpg, Été 10.jpg",
    "scan9 has 512 bytes, scan10 has 640 bytes",
    "M8    6f31013800004d38",
    "m8    6f31013800006d38",
    "M008  6f31013800024d303038",
    "M10   6f3102313000004d3130",
    "m08 is M8, m8, M008",
  ]
}
