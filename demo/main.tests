import system { FakeStdout }

test "the curve is spoiled as written, and right once it's repaired" {
  var stdout = FakeStdout.new()
  with Console = edit stdout { main() }
  output = stdout.out.utf8_lossy()
  expect output.lines().filter(line => line.starts_with("contrast:")) == [
    "contrast: measured 0.2505, exact 0.1563, spoiled: s1 combines two streams that descend from g0, and other flags feed it too",
    "contrast: measured 0.1584, exact 0.1563, within noise",
  ]

  expect output.lines().filter(line => line.starts_with("length "))
    == ["length 65536 is not enough, at 393216 cycles", "length 16384 is enough, at 163840 cycles"]
}
