// Builds the streams that the tests of ranges are about, and measures their runs.
import coinflip { Builder, Length, Reading, Stream }

pub fn regenerated(edit builder: Builder, input: Stream, times: Int) -> Stream {
  var stream = input
  for _ in 0..times { stream = builder.regenerate(stream) }
  stream
}

// Averages the stream's first few delayed copies equally, taking in one at a time.
pub fn filtered(edit builder: Builder, x: Stream, taps: Size) -> Stream {
  var y = x
  for i in 1..taps {
    y = builder.blend(y, builder.delay(x, i), builder.generate(1.0 / F64(i + 1)))
  }

  y
}

// The stream's reading for each seed below `seeds`.
pub fn runs(take builder: Builder, stream: Stream, length: Length, seeds: Size) -> List<Reading> {
  builder.count("answer", stream)
  program = builder.build()
  List.filled_by(seeds, seed => program.compare(length, u64(seed))[0])
}

pub fn strays(readings: [Reading]) -> Int {
  readings.count(reading => reading.verdict is not :within_noise)
}

// Expects each end of the stream's range to be at most `most` standard deviations from its exact
// value, and chance to stay inside. The deviation is measured, over two thousand runs.
pub fn expect_reach(take builder: Builder, stream: Stream, length: Length, most: F64) {
  readings = runs(builder, stream, length, seeds: 2000)
  expect strays(readings) <= 1

  deviation = (readings.sum(reading => reading.error().powi(2)) / 2000.0).sqrt()
  first = readings[0]
  expect (first.exact - first.likely_low) / deviation <= most
  expect (first.likely_high - first.exact) / deviation <= most
}
