// Builds the shapes of stream that several files' tests use, and measures their runs.
import coinflip { Builder, Length, Reading, Stream }

pub fn regenerated(edit builder: Builder, source: Stream, times: Int) -> Stream {
  var stream = source
  for _ in 0..times { stream = builder.regenerate(stream) }
  stream
}

// Averages the stream's first few delayed copies equally, taking in one at a time.
pub fn filtered(edit builder: Builder, x: Stream, taps: Size) -> Stream {
  var y = x
  for i in 1..taps {
    y = builder.blend(y, builder.delay(x, i), builder.generate(1.0 / F64(i + 1)))
  }

  y
}

// Adds up the streams, each divided by about how many there are.
pub fn mean(edit builder: Builder, streams: [Stream]) -> Stream {
  if streams is [only] { return only }
  half = streams.size / 2
  (left, right) = (mean(edit builder, streams[..half]), mean(edit builder, streams[half..]))
  builder.blend(left, right, builder.generate(0.5))
}

// The stream's reading for each seed below `seeds`.
pub fn runs(take builder: Builder, stream: Stream, length: Length, seeds: Size) -> List<Reading> {
  builder.count("answer", stream)
  program = builder.build()
  List.filled_by(seeds, seed => program.compare(length, u64(seed))[0])
}

pub fn strays(readings: [Reading]) -> Int {
  readings.count(reading => reading.verdict is not :within_noise)
}

// How many standard deviations the range reaches below the exact value, and how many above. The
// deviation is measured, over the readings.
pub fn reach(readings: [Reading]) -> (F64, F64) {
  deviation = (readings.sum(reading => reading.error().powi(2)) / F64(readings.size)).sqrt()
  first = readings[0]
  ((first.exact - first.likely_low) / deviation, (first.likely_high - first.exact) / deviation)
}
