// Builds the streams that the tests of ranges are about, and measures their runs.
import coinflip { Builder, Length, Reading, Stream }

pub fn regenerated(edit builder: Builder, input: Stream, times: Int) -> Stream {
  var stream = input
  for _ in 0..times { stream = builder.regenerate(stream) }
  stream
}

// The stream's reading for each seed below `seeds`.
pub fn runs(take builder: Builder, stream: Stream, length: Length, seeds: Size) -> List<Reading> {
  builder.count("answer", stream)
  program = builder.build()
  List.filled_by(seeds, seed => program.compare(length, u64(seed))[0])
}

pub fn strays(readings: [Reading]) -> Int {
  readings.count(reading => reading.verdict is not :within_noise)
}
