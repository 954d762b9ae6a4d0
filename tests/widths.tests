// A range that's too wide excuses a spoiled answer, and has designers pay for longer streams.
import coinflip { Builder, Reading, Stream }
import ./shapes

fn are_spoiled_by(readings: [Reading], product: Stream) -> Bool {
  readings.all(reading => reading.verdict is :shared_randomness(flag) and flag.stream == product)
}

test "a square that's nearly double is still spoiled after eight regenerations" {
  var builder = Builder.new()
  x = builder.generate(0.5)
  square = builder.multiply(x, x)
  stream = shapes.regenerated(edit builder, square, 8)
  expect are_spoiled_by(shapes.runs(builder, stream, 4096, seeds: 1000), square)
}

test "the square of a stream that was regenerated eight times is spoiled" {
  var builder = Builder.new()
  y = shapes.regenerated(edit builder, builder.generate(0.5), 8)
  square = builder.multiply(y, y)
  expect are_spoiled_by(shapes.runs(builder, square, 4096, seeds: 1000), square)
}

test "the ranges of two runs of regenerations are as narrow as the owner asked" {
  (value, times, low, high) = each((0.5, 8, 0.359, 0.641), (0.1, 16, 0.0, 0.216))
  var builder = Builder.new()
  stream = shapes.regenerated(edit builder, builder.generate(value), times)
  reading = shapes.runs(builder, stream, 4096, seeds: 1)[0]
  expect low <= reading.likely_low and reading.likely_high <= high
}
