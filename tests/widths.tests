// A range that's too wide excuses a spoiled answer, and has designers pay for longer streams.
import coinflip { Builder, Reading, Stream }
import ./shapes

fn are_spoiled_by(readings: [Reading], product: Stream) -> Bool {
  readings.all(reading => reading.verdict is :shared_randomness(flag) and flag.stream == product)
}

test "a square that's nearly double is still spoiled after eight regenerations" {
  var builder = Builder.new()
  x = builder.generate(0.5)
  square = builder.multiply(x, x)
  stream = shapes.regenerated(edit builder, square, 8)
  expect are_spoiled_by(shapes.runs(builder, stream, 4096, seeds: 1000), square)
}

test "the square of a stream that was regenerated eight times is spoiled" {
  var builder = Builder.new()
  y = shapes.regenerated(edit builder, builder.generate(0.5), 8)
  square = builder.multiply(y, y)
  expect are_spoiled_by(shapes.runs(builder, square, 4096, seeds: 1000), square)
}

test "the ranges of two runs of regenerations are as narrow as the owner asked" {
  (value, times, low, high) = each((0.5, 8, 0.359, 0.641), (0.1, 16, 0.0, 0.216))
  var builder = Builder.new()
  stream = shapes.regenerated(edit builder, builder.generate(value), times)
  reading = shapes.runs(builder, stream, 4096, seeds: 1)[0]
  expect low <= reading.likely_low and reading.likely_high <= high
}

test "a run of up to 16 regenerations has a range of at most six deviations each way" {
  var builder = Builder.new()
  stream = shapes.regenerated(edit builder, builder.generate(each(0.1, 0.5, 0.9)), each(0..=16))
  shapes.expect_reach(builder, stream, each(4096, 10_001), most: 6.0)
}

test "so does one with delays between its regenerations" {
  var builder = Builder.new()
  var stream = builder.generate(each(0.1, 0.5, 0.9))
  for steps in 0..16 { stream = builder.delay(builder.regenerate(stream), steps) }
  shapes.expect_reach(builder, stream, 4096, most: 6.0)
}

// The ways to build on a stream, with new ones.
type Use = product | blend | selector | regenerated_product | repaired_square

fn used(edit builder: Builder, stream: Stream, use: Use) -> Stream {
  match use {
    :product => builder.multiply(stream, builder.generate(0.7))
    :blend => builder.blend(stream, builder.generate(0.4), builder.generate(0.3))
    :selector => builder.blend(builder.generate(0.9), builder.generate(0.2), stream)
    :regenerated_product => builder.regenerate(builder.multiply(builder.generate(0.7), stream))
    :repaired_square => builder.multiply(stream, builder.regenerate(stream))
  }
}

// The stream's margin and the next instruction's own are added, so these reach a little further.
test "what's built on a run of regenerations gains from its range" {
  var builder = Builder.new()
  stream = shapes.regenerated(edit builder, builder.generate(each(0.3, 0.5, 0.9)), 16)
  built = used(edit builder, stream, each(Use.all))
  shapes.expect_reach(builder, built, 4096, most: 7.0)
}

test "the square of a filter of 32 taps is spoiled" {
  var builder = Builder.new()
  y = shapes.filtered(edit builder, builder.generate(0.5), 32)
  square = builder.multiply(y, y)
  expect are_spoiled_by(shapes.runs(builder, square, 1024, seeds: 1000), square)
}

test "the range of a filter of 64 taps is as narrow as the owner asked" {
  var builder = Builder.new()
  y = shapes.filtered(edit builder, builder.generate(0.5), 64)
  reading = shapes.runs(builder, y, 4096, seeds: 1)[0]
  expect 0.434 <= reading.likely_low and reading.likely_high <= 0.566
}
