// A real error is outside its range, so its reading is spoiled, even after regenerations and
// filters.
import coinflip { Builder, Reading, Stream }
import ../helpers/shapes

fn are_spoiled_by(readings: [Reading], product: Stream) -> Bool {
  readings.all(reading => reading.verdict is :shared_randomness(flag) and flag.stream == product)
}

test "a square that's nearly double is still spoiled after eight regenerations" {
  var builder = Builder.new()
  x = builder.generate(0.5)
  square = builder.multiply(x, x)
  stream = shapes.regenerated(edit builder, square, 8)
  expect are_spoiled_by(shapes.runs(builder, stream, 4096, seeds: 1000), square)
}

test "the square of a stream that was regenerated eight times is spoiled" {
  var builder = Builder.new()
  y = shapes.regenerated(edit builder, builder.generate(0.5), 8)
  square = builder.multiply(y, y)
  expect are_spoiled_by(shapes.runs(builder, square, 4096, seeds: 1000), square)
}

test "the square of a filter of 32 taps is spoiled" {
  var builder = Builder.new()
  y = shapes.filtered(edit builder, builder.generate(0.5), 32)
  square = builder.multiply(y, y)
  expect are_spoiled_by(shapes.runs(builder, square, 1024, seeds: 1000), square)
}

test "a small error is still caught after a filter or a regeneration" {
  var builder = Builder.new()
  x = builder.generate(0.98)
  square = builder.multiply(x, x)
  builder.count("filtered", builder.blend(square, builder.delay(square, 1), builder.generate(0.5)))
  builder.count("regenerated", builder.regenerate(square))
  for reading in builder.build().compare(1 << 16, 1) {
    expect reading.error() < 0.025 and reading.verdict is :shared_randomness(_)
  }
}

test "a stream that keeps selecting from itself doesn't earn a range that hides its error" {
  var builder = Builder.new()
  var y = builder.generate(0.5)
  for _ in 0..16 { y = builder.blend(y, builder.delay(y, 1), y) }
  expect shapes.runs(builder, y, 4096, seeds: 1)[0].verdict is :shared_randomness(_)
}
