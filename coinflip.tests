import sim
import tasks

test "streams that share a generator overlap as far as they can" {
  var builder = Builder.new()
  shared = builder.add_generator()
  (small, large) = (builder.generate(0.3, shared), builder.generate(0.8, shared))
  builder.count("small", small)
  builder.count("product", builder.multiply(small, large))
  counts = builder.build().counts(10_000, 1)
  expect 2800 < counts[0] < 3200 and counts[1] == counts[0]
}

test "an empty program counts nothing" { expect Builder.new().build().counts(100, 1) == [] }

test "a stream or a generator that this Builder never made is refused" {
  sim.allow_panics(2)
  var other = Builder.new()
  stream = other.generate(0.5)
  generator = other.add_generator()
  expect tasks.isolated(() => {
    var builder = Builder.new()
    builder.delay(stream, 1)
  }) fails tasks.StopReport { .. }

  expect tasks.isolated(() => {
    var builder = Builder.new()
    builder.generate(0.5, generator)
  }) fails tasks.StopReport { .. }
}
