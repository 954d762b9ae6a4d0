// A range follows a stream's noise through every operand of every instruction, so it's still close
// to the real spread on both sides.
import coinflip { Builder, Stream }
import ../helpers/shapes

// The ways to pass a stream through an instruction and get the same value back.
type Route = direct | left | right | when_zero | when_one | selector

fn passed(edit builder: Builder, stream: Stream, route: Route) -> Stream {
  (zero, one) = (builder.generate(0.0), builder.generate(1.0))
  match route {
    :direct => stream
    :left => builder.multiply(stream, one)
    :right => builder.multiply(one, stream)
    :when_zero => builder.blend(stream, one, zero)
    :when_one => builder.blend(zero, stream, one)
    :selector => builder.blend(zero, one, stream)
  }
}

// Returns a half whose count is five times as noisy as a plain one's, as a variance. Each delayed
// stream reaches its blend by the route.
fn smoothed(edit builder: Builder, route: Route) -> Stream {
  var stream = builder.generate(0.5)
  for stage in 0..8 {
    delayed = passed(edit builder, builder.delay(stream, 1 << stage), route)
    stream = builder.blend(stream, delayed, builder.generate(0.5))
  }

  stream
}

// Expects chance to stay in the stream's range, and each end of that range to be from 3.5 to `most`
// standard deviations away. The deviation is measured, over a thousand runs.
fn expect_fitting_range(take builder: Builder, stream: Stream, most: F64) {
  readings = shapes.runs(builder, stream, 4096, seeds: 1000)
  (below, above) = shapes.reach(readings)
  expect shapes.strays(readings) <= 1 and 3.5 < below < most and 3.5 < above < most
}

test "a plain stream's range fits its spread, through every operand" {
  var builder = Builder.new()
  stream = passed(edit builder, builder.generate(0.3), each(Route.all))
  expect_fitting_range(builder, stream, most: 4.6)
}

test "the range of a stream whose bits repeat fits its spread, through every operand" {
  var builder = Builder.new()
  stream = passed(edit builder, smoothed(edit builder, :direct), each(Route.all))
  expect_fitting_range(builder, stream, most: 5.0)
}

// A route through a blend is allowed noise of its own at each stage, though this one adds none.
test "a delay is still allowed for when another instruction comes between it and the blend" {
  var builder = Builder.new()
  route = each(Route.all)
  stream = smoothed(edit builder, route)
  expect_fitting_range(
    builder,
    stream,
    most: if route is :direct | :left | :right { 5.0 } else { 6.5 },
  )
}

// A product or a blend adds its own margin to that of the regenerations.
test "a regenerated stream's range fits its spread, through every operand" {
  var builder = Builder.new()
  var stream = shapes.regenerated(edit builder, builder.generate(0.4), 8)
  route = each(Route.all)
  stream = passed(edit builder, stream, route)
  expect_fitting_range(builder, stream, most: if route is :direct { 4.8 } else { 5.9 })
}

test "a regeneration keeps the error of a stream whose bits repeat" {
  var builder = Builder.new()
  stream = builder.regenerate(smoothed(edit builder, :direct))
  expect_fitting_range(builder, stream, most: 5.0)
}

test "a blend that falls as its selector rises has a range that fits its spread" {
  var builder = Builder.new()
  selector = builder.regenerate(builder.generate(0.4))
  stream = builder.blend(builder.generate(1.0), builder.generate(0.0), selector)
  expect_fitting_range(builder, stream, most: 6.5)
}
