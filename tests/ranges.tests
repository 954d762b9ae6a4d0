// The likely range decides every verdict. One that's too narrow blames sound programs, and one
// that's too wide excuses spoiled ones, so these tests hold it to the spread of real runs.
import coinflip { Builder, Length, Stream }
import random
import ./model
import ./helpers/drawn { Call, Value }

// The ways to pass a stream through an instruction and get the same value back.
type Route = direct | left | right | when_zero | when_one | selector

fn passed(edit builder: Builder, stream: Stream, route: Route) -> Stream {
  (zero, one) = (builder.generate(0.0), builder.generate(1.0))
  match route {
    :direct => stream
    :left => builder.multiply(stream, one)
    :right => builder.multiply(one, stream)
    :when_zero => builder.blend(stream, one, zero)
    :when_one => builder.blend(zero, stream, one)
    :selector => builder.blend(zero, one, stream)
  }
}

// Returns a half whose count is five times as noisy as a plain one's, as a variance. Each delayed
// stream reaches its blend by the route.
fn smoothed(edit builder: Builder, route: Route) -> Stream {
  var stream = builder.generate(0.5)
  for stage in 0..8 {
    delayed = passed(edit builder, builder.delay(stream, 1 << stage), route)
    stream = builder.blend(stream, delayed, builder.generate(0.5))
  }

  stream
}

// Expects chance to stay in the stream's range, and each end of that range to be from 3.5 to `most`
// standard deviations away. The deviation is measured, over a thousand runs.
fn expect_fitting_range(take builder: Builder, stream: Stream, most: F64) {
  builder.count("answer", stream)
  program = builder.build()
  readings = List.filled_by(1000, seed => program.compare(4096, u64(seed))[0])
  expect readings.count(reading => reading.verdict is not :within_noise) <= 1

  deviation = (readings.sum(reading => reading.error().powi(2)) / 1000.0).sqrt()
  first = readings[0]
  expect 3.5 < (first.exact - first.likely_low) / deviation < most
  expect 3.5 < (first.likely_high - first.exact) / deviation < most
}

test "a plain stream's range fits its spread, through every operand" {
  var builder = Builder.new()
  stream = passed(edit builder, builder.generate(0.3), each(Route.all))
  expect_fitting_range(builder, stream, most: 4.6)
}

test "so does that of a stream whose bits repeat" {
  var builder = Builder.new()
  stream = passed(edit builder, smoothed(edit builder, :direct), each(Route.all))
  expect_fitting_range(builder, stream, most: 5.0)
}

// A route through a blend is allowed noise of its own at each stage, though this one adds none.
test "a delay is still allowed for when another instruction comes between it and the blend" {
  var builder = Builder.new()
  route = each(Route.all)
  stream = smoothed(edit builder, route)
  expect_fitting_range(
    builder,
    stream,
    most: if route is :direct | :left | :right { 5.0 } else { 6.5 },
  )
}

// A product or a blend adds its own margin to that of the regenerations.
test "a regenerated stream's range fits its spread, through every operand" {
  var builder = Builder.new()
  var stream = builder.generate(0.4)
  for _ in 0..8 { stream = builder.regenerate(stream) }
  route = each(Route.all)
  stream = passed(edit builder, stream, route)
  expect_fitting_range(builder, stream, most: if route is :direct { 4.8 } else { 5.9 })
}

test "a regeneration keeps the error of a stream whose bits repeat" {
  var builder = Builder.new()
  stream = builder.regenerate(smoothed(edit builder, :direct))
  expect_fitting_range(builder, stream, most: 5.0)
}

test "a blend that falls as its selector rises has a range that fits too" {
  var builder = Builder.new()
  selector = builder.regenerate(builder.generate(0.4))
  stream = builder.blend(builder.generate(1.0), builder.generate(0.0), selector)
  expect_fitting_range(builder, stream, most: 6.5)
}

test "a small error is still caught after a filter or a regeneration" {
  var builder = Builder.new()
  x = builder.generate(0.98)
  square = builder.multiply(x, x)
  builder.count("filtered", builder.blend(square, builder.delay(square, 1), builder.generate(0.5)))
  builder.count("regenerated", builder.regenerate(square))
  for reading in builder.build().compare(1 << 16, 1) {
    expect reading.error() < 0.025 and reading.verdict is :shared_randomness(_)
  }
}

fn expect_model_ranges(calls: [Call], length: Length, seed: u64) {
  assembly = model.assembled(calls)
  (ranges, blamed) = (assembly.likely_ranges(length), assembly.flags_by_count())
  for i, reading in drawn.build(calls).program.compare(length, seed) {
    (low, high) = ranges[i]
    expect (reading.likely_low - low).abs() < 1e-9 and (reading.likely_high - high).abs() < 1e-9
    is_inside = reading.likely_low <= reading.measured <= reading.likely_high
    expect match reading.verdict {
      :within_noise => is_inside
      :shared_randomness(flag) => not is_inside and blamed[i].first() == flag.stream.position
      :unexplained => not is_inside and blamed[i].is_empty()
    }
  }
}

test "ranges and verdicts follow the rules in NOTES.md" (calls: List<Call>, seed: u64) {
  expect_model_ranges(calls, each(1, 100, 10_000), seed)
}

// Most of these calls average the streams so far, which generated ones seldom do.
fn averaging_calls(seed: Int) -> List<Call> {
  var rng = random.new(seed), calls = List<Call>()
  var made = 1, averages: List<Int> = [0]
  for _ in 0..40 {
    (a, b) = (picked(edit rng, averages), picked(edit rng, averages))
    calls.push(
      :generate(Value.all[rng.below(6)], if rng.below(8) == 0 { :second_shared } else { :own })
    )
    made += 1
    if rng.below(6) == 0 {
      calls.push(:regenerate(0))
      made += 1
    }

    calls.push(:delay(u8(made - 1 - b), u16(50 * rng.below(4))))
    calls.push(:blend(u8(made - a), 0, 1))
    made += 2
    if rng.below(20) == 0 {
      calls.push(:regenerate(0))
      made += 1
      averages.clear()
    }

    calls.push(:count(0))
    averages.push(made - 1)
  }

  calls
}

// Chooses the first stream or a recent one, so that averages grow both wide and deep.
fn picked(edit rng: random.Rng, streams: [Int]) -> Int {
  if rng.below(3) == 0 { return streams[0] }
  rng.choice(streams.last_items(4)) else panic("there's a stream")
}

test "so do those of tangled averages" {
  length = each(100, 10_000)
  for seed in 0..100 {
    expect_model_ranges(averaging_calls(seed), length, u64(seed))
  }
}
