// A range that's too wide excuses a spoiled answer, and has designers pay for longer streams.
import coinflip { Builder, Length, Stream }
import ../helpers/shapes

// Expects chance to stay in the stream's range, and each end to be at most `most` deviations away.
fn expect_reach(take builder: Builder, stream: Stream, length: Length, most: F64) {
  readings = shapes.runs(builder, stream, length, seeds: 2000)
  (below, above) = shapes.reach(readings)
  expect shapes.strays(readings) <= 1 and below <= most and above <= most
}

test "8 regenerations of 0.5 range within 0.359 to 0.641, and 16 of 0.1 within 0 to 0.216" {
  (value, times, low, high) = each((0.5, 8, 0.359, 0.641), (0.1, 16, 0.0, 0.216))
  var builder = Builder.new()
  stream = shapes.regenerated(edit builder, builder.generate(value), times)
  reading = shapes.runs(builder, stream, 4096, seeds: 1)[0]
  expect low <= reading.likely_low and reading.likely_high <= high
}

test "a run of up to 16 regenerations has a range of at most six deviations each way" {
  var builder = Builder.new()
  stream = shapes.regenerated(edit builder, builder.generate(each(0.1, 0.5, 0.9)), each(0..=16))
  expect_reach(builder, stream, each(4096, 10_001), most: 6.0)
}

test "16 regenerations with delays between them have a range of at most six deviations" {
  var builder = Builder.new()
  var stream = builder.generate(each(0.1, 0.5, 0.9))
  for steps in 0..16 { stream = builder.delay(builder.regenerate(stream), steps) }
  expect_reach(builder, stream, 4096, most: 6.0)
}

// The ways to build on a stream, with new ones.
type Use = product | blend | selector | regenerated_product | repaired_square

fn used(edit builder: Builder, stream: Stream, use: Use) -> Stream {
  match use {
    :product => builder.multiply(stream, builder.generate(0.7))
    :blend => builder.blend(stream, builder.generate(0.4), builder.generate(0.3))
    :selector => builder.blend(builder.generate(0.9), builder.generate(0.2), stream)
    :regenerated_product => builder.regenerate(builder.multiply(builder.generate(0.7), stream))
    :repaired_square => builder.multiply(stream, builder.regenerate(stream))
  }
}

// The stream's margin and the next instruction's own are added, so these reach a little further.
test "what's built on 16 regenerations has a range of at most seven deviations" {
  var builder = Builder.new()
  stream = shapes.regenerated(edit builder, builder.generate(each(0.3, 0.5, 0.9)), 16)
  built = used(edit builder, stream, each(Use.all))
  expect_reach(builder, built, 4096, most: 7.0)
}

test "the range of a filter of 64 taps on 0.5 is within 0.434 to 0.566" {
  var builder = Builder.new()
  y = shapes.filtered(edit builder, builder.generate(0.5), 64)
  reading = shapes.runs(builder, y, 4096, seeds: 1)[0]
  expect 0.434 <= reading.likely_low and reading.likely_high <= 0.566
}

// The ways to wire an equal average of a stream's delayed copies.
type Wiring =
  | chain           // It takes in one copy at a time.
  | transposed      // The same, but what's delayed is the average so far.
  | tree            // It's built a level at a time.
  | delayed_halves  // A tree in which each second half is averaged first, and then delayed.
  | doubling        // Each stage blends one stream with its delayed self.
  | two_stages      // A chain of the copies of a shorter chain.

// `streams` pairs each average with the number of copies in it.
fn tree(edit builder: Builder, streams: [(Stream, Size)]) -> Stream {
  if streams is [(only, _)] { return only }
  var level = List<(Stream, Size)>()
  for pair in streams.chunks(2) {
    level.push(
      if pair is [(a, m), (b, n)] {
        (builder.blend(a, b, builder.generate(F64(n) / F64(m + n))), m + n)
      } else {
        pair[0]
      }
    )
  }

  tree(edit builder, level)
}

fn delayed_halves(edit builder: Builder, x: Stream, copies: Size, step: Size) -> Stream {
  if copies == 1 { return x }
  half = copies / 2
  early = delayed_halves(edit builder, x, copies - half, step)
  late = builder.delay(delayed_halves(edit builder, x, half, step), (copies - half) * step)
  builder.blend(early, late, builder.generate(F64(half) / F64(copies)))
}

// The copies are `step` apart. The last two wirings round their number down to one that they suit.
fn averaged(edit builder: Builder, x: Stream, wiring: Wiring, copies: Size, step: Size) -> Stream {
  var y = x
  match wiring {
    :chain => for i in 1..copies {
      y = builder.blend(y, builder.delay(x, i * step), builder.generate(1.0 / F64(i + 1)))
    }
    :transposed => for i in 1..copies {
      y = builder.blend(builder.delay(y, step), x, builder.generate(1.0 / F64(i + 1)))
    }
    :tree => y = tree(edit builder, List.filled_by(copies, i => (builder.delay(x, i * step), 1)))
    :delayed_halves => y = delayed_halves(edit builder, x, copies, step)
    :doubling => for stage in 0..6 {
      if (2 << stage) <= copies {
        y = builder.blend(y, builder.delay(y, step << stage), builder.generate(0.5))
      }
    }
    :two_stages => {
      pair = averaged(edit builder, x, :chain, 2, step)
      y = averaged(edit builder, pair, :chain, copies / 2, 2 * step)
    }
  }

  y
}

test "an equal average of up to 64 copies has a range of at most six deviations each way" {
  var builder = Builder.new()
  x = builder.generate(each(0.1, 0.5, 0.9))
  y = averaged(edit builder, x, each(Wiring.all), copies: each(2, 3, 8, 33, 64), step: 1)
  expect_reach(builder, y, 4096, most: 6.0)
}

test "an average whose delays wrap round to the same copies has a range of at most six deviations" {
  var builder = Builder.new()
  x = builder.generate(0.1)
  y = averaged(edit builder, x, each(Wiring.all), copies: 64, step: each(0, 1024, 2048, 4096, 4097))
  expect_reach(builder, y, 4096, most: 6.0)
}

test "an average whose selectors are regenerated has a range of at most six deviations" {
  var builder = Builder.new()
  x = builder.generate(0.1)
  var y = x
  for i in 1..64 {
    selector = builder.regenerate(builder.generate(1.0 / F64(i + 1)))
    y = builder.blend(y, builder.delay(x, i), selector)
  }

  expect_reach(builder, y, 4096, most: 6.0)
}

test "what's built on an average has a range of at most seven deviations" {
  var builder = Builder.new()
  y = averaged(edit builder, builder.generate(each(0.3, 0.9)), each(Wiring.chain, :tree), 64, 1)
  built = used(edit builder, y, each(Use.all))
  expect_reach(builder, built, 4096, most: 7.0)
}

test "averages and regenerations in any order have a range of at most six deviations" {
  var builder = Builder.new()
  var stream = builder.generate(0.3)
  for _ in 0..3 {
    if each(true, false) {
      stream = shapes.regenerated(edit builder, stream, 4)
    } else {
      stream = shapes.filtered(edit builder, stream, 16)
    }
  }

  expect_reach(builder, stream, 4096, most: 6.0)
}
