// A repair uses a copy that it already has, wherever it can.
import coinflip { Builder, Program, Setting }
import ./helpers/samples { first_seeds }

// The regenerations, cycles and counts of a run of 1,000 bits with the seed 1.
fn figures(program: Program) -> (Size, Int, List<Int>) {
  (program.regeneration_count(), program.cycles(1000), program.counts(1000, 1))
}

fn colour_sensor() -> Program {
  var builder = Builder.new()
  gain = builder.generate_from(builder.add_input("x", 0.6))
  channels = [builder.generate(0.9), builder.generate(0.5), builder.generate(0.2)]
  for i, name in ["red", "green", "blue"] {
    builder.count(name, builder.multiply(builder.multiply(channels[i], gain), gain))
  }

  builder.build()
}

test "three channels use one copy of their gain" {
  repaired = colour_sensor().repaired()
  expect figures(repaired) == (1, 15_000, [303, 157, 73])
  expect repaired.listing() == """
    input x = 0.6
    s0 = generate input x from g0
    s1 = generate 0.9 from g1
    s2 = generate 0.5 from g2
    s3 = generate 0.2 from g3
    s4 = multiply s1 s0
    s5 = regenerate s0 from g4
    s6 = multiply s4 s5
    s7 = multiply s2 s0
    s8 = multiply s7 s5
    s9 = multiply s3 s0
    s10 = multiply s9 s5
    count s6 as red
    count s8 as green
    count s10 as blue
    """
}

test "a reused copy follows its input, whether that's set before the repair or after" {
  (gain, counts) = each((0.3, [84, 35, 24]), (0.0, [0, 0, 0]), (1.0, [891, 473, 205]))
  expect colour_sensor().repaired().with_setting([gain]).counts(1000, 1) == counts
  expect colour_sensor().with_setting([gain]).repaired().counts(1000, 1) == counts
}

test "a sizing charges a reused copy once" {
  tenths: List<Setting> = List.filled_by(11, i => [F64(i) / 10.0])
  expect "{colour_sensor().repaired().sizing(tenths, first_seeds(100), 0.01, 65_536)}" == """
    length 8192 is enough, at 122880 cycles
    worst: red at x=0.7: exact 0.4410, mean 0.4411, rms error 0.0082, 0 of 100 runs out of range
    """
}

test "a multiplication and a blend use the same copy" {
  var builder = Builder.new()
  (x, one) = (builder.generate(0.6), builder.generate(1.0))
  builder.count("both", builder.multiply(x, x))
  builder.count("either", builder.blend(x, one, x))
  repaired = builder.build().repaired()
  expect figures(repaired) == (1, 8000, [323, 829])
  expect repaired.listing() == """
    s0 = generate 0.6 from g0
    s1 = generate 1 from g1
    s2 = regenerate s0 from g2
    s3 = multiply s0 s2
    s4 = blend s0 s1 by s2
    count s3 as both
    count s4 as either
    """
}

test "a copy isn't used for another stream of the same value, or where no repair is needed" {
  var builder = Builder.new()
  (x, y) = (builder.generate(0.6), builder.generate(0.6))
  builder.count("a", builder.multiply(x, x))
  builder.count("b", builder.multiply(x, x))
  builder.count("c", builder.multiply(y, y))
  builder.count("d", builder.multiply(y, x))
  program = builder.build()
  expect figures(program.repaired()) == (2, 14_000, [323, 323, 349, 365])
  expect program.counts(1000, 1)[3] == 365
  expect program.repaired().listing() == """
    s0 = generate 0.6 from g0
    s1 = generate 0.6 from g1
    s2 = regenerate s0 from g2
    s3 = multiply s0 s2
    s4 = multiply s0 s2
    s5 = regenerate s1 from g3
    s6 = multiply s1 s5
    s7 = multiply s1 s0
    count s3 as a
    count s4 as b
    count s6 as c
    count s7 as d
    """
}

test "a copy isn't used for a delay of its stream" {
  var builder = Builder.new()
  x = builder.generate(0.6)
  delayed = builder.delay(x, 1)
  builder.count("square", builder.multiply(x, x))
  builder.count("delayed", builder.multiply(x, delayed))
  expect figures(builder.build().repaired()) == (2, 10_000, [359, 323])
}

test "the designer's regenerations aren't merged, or used as copies" {
  var builder = Builder.new()
  x = builder.generate(0.6)
  _ = (builder.regenerate(x), builder.regenerate(x))
  builder.count("square", builder.multiply(x, x))
  expect figures(builder.build().repaired()) == (3, 9000, [369])
}

test "a copy isn't multiplied by its own descendant, and the earliest that will do is used" {
  var builder = Builder.new()
  x = builder.generate(0.6)
  for _ in 0..2 {
    builder.count("cube", builder.multiply(builder.multiply(x, x), x))
  }

  repaired = builder.build().repaired()
  expect repaired.compare(1 << 16, 1).all(reading => reading.error().abs() < 0.005)
  expect repaired.listing() == """
    s0 = generate 0.6 from g0
    s1 = regenerate s0 from g1
    s2 = multiply s0 s1
    s3 = regenerate s0 from g2
    s4 = multiply s2 s3
    s5 = multiply s0 s1
    s6 = multiply s5 s3
    count s4 as cube
    count s6 as cube
    """
}

test "streams that have nothing but a copy in common are still kept apart" {
  var builder = Builder.new()
  (p, q) = (builder.generate(0.8), builder.generate(0.7))
  x = builder.multiply(p, q)
  (a, b) = (builder.multiply(p, x), builder.multiply(q, x))
  builder.count("ab", builder.multiply(a, b))
  builder.count("ba", builder.multiply(b, a))
  repaired = builder.build().repaired()
  expect repaired.regeneration_count() == 3
  expect repaired.compare(1 << 16, 1).all(reading => reading.error().abs() < 0.005)
}

// Two channels that each multiply by one gain 1,000 times. With `is_wired_apart`, the designer
// regenerates the gain wherever a repair would need a copy.
fn long_channels(is_wired_apart: Bool) -> Program {
  var builder = Builder.new()
  gain = builder.generate(0.999)
  for name in ["left", "right"] {
    var channel = builder.multiply(builder.generate(0.5), gain)
    for _ in 1..1000 {
      factor = if is_wired_apart { builder.regenerate(gain) } else { gain }
      channel = builder.multiply(channel, factor)
    }

    builder.count(name, channel)
  }

  builder.build()
}

test "reusing copies saves cycles, and can cost registers" {
  (reused, separate) = (long_channels(false).repaired(), long_channels(true).repaired())
  expect (reused.regeneration_count(), reused.cycles(1), reused.register_count())
    == (999, 4003, 1002)
  expect (separate.regeneration_count(), separate.cycles(1), separate.register_count())
    == (1998, 6001, 4)
}
