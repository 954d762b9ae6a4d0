import coinflip { Builder, Program }
import sim
import ./model
import ./helpers/drawn { Call }
import ./helpers/samples { first_seeds }
import ./helpers/refusals { is_refused }

fn flagged_for(program: Program, count: Int) -> List<Size> {
  program.flags_for(count).map(flag => flag.stream.position)
}

// The flag at s2 does no harm, and the one at s4 does.
fn with_two_flags() -> Program {
  var builder = Builder.new()
  x = builder.generate(0.9)
  harmless = builder.multiply(x, builder.delay(x, 1))
  y = builder.generate(0.6)
  harmful = builder.multiply(y, y)
  builder.count("p", builder.multiply(harmless, harmful))
  builder.count("q", harmful)
  builder.count("x", x)
  builder.build()
}

fn with_two_paths() -> Program {
  var builder = Builder.new()
  x = builder.generate(0.6)
  square = builder.multiply(x, x)
  builder.count("z", builder.blend(square, builder.regenerate(square), builder.generate(0.5)))
  builder.build()
}

test "each count has the flags that feed it, and none after a repair" {
  program = with_two_flags()
  expect flagged_for(program, 0) == [2, 4]
  expect flagged_for(program, 1) == [4]
  expect flagged_for(program, 2) == []
  expect program.repaired().flags_for(each(0..3)).is_empty()
}

test "a flag that reaches a count by two paths is given once" {
  expect flagged_for(with_two_paths(), 0) == [1]
}

test "asking for the flags of a count that isn't there panics" {
  sim.allow_panics(1)
  (program, count) = (with_two_flags(), each(3, -1, Int.max_value(), Int.min_value()))
  expect is_refused(() => program.flags_for(count))
}

test "a count's flags are those of the program's that it depends on" (calls: List<Call>) {
  program = drawn.build(calls).program
  for count, expected in model.assembled(calls).flags_by_count() {
    expect program.flags_for(count)
      == program.flags().filter(flag => expected.has(flag.stream.position))
  }
}

test "a spoiled reading says so when other flags feed it too" {
  expect with_two_flags().compare(100_000, 1).map(reading => "{reading}") == [
    "p: measured 0.4862, exact 0.2916, spoiled: s2 combines two streams that descend from g0, and other flags feed it too",
    "q: measured 0.6012, exact 0.3600, spoiled: s4 combines two streams that descend from g1",
    "x: measured 0.8994, exact 0.9000, within noise",
  ]
}

test "a second path from one flag isn't another flag" {
  expect "{with_two_paths().compare(100_000, 1)[0]}"
    == "z: measured 0.5999, exact 0.3600, spoiled: s1 combines two streams that descend from g0"
}

test "a reading that's within noise names its flags, even if they do no harm" {
  var builder = Builder.new()
  one = builder.generate(1.0)
  builder.count("cube", builder.multiply(builder.multiply(one, one), one))
  reading = builder.build().compare(100, 1)[0]
  expect reading.has_several_flags
  expect "{reading}"
    == "cube: measured 1.0000, exact 1.0000, within noise, but s1 combines two streams that descend from g0, and other flags feed it too"
}

test "a reading that's within noise names the earliest flag that feeds it, until it's repaired" {
  var builder = Builder.new()
  x = builder.generate(0.6)
  one = builder.multiply(x, builder.delay(x, 1))
  y = builder.generate(0.5)
  two = builder.multiply(one, builder.multiply(y, builder.delay(y, 1)))
  builder.count("one", one)
  builder.count("two", two)
  builder.count("again", builder.regenerate(one))
  builder.count("plain", x)
  program = builder.build()
  expect program.compare(1000, 1).all(reading => reading.verdict == :within_noise)
  expect program.compare(1000, 1).map(reading => "{reading}") == [
    "one: measured 0.3530, exact 0.3600, within noise, but s2 combines two streams that descend from g0",
    "two: measured 0.1050, exact 0.0900, within noise, but s2 combines two streams that descend from g0, and other flags feed it too",
    "again: measured 0.3460, exact 0.3600, within noise, but s2 combines two streams that descend from g0",
    "plain: measured 0.5920, exact 0.6000, within noise",
  ]

  expect program.repaired().compare(1000, 1).map(reading => "{reading}") == [
    "one: measured 0.3690, exact 0.3600, within noise",
    "two: measured 0.0850, exact 0.0900, within noise",
    "again: measured 0.3600, exact 0.3600, within noise",
    "plain: measured 0.5920, exact 0.6000, within noise",
  ]
}

test "a doubled answer names its flag, though regenerations and products have widened its range" {
  var builder = Builder.new()
  var y = builder.generate(0.5)
  for _ in 0..10 {
    y = builder.multiply(builder.regenerate(y), builder.generate(0.999))
  }

  builder.count("square", builder.multiply(y, y))
  expect "{builder.build().compare(4096, 1)[0]}"
    == "square: measured 0.5122, exact 0.2450, within noise, but s31 combines two streams that descend from g19"
}

test "the square of a mean of sensors names its flag, though one delay has widened its range" {
  var builder = Builder.new()
  var mean = builder.delay(builder.generate(0.5), 1)
  for i in 1..64 {
    mean = builder.blend(mean, builder.generate(0.5), builder.generate(1.0 / F64(i + 1)))
  }

  builder.count("mean", mean)
  builder.count("square", builder.multiply(mean, mean))
  program = builder.build()
  for seed in first_seeds(1000) {
    readings = program.compare(1024, seed)
    expect "{readings[0]}".ends_with(", within noise")
    expect "{readings[1]}".contains(", within noise, but s191 combines two streams")
  }

  expect program.survey([[]], 1024, first_seeds(1000)).map(row => row.out_of_range) == [0, 0]
}

test "a reading knows whether several flags feed it" (calls: List<Call>) {
  expect drawn.build(calls).program.compare(100, 1).map(reading => reading.has_several_flags)
    == model.assembled(calls).flags_by_count().map(flags => flags.size > 1)
}

// Short streams have wide ranges, so most of their flagged counts are within noise.
test "a reading names a flag exactly when its count depends on one" (
  calls: List<Call>,
  length: u8,
  seed: u64,
) {
  program = drawn.build(calls).program
  flags_by_count = model.assembled(calls).flags_by_count()
  for count, reading in program.compare(each(1, 50) * (Int(length) + 1), seed) {
    (text, flags) = ("{reading}", flags_by_count[count])
    if flags.is_empty() {
      expect text.ends_with(", within noise") or text.ends_with(", beyond the usual noise")
    } else {
      earliest = program.flags().first_where(flag => flag.stream.position == flags[0])
        else panic("the program lacks a flag")
      lead = if reading.verdict is :within_noise { "within noise, but" } else { "spoiled:" }
      others = if flags.size > 1 { ", and other flags feed it too" } else { "" }
      expect text.ends_with(", {lead} {earliest}{others}")
    }
  }
}

test "a count depends on an operand that's never chosen" {
  var builder = Builder.new()
  x = builder.generate(0.6)
  square = builder.multiply(x, x)
  plain = builder.generate(0.3)
  chosen = builder.blend(plain, square, builder.generate(0.0))
  builder.count("plain", plain)
  builder.count("chosen", chosen)
  expect builder.build().compare(1000, 1).map(reading => "{reading}") == [
    "plain: measured 0.2990, exact 0.3000, within noise",
    "chosen: measured 0.2990, exact 0.3000, within noise, but s1 combines two streams that descend from g0",
  ]
}
