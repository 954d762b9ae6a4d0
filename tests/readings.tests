import coinflip { Builder, FlagLabel, Length, Program, Reading, Verdict }
import ./model
import ./helpers/drawn { Call }

// In how many of a thousand runs the program's first count is beyond its likely range.
fn strays_per_thousand(program: Program, length: Length) -> Int {
  var strays = 0
  for seed in 0..1000 {
    if program.compare(length, u64(seed))[0].verdict is not :within_noise { strays += 1 }
  }

  strays
}

test "a reading has the count and the ordinary answer" (calls: List<Call>, seed: u64) {
  program = drawn.build(calls).program
  readings = program.compare(100, seed)
  expect readings.map(reading => reading.ones) == program.counts(100, seed)
  for i, exact in model.assembled(calls).exact_values() {
    reading = readings[i]
    expect (reading.exact - exact).abs() < 1e-12
    expect reading.measured == F64(reading.ones) / 100.0
    expect 0.0 <= reading.likely_low <= reading.exact <= reading.likely_high <= 1.0
  }
}

test "zero and one have no error, and are allowed none" {
  var builder = Builder.new()
  exact = builder.generate(each(0.0, 1.0))
  mixture = builder.blend(exact, builder.delay(exact, 5), builder.generate(each(0.1, 0.7)))
  builder.count("exact", builder.regenerate(mixture))
  reading = builder.build().compare(each(1, 77), 1)[0]
  expect reading.error() == 0.0 and reading.likely_low == reading.likely_high
  expect reading.verdict == :within_noise
}

test "an error is traced to the first flag that feeds it, even through a regeneration" {
  var builder = Builder.new()
  (x, y) = (builder.generate(0.5), builder.generate(0.9))
  _ = builder.multiply(y, y)
  square = builder.regenerate(builder.multiply(x, x))
  builder.count("sound", builder.multiply(x, y))
  builder.count("fourth power", builder.multiply(square, square))
  [sound, power] = builder.build().compare(1 << 16, 1) else panic("there are two counts")
  expect sound.verdict == :within_noise and sound.name == "sound"
  expect power.verdict is :shared_randomness(flag) and flag.stream.position == 3
  expect power.exact == 0.0625 and 0.42 < power.error() < 0.45
}

test "a flag that does no harm isn't blamed" {
  var builder = Builder.new()
  x = builder.generate(0.5)
  builder.count("square", builder.multiply(x, builder.delay(x, 1)))
  program = builder.build()
  expect program.flags().size == 1 and program.compare(1 << 16, 1)[0].verdict == :within_noise
}

test "the likely range is about four standard deviations each way, and narrows with length" {
  var builder = Builder.new()
  builder.count("half", builder.generate(0.5))
  (length, least, most) = each((10_000, 0.02, 0.021), (1_000_000, 0.002, 0.00201))
  reading = builder.build().compare(length, 1)[0]
  expect least < reading.likely_high - 0.5 < most and least < 0.5 - reading.likely_low < most
}

test "the likely range allows for rare ones, and for the error that each regeneration adds" {
  var builder = Builder.new()
  var stream = builder.generate(each(0.0005, 0.4))
  for _ in 0..each(0, 8) { stream = builder.regenerate(stream) }
  builder.count("answer", stream)
  expect strays_per_thousand(builder.build(), 512) <= 1
}

test "the likely range allows for blends that repeat a delayed stream's bits" {
  var builder = Builder.new()
  var stream = builder.generate(0.5)
  for stage in 0..8 {
    stream = builder.blend(stream, builder.delay(stream, 1 << stage), builder.generate(0.5))
  }

  builder.count("smoothed", stream)
  expect strays_per_thousand(builder.build(), 1024) <= 1
}

test "a sound count that strays by chance is unexplained, and a survey has it out of range" {
  var builder = Builder.new()
  builder.count("half", builder.generate(0.5))
  program = builder.build()
  reading = program.compare(65_536, 2326)[0]
  expect reading.ones == 32_240 and reading.verdict == :unexplained
  expect reading.earliest_flag is none
  expect "{reading}" == "half: measured 0.4919, exact 0.5000, beyond the usual noise"
  expect "{program.survey([[]], 65_536, [2326, 1])[0]}"
    == "half: exact 0.5000, mean 0.4954, rms error 0.0058, 1 of 2 runs out of range"
}

test "a value is rounded to a multiple of 2^-32, but its exact value isn't" {
  var builder = Builder.new()
  tiny = 1.0 / F64(1 << 34)
  builder.count("low", builder.generate(tiny))
  builder.count("high", builder.regenerate(builder.generate(1.0 - tiny)))
  expect builder.build()
      .compare(1000, 1)
      .map(reading => (reading.ones, reading.exact, reading.verdict))
    == [(0, tiny, Verdict.within_noise), (1000, 1.0 - tiny, Verdict.within_noise)]
}

// A Reading's fields are public, so a caller can make one that `compare` never would.
test "a spoiled reading that's made by hand names its verdict's flag" {
  var builder = Builder.new()
  x = builder.generate(0.6)
  builder.count("square", builder.multiply(x, x))
  reading = builder.build().compare(1000, 1)[0]
  other: FlagLabel? = each(none, some(FlagLabel { position: 7, generator: 3 }))
  expect "{Reading { ..reading, earliest_flag: other }}"
    == "square: measured 0.5920, exact 0.3600, spoiled: s1 combines two streams that descend from g0"
}
