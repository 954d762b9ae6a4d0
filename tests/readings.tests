import coinflip { Builder, FlagLabel, Reading, Verdict }
import ./model
import ./helpers/drawn { Call }

test "a reading has the count and the ordinary answer" (calls: List<Call>, seed: u64) {
  program = drawn.build(calls).program
  readings = program.compare(100, seed)
  expect readings.map(reading => reading.ones) == program.counts(100, seed)
  for i, exact in model.assembled(calls).exact_values() {
    reading = readings[i]
    expect (reading.exact - exact).abs() < 1e-12
    expect reading.measured == F64(reading.ones) / 100.0
    expect 0.0 <= reading.likely_low <= reading.exact <= reading.likely_high <= 1.0
  }
}

test "an error is traced to the first flag that feeds it, even through a regeneration" {
  var builder = Builder.new()
  (x, y) = (builder.generate(0.5), builder.generate(0.9))
  _ = builder.multiply(y, y)
  square = builder.regenerate(builder.multiply(x, x))
  builder.count("sound", builder.multiply(x, y))
  builder.count("fourth power", builder.multiply(square, square))
  [sound, power] = builder.build().compare(1 << 16, 1) else panic("there are two counts")
  expect sound.verdict == :within_noise and sound.name == "sound"
  expect power.verdict is :shared_randomness(flag) and flag.stream.position == 3
  expect power.exact == 0.0625 and 0.42 < power.error() < 0.45
}

test "a flag that does no harm isn't blamed" {
  var builder = Builder.new()
  x = builder.generate(0.5)
  builder.count("square", builder.multiply(x, builder.delay(x, 1)))
  program = builder.build()
  expect program.flags().size == 1 and program.compare(1 << 16, 1)[0].verdict == :within_noise
}

test "a sound count that strays by chance is unexplained, and a survey has it out of range" {
  var builder = Builder.new()
  builder.count("half", builder.generate(0.5))
  program = builder.build()
  reading = program.compare(65_536, 2326)[0]
  expect reading.ones == 32_240 and reading.verdict == :unexplained
  expect reading.earliest_flag is none
  expect "{reading}" == "half: measured 0.4919, exact 0.5000, beyond the usual noise"
  expect "{program.survey([[]], 65_536, [2326, 1])[0]}"
    == "half: exact 0.5000, mean 0.4954, rms error 0.0058, 1 of 2 runs out of range"
}

test "a value is rounded to a multiple of 2^-32, but its exact value isn't" {
  var builder = Builder.new()
  tiny = 1.0 / F64(1 << 34)
  builder.count("low", builder.generate(tiny))
  builder.count("high", builder.regenerate(builder.generate(1.0 - tiny)))
  expect builder.build()
      .compare(1000, 1)
      .map(reading => (reading.ones, reading.exact, reading.verdict))
    == [(0, tiny, Verdict.within_noise), (1000, 1.0 - tiny, Verdict.within_noise)]
}

// A Reading's fields are public, so a caller can make one that `compare` never would.
test "a spoiled reading that's made by hand names its verdict's flag" {
  var builder = Builder.new()
  x = builder.generate(0.6)
  builder.count("square", builder.multiply(x, x))
  reading = builder.build().compare(1000, 1)[0]
  other: FlagLabel? = each(none, some(FlagLabel { position: 7, generator: 3 }))
  expect "{Reading { ..reading, earliest_flag: other }}"
    == "square: measured 0.5920, exact 0.3600, spoiled: s1 combines two streams that descend from g0"
}
