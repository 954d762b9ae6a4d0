import coinflip { Builder }
import random
import ./model
import ./helpers/drawn { Call, Value }

test "a repaired program has no flags, and the same arithmetic" (calls: List<Call>) {
  program = drawn.build(calls).program
  repaired = program.repaired()
  expect repaired.flags().is_empty()
  expect repaired.compare(64, 1).map(reading => (reading.name, reading.exact))
    == program.compare(64, 1).map(reading => (reading.name, reading.exact))
}

fn expect_plain_repair(calls: [Call], seed: u64) {
  repaired = drawn.build(calls).program.repaired()
  expected = model.assembled(calls).repaired()
  expect repaired.listing() == expected.lines().join("\n")
  expect repaired.counts(70, seed) == expected.counts(70, seed)
}

test "a repair has the instructions and counts of the plain model's" (
  calls: List<Call>,
  seed: u64,
) {
  expect_plain_repair(calls, seed)
}

test "the repair of a tangled program is that of the plain model" {
  for seed in 0..100 { expect_plain_repair(tangled_calls(seed), u64(seed)) }
}

// Most instructions here combine a recent stream with one of a few that are used again and again.
fn calls_with_gains(seed: Int) -> List<Call> {
  var rng = random.new(seed)
  List.filled_by(40, made => {
    (a, b) = (u8(rng.below(8)), u8(rng.below(8)))
    gain = u8(made % 12 + rng.below(3))
    match rng.below(if made < 4 { 1 } else { 12 }) {
      0 => :generate(:large, :own)
      1 => :generate(:half, :first_shared)
      2 => :delay(gain, 1)
      3 => :regenerate(gain)
      4 => :multiply(a, b)
      5 => :blend(a, gain, b)
      6 | 7 => :blend(a, b, gain)
      else => :multiply(a, gain)
    }
  })
}

test "the repair of a program that keeps using a few streams is that of the plain model" {
  var saved = 0
  for seed in 0..150 {
    calls = calls_with_gains(seed)
    expect_plain_repair(calls, u64(seed))
    plain = model.assembled(calls)
    saved += plain.repaired_without_reuse().generators - plain.repaired().generators
  }

  expect saved > 300
}

test "where separate copies would regenerate no stream twice, they're what a repair gives" {
  var checked = 0
  for seed in 0..600 {
    calls = tangled_calls(seed)[..10]
    original = model.assembled(calls)
    separate = original.repaired_without_reuse()
    sources = separate.steps.filter_map(step => {
      if step is :regenerate(source, g) and g >= original.generators { source } else { none }
    })

    if Set.of(sources).size == sources.size {
      expect drawn.build(calls).program.repaired().listing() == separate.lines().join("\n")
      if sources.size > 1 { checked += 1 }
    }
  }

  expect checked > 100
}

test "a repair leaves a sound count as it was, even if it depends on how far a stream is delayed" {
  var builder = Builder.new()
  (x, y) = (builder.generate(0.5), builder.generate(0.5))
  _ = builder.multiply(x, x)
  for steps in [0, 1, 64, 999] {
    builder.count("sound", builder.multiply(x, builder.delay(y, steps)))
  }

  program = builder.build()
  expect Set.of(program.counts(1_000_000, 1)).size == 4
  expect program.repaired().counts(1_000_000, 1) == program.counts(1_000_000, 1)
}

test "each inserted regeneration is charged, and answers a flag" (calls: List<Call>) {
  program = drawn.build(calls).program
  repaired = program.repaired()
  inserted = repaired.regeneration_count() - program.regeneration_count()
  expect min(1, program.flags().size) <= inserted <= program.flags().size
  expect repaired.cycles(100) == program.cycles(100) + 200 * inserted
}

test "repairing a sound program changes no count" (calls: List<Call>, seed: u64) {
  sound = drawn.build(calls).program.repaired()
  expect sound.repaired().counts(100, seed) == sound.counts(100, seed)
}

test "a repair mends a spoiled count, and leaves a sound one as it was" {
  var builder = Builder.new()
  x = builder.generate(0.6)
  builder.count("cube", builder.multiply(builder.multiply(x, x), x))
  builder.count("sound", builder.multiply(x, builder.generate(0.5)))
  program = builder.build()
  (before, after) = (program.compare(1 << 16, 1), program.repaired().compare(1 << 16, 1))
  expect before[0].verdict is :shared_randomness(_) and after[0].error().abs() < 0.005
  expect after[1] == before[1]
}

test "a flag that an earlier repair clears gets no regeneration" {
  var builder = Builder.new()
  (x, y) = (builder.generate(0.5), builder.generate(0.5))
  _ = builder.multiply(builder.multiply(x, builder.multiply(x, y)), y)
  program = builder.build()
  expect program.flags().size == 2 and program.repaired().regeneration_count() == 1
}

test "two uses of one repaired product are still related" {
  var builder = Builder.new()
  x = builder.generate(0.9)
  square = builder.multiply(x, x)
  _ = builder.multiply(square, square)
  expect builder.build().repaired().regeneration_count() == 2
}

fn tangled_calls(seed: Int) -> List<Call> {
  var rng = random.new(seed)
  List.filled_by(20, _ => {
    (a, b, c) = (u8(rng.below(5)), u8(rng.below(5)), u8(rng.below(5)))
    match rng.below(8) {
      0 => :generate(Value.all[rng.below(6)], :first_shared)
      1 => :generate(Value.all[rng.below(6)], :own)
      2 | 3 => :multiply(a, b)
      4 | 5 => :blend(a, b, c)
      6 => :delay(a, u16(b))
      else => :count(a)
    }
  })
}

// This judges the flags by the harm that they're meant to stop, and not by their rule.
test "once tangled programs are repaired, their answers are right" {
  var spoiled = 0
  for seed in 0..200 {
    program = drawn.build(tangled_calls(seed)).program
    before = program.compare(1 << 16, u64(seed))
    expect not before.any(reading => reading.verdict is :unexplained)
    if before.any(reading => reading.error().abs() > 0.02) { spoiled += 1 }
    for reading in program.repaired().compare(1 << 16, u64(seed)) {
      expect reading.verdict == :within_noise and reading.error().abs() <= 0.02
    }
  }

  expect spoiled > 100
}

test "an instruction that feeds no count is still charged and repaired" {
  var builder = Builder.new()
  x = builder.generate(0.6)
  _ = builder.multiply(x, x)
  builder.count("x", x)
  program = builder.build()
  repaired = program.repaired()
  expect program.cycles(1000) == 3000 and repaired.cycles(1000) == 5000
  for version in [program, repaired] {
    expect "{version.compare(1000, 1)[0]}" == "x: measured 0.5920, exact 0.6000, within noise"
  }

  expect repaired.listing() == """
    s0 = generate 0.6 from g0
    s1 = regenerate s0 from g1
    s2 = multiply s0 s1
    count s0 as x
    """
}
