// A range is the one that NOTES.md's rules give. The other files in this folder ask whether those
// rules are good ones, by comparing them with real runs.
import coinflip { Builder, Length }
import random
import ../helpers/drawn { Call, Value }
import ../model

test "zero and one have no error, and are allowed none" {
  var builder = Builder.new()
  exact = builder.generate(each(0.0, 1.0))
  mixture = builder.blend(exact, builder.delay(exact, 5), builder.generate(each(0.1, 0.7)))
  builder.count("exact", builder.regenerate(mixture))
  reading = builder.build().compare(each(1, 77), 1)[0]
  expect reading.error() == 0.0 and reading.likely_low == reading.likely_high
  expect reading.verdict == :within_noise
}

test "the likely range is about four standard deviations each way, and narrows with length" {
  var builder = Builder.new()
  builder.count("half", builder.generate(0.5))
  (length, least, most) = each((10_000, 0.02, 0.021), (1_000_000, 0.002, 0.00201))
  reading = builder.build().compare(length, 1)[0]
  expect least < reading.likely_high - 0.5 < most and least < 0.5 - reading.likely_low < most
}

fn expect_model_ranges(calls: [Call], length: Length, seed: u64) {
  assembly = model.assembled(calls)
  (ranges, blamed) = (assembly.likely_ranges(length), assembly.flags_by_count())
  for i, reading in drawn.build(calls).program.compare(length, seed) {
    (low, high) = ranges[i]
    expect (reading.likely_low - low).abs() < 1e-9 and (reading.likely_high - high).abs() < 1e-9
    is_inside = reading.likely_low <= reading.measured <= reading.likely_high
    expect match reading.verdict {
      :within_noise => is_inside
      :shared_randomness(flag) => not is_inside and blamed[i].first() == flag.stream.position
      :unexplained => not is_inside and blamed[i].is_empty()
    }
  }
}

test "ranges and verdicts follow the rules in NOTES.md" (calls: List<Call>, seed: u64) {
  expect_model_ranges(calls, each(1, 100, 10_000), seed)
}

// Most of these calls average the streams so far, which generated ones seldom do.
fn averaging_calls(seed: Int) -> List<Call> {
  var rng = random.new(seed), calls = List<Call>()
  var made = 1, averages: List<Int> = [0]
  for _ in 0..40 {
    (a, b) = (picked(edit rng, averages), picked(edit rng, averages))
    calls.push(
      :generate(Value.all[rng.below(6)], if rng.below(8) == 0 { :second_shared } else { :own })
    )
    made += 1
    if rng.below(6) == 0 {
      calls.push(:regenerate(0))
      made += 1
    }

    calls.push(:delay(u8(made - 1 - b), u16(50 * rng.below(4))))
    calls.push(:blend(u8(made - a), 0, 1))
    made += 2
    if rng.below(20) == 0 {
      calls.push(:regenerate(0))
      made += 1
      averages.clear()
    }

    calls.push(:count(0))
    averages.push(made - 1)
  }

  calls
}

// Chooses the first stream or a recent one, so that averages grow both wide and deep.
fn picked(edit rng: random.Rng, streams: [Int]) -> Int {
  if rng.below(3) == 0 { return streams[0] }
  rng.choice(streams.last_items(4)) else panic("there's a stream")
}

test "the ranges and verdicts of tangled averages follow the rules in NOTES.md" {
  length = each(100, 10_000)
  for seed in 0..100 {
    expect_model_ranges(averaging_calls(seed), length, u64(seed))
  }
}
