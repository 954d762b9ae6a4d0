import coinflip { Builder }
import sim
import ./model
import ./helpers/drawn { Call }
import ./helpers/refusals { is_refused }

type ShortLength = Int where 1 <= it <= 200

test "the counts are those of one bit at a time" (
  calls: List<Call>,
  length: ShortLength,
  seed: u64,
) {
  expect drawn.build(calls).program.counts(length, seed)
    == model.assembled(calls).counts(length, seed)
}

// This uses every instruction, and reads early streams after their neighbors have been dropped.
const sample: List<Call> = [
  :generate(:large, :own),
  :generate(:half, :first_shared),
  :delay(2, 777),
  :blend(0, 2, 1),
  :count(0),
  :multiply(0, 0),
  :generate(:small, :second_shared),
  :blend(1, 5, 0),
  :multiply(0, 7),
  :count(4),
  :count(0),
  :regenerate(0),
]

test "long streams have the counts of one bit at a time" {
  length = each(2047, 2048, 5000)
  expect drawn.build(sample).program.counts(length, 9) == model.assembled(sample).counts(length, 9)
}

test "a run isn't changed by the runs before it" (
  calls: List<Call>,
  length: ShortLength,
  seed: u64,
) {
  program = drawn.build(calls).program
  first = program.counts(length, seed)
  _ = program.counts(length + 1, seed +% 1)
  expect program.counts(length, seed) == first
  expect drawn.build(calls).program.counts(length, seed) == first
}

// Users keep their results, so these numbers mustn't change from one version to the next.
test "a seed's counts are fixed, and another seed's differ" {
  program = drawn.build(sample).program
  expect program.counts(100_000, 1) == [61_598, 61_598, 29_985, 29_735]
  expect program.counts(100_000, 2) == [62_071, 62_071, 30_421, 30_372]
}

test "each call is charged for every bit, and a regeneration twice" (
  calls: List<Call>,
  length: ShortLength,
) {
  program = drawn.build(calls).program
  expect program.regeneration_count() == calls.count(call => call is :regenerate(_))
  expect program.cycles(length)
    == drawn.completed(calls).sum(call => if call is :regenerate(_) { 2 * length } else { length })
}

test "a run holds only the streams that it still needs" (calls: List<Call>) {
  (program, assembly) = (drawn.build(calls).program, model.assembled(calls))
  expect program.register_count() == assembly.register_count()
  expect program.repaired().register_count() == assembly.repaired().register_count()
}

test "a product of many factors holds three streams, unless the factors are all made first" {
  var streamed = Builder.new(), gathered = Builder.new()
  expect streamed.build().register_count() == 0

  var product = streamed.generate(0.5)
  for _ in 0..100 { product = streamed.multiply(product, streamed.generate(0.5)) }
  expect streamed.build().register_count() == 3

  factors = List.filled_by(100, _ => gathered.generate(0.5))
  product = factors[0]
  for factor in factors[1..] { product = gathered.multiply(product, factor) }
  expect gathered.build().register_count() == 101
}

test "a cycle total is exact while it fits in an Int, and panics once it doesn't" {
  sim.allow_panics(1)
  var builder = Builder.new()
  streams = List.filled_by(126, _ => builder.generate(0.5))
  builder.count("first", streams[0])
  expect builder.build().cycles(1 << 56) == 9_151_314_442_816_847_872

  _ = builder.generate(0.5)
  program = builder.build()
  expect is_refused(() => program.cycles(1 << 56))
}
