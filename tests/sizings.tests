import coinflip { Builder, Fraction, Program, Setting }
import sim
import ./helpers/drawn { Call, Seeds, Settings }
import ./helpers/samples { first_seeds, fixed }
import ./helpers/refusals { is_refused }

fn contrast_curve() -> Program {
  var builder = Builder.new()
  x = builder.generate_from(builder.add_input("x", 0.6))
  both = builder.multiply(x, x)
  either = builder.blend(x, builder.generate(1.0), x)
  builder.count("y", builder.blend(both, either, x))
  builder.build()
}

fn over_tenths(program: Program, tolerance: Fraction, longest: Int) -> Text {
  tenths: List<Setting> = List.filled_by(11, i => [F64(i) / 10.0])
  "{program.sizing(tenths, first_seeds(100), tolerance, longest)}"
}

test "a repaired contrast curve is sized" {
  expect over_tenths(contrast_curve().repaired(), 0.01, 65_536) == """
    length 16384 is enough, at 163840 cycles
    worst: y at x=0.5: exact 0.5000, mean 0.4992, rms error 0.0075, 0 of 100 runs out of range
    """
}

test "a contrast curve with three streams from its input needs less length than a repaired one" {
  var builder = Builder.new()
  x = builder.add_input("x", 0.6)
  (a, b, c) = (builder.generate_from(x), builder.generate_from(x), builder.generate_from(x))
  both = builder.multiply(a, b)
  either = builder.blend(a, builder.generate(1.0), b)
  builder.count("y", builder.blend(both, either, c))
  program = builder.build()
  expect program.flags().is_empty()
  expect over_tenths(program, 0.01, 65_536) == """
    length 4096 is enough, at 32768 cycles
    worst: y at x=0.5: exact 0.5000, mean 0.4993, rms error 0.0088, 0 of 100 runs out of range
    """
}

test "if no length is enough, a sizing gives the last power of two" {
  expect over_tenths(contrast_curve(), 0.01, 5000) == """
    length 4096 is not enough, at 24576 cycles
    worst: y at x=0.8: exact 0.8960, mean 0.8003, rms error 0.0958, 100 of 100 runs out of range
    """
}

test "a sizing tries the longest length itself, if it's a power of two" {
  (longest, last) = each((1, 1), (2, 2), (3, 2), (63, 32), (64, 64), (65, 64))
  sizing = fixed(0.3).sizing([[]], [1], 0.0, longest)
  expect sizing.length == last and not sizing.is_enough
}

test "the worst of rows that tie is the earliest" {
  sizing = contrast_curve().sizing([[1.0], [0.0]], first_seeds(100), 0.0, each(5000, 1 << 56))
  expect sizing.length == 1 and sizing.is_enough and sizing.cycles == 6
  expect sizing.worst.setting() == [1.0]
}

test "only the measured error decides, whatever the flags and ranges say" {
  var builder = Builder.new()
  x = builder.generate_from(builder.add_input("x", 0.6))
  builder.count("y", builder.multiply(x, builder.delay(x, 1)))
  program = builder.build()
  expect program.flags().size == 1
  expect over_tenths(program, 0.02, 65_536) == """
    length 2048 is enough, at 8192 cycles
    worst: y at x=0.7: exact 0.4900, mean 0.4914, rms error 0.0161, 1 of 100 runs out of range
    """
}

test "the shortest length that's enough is returned, even if a longer one isn't" {
  expect [1, 2, 4, 8].map(length => fixed(0.5).counts(length, 2)[0]) == [0, 1, 2, 5]
  expect "{fixed(0.5).sizing([[]], [2], 0.0, 8)}" == """
    length 2 is enough, at 4 cycles
    worst: h: exact 0.5000, mean 0.5000, rms error 0.0000, 0 of 1 runs out of range
    """
}

test "an error that's just the tolerance is enough, and one that's a hair over isn't" {
  expect fixed(0.5).sizing([[]], first_seeds(100), 0.5, 1).is_enough
  expect not fixed(0.5).sizing([[]], first_seeds(100), 0.499_999_999_999_999_9, 1).is_enough
  expect not fixed(1e-200).sizing([[]], [1], 0.0, 64).is_enough
}

test "a sizing agrees with the survey at its length, and no shorter power of two is enough" (
  calls: List<Call>,
  given: Settings,
  seeds: Seeds,
  size: u8,
) {
  (longest, tolerance) = (Int(size) + 1, each(0.0, 0.05, 0.25, 1.0))
  program = drawn.with_inputs(calls).program
  settings: List<Setting> = given.map(setting => copy setting[..])
  sizing = program.sizing(settings, seeds, tolerance, longest)

  lengths = [1, 2, 4, 8, 16, 32, 64, 128, 256].filter(length => length <= longest)
  enough = lengths.filter(length => {
    program.survey(settings, length, seeds).all(row => row.rms_error <= tolerance)
  })

  expect sizing.length == (enough.first() else lengths[lengths.size - 1])
  expect sizing.is_enough == not enough.is_empty()
  expect sizing.cycles == program.cycles(sizing.length)
  expect sizing.worst
    == program.survey(settings, sizing.length, seeds).sorted_by(row => -row.rms_error)[0]
}

test "a sizing needs counts, seeds and settings, and checks a setting after one that fails" {
  sim.allow_panics(4)
  program = samples.two_products()
  expect not is_refused(() => program.sizing([[0.7, 0.4]], [1], 0.0, 1))
  expect is_refused(() => program.sizing([[0.7, 0.4], [0.7]], [1], 0.0, 1))
  expect is_refused(() => program.sizing([[0.7, 0.4]], [], 0.0, 1))
  expect is_refused(() => program.sizing([], [1], 0.0, 1))
  expect is_refused(() => Builder.new().build().sizing([[]], [1], 0.0, 1))
}

test "two counts may have one name, and the worst row's place tells them apart" {
  var builder = Builder.new()
  (low, high) = (builder.generate(0.25), builder.generate(0.75))
  builder.count("y", high)
  builder.count("y", low)
  sizing = builder.build().sizing([[]], first_seeds(10), 0.05, 1024)
  expect sizing.worst.place == 1
  expect "{sizing}" == """
    length 128 is enough, at 512 cycles
    worst: y: exact 0.2500, mean 0.2656, rms error 0.0421, 0 of 10 runs out of range
    """
}
