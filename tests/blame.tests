import coinflip { Builder, Program }
import sim
import tasks
import ./model
import ./scripts { Call }

fn flagged_for(program: Program, count: Int) -> List<Size> {
  program.flags_for(count).map(flag => flag.stream.position)
}

// The flag at s2 does no harm, and the one at s4 does.
fn with_two_flags() -> Program {
  var builder = Builder.new()
  x = builder.generate(0.9)
  harmless = builder.multiply(x, builder.delay(x, 1))
  y = builder.generate(0.6)
  harmful = builder.multiply(y, y)
  builder.count("p", builder.multiply(harmless, harmful))
  builder.count("q", harmful)
  builder.count("x", x)
  builder.build()
}

fn with_two_paths() -> Program {
  var builder = Builder.new()
  x = builder.generate(0.6)
  square = builder.multiply(x, x)
  builder.count("z", builder.blend(square, builder.regenerate(square), builder.generate(0.5)))
  builder.build()
}

test "each count has the flags that feed it, and none after a repair" {
  program = with_two_flags()
  expect flagged_for(program, 0) == [2, 4]
  expect flagged_for(program, 1) == [4]
  expect flagged_for(program, 2) == []
  expect program.repaired().flags_for(each(0..3)).is_empty()
}

test "a flag that reaches a count by two paths is given once" {
  expect flagged_for(with_two_paths(), 0) == [1]
}

test "asking for the flags of a count that isn't there panics" {
  sim.allow_panics(1)
  (program, count) = (with_two_flags(), each(3, -1, Int.max_value(), Int.min_value()))
  expect tasks.isolated(() => program.flags_for(count)) fails tasks.StopReport { .. }
}

test "a count's flags are those of the program's that it depends on" (calls: List<Call>) {
  program = scripts.build(calls).program
  for count, expected in model.assembled(calls).flags_by_count() {
    expect program.flags_for(count)
      == program.flags().filter(flag => expected.has(flag.stream.position))
  }
}

test "a spoiled reading says so when other flags feed it too" {
  expect with_two_flags().compare(100_000, 1).map(reading => "{reading}") == [
    "p: measured 0.4862, exact 0.2916, spoiled: s2 combines two streams that descend from g0, and other flags feed it too",
    "q: measured 0.6012, exact 0.3600, spoiled: s4 combines two streams that descend from g1",
    "x: measured 0.8994, exact 0.9000, within noise",
  ]
}

test "a second path from one flag isn't another flag" {
  expect "{with_two_paths().compare(100_000, 1)[0]}"
    == "z: measured 0.5999, exact 0.3600, spoiled: s1 combines two streams that descend from g0"
}

test "a reading that's within noise mentions no flags, however many feed it" {
  var builder = Builder.new()
  one = builder.generate(1.0)
  builder.count("cube", builder.multiply(builder.multiply(one, one), one))
  reading = builder.build().compare(100, 1)[0]
  expect reading.has_several_flags
  expect "{reading}" == "cube: measured 1.0000, exact 1.0000, within noise"
}

test "a reading knows whether several flags feed it" (calls: List<Call>) {
  expect scripts.build(calls).program.compare(100, 1).map(reading => reading.has_several_flags)
    == model.assembled(calls).flags_by_count().map(flags => flags.size > 1)
}
