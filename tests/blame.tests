import coinflip { Builder, Program }
import sim
import tasks
import ./model
import ./scripts { Call }

fn flagged_for(program: Program, count: Int) -> List<Size> {
  program.flags_for(count).map(flag => flag.stream.position)
}

// The flag at s2 does no harm, and the one at s4 does.
fn with_two_flags() -> Program {
  var builder = Builder.new()
  x = builder.generate(0.9)
  harmless = builder.multiply(x, builder.delay(x, 1))
  y = builder.generate(0.6)
  harmful = builder.multiply(y, y)
  builder.count("p", builder.multiply(harmless, harmful))
  builder.count("q", harmful)
  builder.count("x", x)
  builder.build()
}

fn with_two_paths() -> Program {
  var builder = Builder.new()
  x = builder.generate(0.6)
  square = builder.multiply(x, x)
  builder.count("z", builder.blend(square, builder.regenerate(square), builder.generate(0.5)))
  builder.build()
}

test "each count has the flags that feed it, and none after a repair" {
  program = with_two_flags()
  expect flagged_for(program, 0) == [2, 4]
  expect flagged_for(program, 1) == [4]
  expect flagged_for(program, 2) == []
  expect program.repaired().flags_for(each(0..3)).is_empty()
}

test "a flag that reaches a count by two paths is given once" {
  expect flagged_for(with_two_paths(), 0) == [1]
}

test "asking for the flags of a count that isn't there panics" {
  sim.allow_panics(1)
  (program, count) = (with_two_flags(), each(3, -1, Int.max_value(), Int.min_value()))
  expect tasks.isolated(() => program.flags_for(count)) fails tasks.StopReport { .. }
}

test "a count's flags are those of the program's that it depends on" (calls: List<Call>) {
  program = scripts.build(calls).program
  for count, expected in model.assembled(calls).flags_by_count() {
    expect program.flags_for(count)
      == program.flags().filter(flag => expected.has(flag.stream.position))
  }
}
