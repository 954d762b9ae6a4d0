// Inputs shouldn't make a large program slow, and a setting shouldn't build it again.
import coinflip { Builder, Program, Setting }
import random
import tasks

// A network that's wired at random is slow to build, since its streams' ancestors all differ.
fn slow_to_build(width: Size) -> Program {
  var builder = Builder.new(), rng = random.new(1)
  x = builder.add_input("x", 0.5)
  var layer = List.filled_by(width, _ => builder.generate_from(x))
  for _ in 0..16 {
    layer = List.filled_by(width, i => builder.multiply(layer[i], layer[rng.below(width)]))
  }

  builder.count("first", layer[0])
  builder.build()
}

// Ten settings take about a hundredth of the time that building does.
fn check_slow_program() {
  start = Clock.monotonic()
  program = slow_to_build(32_768)
  built = Clock.monotonic()
  for i in 0..10 {
    value = F64(i) / 10.0
    if program.with_setting([value]).inputs()[0].value != value { panic("the value is wrong") }
  }

  if Clock.monotonic() - built > built - start { panic("changing a setting is slow") }
}

fn check_many_inputs() {
  size = 200_000
  var builder = Builder.new()
  for i in 0..size {
    builder.count("pixel", builder.generate_from(builder.add_input("pixel_{i}", 0.5)))
  }

  program = builder.build().repaired()
  white: Setting = List.filled(size, 1.0)
  if program.with_setting(white).counts(8, 1) != List.filled(size, 8) { panic("a count is wrong") }

  // There's no room for each row to have its own copy of the setting.
  rows = program.survey([white], 8, [1, 2])
  if rows.count(row => row.mean == 1.0) != size { panic("a row is wrong") }
}

fn main() {
  check_slow_program()
  tasks.isolated(limits: tasks.Limits { cpu: :total(30s), memory: 1 << 30 }, check_many_inputs)
}
