// Inputs shouldn't make a large program slow, and a setting shouldn't build it again.
import coinflip { Builder, Program, Setting }
import tasks

// A chain that keeps taking in new streams, each of which is used twice, is slow to build.
fn slow_to_build(size: Size) -> Program {
  var builder = Builder.new()
  x = builder.add_input("x", 0.5)
  var total = builder.generate_from(x)
  for _ in 0..size {
    fresh = builder.generate_from(x)
    total = builder.blend(
      builder.delay(total, 1),
      total,
      builder.multiply(builder.delay(fresh, 1), fresh),
    )
  }

  builder.count("total", total)
  builder.build()
}

// Ten settings take about a fiftieth of the time that building does.
fn check_slow_program() {
  start = Clock.monotonic()
  program = slow_to_build(150_000)
  built = Clock.monotonic()
  for i in 0..10 {
    value = F64(i) / 10.0
    if program.with_setting([value]).inputs()[0].value != value { panic("the value is wrong") }
  }

  if Clock.monotonic() - built > built - start { panic("changing a setting is slow") }
}

fn check_many_inputs() {
  size = 200_000
  var builder = Builder.new()
  for i in 0..size {
    builder.count("pixel", builder.generate_from(builder.add_input("pixel_{i}", 0.5)))
  }

  program = builder.build().repaired()
  white: Setting = List.filled(size, 1.0)
  if program.with_setting(white).counts(8, 1) != List.filled(size, 8) { panic("a count is wrong") }

  // There's no room for each row to have its own copy of the setting.
  rows = program.survey([white], 8, [1, 2])
  if rows.count(row => row.mean == 1.0) != size { panic("a row is wrong") }
}

fn main() {
  check_slow_program()
  tasks.isolated(limits: tasks.Limits { cpu: :total(30s), memory: 1 << 30 }, check_many_inputs)
}
