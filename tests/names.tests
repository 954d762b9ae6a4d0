// A count's name is printed as it is, so it mustn't be able to start a line of its own.
import coinflip { Builder, Program }
import sim
import tasks

// A program with one input, one instruction and one count, or none if the name is refused.
fn counted_as(name: Str) -> Program? {
  tasks.isolated(() => {
    var builder = Builder.new()
    builder.count(name, builder.generate_from(builder.add_input("x", 0.6)))
    builder.build()
  }) catch tasks.StopReport(_) {
    return none
  }
}

test "a count's name can't have a line break, or another control character" {
  sim.allow_panics(1)
  name = each("a\ns9 = multiply s0 s0", "a\rb", "a\tb", "a{Char(u8(127))}")
  expect counted_as(name)?.listing() == none
}

test "any other name is printed as it is, even an empty one" {
  name = each("lumière rouge: 1", "")
  var builder = Builder.new()
  builder.count(name, builder.generate(0.6))
  expect builder.build().listing() == "s0 = generate 0.6 from g0\ncount s0 as {name}"
}
