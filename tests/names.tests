// A count's name is printed as it is, so it mustn't be able to start a line of its own.
import coinflip { Builder, Program }
import sim
import ./helpers/refusals { is_refused }

// A program with one input, one instruction and one count.
fn counted_as(name: Str) -> Program {
  var builder = Builder.new()
  builder.count(name, builder.generate_from(builder.add_input("x", 0.6)))
  builder.build()
}

test "a count's name can't have a line break, or another control character" {
  sim.allow_panics(1)
  name = each("a\ns9 = multiply s0 s0", "a\rb", "a\tb", "a{Char(u8(127))}")
  expect is_refused(() => counted_as(name))
}

test "a count's name with no control character is printed as it is, even if it's empty" {
  name = each("lumière rouge: 1", "")
  var builder = Builder.new()
  builder.count(name, builder.generate(0.6))
  expect builder.build().listing() == "s0 = generate 0.6 from g0\ncount s0 as {name}"
}

// The name is either refused for a control character, or printed within one line of each text.
fn expect_no_forged_line(name: Str) {
  has_control_character = name.chars.any(c => Int(c) <= 31 or Int(c) == 127)
  expect is_refused(() => counted_as(name)) == has_control_character
  if has_control_character { return }

  program = counted_as(name)
  expect program.listing().lines()
    == ["input x = 0.6", "s0 = generate input x from g0", "count s0 as {name}"]
  for text in ["{program.compare(8, 1)[0]}", "{program.survey([[0.6]], 8, [1])[0]}"] {
    expect text.starts_with(name) and text.lines().size == 1
  }
}

test "no name adds a line to a listing, a reading or a row" (name: Text) {
  sim.allow_panics(1)
  expect_no_forged_line(name)
}

test "none of the first 256 characters adds a line, wherever it is in a count's name" {
  sim.allow_panics(4 * 33)
  for code in 0..256 {
    c = Char(u8(code))
    for name in ["{c}", "{c}a", "a{c}", "é{c}é"] { expect_no_forged_line(name) }
  }
}
