import coinflip { Builder, Fraction, NamedValue, Program, Reading, Setting }
import sim
import ./helpers/drawn { Call, with_inputs, written_in }
import ./helpers/samples { square, two_products }
import ./helpers/refusals { is_refused }

test "an input is listed, and is generated at its starting value" {
  program = square()
  expect program.listing() == """
    input x = 0.6
    s0 = generate input x from g0
    s1 = multiply s0 s0  ; flagged: shares g0
    count s1 as square
    """

  expect program.cycles(100_000) == 300_000 and program.counts(100_000, 1) == [59_919]
}

test "sharing a generator relates two streams, and sharing an input doesn't" {
  expect two_products().flags().map(flag => flag.stream.position) == [3]
}

test "declaring an input takes no cycles, stream or generator" {
  var builder = Builder.new()
  _ = builder.add_input("unused", 1.0)
  expect builder.build().cycles(100) == 0 and builder.build().register_count() == 0
  expect builder.add_generator().number == 0 and builder.generate(0.5).position == 0
}

test "inputs are given and listed first in the order declared, and a repair keeps them all" {
  var builder = Builder.new()
  _ = builder.add_input("unused", 1.0)
  half = builder.generate(0.5)
  x = builder.generate_from(builder.add_input("x", 0.25))
  _ = builder.multiply(half, half)
  builder.count("x", builder.generate_from(builder.add_input("late", 0.0)))
  builder.count("x", x)
  program = builder.build()
  expect program.inputs() == [
    NamedValue { name: "unused", value: 1.0 },
    NamedValue { name: "x", value: 0.25 },
    NamedValue { name: "late", value: 0.0 },
  ]

  expect program.repaired().inputs() == program.inputs()
  expect program.repaired().listing() == """
    input unused = 1
    input x = 0.25
    input late = 0
    s0 = generate 0.5 from g0
    s1 = generate input x from g1
    s2 = regenerate s0 from g3
    s3 = multiply s0 s2
    s4 = generate input late from g2
    count s4 as x
    count s1 as x
    """
}

fn declare(names: [Str]) {
  var builder = Builder.new()
  for name in names { _ = builder.add_input(name, 0.5) }
}

test "an input's name is refused if it's empty, repeated or has a forbidden character" {
  sim.allow_panics(7)
  expect not is_refused(() => declare(["x", "X", "xx", "_", "7", "2nd_sensor"]))
  expect is_refused(() => declare(["x", "x"]))
  expect is_refused(() => declare(["x", "y", "x"]))
  for name in ["", "a b", "x\n", "-x", "é"] { expect is_refused(() => declare([name])) }
}

test "of all the ASCII characters, just the letters, the digits and the underscore make a name" {
  sim.allow_panics(65)
  var allowed = ""
  for byte in 0..128 {
    name = "{Char(u8(byte))}"
    if not is_refused(() => declare([name])) { allowed.add(name) }
  }

  expect allowed == "0123456789ABCDEFGHIJKLMNOPQRSTUVWXYZ_abcdefghijklmnopqrstuvwxyz"
}

test "a setting changes a copy, before or after a repair, and leaves the original alone" {
  program = square()
  set = program.with_setting([0.3])
  expect set.listing().starts_with("input x = 0.3\ns0 = generate input x from g0\n")
  expect set.inputs() == [NamedValue { name: "x", value: 0.3 }]
  expect set.counts(100_000, 1) == [30_056] and program.counts(100_000, 1) == [59_919]
  expect set.repaired().counts(100_000, 1) == [9086]
  expect program.repaired().with_setting([0.3]).counts(100_000, 1) == [9086]
}

test "an input that's set to zero or one is exact" {
  program = if each(false, true) { square().repaired() } else { square() }
  expect program.with_setting([0.0]).counts(100_000, 1) == [0]
  expect program.with_setting([1.0]).counts(100_000, 1) == [100_000]
}

test "each input takes its own value from a setting" {
  set = two_products().with_setting([0.7, 0.4])
  expect set.cycles(1000) == 7000 and set.counts(1000, 1) == [386, 485]
}

test "the flags are the same at every setting" (a: Fraction, b: Fraction) {
  expect two_products().with_setting([a, b]).flags() == two_products().flags()
}

test "a setting with too few or too many values is refused" {
  sim.allow_panics(1)
  setting: Setting = List.filled(each(0, 1, 3), 0.7)
  expect is_refused(() => two_products().with_setting(setting))
}

// A Flag holds its own Builder's Stream, so two Builders' flags are compared by their text.
fn expect_alike(a: Program, b: Program, length: Int, seed: u64) {
  expect a.counts(length, seed) == b.counts(length, seed) and a.cycles(length) == b.cycles(length)
  expect "{a.flags()}" == "{b.flags()}" and a.register_count() == b.register_count()
  others = b.compare(length, seed)
  for i, reading in a.compare(length, seed) {
    expect "{reading}" == "{others[i]}" and "{a.flags_for(i)}" == "{b.flags_for(i)}"
    expect others[i] == Reading { ..reading, verdict: others[i].verdict }
  }
}

test "a set program is like one with its values written in, repaired or not" (
  calls: List<Call>,
  earlier: [Fraction; 3],
  setting: [Fraction; 3],
  length: u8,
  seed: u64,
) {
  (built, written) = (with_inputs(calls), written_in(calls, setting))
  program = built.program.with_setting(earlier)
  bits = 4 * Int(length) + 1
  expect_alike(built.program, drawn.build(calls).program, bits, seed)
  expect_alike(program.with_setting(setting), written, bits, seed)
  expect_alike(program.with_setting(setting).repaired(), written.repaired(), bits, seed)
  expect_alike(program.repaired().with_setting(setting), written.repaired(), bits, seed)
  expect program.with_setting(setting).flags().all(flag => built.streams.has(flag.stream))
}
