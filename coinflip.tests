test "streams that share a generator overlap as far as they can" {
  var builder = Builder.new()
  shared = builder.add_generator()
  (small, large) = (builder.generate(0.3, shared), builder.generate(0.8, shared))
  builder.count("small", small)
  builder.count("product", builder.multiply(small, large))
  counts = builder.build().counts(10_000, 1)
  expect 2800 < counts[0] < 3200 and counts[1] == counts[0]
}

test "an empty program counts nothing" { expect Builder.new().build().counts(100, 1) == [] }

test "regenerating turns x AND x from x into its square" {
  var builder = Builder.new()
  x = builder.generate(0.5)
  builder.count("stale", builder.multiply(x, x))
  builder.count("fresh", builder.multiply(x, builder.regenerate(x)))
  counts = builder.build().counts(10_000, 1)
  expect 4800 < counts[0] < 5200 and 2300 < counts[1] < 2700
}

test "zero and one stay exact through every instruction" {
  var builder = Builder.new()
  (zero, one, other) = (builder.generate(0.0), builder.generate(1.0), builder.generate(0.4))
  for exact in [zero, one] {
    builder.count("generated", exact)
    builder.count("multiplied", builder.multiply(exact, one))
    builder.count("blended", builder.blend(exact, exact, other))
    builder.count("delayed", builder.delay(exact, 70))
    builder.count("regenerated", builder.regenerate(exact))
  }

  length = each(1, 63, 64, 65, 1000, 100_001)
  expect builder.build().counts(length, 3) == List.filled(5, 0) + List.filled(5, length)
}

expect verdict_of(false, none) == :unexplained

test "a reading that nothing explains says so" {
  reading = Reading {
    name: "x",
    ones: 9,
    measured: 0.9,
    exact: 0.1,
    likely_low: 0.0,
    likely_high: 0.8,
    verdict: :unexplained,
  }

  expect "{reading}" == "x: measured 0.9000, exact 0.1000, beyond the usual noise"
}

test "a listing shows each instruction, flag and count" {
  var builder = Builder.new()
  x = builder.generate(0.25)
  square = builder.multiply(x, builder.delay(x, 3))
  builder.count("answer", builder.blend(x, square, builder.regenerate(x)))
  expect builder.build().listing() == """
    s0 = generate 0.25 from g0
    s1 = delay s0 by 3
    s2 = multiply s0 s1  ; flagged: shares g0
    s3 = regenerate s0 from g1
    s4 = blend s0 s2 by s3
    count s4 as answer
    """
}

expect [-0.1, 1.1, 0.0 / 0.0, F64.infinity()].all(value => Fraction.of(value) is none)
expect Length.of(0) is none and Length.of(1) == 1

test "a delay keeps the count, and a blend of one and zero gives its complement" {
  var builder = Builder.new()
  x = builder.generate(0.3)
  builder.count("x", x)
  builder.count("delayed", builder.delay(x, each(0, 1000, 1001, 1 << 56)))
  builder.count("complement", builder.blend(builder.generate(1.0), builder.generate(0.0), x))
  counts = builder.build().counts(1000, 1)
  expect counts[1] == counts[0] and counts[2] == 1000 - counts[0]
}
