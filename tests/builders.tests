// A Stream, a Generator or an Input that strays to another Builder has to be refused, and not taken
// for the one with the same number there.
import coinflip { Builder, Generator, Input, Stream }
import sim
import ./helpers/refusals { is_refused }

type Operand = left | right | when_zero | when_one | selector | delayed | regenerated | counted

// These three each hand something to a copy of the Builder.
fn pass(take builder: Builder, stream: Stream, operand: Operand = :counted) {
  own = builder.generate(0.5)
  match operand {
    :left => _ = builder.multiply(stream, own)
    :right => _ = builder.multiply(own, stream)
    :when_zero => _ = builder.blend(stream, own, own)
    :when_one => _ = builder.blend(own, stream, own)
    :selector => _ = builder.blend(own, own, stream)
    :delayed => _ = builder.delay(stream, 1)
    :regenerated => _ = builder.regenerate(stream)
    :counted => builder.count("stray", stream)
  }
}

fn pass_generator(take builder: Builder, generator: Generator) {
  _ = builder.generate(0.5, generator)
}

fn pass_input(take builder: Builder, input: Input) { _ = builder.generate_from(input) }

test "another Builder's stream is refused as any operand, though its number is in use here" {
  sim.allow_panics(1)
  var first = Builder.new(), second = Builder.new()
  (stray, own) = (first.generate(0.25), second.generate(0.75))
  operand = each(Operand.all)
  expect stray.position == own.position and stray != own
  expect is_refused(() => pass(second, stray, operand))
  expect not is_refused(() => pass(second, own, operand))
}

test "another Builder's generator is refused, though its number is in use here" {
  sim.allow_panics(1)
  var first = Builder.new(), second = Builder.new()
  _ = (first.generate(0.25), second.generate(0.75))
  (stray, own) = (first.add_generator(), second.add_generator())
  expect stray.number == own.number
  expect is_refused(() => pass_generator(second, stray))

  expect second.generate(0.5, own).position == 1
}

test "another Builder's input is refused, even if only its name or starting value differs" {
  sim.allow_panics(2)
  var first = Builder.new(), second = Builder.new()
  (name, value) = each(("z", 0.6), ("xx", 0.6), ("X", 0.6), ("x", 0.5))
  (stray, own) = (first.add_input("x", 0.6), second.add_input(name, value))
  expect stray.number == own.number and stray != own
  expect is_refused(() => pass_input(second, stray))
  expect not is_refused(() => pass_input(second, own))
  expect is_refused(() => pass_input(Builder.new(), stray))
}

test "a copy of a Builder accepts the inputs from before the copy, and can reuse a later name" {
  sim.allow_panics(1)
  var first = Builder.new()
  x = first.add_input("x", 0.5)
  var second = copy first
  _ = first.generate(0.5)
  (stray, own) = (first.add_input("y", 0.5), second.add_input("y", 0.5))
  expect not is_refused(() => pass_input(second, x))
  expect not is_refused(() => pass_input(second, own))
  expect is_refused(() => pass_input(second, stray))
}

test "a stream from an input isn't taken for one from another, or from the same fixed value" {
  sim.allow_panics(1)
  var first = Builder.new()
  (a, b) = (first.add_input("a", 0.0), first.add_input("b", 0.0))
  var second = copy first
  stray = first.generate_from(a)
  _ = if each(false, true) { second.generate_from(b) } else { second.generate(0.0) }
  expect is_refused(() => pass(second, stray))
}

test "a stream with a generator of its own isn't taken for one from a shared generator" {
  sim.allow_panics(2)
  var alone = Builder.new(), sharing = Builder.new()
  private = alone.generate(0.5)
  shared = sharing.generate(0.5, sharing.add_generator())
  expect is_refused(() => pass(sharing, private))
  expect is_refused(() => pass(alone, shared))
}

test "a private generator that a flag names isn't taken for another Builder's shared one" {
  sim.allow_panics(1)
  var alone = Builder.new(), sharing = Builder.new()
  x = alone.generate(0.5)
  _ = alone.multiply(x, x)
  _ = sharing.add_generator()
  private = alone.build().flags()[0].generator
  expect is_refused(() => pass_generator(sharing, private))
}

// Each choice differs from another in just one operand, or just in its kind.
const choices = 15

fn diverge(edit builder: Builder, x: Stream, y: Stream, choice: Int) -> Stream {
  (first, second) = (builder.add_generator(), builder.add_generator())
  match choice {
    0 => builder.generate(0.5, first)
    1 => builder.generate(0.5, second)
    2 => builder.generate(0.6, first)
    3 => builder.multiply(x, x)
    4 => builder.multiply(x, y)
    5 => builder.multiply(y, x)
    6 => builder.blend(x, x, x)
    7 => builder.blend(y, x, x)
    8 => builder.blend(x, y, x)
    9 => builder.blend(x, x, y)
    10 => builder.delay(x, 0)
    11 => builder.delay(x, 1)
    12 => builder.delay(y, 0)
    13 => builder.regenerate(x)
    else => builder.regenerate(y)
  }
}

test "copies of a Builder share their streams until their calls differ, and never after" {
  sim.allow_panics(2)
  var first = Builder.new()
  (x, y) = (first.generate(0.5), first.generate(0.5))
  var second = copy first
  (a, b) = (each(0..choices), each(0..choices))
  made = diverge(edit first, x, y, a)
  _ = diverge(edit second, x, y, b)
  expect is_refused(() => pass(second, made)) == (a != b)

  // These two calls are the same, but what came before them may not be.
  later = first.delay(x, 1)
  _ = second.delay(x, 1)
  expect is_refused(() => pass(second, later)) == (a != b)
  expect not is_refused(() => pass(second, x))
}

test "a flag's stream can be passed back to its Builder" {
  var builder = Builder.new()
  x = builder.generate(0.5)
  _ = builder.multiply(x, x)
  expect not is_refused(() => pass(builder, builder.build().flags()[0].stream))
}

test "a stream or a generator that this Builder never made is refused" {
  sim.allow_panics(2)
  var other = Builder.new()
  stream = other.generate(0.5)
  generator = other.add_generator()
  expect is_refused(() => {
    var builder = Builder.new()
    builder.delay(stream, 1)
  })

  expect is_refused(() => pass_generator(Builder.new(), generator))
}

test "a flag's generator can't be shared if it belongs to one stream" {
  sim.allow_panics(1)
  var builder = Builder.new()
  x = builder.generate(0.5)
  own = if each(false, true) { builder.regenerate(x) } else { x }
  _ = builder.multiply(own, own)
  generator = builder.build().flags()[0].generator
  expect is_refused(() => pass_generator(builder, generator))
}

test "a flag's generator can be shared again if it came from add_generator" {
  var builder = Builder.new()
  shared = builder.add_generator()
  x = builder.generate(0.5, shared)
  _ = builder.multiply(x, x)
  generator = builder.build().flags()[0].generator
  _ = builder.multiply(x, builder.generate(0.5, generator))
  expect builder.build().flags().map(flag => flag.generator) == [shared, shared]
}

type Made = stream(Stream) | generator(Generator)

// A Builder, and what each of its calls returned.
data Attempt { builder: Builder, made: List<Made> }

fn Attempt.then(self, call: fn(edit Builder) -> Made) -> Attempt {
  var next = copy self
  made = call(edit next.builder)
  next.made.push(made)
  next
}

// Makes each call that could come next, with each choice of operands.
fn Attempt.successors(self) -> List<Attempt> {
  streams = @made.filter_map(made => if made is :stream(stream) { stream } else { none })
  var all: List<Attempt> = [@then((edit builder) => :generator(builder.add_generator()))]
  for value in [0.0, 0.5] {
    all.push(@then((edit builder) => :stream(builder.generate(value))))
    for made in @made {
      :generator(shared) = made else continue
      all.push(@then((edit builder) => :stream(builder.generate(value, shared))))
    }
  }

  for a in streams {
    all.push(@then((edit builder) => :stream(builder.regenerate(a))))
    for steps in 0..2 {
      all.push(@then((edit builder) => :stream(builder.delay(a, steps))))
    }

    for b in streams {
      all.push(@then((edit builder) => :stream(builder.multiply(a, b))))
      for c in streams {
        all.push(@then((edit builder) => :stream(builder.blend(a, b, c))))
      }
    }
  }

  all
}

test "no two ways of making up to three calls end with the same Stream or Generator" {
  var attempts: List<Attempt> = [Attempt { builder: Builder.new(), made: [] }], seen = List<Made>()
  for calls in 0..3 {
    attempts = attempts.flat_map(attempt => attempt.successors())
    for attempt in attempts {
      expect not seen.has(attempt.made[calls])
      seen.push(attempt.made[calls])
    }
  }

  expect seen.size == 3 + 21 + 361  // The ways to make one, two and three calls.
}

test "a Builder can go on after it's built, and that leaves the first program alone" {
  var builder = Builder.new()
  x = builder.generate(0.6)
  builder.count("x", x)
  first = builder.build()
  builder.count("product", builder.multiply(x, builder.generate(0.5)))
  second = builder.build()
  expect first.counts(1000, 1) == [592] and first.cycles(1000) == 2000
  expect second.counts(1000, 1) == [592, 306] and second.cycles(1000) == 5000
}
