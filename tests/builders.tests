// A Stream or a Generator that strays to another Builder has to be refused, and not taken for the
// one with the same number there.
import coinflip { Builder, Stream }
import sim
import tasks

type Operand = left | right | when_zero | when_one | selector | delayed | regenerated | counted

fn pass(take builder: Builder, stream: Stream, operand: Operand) {
  own = builder.generate(0.5)
  match operand {
    :left => _ = builder.multiply(stream, own)
    :right => _ = builder.multiply(own, stream)
    :when_zero => _ = builder.blend(stream, own, own)
    :when_one => _ = builder.blend(own, stream, own)
    :selector => _ = builder.blend(own, own, stream)
    :delayed => _ = builder.delay(stream, 1)
    :regenerated => _ = builder.regenerate(stream)
    :counted => builder.count("stray", stream)
  }
}

fn is_refused(builder: Builder, stream: Stream, operand: Operand = :counted) -> Bool {
  tasks.isolated(() => pass(builder, stream, operand)) catch tasks.StopReport(_) { return true }
  false
}

test "another Builder's stream is refused as any operand, though its number is in use here" {
  sim.allow_panics(1)
  var first = Builder.new(), second = Builder.new()
  (stray, own) = (first.generate(0.25), second.generate(0.75))
  operand = each(Operand.all)
  expect stray.position == own.position and stray != own
  expect is_refused(second, stray, operand) and not is_refused(second, own, operand)
}

test "so is its generator" {
  sim.allow_panics(1)
  var first = Builder.new(), second = Builder.new()
  _ = (first.generate(0.25), second.generate(0.75))
  (stray, own) = (first.add_generator(), second.add_generator())
  expect stray.number == own.number
  expect tasks.isolated(() => {
    var same = copy second
    same.generate(0.5, stray)
  }) fails tasks.StopReport { .. }

  expect second.generate(0.5, own).position == 1
}

test "a stream with a generator of its own isn't taken for one from a shared generator" {
  sim.allow_panics(2)
  var alone = Builder.new(), sharing = Builder.new()
  private = alone.generate(0.5)
  shared = sharing.generate(0.5, sharing.add_generator())
  expect is_refused(sharing, private) and is_refused(alone, shared)
}

test "nor is the generator, which a flag can name, taken for the shared one" {
  sim.allow_panics(1)
  var alone = Builder.new(), sharing = Builder.new()
  x = alone.generate(0.5)
  _ = alone.multiply(x, x)
  _ = sharing.add_generator()
  private = alone.build().flags()[0].generator
  expect tasks.isolated(() => {
    var same = copy sharing
    same.generate(0.5, private)
  }) fails tasks.StopReport { .. }
}

// Each choice differs from another in just one operand, or just in its kind.
const choices = 15

fn diverge(edit builder: Builder, x: Stream, y: Stream, choice: Int) -> Stream {
  (first, second) = (builder.add_generator(), builder.add_generator())
  match choice {
    0 => builder.generate(0.5, first)
    1 => builder.generate(0.5, second)
    2 => builder.generate(0.6, first)
    3 => builder.multiply(x, x)
    4 => builder.multiply(x, y)
    5 => builder.multiply(y, x)
    6 => builder.blend(x, x, x)
    7 => builder.blend(y, x, x)
    8 => builder.blend(x, y, x)
    9 => builder.blend(x, x, y)
    10 => builder.delay(x, 0)
    11 => builder.delay(x, 1)
    12 => builder.delay(y, 0)
    13 => builder.regenerate(x)
    else => builder.regenerate(y)
  }
}

test "copies of a Builder share their streams until their calls differ, and never after" {
  sim.allow_panics(2)
  var first = Builder.new()
  (x, y) = (first.generate(0.5), first.generate(0.5))
  var second = copy first
  (a, b) = (each(0..choices), each(0..choices))
  made = diverge(edit first, x, y, a)
  _ = diverge(edit second, x, y, b)
  expect is_refused(second, made) == (a != b)

  // These two calls are the same, but what came before them may not be.
  later = first.delay(x, 1)
  _ = second.delay(x, 1)
  expect is_refused(second, later) == (a != b)
  expect not is_refused(second, x)
}

test "a flag's stream can be passed back to its Builder" {
  var builder = Builder.new()
  x = builder.generate(0.5)
  _ = builder.multiply(x, x)
  expect not is_refused(builder, builder.build().flags()[0].stream)
}
