import coinflip { Builder, Stream }
import ./model
import ./helpers/drawn { Call }

fn flagged(builder: Builder) -> List<Stream> { builder.build().flags().map(flag => flag.stream) }

test "exactly the products of related streams are flagged" (calls: List<Call>) {
  built = drawn.build(calls)
  flags = built.program.flags()
  clashes = model.assembled(calls).clashes()
  expect flags.size == clashes.count(generators => not generators.is_empty())
  for i, stream in built.streams {
    flag = flags.first_where(candidate => candidate.stream == stream)
    expect if flag is some(found) {
      clashes[i].has(found.generator.number)
    } else {
      clashes[i].is_empty()
    }
  }
}

test "a flag names the product and the generator" {
  var builder = Builder.new()
  _ = builder.generate(0.5)
  shared = builder.add_generator()
  _ = builder.multiply(builder.generate(0.2, shared), builder.generate(0.7, shared))
  expect builder.build().flags().map(flag => "{flag}")
    == ["s3 combines two streams that descend from g1"]
}

test "a delay doesn't clear a stream's descent, and a regeneration does" {
  var builder = Builder.new()
  x = builder.generate(each(0.0, 0.5, 1.0))
  with_delayed = builder.multiply(x, builder.delay(x, 1))
  fresh = builder.regenerate(x)
  _ = builder.multiply(x, fresh)
  fresh_twice = builder.multiply(fresh, fresh)
  expect flagged(builder) == [with_delayed, fresh_twice]
}

test "a blend's sides may be related to each other, but not to its selector" {
  var builder = Builder.new()
  (x, y, selector) = (builder.generate(0.3), builder.generate(0.6), builder.generate(0.5))
  mixture = builder.blend(x, x, selector)
  chosen_by_first = builder.blend(x, y, x)
  chosen_by_second = builder.blend(x, y, y)
  through_selector = builder.multiply(mixture, selector)
  expect flagged(builder) == [chosen_by_first, chosen_by_second, through_selector]
}

test "descent is followed through thousands of instructions" {
  var builder = Builder.new()
  first = builder.generate(0.5)
  var product = first
  for _ in 0..5000 { product = builder.multiply(builder.generate(0.999), product) }
  closing = builder.multiply(product, first)
  expect flagged(builder) == [closing]
}
