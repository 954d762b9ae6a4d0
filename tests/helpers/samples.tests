// Small programs and seeds that several files' tests use.
import coinflip { Builder, Fraction, Program }

pub fn first_seeds(count: Size) -> List<u64> { List.filled_by(count, seed => u64(seed)) }

// Counts a stream of the value as h, and has no inputs.
pub fn fixed(value: Fraction) -> Program {
  var builder = Builder.new()
  builder.count("h", builder.generate(value))
  builder.build()
}

pub fn square() -> Program {
  var builder = Builder.new()
  x = builder.generate_from(builder.add_input("x", 0.6))
  builder.count("square", builder.multiply(x, x))
  builder.build()
}

// The first product's operands share a generator. The second's share only an input.
pub fn two_products() -> Program {
  var builder = Builder.new()
  (a, b) = (builder.add_input("a", 0.5), builder.add_input("b", 0.5))
  shared = builder.add_generator()
  (first, second) = (builder.generate_from(a, shared), builder.generate_from(b, shared))
  third = builder.generate_from(a)
  builder.count("p", builder.multiply(first, second))
  builder.count("q", builder.multiply(first, third))
  builder.build()
}
