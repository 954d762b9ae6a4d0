test "a long chain of instructions needs only three registers" {
  var program = Code {}
  var product = program.add(:generate(0.5, program.add_generator()))
  for _ in 0..1000 {
    factor = program.add(:generate(0.5, program.add_generator()))
    program.counters.push(code.Counter { name: "factor", stream: factor })
    product = program.add(:multiply(product, factor))
  }

  expect Plan.new(program).register_count == 3
}
