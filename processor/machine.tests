test "a long chain of instructions needs only three registers" {
  var program = Code.new()
  var product = program.add(:generate(0.5, program.add_generator(:private), none))
  for _ in 0..1000 {
    factor = program.add(:generate(0.5, program.add_generator(:private), none))
    program.add_counter("factor", factor)
    product = program.add(:multiply(product, factor))
  }

  expect Plan.new(program).register_count == 3
}
