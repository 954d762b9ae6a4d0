// These use lengths that are too long to run in a test, since an estimate needs no run.

test "a product of many values that are rounded to one is likely to be all ones" {
  var instructions: List<Instruction> = [:generate(1.0, 0)]
  for generator in 1..=100_000 {
    instructions.push(:generate(1.0 - 1e-10, generator))
    instructions.push(:multiply(instructions.size - 2, instructions.size - 1))
  }

  length = 1 << 23
  expect estimates(instructions, length)[instructions.size - 1].likely_range(length).high == 1.0
}
