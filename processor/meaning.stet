// Says what a program's streams are, one bit at a time, with no words and no registers. Only claims
// use this module.
import ./code { GeneratorNumber, Instruction }
import ./noise

pub spec fn stream(instructions: [Instruction], length: Int, seed: u64, at: Int) -> [Bool] {
  claim result.size == max(length, 0)
  decreases at

  times = range_list(0, length)
  if not (length >= 1 and 0 <= at < instructions.size and instructions[at].reads_before(at)) {
    return times.map(_ => false)
  }

  match instructions[at] {
    :generate(value, generator, _) =>
      drawn_below(noise.nearest_level(value), generator, length, seed)
    :multiply(a, b) => {
      (left, right) = (stream(instructions, length, seed, a), stream(instructions, length, seed, b))
      times.map(t => left[t] and right[t])
    }
    :blend(a, b, c) => {
      when_zero = stream(instructions, length, seed, a)
      when_one = stream(instructions, length, seed, b)
      selector = stream(instructions, length, seed, c)
      times.map(t => if selector[t] { when_one[t] } else { when_zero[t] })
    }
    :delay(a, steps) => {
      source = stream(instructions, length, seed, a)
      times.map(t => source[(t - steps).floor_mod(length)])
    }
    :regenerate(a, generator) => {
      counted = stream(instructions, length, seed, a).count(bit => bit)
      drawn_below((counted * noise.full_level + length / 2) / length, generator, length, seed)
    }
  }
}

spec fn drawn_below(level: Int, generator: GeneratorNumber, length: Int, seed: u64) -> [Bool] {
  range_list(0, length).map(t => noise.draw(noise.key_of(seed, generator), t) < level)
}

pub spec fn ones(instructions: [Instruction], length: Int, seed: u64, at: Int) -> Int {
  stream(instructions, length, seed, at).count(bit => bit)
}

// Whether ordinary arithmetic, with no rounding, makes a stream exactly one, or else exactly zero.
pub spec fn is_exactly(instructions: [Instruction], at: Int, one: Bool) -> Bool {
  decreases at

  if not (0 <= at < instructions.size and instructions[at].reads_before(at)) { return false }
  match instructions[at] {
    :generate(value, _, _) => value == if one { 1.0 } else { 0.0 }
    :multiply(a, b) => {
      (left, right) = (is_exactly(instructions, a, one), is_exactly(instructions, b, one))
      if one { left and right } else { left or right }
    }

    // A side doesn't matter if the selector never chooses it.
    :blend(a, b, selector) => {
      (is_exactly(instructions, a, one) or is_exactly(instructions, selector, true))
        and (is_exactly(instructions, b, one) or is_exactly(instructions, selector, false))
    }
    :delay(a, _) | :regenerate(a, _) => is_exactly(instructions, a, one)
  }
}

pub proof fn is_exact(instructions: [Instruction], length: Int, seed: u64, at: Int, one: Bool) {
  require length >= 1
  claim if is_exactly(instructions, at, one) {
    (every bit in stream(instructions, length, seed, at) { bit == one })
      and ones(instructions, length, seed, at) == if one { length } else { 0 }
  }

  decreases at

  if is_exactly(instructions, at, one) {
    match instructions[at] {
      :generate(_, _, _) => {}
      :multiply(a, b) => {
        is_exact(instructions, length, seed, a, one)
        is_exact(instructions, length, seed, b, one)
      }
      :blend(a, b, selector) => {
        is_exact(instructions, length, seed, a, one)
        is_exact(instructions, length, seed, b, one)
        is_exact(instructions, length, seed, selector, true)
        is_exact(instructions, length, seed, selector, false)
      }
      :delay(a, _) | :regenerate(a, _) => is_exact(instructions, length, seed, a, one)
    }

    prove every bit in stream(instructions, length, seed, at) { bit == one }
  }
}

// A value gives the same bits whether it's fixed or comes from an input.
pub proof fn ignores_inputs(a: [Instruction], b: [Instruction], length: Int, seed: u64) {
  require code.have_same_values(a, b)
  claim every at in 0..a.size { stream(a, length, seed, at) == stream(b, length, seed, at) }
}
