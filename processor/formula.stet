// Says what a stream stands for. Only claims use this module.
import ./code { GeneratorNumber, InputNumber, Instruction }
import ./noise { Fraction }

// All that goes into a stream, with no positions, so that two programs' streams can be compared.
pub spec type Formula =
  | generated(Fraction, GeneratorNumber, InputNumber?)
  | product(Formula, Formula)
  | mixture(Formula, Formula, Formula)
  | delayed(Formula, Size)
  | regenerated(Formula, GeneratorNumber)
  | missing

// A stream's formula, leaving out any regeneration from a generator numbered `added_from` or more.
pub spec fn of(instructions: [Instruction], stream: Int, added_from: Int) -> Formula {
  decreases stream

  if not (0 <= stream < instructions.size and instructions[stream].reads_before(stream)) {
    return :missing
  }

  match instructions[stream] {
    :generate(value, generator, input) => :generated(value, generator, input)
    :multiply(a, b) => :product(of(instructions, a, added_from), of(instructions, b, added_from))
    :blend(a, b, selector) => :mixture(
      of(instructions, a, added_from),
      of(instructions, b, added_from),
      of(instructions, selector, added_from),
    )
    :delay(a, steps) => :delayed(of(instructions, a, added_from), steps)
    :regenerate(a, generator) => {
      source = of(instructions, a, added_from)
      if generator < added_from { :regenerated(source, generator) } else { source }
    }
  }
}

// A stream's value in ordinary arithmetic.
pub spec fn value(instructions: [Instruction], stream: Int) -> F64 {
  decreases stream

  if not (0 <= stream < instructions.size and instructions[stream].reads_before(stream)) {
    return 0.0
  }

  match instructions[stream] {
    :generate(given, _, _) => given
    :multiply(a, b) => value(instructions, a) * value(instructions, b)
    :blend(a, b, selector) => {
      weight = value(instructions, selector)
      (1.0 - weight) * value(instructions, a) + weight * value(instructions, b)
    }
    :delay(a, _) | :regenerate(a, _) => value(instructions, a)
  }
}

spec fn value_of(formula: Formula) -> F64 {
  match formula {
    :generated(given, _, _) => given
    :product(a, b) => value_of(a) * value_of(b)
    :mixture(a, b, selector) => {
      (1.0 - value_of(selector)) * value_of(a) + value_of(selector) * value_of(b)
    }
    :delayed(a, _) | :regenerated(a, _) => value_of(a)
    :missing => 0.0
  }
}

pub proof fn decides_value(instructions: [Instruction], stream: Int, added_from: Int) {
  claim identical(value(instructions, stream), value_of(of(instructions, stream, added_from)))
}

// A new instruction changes no earlier stream's formula.
pub proof fn is_kept(instructions: [Instruction], next: Instruction, added_from: Int) {
  claim every stream in 0..instructions.size {
    identical(of(instructions + [next], stream, added_from), of(instructions, stream, added_from))
  }
}

// A value stands for the same number whether it's fixed or comes from an input.
pub proof fn ignores_inputs(a: [Instruction], b: [Instruction]) {
  require code.have_same_values(a, b)
  claim every stream in 0..a.size { identical(value(a, stream), value(b, stream)) }
}
