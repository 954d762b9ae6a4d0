// These use lengths that are too long to run in a test, since an estimate needs no run.
import ./noise { Fraction, Level }

fn sound_estimates(instructions: [Instruction], length: Length) -> List<Estimate> {
  estimates(instructions, instructions.map(_ => none), length)
}

test "a product of many values that are rounded to one is likely to be all ones" {
  var instructions: List<Instruction> = [:generate(1.0, 0, none)]
  for generator in 1..=100_000 {
    instructions.push(:generate(1.0 - 1e-10, generator, none))
    instructions.push(:multiply(instructions.size - 2, instructions.size - 1))
  }

  length = 1 << 23
  expect sound_estimates(instructions, length)[instructions.size - 1].likely_range(length).high
    == 1.0
}

// Noise is smallest near zero and one, so those are where any other error shows.
type Value = near_zero(u8) | near_one(u8) | anywhere(u16)

fn Value.fraction(self) -> Fraction {
  sixteenth_of_a_level = 1.0 / F64(16 * noise.full_level)
  match self {
    :near_zero(steps) => F64(steps) * sixteenth_of_a_level
    :near_one(steps) => 1.0 - F64(steps) * sixteenth_of_a_level
    :anywhere(steps) => F64(steps) / 65_535.0
  }
}

// Each call combines the latest stream with new ones, so the program is sound.
type Call = multiply(Value) | blend(Value, Value) | select(Value, Value) | delay | regenerate

// A program, and the chance that the processor really gives each stream's bits.
data Trial { instructions: List<Instruction> = [], chances: List<F64> = [] }

fn chance_of(level: Level) -> F64 { F64(level) / F64(noise.full_level) }

fn Trial.add(edit self, instruction: Instruction, length: Length) -> Size {
  @chances.push(match instruction {
    :generate(value, _, _) => chance_of(noise.level_of(value))
    :multiply(a, b) => @chances[a] * @chances[b]
    :blend(a, b, selector) => @chances[a] + @chances[selector] * (@chances[b] - @chances[a])
    :delay(a, _) => @chances[a]
    :regenerate(a, _) => {
      chance_of(noise.level_of_count((@chances[a] * F64(length)).to_int_clamped(0, length), length))
    }
  })

  @instructions.push(instruction)
  @instructions.size - 1
}

fn Trial.generate(edit self, value: Value, length: Length) -> Size {
  @add(:generate(value.fraction(), @instructions.size, none), length)
}

test "a range holds the exact value and the processor's own chance, however long the streams" (
  first: Value,
  calls: List<Call>,
) {
  length = each(1 << 20, 1 << 36, 1 << 48)
  var trial = Trial {}
  var latest = trial.generate(first, length)
  for call in calls {
    next: Instruction = match call {
      :multiply(a) => :multiply(latest, trial.generate(a, length))
      :blend(a, b) => :blend(latest, trial.generate(a, length), trial.generate(b, length))
      :select(a, b) => :blend(trial.generate(a, length), trial.generate(b, length), latest)
      :delay => :delay(latest, 1)
      :regenerate => :regenerate(latest, trial.instructions.size)
    }

    latest = trial.add(next, length)
  }

  // The slack is for floating point, and is under a ten-thousandth of a level.
  for at, estimate in sound_estimates(trial.instructions, length) {
    likely = estimate.likely_range(length)
    for chance in [estimate.exact, trial.chances[at]] {
      expect likely.low - 1e-14 <= chance <= likely.high + 1e-14
    }
  }
}
