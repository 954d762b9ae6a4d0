// Runs code, one instruction at a time over the whole of its streams.
import ./bits { Length }
import ./code { Code }
import ./meaning
import ./noise

// What the machine works out about a program once, for all of its runs.
pub type Plan { steps: List<Step>, pub readonly register_count: Size }

// A stream is counted as soon as it's made, so a count doesn't keep its register in use.
type Step { register: Size, is_counted: Bool = false }

// Whether the plan keeps each stream until it's been read, and takes each count that's needed.
pub spec fn Plan.suits(self, program: Code) -> Bool {
  @steps.size == program.instructions.size
    and (every step in @steps { step.register < @register_count })
    and (every at, instruction in program.instructions {
      every operand in instruction.bit_operands() { is_kept(@steps, operand, at + 1) }
    })
    and (every instruction in program.instructions {
      if instruction is :regenerate(source, _) { @steps[source].is_counted }
    })
    and every counter in program.counters { @steps[counter.stream].is_counted }
}

// Whether no step before `end` overwrites the stream.
spec fn is_kept(steps: [Step], stream: Int, end: Int) -> Bool {
  0 <= stream < end <= steps.size
    and every later in stream + 1..end { steps[later].register != steps[stream].register }
}

// Whether the free registers are different ones, and each stream that's needed has its own.
spec fn is_allocated(plan: Plan, free: [Size], is_needed: fn(Int) -> Bool) -> Bool {
  (every step in plan.steps { step.register < plan.register_count })
    and (every i, register in free {
      register < plan.register_count and every j in 0..i { free[j] != register }
    })
    and every stream, step in plan.steps {
      if is_needed(stream) { not free.has(step.register) }
    }
}

// Gives each stream a register that holds nothing that's still needed.
pub fn Plan.new(program: Code) -> Plan {
  claim result.suits(program)

  last_use = code.last_uses(program.instructions)
  var plan = Plan { steps: [], register_count: 0 }, free = List<Size>()
  for at, instruction in program.instructions {
    invariant plan.steps.size == at and is_allocated(plan, free, stream => last_use[stream] >= at)
    invariant every stream in 0..at {
      every later in stream + 1..at {
        if later <= last_use[stream] { plan.steps[later].register != plan.steps[stream].register }
      }
    }

    register = free.pop() else plan.add_register()
    plan.steps.push(Step { register })
    if last_use[at] == at { free.push(register) }
    if instruction is :regenerate(source, _) { plan.steps[source].is_counted = true }

    operands = instruction.bit_operands()
    for i, operand in operands {
      invariant is_allocated(
        plan,
        free,
        stream => last_use[stream] > at
          or (last_use[stream] == at and stream < at and not operands[..i].has(stream)),
      )

      if last_use[operand] == at and not operands[..i].has(operand) {
        free.push(plan.steps[operand].register)
      }
    }
  }

  for counter in program.counters { plan.steps[counter.stream].is_counted = true }
  plan
}

fn Plan.add_register(edit self) -> Size {
  @register_count += 1
  @register_count - 1
}

// Returns the number of ones that each of the program's counters saw.
pub fn run(program: Code, plan: Plan, length: Length, seed: u64) -> List<Int> uses nothing {
  proved require plan.suits(program)
  claim result.size == program.counters.size
  claim every i, counter in program.counters {
    result[i] == meaning.ones(program.instructions, length, seed, counter.stream)
  }

  words = bits.word_count(length)
  var registers = List.filled_by(plan.register_count, _ => List.filled(words, u64(0)))
  var ones = List.filled(plan.steps.size, 0)
  steps = plan.steps
  for at, instruction in program.instructions {
    invariant registers.size == plan.register_count
      and every register in registers { register.size == words }
    invariant ones.size == steps.size and every done in 0..at {
      if steps[done].is_counted {
        ones[done] == meaning.ones(program.instructions, length, seed, done)
      }
    }

    invariant every done in 0..at {
      if is_kept(steps, done, at) {
        bits.holds(
          registers[steps[done].register],
          meaning.stream(program.instructions, length, seed, done),
        )
      }
    }

    var out = replace(edit registers[steps[at].register], [])
    match instruction {
      :generate(value, generator, _) => {
        noise.generate(edit out, length, noise.key_of(seed, generator), noise.level_of(value))
      }
      :multiply(left, right) => {
        bits.multiply(edit out, registers[steps[left].register], registers[steps[right].register])
      }
      :blend(when_zero, when_one, selector) => bits.blend(
        edit out,
        registers[steps[when_zero].register],
        registers[steps[when_one].register],
        registers[steps[selector].register],
      )
      :delay(source, by) => bits.delay(edit out, registers[steps[source].register], length, by)
      :regenerate(source, generator) => {
        level = noise.level_of_count(ones[source], length)
        noise.generate(edit out, length, noise.key_of(seed, generator), level)
      }
    }

    proof bits.counts_stream(out, meaning.stream(program.instructions, length, seed, at))
    if steps[at].is_counted { ones[at] = bits.count(out) }
    registers[steps[at].register] = out
  }

  program.counters.map(counter => ones[counter.stream])
}
