// Runs code, one instruction at a time over the whole of its streams.
import ./bits { Length }
import ./code { Code }
import ./noise

// What the machine works out about a program once, for all of its runs.
pub type Plan { steps: List<Step>, pub readonly register_count: Size }

// A stream is counted as soon as it's made, so a count doesn't keep its register in use.
type Step { register: Size, is_counted: Bool = false }

// Gives each stream a register that holds nothing that's still needed.
pub fn Plan.new(program: Code) -> Plan {
  last_use = code.last_uses(program.instructions)
  var plan = Plan { steps: [], register_count: 0 }, free = List<Size>()
  for at, instruction in program.instructions {
    register = free.pop() else plan.add_register()
    plan.steps.push(Step { register })
    if last_use[at] == at { free.push(register) }
    if instruction is :regenerate(source, _) { plan.steps[source].is_counted = true }

    inputs = instruction.inputs()
    for i, input in inputs {
      if last_use[input] == at and not inputs[..i].has(input) {
        free.push(plan.steps[input].register)
      }
    }
  }

  for counter in program.counters { plan.steps[counter.stream].is_counted = true }
  plan
}

fn Plan.add_register(edit self) -> Size {
  @register_count += 1
  @register_count - 1
}

// Returns the number of ones that each of the program's counters saw.
pub fn run(program: Code, plan: Plan, length: Length, seed: u64) -> List<Int> uses nothing {
  words = bits.word_count(length)
  var registers = List.filled_by(plan.register_count, _ => List.filled(words, u64(0)))
  var ones = List.filled(plan.steps.size, 0)
  steps = plan.steps
  for at, instruction in program.instructions {
    var out = replace(edit registers[steps[at].register], [])
    match instruction {
      :generate(value, generator) => {
        noise.generate(edit out, length, noise.key_of(seed, generator), noise.level_of(value))
      }
      :multiply(left, right) => {
        bits.multiply(edit out, registers[steps[left].register], registers[steps[right].register])
      }
      :blend(when_zero, when_one, selector) => bits.blend(
        edit out,
        registers[steps[when_zero].register],
        registers[steps[when_one].register],
        registers[steps[selector].register],
      )
      :delay(input, by) => bits.delay(edit out, registers[steps[input].register], length, by)
      :regenerate(source, generator) => {
        level = noise.level_of_count(ones[source], length)
        noise.generate(edit out, length, noise.key_of(seed, generator), level)
      }
    }

    if steps[at].is_counted { ones[at] = bits.count(out) }
    registers[steps[at].register] = out
  }

  program.counters.map(counter => ones[counter.stream])
}
