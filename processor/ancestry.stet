// Works out which generators each stream descends from, and so which streams are too closely
// related to combine.
import ./code { GeneratorNumber, Instruction, Position }
import ./generator_set { GeneratorSet }

// Follows a program one instruction at a time. A stream's set is handed on or dropped at its last
// use, since keeping them all would take quadratic time and memory on a long chain.
pub type Tracker {
  pub readonly ancestors: List<GeneratorSet>,
  pub readonly last_use: List<Position>,
}

pub fn Tracker.new(instructions: [Instruction]) -> Tracker {
  Tracker { ancestors: [], last_use: code.last_uses(instructions) }
}

// Returns a generator that's behind both sides of a product in the next instruction. A blend
// multiplies each input by its selector, but never one input by the other.
pub fn Tracker.shared_generator(self, instruction: Instruction) -> GeneratorNumber? {
  match instruction {
    :multiply(left, right) => @common_ancestor(left, right)
    :blend(when_zero, when_one, selector) => {
      @common_ancestor(when_zero, selector) else @common_ancestor(when_one, selector)
    }
    :generate(_, _) | :delay(_, _) | :regenerate(_, _) => none
  }
}

fn Tracker.common_ancestor(self, a: Position, b: Position) -> GeneratorNumber? {
  generator_set.common(@ancestors[a], @ancestors[b])
}

// Records the next instruction's stream, given the streams and the generator that it's made from.
pub fn Tracker.push(edit self, inputs: [Position], generator: GeneratorNumber?) {
  spec before = old @ancestors
  claim @last_use == old @last_use and @ancestors.size == before.size + 1
  claim every input in inputs { input < before.size }
  claim every stream in 0..before.size {
    if stream < @last_use.size and @last_use[stream] > before.size {
      identical(@ancestors[stream], before[stream])
    }
  }

  claim if @last_use[before.size] > before.size {
    every g: GeneratorNumber {
      @ancestors[before.size].has(g)
        == (generator == g or any input in inputs { before[input].has(g) })
    }
  }

  at = @ancestors.size
  var all = GeneratorSet.new()
  for i, input in inputs {
    invariant @ancestors.size == at and every done in inputs[..i] { done < at }
    invariant every stream in 0..at {
      identical(@ancestors[stream], before[stream])
        or (inputs[..i].has(stream)
          and @last_use[stream] == at
          and every g: GeneratorNumber { not @ancestors[stream].has(g) })
    }

    invariant every g: GeneratorNumber {
      all.has(g) == any done in inputs[..i] { before[done].has(g) }
    }

    if @last_use[input] == at {
      all.merge(replace(edit @ancestors[input], GeneratorSet.new()))
    } else {
      all.merge(@ancestors[input])
    }
  }

  if generator is some(own) { all.add(own) }
  @ancestors.push(all)
  @drop_if_finished(at)
}

// Frees a stream's set if no later instruction uses it.
pub fn Tracker.drop_if_finished(edit self, stream: Position) {
  if @last_use[stream] < @ancestors.size { @ancestors[stream] = GeneratorSet.new() }
}

// For each instruction, a generator that gets it flagged, or none if it's sound.
pub fn shared_generators(instructions: [Instruction]) -> List<GeneratorNumber?> {
  claim result.size == instructions.size
  claim every at, entry in result { is_right_flag(instructions, at, entry) }

  var tracker = Tracker.new(instructions), shared = List<GeneratorNumber?>()
  for at, instruction in instructions {
    invariant tracker.ancestors.size == at and shared.size == at
    invariant every stream in 0..at {
      if tracker.last_use[stream] >= at {
        every g: GeneratorNumber {
          tracker.ancestors[stream].has(g) == descends(instructions, stream, g)
        }
      }
    }

    shared.push(tracker.shared_generator(instruction))
    tracker.push(instruction.inputs(), instruction.generator())
  }

  shared
}

// The rule in the spec's words: whether a stream descends from a generator without being
// regenerated on the way.
pub spec fn descends(instructions: [Instruction], stream: Int, generator: Int) -> Bool {
  decreases stream

  if not 0 <= stream < instructions.size { return false }
  match instructions[stream] {
    :generate(_, own) | :regenerate(_, own) => own == generator
    :delay(a, _) => a < stream and descends(instructions, a, generator)
    :multiply(a, b) => {
      (a < stream and descends(instructions, a, generator))
        or (b < stream and descends(instructions, b, generator))
    }
    :blend(a, b, selector) => {
      (a < stream and descends(instructions, a, generator))
        or (b < stream and descends(instructions, b, generator))
        or (selector < stream and descends(instructions, selector, generator))
    }
  }
}

// Whether an instruction multiplies two descendants of a generator.
pub spec fn clashes(instructions: [Instruction], at: Int, generator: Int) -> Bool {
  0 <= at < instructions.size and match instructions[at] {
    :multiply(a, b) => descends(instructions, a, generator) and descends(instructions, b, generator)
    :blend(a, b, selector) => {
      descends(instructions, selector, generator)
        and (descends(instructions, a, generator) or descends(instructions, b, generator))
    }
    :generate(_, _) | :delay(_, _) | :regenerate(_, _) => false
  }
}

pub spec fn is_right_flag(instructions: [Instruction], at: Int, flag: GeneratorNumber?) -> Bool {
  if flag is some(generator) { return clashes(instructions, at, generator) }
  every generator: GeneratorNumber { not clashes(instructions, at, generator) }
}

// Whether no instruction multiplies two descendants of any generator.
pub spec fn is_sound(instructions: [Instruction]) -> Bool {
  every at in 0..instructions.size {
    every generator: GeneratorNumber { not clashes(instructions, at, generator) }
  }
}

// A new instruction changes no earlier stream's descent.
pub proof fn descent_is_kept(instructions: [Instruction], next: Instruction) {
  claim every stream in 0..instructions.size {
    every g: GeneratorNumber {
      descends(instructions + [next], stream, g) == descends(instructions, stream, g)
    }
  }
}

pub proof fn stays_sound(instructions: [Instruction], next: Instruction) {
  require is_sound(instructions), code.is_ordered(instructions)
  require every g: GeneratorNumber { not clashes(instructions + [next], instructions.size, g) }
  claim is_sound(instructions + [next])

  descent_is_kept(instructions, next)
}

// No stream descends from a generator that no instruction draws from.
pub proof fn unused_has_no_descendants(instructions: [Instruction], generator: GeneratorNumber) {
  require every instruction in instructions { instruction.generator() != generator }
  claim every stream in 0..instructions.size { not descends(instructions, stream, generator) }
}
