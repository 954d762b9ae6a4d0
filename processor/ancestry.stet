// Works out which generators each stream descends from, and so which streams are too closely
// related to combine.
import ./code { GeneratorNumber, Instruction, Position }
import ./generator_set { GeneratorSet }

// Follows a program one instruction at a time. A stream's set is handed on or dropped at its last
// use, since keeping them all would take quadratic time and memory on a long chain.
pub type Tracker { ancestors: List<GeneratorSet>, last_use: List<Position> }

pub fn Tracker.new(instructions: [Instruction]) -> Tracker {
  Tracker { ancestors: [], last_use: code.last_uses(instructions) }
}

// Returns a generator that's behind both sides of a product in the next instruction. A blend
// multiplies each input by its selector, but never one input by the other.
pub fn Tracker.shared_generator(self, instruction: Instruction) -> GeneratorNumber? {
  match instruction {
    :multiply(left, right) => @common_ancestor(left, right)
    :blend(when_zero, when_one, selector) => {
      @common_ancestor(when_zero, selector) else @common_ancestor(when_one, selector)
    }
    :generate(_, _) | :delay(_, _) | :regenerate(_, _) => none
  }
}

fn Tracker.common_ancestor(self, a: Position, b: Position) -> GeneratorNumber? {
  generator_set.common(@ancestors[a], @ancestors[b])
}

// Records the next instruction's stream, given the streams and the generator that it's made from.
pub fn Tracker.push(edit self, inputs: [Position], generator: GeneratorNumber?) {
  at = @ancestors.size
  var all = GeneratorSet.new()
  for input in inputs {
    if @last_use[input] == at {
      all.merge(replace(edit @ancestors[input], GeneratorSet.new()))
    } else {
      all.merge(@ancestors[input])
    }
  }

  if generator is some(own) { all.add(own) }
  @ancestors.push(all)
  @drop_if_finished(at)
}

// Frees a stream's set if no later instruction uses it.
pub fn Tracker.drop_if_finished(edit self, stream: Position) {
  if @last_use[stream] < @ancestors.size { @ancestors[stream] = GeneratorSet.new() }
}

// For each instruction, a generator that gets it flagged, or none if it's sound.
pub fn shared_generators(instructions: [Instruction]) -> List<GeneratorNumber?> {
  var tracker = Tracker.new(instructions), shared = List<GeneratorNumber?>()
  for instruction in instructions {
    shared.push(tracker.shared_generator(instruction))
    tracker.push(instruction.inputs(), instruction.generator())
  }

  shared
}
