// Works out which generators each stream descends from, and so which streams are too closely
// related to combine.
part proofs/ancestry

import ./code { Code, GeneratorNumber, Instruction, Position, Sharing }
import ./generator_set { GeneratorSet, GeneratorSets, has }
import ./trees

// An entry for each instruction. That's the generator that gets it flagged, or none if it's sound.
pub type FlagTable = List<GeneratorNumber?>

// Follows a program one instruction at a time. Keeping all of each stream's ancestors would take
// quadratic time and memory, so it keeps just enough for related streams to have one in common.
//
// Two streams can only become related through a shared generator, or through a stream that's used
// twice. So a shared generator is always kept, and a stream that's used twice keeps at least one
// ancestor. A weight or a selector that's used once costs nothing. A stream's set has
// branches in common with its operands' sets, and is dropped at its last use.
pub type Tracker {
  pub readonly generators: List<Sharing>,
  pub readonly last_use: List<Position>,
  pub readonly ancestors: ProofOnly<List<SpecSet<Int>>> = proof_only([]),
  kept: List<GeneratorSet> = [],
  sets: GeneratorSets,

  // One ancestor of each stream, which is a kept one if it has any.
  examples: List<GeneratorNumber> = [],
}
  claim @kept.size == @ancestors.size and @examples.size == @ancestors.size
  claim every set in @kept { @sets.forest.owns(set) }
  claim every stream, all in @ancestors { all.has(@examples[stream]) }
  claim every stream, all in @ancestors {
    every g: GeneratorNumber {
      if has(@kept[stream], g) { all.has(g) }
    }
  }

  claim every stream, all in @ancestors {
    every g: GeneratorNumber {
      if @is_needed(stream) and all.has(g) and @generators.get(g) == :shared {
        has(@kept[stream], g)
      }
    }
  }

  // Related streams keep an ancestor in common.
  claim every a in 0..@ancestors.size {
    every b in 0..@ancestors.size {
      every g: GeneratorNumber {
        if a != b and @is_needed(a) and @is_needed(b) and @are_related(a, b, g) {
          trees.overlap(@kept[a], @kept[b])
        }
      }
    }
  }

// Whether the stream has been made, and an instruction that's still to come uses it.
pub spec fn Tracker.is_needed(self, stream: Int) -> Bool {
  0 <= stream < @ancestors.size and (@last_use.get(stream) else 0) >= @ancestors.size
}

pub spec fn Tracker.are_related(self, a: Int, b: Int, generator: Int) -> Bool {
  0 <= a < @ancestors.size
    and 0 <= b < @ancestors.size
    and @ancestors[a].has(generator)
    and @ancestors[b].has(generator)
}

// Whether the operands are still there, and nothing has drawn from the generator unless it's
// shared.
pub spec fn Tracker.can_push(self, operands: [Position], generator: GeneratorNumber?) -> Bool {
  (every operand in operands { @is_needed(operand) })
    and if generator is some(own) and @generators.get(own) != :shared {
      every all in @ancestors { not all.has(own) }
    }
}

pub fn Tracker.new(program: Code) -> Tracker {
  Tracker {
    generators: program.generators,
    last_use: code.last_uses(program.instructions),
    sets: GeneratorSets.new(program.instructions.size),
  }
}

// Returns a generator that's behind both the stream and one of the others.
pub fn Tracker.common_ancestor(self, stream: Position, others: [Position]) -> GeneratorNumber? {
  claim if result is some(g) {
    any other in others { @are_related(other, stream, g) }
  }

  claim if result is none and @is_needed(stream) {
    every other in others {
      every g: GeneratorNumber { not (@is_needed(other) and @are_related(other, stream, g)) }
    }
  }

  for other in others {
    if @ancestor_of_both(other, stream) is some(g) { return g }
  }

  none
}

// Whether one of the streams is known to descend from the generator. Not every ancestor is known.
pub fn Tracker.is_known_behind(self, generator: GeneratorNumber, streams: [Position]) -> Bool {
  streams.any(
    stream => @examples[stream] == generator or generator_set.contains(@kept[stream], generator)
  )
}

fn Tracker.ancestor_of_both(self, a: Position, b: Position) -> GeneratorNumber? {
  claim if result is some(g) { @are_related(a, b, g) }
  claim if result is none and @is_needed(a) and @is_needed(b) {
    every g: GeneratorNumber { not @are_related(a, b, g) }
  }

  if a == b { @examples[a] } else { generator_set.common(@kept[a], @kept[b]) }
}

// Records the next instruction's stream, given the streams and the generator that it's made from.
pub fn Tracker.push(edit self, operands: [Position], generator: GeneratorNumber?) {
  spec before = old @ancestors
  proved require @can_push(operands, generator)
  claim @last_use == old @last_use and @generators == old @generators
  claim @ancestors.size == before.size + 1
  claim every stream in 0..before.size { identical(@ancestors[stream], before[stream]) }
  claim every g: GeneratorNumber {
    @ancestors[before.size].has(g)
      == (generator == g or any operand in operands { before[operand].has(g) })
  }

  at = @kept.size
  for operand in operands {
    if @last_use[operand] > at { @keep_example(operand) }
  }

  spec earlier = self
  var inherited = inherit(edit @sets, @kept, operands)
  if generator is some(own) and @generators.get(own) == :shared {
    inherited = @sets.added(inherited, own)
  }

  example = generator_set.first(inherited) else generator else @examples[operands[0]]
  spec all = joined(before, operands, generator)
  prove every g: GeneratorNumber {
    if has(inherited, g) { all.has(g) }
  }

  prove all.has(example)
  proof keeps_relations(earlier, operands, generator, inherited)
  @examples.push(example)
  @kept.push(inherited)
  @ancestors = proof_only(before + [all])
  for operand in operands { @drop_if_finished(operand) }
  @drop_if_finished(at)
}

fn Tracker.keep_example(edit self, stream: Position) {
  claim identical(self, Tracker { ..old self, kept: @kept, sets: @sets })
  claim identical(@kept, (old @kept).with_item_at(stream, @kept[stream]))
  claim has(@kept[stream], @examples[stream])

  @kept[stream] = @sets.added(@kept[stream], @examples[stream])
}

// The union of the operands' sets.
fn inherit(edit sets: GeneratorSets, kept: [GeneratorSet], operands: [Position]) -> GeneratorSet {
  proved require every set in kept { sets.forest.owns(set) }
  claim sets.forest.extends((old sets).forest) and sets.forest.owns(result)
  claim every g: GeneratorNumber {
    has(result, g) == any operand in operands { has(kept[operand], g) }
  }

  var all: GeneratorSet = none
  for operand in operands { all = sets.merged(all, kept[operand]) }
  all
}

// Frees a stream's set if no later instruction uses it.
pub fn Tracker.drop_if_finished(edit self, stream: Position) {
  if @last_use[stream] < @kept.size { @kept[stream] = none }
}

// Flags each instruction whose last factor is related to another operand. A blend multiplies each
// side by its selector, but never one side by the other.
pub fn flag_table(program: Code) -> FlagTable {
  claim are_right_flags(program.instructions, result)

  var tracker = Tracker.new(program), flags = FlagTable()
  for at, instruction in program.instructions {
    invariant tracker.ancestors.size == at and flags.size == at
    invariant every stream in 0..at {
      every g: GeneratorNumber {
        tracker.ancestors[stream].has(g) == descends(program.instructions, stream, g)
      }
    }

    invariant every done, entry in flags { is_right_flag(program.instructions, done, entry) }

    // A private generator has no descendants until its own instruction.
    invariant every later in at..program.instructions.size {
      if program.instructions[later].generator() is some(g)
          and program.generators.get(g) != :shared {
        every all in tracker.ancestors { not all.has(g) }
      }
    }

    operands = instruction.bit_operands()
    flag = if instruction.last_factor() is some(last) {
      tracker.common_ancestor(last, others: operands[..operands.size - 1])
    } else {
      none
    }

    flags.push(flag)
    tracker.push(operands, instruction.generator())
  }

  flags
}

// The rule in the spec's words: whether a stream descends from a generator without being
// regenerated on the way.
pub spec fn descends(instructions: [Instruction], stream: Int, generator: Int) -> Bool {
  decreases stream

  if not 0 <= stream < instructions.size { return false }
  match instructions[stream] {
    :generate(_, own, _) | :regenerate(_, own) => own == generator
    :delay(a, _) => a < stream and descends(instructions, a, generator)
    :multiply(a, b) => {
      (a < stream and descends(instructions, a, generator))
        or (b < stream and descends(instructions, b, generator))
    }
    :blend(a, b, selector) => {
      (a < stream and descends(instructions, a, generator))
        or (b < stream and descends(instructions, b, generator))
        or (selector < stream and descends(instructions, selector, generator))
    }
  }
}

// Whether an instruction multiplies two descendants of a generator.
pub spec fn clashes(instructions: [Instruction], at: Int, generator: Int) -> Bool {
  0 <= at < instructions.size and match instructions[at] {
    :multiply(a, b) => descends(instructions, a, generator) and descends(instructions, b, generator)
    :blend(a, b, selector) => {
      descends(instructions, selector, generator)
        and (descends(instructions, a, generator) or descends(instructions, b, generator))
    }
    :generate(_, _, _) | :delay(_, _) | :regenerate(_, _) => false
  }
}

pub spec fn is_right_flag(instructions: [Instruction], at: Int, flag: GeneratorNumber?) -> Bool {
  if flag is some(generator) { return clashes(instructions, at, generator) }
  every generator: GeneratorNumber { not clashes(instructions, at, generator) }
}

pub spec fn are_right_flags(instructions: [Instruction], flags: FlagTable) -> Bool {
  flags.size == instructions.size
    and every at, entry in flags { is_right_flag(instructions, at, entry) }
}

// Whether no instruction multiplies two descendants of any generator.
pub spec fn is_sound(instructions: [Instruction]) -> Bool {
  every at in 0..instructions.size {
    every generator: GeneratorNumber { not clashes(instructions, at, generator) }
  }
}

// A new instruction changes no earlier stream's descent.
pub proof fn descent_is_kept(instructions: [Instruction], next: Instruction) {
  claim every stream in 0..instructions.size {
    every g: GeneratorNumber {
      descends(instructions + [next], stream, g) == descends(instructions, stream, g)
    }
  }
}

// The values that a program generates have no bearing on its flags.
pub proof fn ignores_values(a: [Instruction], b: [Instruction]) {
  require code.are_wired_alike(a, b)
  claim every at in 0..a.size {
    every g: GeneratorNumber { clashes(a, at, g) == clashes(b, at, g) }
  }

  prove every stream in 0..a.size {
    every g: GeneratorNumber { descends(a, stream, g) == descends(b, stream, g) }
  }
}

pub proof fn stays_sound(instructions: [Instruction], next: Instruction) {
  require is_sound(instructions), code.is_ordered(instructions)
  require every g: GeneratorNumber { not clashes(instructions + [next], instructions.size, g) }
  claim is_sound(instructions + [next])

  descent_is_kept(instructions, next)
}

// No stream descends from a generator that no instruction draws from.
pub proof fn unused_has_no_descendants(instructions: [Instruction], generator: GeneratorNumber) {
  require every instruction in instructions { instruction.generator() != generator }
  claim every stream in 0..instructions.size { not descends(instructions, stream, generator) }
}
