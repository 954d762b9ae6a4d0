// Rewrites a program so that nothing in it is flagged.
import ./ancestry
import ./copies { Copies }
import ./formula
import ./code { Code, GeneratorNumber, Instruction, Position }

// Gives each flagged instruction a regenerated copy of its last input, which is a multiplication's
// right operand or a blend's selector. Descent is followed through the repairs so far, so an
// instruction that an earlier repair has already cleared costs nothing. Nor does one that can use
// an earlier one's copy.
pub fn repaired(original: Code) -> Code {
  claim is_same_arithmetic(original, result)
  claim ancestry.is_sound(result.instructions)
  claim original.generators.is_prefix_of(result.generators)
  claim identical(result.inputs, original.inputs)

  spec added_from = original.generators.size
  var out = Code.new(original.generators, original.inputs)
  var made = Copies.new(original), moved_to = List<Position>()
  for at, instruction in original.instructions {
    invariant moved_to.size == at
      and every position in moved_to { position < out.instructions.size }
    invariant original.generators.is_prefix_of(out.generators)
    invariant every later in at..original.instructions.size {
      if original.instructions[later].generator() is some(g) { out.is_available(g) }
    }

    invariant every stream, position in moved_to {
      identical(
        formula.of(out.instructions, position, added_from),
        formula.of(original.instructions, stream, added_from),
      )
    }

    invariant ancestry.is_sound(out.instructions) and made.ancestors.size == at
    invariant every stream, position in moved_to {
      every g: GeneratorNumber {
        made.ancestors[stream].has(g) == ancestry.descends(out.instructions, position, g)
      }
    }

    var rewritten = moved(instruction, moved_to)
    var inputs = instruction.inputs()
    if not made.needs_repair(instruction) {
      prove if instruction.generator() is some(g) and original.generators.get(g) != :shared {
        every all in made.ancestors { not all.has(g) }
      } by {
        if instruction.generator() is some(g) {
          ancestry.unused_has_no_descendants(out.instructions, g)
        }
      }

      made.push(inputs, instruction.generator())
    } else {
      stale = inputs.pop() else panic("a flagged instruction has inputs")
      if made.usable(stale, inputs) is some(fresh) {
        rewritten = with_last_input(rewritten, fresh)
        made.push_repaired(stale, inputs, fresh, none)
      } else {
        spec before = out.instructions
        fresh = out.add_regeneration(moved_to[stale])
        proof formula.is_kept(before, out.instructions[fresh], added_from)
        proof ancestry.unused_has_no_descendants(before, out.generators.size - 1)
        proof ancestry.descent_is_kept(before, out.instructions[fresh])
        rewritten = with_last_input(rewritten, fresh)
        made.push_repaired(stale, inputs, fresh, out.instructions[fresh].generator())
      }
    }

    proof formula.is_kept(out.instructions, rewritten, added_from)
    proof ancestry.descent_is_kept(out.instructions, rewritten)
    proof ancestry.stays_sound(out.instructions, rewritten)
    moved_to.push(out.add(rewritten))
  }

  for counter in original.counters { out.add_counter(counter.name, moved_to[counter.stream]) }
  out
}

// Whether each count has its name and its formula, once the inserted regenerations are left out.
pub spec fn is_same_arithmetic(original: Code, copied: Code) -> Bool {
  added_from = original.generators.size
  copied.counters.size == original.counters.size and every i, counter in original.counters {
    copied.counters[i].name == counter.name
      and identical(
        formula.of(copied.instructions, copied.counters[i].stream, added_from),
        formula.of(original.instructions, counter.stream, added_from),
      )
  }
}

fn moved(instruction: Instruction, moved_to: [Position]) -> Instruction {
  match instruction {
    :generate(_, _, _) => instruction
    :multiply(left, right) => :multiply(moved_to[left], moved_to[right])
    :blend(when_zero, when_one, selector) => {
      :blend(moved_to[when_zero], moved_to[when_one], moved_to[selector])
    }
    :delay(input, steps) => :delay(moved_to[input], steps)
    :regenerate(source, generator) => :regenerate(moved_to[source], generator)
  }
}

fn with_last_input(instruction: Instruction, input: Position) -> Instruction {
  match instruction {
    :multiply(left, _) => :multiply(left, input)
    :blend(when_zero, when_one, _) => :blend(when_zero, when_one, input)
    :generate(_, _, _) | :delay(_, _) | :regenerate(_, _) => panic("only a product can be flagged")
  }
}
