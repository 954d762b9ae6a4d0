// Rewrites a program so that nothing in it is flagged.
part proofs/repair

import ./ancestry { FlagTable }
import ./copies { Copies, Fresh }
import ./formula
import ./reuse
import ./code { Code, GeneratorNumber, Instruction, Position }

// Gives each flagged instruction a regenerated copy of its last factor, which is a multiplication's
// right operand or a blend's selector. Descent is followed through the repairs so far, so an
// instruction that an earlier repair has already cleared costs nothing. Nor does one that can use
// an earlier one's copy.
pub fn repaired(original: Code, flags: FlagTable) -> Code {
  proved require ancestry.are_right_flags(original.instructions, flags)

  claim is_same_arithmetic(original, result)
  claim ancestry.is_sound(result.instructions)
  claim original.generators.is_prefix_of(result.generators)
  claim identical(result.inputs, original.inputs)
  claim wastes_no_copy(result.instructions, original.generators.size)
  claim adds_only_copies(original, result)

  spec added_from = original.generators.size
  var out = Code.new(original.generators, original.inputs)
  is_reusable = reuse.reusable(original.instructions, flags)
  var made = Copies.new(original, is_reusable), moved_to = List<Position>()
  spec last_use = made.tracker.last_use
  spec var first_users: [Int] = []  // For each copy, the instruction that it was inserted for.
  proof follows_at_first(original.instructions, flags, added_from)
  for at, instruction in original.instructions {
    invariant moved_to.size == at
      and every position in moved_to { position < out.instructions.size }
    invariant original.generators.is_prefix_of(out.generators)
    invariant every later in at..original.instructions.size {
      if original.instructions[later].generator() is some(g) { out.is_available(g) }
    }

    invariant every stream, position in moved_to {
      identical(
        formula.of(out.instructions, position, added_from),
        formula.of(original.instructions, stream, added_from),
      )
    }

    invariant ancestry.is_sound(out.instructions) and made.ancestors.size == at
    invariant has_descent(made.ancestors, out.instructions, moved_to)
    invariant made.tracker.last_use == last_use and made.tracker.generators == original.generators
    invariant made.places.size == out.generators.size
    invariant every source: Position {
      every fresh in made.of(source) {
        source < at
          and fresh.position < out.instructions.size
          and fresh.generator >= added_from
          and out.instructions[fresh.position] is :regenerate(copied, g)
          and copied == moved_to[source]
          and g == fresh.generator
      }
    }

    invariant wastes_no_copy(out.instructions, added_from) and out.counters.is_empty()
    invariant out.instructions.size == at + out.generators.size - added_from
    invariant regenerations(out.instructions)
      == regenerations(original.instructions[..at]) + out.generators.size - added_from

    // Each copy that's still of use can be found.
    invariant made.keys.size == original.instructions.size
    invariant every a, position in moved_to {
      every b in 0..a { moved_to[b] < position }
    }

    invariant has_every_copy(
      made, original.instructions, flags, out.instructions, moved_to, first_users, added_from,
    )
    invariant first_users.size == out.generators.size - added_from
    invariant follows_original(
      made.ancestors, original.instructions, flags, first_users, added_from,
    )

    spec before = out.instructions
    spec earlier = made
    spec earlier_users = first_users
    var rewritten = moved(instruction, moved_to)
    operands = instruction.bit_operands()
    if instruction.last_factor() is some(stale)
        and made.clashes(stale, operands[..operands.size - 1]) {
      others = operands[..operands.size - 1]
      proof repairs_a_use(
        made, original.instructions, flags, first_users, added_from, stale, others,
      )
      usable = made.usable(stale, others)
      proof clashes_if_behind(made, before, moved_to, instruction, rewritten, stale, others)
      prove would_clash(before, rewritten, moved_to[stale])
      proof if usable is none {
        needs_new_copy(
          made, original.instructions, flags, before, moved_to, first_users, added_from, rewritten,
          stale, others,
        )
      }

      fresh = usable else add_copy(edit out, moved_to[stale])
      rewritten = with_last_factor(rewritten, fresh.position)
      prove not would_clash(out.instructions, rewritten, fresh.position)
      made.push_repaired(stale, others, fresh)
      proof descends_repaired(
        earlier, made, out.instructions, moved_to, instruction, rewritten, stale, others, fresh,
      )
      spec first_users = if usable is none { first_users + [at] } else { first_users }
      proof follows_repaired(
        earlier, made, original.instructions, flags, earlier_users, first_users, added_from, stale,
        others, fresh.generator,
      )
      proof if usable is none {
        adds_needed_copy(before, moved_to[stale], fresh.generator, rewritten, added_from)
      } else {
        adds_no_copy(before, rewritten, added_from)
      }
    } else {
      prove if instruction.generator() is some(g) and original.generators.get(g) != :shared {
        every all in made.ancestors { not all.has(g) }
      } by {
        if instruction.generator() is some(g) {
          ancestry.unused_has_no_descendants(out.instructions, g)
        }
      }

      prove if rewritten.last_factor() is some(last) { not would_clash(before, rewritten, last) }
      made.push(operands, instruction.generator())
      proof descends_unrepaired(earlier, made, before, moved_to, instruction, rewritten)
      proof follows_unrepaired(earlier, made, original.instructions, flags, first_users, added_from)
      proof adds_no_copy(before, rewritten, added_from)
    }

    proof formula.is_kept(out.instructions, rewritten, added_from)
    proof ancestry.descent_is_kept(out.instructions, rewritten)
    proof stays_sound(out.instructions, rewritten)
    prove (rewritten is :regenerate(_, _)) == (instruction is :regenerate(_, _))
    moved_to.push(out.add(rewritten))
  }

  for i, counter in original.counters {
    invariant out.counters.size == i and every j, done in out.counters {
      done.name == original.counters[j].name
        and done.stream == moved_to[original.counters[j].stream]
    }

    out.add_counter(counter.name, moved_to[counter.stream])
  }

  out
}

// Whether each count has its name and its formula, once the inserted regenerations are left out.
pub spec fn is_same_arithmetic(original: Code, copied: Code) -> Bool {
  added_from = original.generators.size
  copied.counters.size == original.counters.size and every i, counter in original.counters {
    copied.counters[i].name == counter.name
      and identical(
        formula.of(copied.instructions, copied.counters[i].stream, added_from),
        formula.of(original.instructions, counter.stream, added_from),
      )
  }
}

// Whether there's just one more instruction for each new generator, and that's a regeneration.
pub spec fn adds_only_copies(original: Code, copied: Code) -> Bool {
  added = copied.generators.size - original.generators.size
  copied.instructions.size == original.instructions.size + added
    and regenerations(copied.instructions) == regenerations(original.instructions) + added
}

spec fn regenerations(instructions: [Instruction]) -> Int {
  instructions.count(instruction => instruction is :regenerate(_, _))
}

// Whether each inserted copy is the next instruction's last factor, and that instruction would be
// flagged if it had the source instead, or any earlier copy of the source. The inserted ones have
// generators numbered `added_from` or more.
pub spec fn wastes_no_copy(instructions: [Instruction], added_from: Int) -> Bool {
  opaque

  every at, instruction in instructions {
    if instruction is :regenerate(source, generator) and generator >= added_from {
      instructions.get(at + 1) is some(next)
        and next.last_factor() == at
        and would_clash(instructions[..at], next, source)
        and has_no_usable_copy(instructions[..at], next, source, added_from)
    }
  }
}

spec fn has_no_usable_copy(
  earlier: [Instruction],
  next: Instruction,
  source: Position,
  added_from: Int,
) -> Bool {
  every at, instruction in earlier {
    if instruction is :regenerate(copied, g) and copied == source and g >= added_from {
      would_clash(earlier, next, at)
    }
  }
}

// Whether the next instruction would be flagged if it had this stream as its last factor.
spec fn would_clash(earlier: [Instruction], next: Instruction, stream: Int) -> Bool {
  any g: GeneratorNumber {
    ancestry.descends(earlier, stream, g) and match next {
      :multiply(left, _) => ancestry.descends(earlier, left, g)
      :blend(a, b, _) => ancestry.descends(earlier, a, g) or ancestry.descends(earlier, b, g)
      :generate(_, _, _) | :delay(_, _) | :regenerate(_, _) => false
    }
  }
}

fn add_copy(edit out: Code, stream: Position) -> Fresh {
  spec before = old out.instructions
  proved require stream < out.instructions.size
  claim result.position == before.size and result.generator == old out.generators.size
  claim identical(out.instructions, before + [:regenerate(stream, result.generator)])
  claim regenerations(out.instructions) == regenerations(before) + 1
  claim out.generators == old out.generators + [:private]
  claim identical(out.inputs, old out.inputs) and out.counters == old out.counters

  // No earlier stream changes, or descends from the copy.
  claim every earlier in 0..before.size {
    not ancestry.descends(before, earlier, result.generator) and every g: GeneratorNumber {
      ancestry.descends(out.instructions, earlier, g) == ancestry.descends(before, earlier, g)
    }
  }

  claim every added_from: Size {
    every earlier in 0..before.size {
      identical(
        formula.of(out.instructions, earlier, added_from),
        formula.of(before, earlier, added_from),
      )
    }
  } by {
    formula.is_kept(before, out.instructions[before.size], added_from)
  }

  claim if ancestry.is_sound(before) { ancestry.is_sound(out.instructions) }

  fresh = Fresh { position: out.add_regeneration(stream), generator: out.generators.size - 1 }
  proof ancestry.unused_has_no_descendants(before, fresh.generator)
  proof ancestry.descent_is_kept(before, out.instructions[fresh.position])
  fresh
}

fn moved(instruction: Instruction, moved_to: [Position]) -> Instruction {
  match instruction {
    :generate(_, _, _) => instruction
    :multiply(left, right) => :multiply(moved_to[left], moved_to[right])
    :blend(when_zero, when_one, selector) => {
      :blend(moved_to[when_zero], moved_to[when_one], moved_to[selector])
    }
    :delay(source, steps) => :delay(moved_to[source], steps)
    :regenerate(source, generator) => :regenerate(moved_to[source], generator)
  }
}

fn with_last_factor(instruction: Instruction, operand: Position) -> Instruction {
  match instruction {
    :multiply(left, _) => :multiply(left, operand)
    :blend(when_zero, when_one, _) => :blend(when_zero, when_one, operand)
    :generate(_, _, _) | :delay(_, _) | :regenerate(_, _) => panic("only a product can be flagged")
  }
}
