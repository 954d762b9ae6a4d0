// Rewrites a program so that nothing in it is flagged.
//
// A repair writes the program out again, one instruction at a time. If an instruction's last
// factor, which is a multiplication's right operand or a blend's selector, is related to another
// operand, a regenerated copy takes its place. Descent is followed through the repairs so far, so
// an instruction that an earlier repair has already cleared costs nothing. Nor does one that can
// use an earlier one's copy.
//
// The code comes first, and then the terms that its claims use. proofs/repair.stet says why they
// hold.
part proofs/repair, proofs/repair/steps, proofs/repair/bookkeeping
part proofs/repair/formulas, proofs/repair/soundness, proofs/repair/thrift

import ./ancestry { FlagTable }
import ./copies { Copies, Fresh }
import ./formula
import ./reuse
import ./code { Code, GeneratorNumber, Instruction, Position }

pub fn repaired(original: Code, flags: FlagTable) -> Code {
  proved require ancestry.are_right_flags(original.instructions, flags)
  claim is_same_arithmetic(original, result)
  claim ancestry.is_sound(result.instructions)
  claim original.generators.is_prefix_of(result.generators)
  claim identical(result.inputs, original.inputs)
  claim wastes_no_copy(result.instructions, original.generators.size)
  claim adds_only_copies(original, result)

  var repair = Repair.new(original, flags)
  for at, instruction in original.instructions {
    // The repair so far is right.
    invariant repair.has_done(at, original)

    repair.add(instruction)
  }

  repair.add_counters(original)
  repair.out
}

// A repair that's under way.
type Repair {
  out: Code,
  moved_to: List<Position> = [],  // Where each of the original's streams so far is in `out`.
  copies: Copies,

  // The rest is only for the proof.
  original: ProofOnly<Code>,
  flags: ProofOnly<FlagTable>,

  // For each copy, the position in the original of the instruction that it was inserted for.
  first_users: ProofOnly<List<Int>> = proof_only([]),
}

fn Repair.new(original: Code, flags: FlagTable) -> Repair {
  proved require ancestry.are_right_flags(original.instructions, flags)
  claim result.has_done(0, original)

  Repair {
    out: Code.new(original.generators, original.inputs),
    copies: Copies.new(original, reuse.reusable(original.instructions, flags)),
    original: proof_only(original),
    flags: proof_only(flags),
  }
}

// Writes out the original's next instruction, with a copy of its last factor if it needs one.
fn Repair.add(edit self, instruction: Instruction) {
  proved require @is_right() and @is_next(instruction)
  claim @is_after(old self) and @is_right()

  operands = instruction.bit_operands()
  if instruction.last_factor() is some(source) {
    others = operands[..operands.size - 1]
    if @copies.clashes(source, others) { return @add_with_copy(instruction, source, others) }
  }

  @add_unchanged(instruction, operands)
}

fn Repair.add_unchanged(edit self, instruction: Instruction, operands: [Position]) {
  proved require @is_right() and @is_next(instruction) and not @needs_copy()
  proved require operands == instruction.bit_operands()
  claim @is_after(old self) and @is_right()

  proof next_generator_is_unused(self)
  @copies.push(operands, instruction.generator())
  @moved_to.push(@out.add(moved(instruction, @moved_to)))
  proof adding_unchanged_is_right(old self, self)
}

// Uses the earliest copy of the source that will do, or else inserts one.
fn Repair.add_with_copy(edit self, instruction: Instruction, source: Position, others: [Position]) {
  proved require @is_right() and @is_next(instruction) and @needs_copy()
  proved require source == @source() and others == @others()
  claim @is_after(old self) and @is_right()

  fresh = @copies.usable(source, others) else @insert_copy(source)
  @copies.push_repaired(source, others, fresh)
  @moved_to.push(@out.add(with_last_factor(moved(instruction, @moved_to), fresh.position)))
  proof adding_with_copy_is_right(old self, self, fresh)
}

fn Repair.insert_copy(edit self, source: Position) -> Fresh {
  proved require source < @moved_to.size and @moved_to[source] < @out.instructions.size

  @first_users = proof_only(@first_users + [@moved_to.size])
  Fresh { position: @out.add_regeneration(@moved_to[source]), generator: @out.generators.size - 1 }
}

// Adds the original's counts, once all of its instructions are written out.
fn Repair.add_counters(edit self, original: Code) {
  proved require @has_done(original.instructions.size, original)
  claim is_same_arithmetic(original, @out)

  for i, counter in original.counters {
    invariant @out.counters.size == i and every j, done in @out.counters {
      done.name == original.counters[j].name
        and done.stream == @moved_to[original.counters[j].stream]
    }

    @out.add_counter(counter.name, @moved_to[counter.stream])
  }
}

fn moved(instruction: Instruction, moved_to: [Position]) -> Instruction {
  match instruction {
    :generate(_, _, _) => instruction
    :multiply(left, right) => :multiply(moved_to[left], moved_to[right])
    :blend(when_zero, when_one, selector) => {
      :blend(moved_to[when_zero], moved_to[when_one], moved_to[selector])
    }
    :delay(source, steps) => :delay(moved_to[source], steps)
    :regenerate(source, generator) => :regenerate(moved_to[source], generator)
  }
}

fn with_last_factor(instruction: Instruction, operand: Position) -> Instruction {
  match instruction {
    :multiply(left, _) => :multiply(left, operand)
    :blend(when_zero, when_one, _) => :blend(when_zero, when_one, operand)
    :generate(_, _, _) | :delay(_, _) | :regenerate(_, _) => panic("only a product can be flagged")
  }
}

// Whether each count has its name and its formula, once the inserted regenerations are left out.
pub spec fn is_same_arithmetic(original: Code, copied: Code) -> Bool {
  added_from = original.generators.size
  copied.counters.size == original.counters.size and every i, counter in original.counters {
    copied.counters[i].name == counter.name
      and identical(
        formula.of(copied.instructions, copied.counters[i].stream, added_from),
        formula.of(original.instructions, counter.stream, added_from),
      )
  }
}

// Whether there's just one more instruction for each new generator, and that's a regeneration.
pub spec fn adds_only_copies(original: Code, copied: Code) -> Bool {
  added = copied.generators.size - original.generators.size
  copied.instructions.size == original.instructions.size + added
    and regenerations(copied.instructions) == regenerations(original.instructions) + added
}

spec fn regenerations(instructions: [Instruction]) -> Int {
  instructions.count(instruction => instruction is :regenerate(_, _))
}

// Whether each inserted copy is the next instruction's last factor, and that instruction would be
// flagged if it had the source instead, or any earlier copy of the source. The inserted ones have
// generators numbered `added_from` or more.
pub spec fn wastes_no_copy(instructions: [Instruction], added_from: Int) -> Bool {
  opaque

  every at, instruction in instructions {
    if instruction is :regenerate(source, generator) and generator >= added_from {
      instructions.get(at + 1) is some(next)
        and next.last_factor() == at
        and would_clash(instructions[..at], next, source)
        and has_no_usable_copy(instructions[..at], next, source, added_from)
    }
  }
}

spec fn has_no_usable_copy(
  earlier: [Instruction],
  next: Instruction,
  source: Position,
  added_from: Int,
) -> Bool {
  every at, instruction in earlier {
    if instruction is :regenerate(copied, g) and copied == source and g >= added_from {
      would_clash(earlier, next, at)
    }
  }
}

// Whether the next instruction would be flagged if it had this stream as its last factor.
spec fn would_clash(earlier: [Instruction], next: Instruction, stream: Int) -> Bool {
  any g: GeneratorNumber {
    ancestry.descends(earlier, stream, g) and match next {
      :multiply(left, _) => ancestry.descends(earlier, left, g)
      :blend(a, b, _) => ancestry.descends(earlier, a, g) or ancestry.descends(earlier, b, g)
      :generate(_, _, _) | :delay(_, _) | :regenerate(_, _) => false
    }
  }
}
