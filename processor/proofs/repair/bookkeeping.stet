// Why a repair stays in step with the original. It has written each instruction so far, in order,
// with nothing between them but its copies.
part of repair

spec fn Repair.is_in_step(self) -> Bool {
  (done, copy_count) = (@moved_to.size, @first_users.size)
  done <= @original.instructions.size
    and @suits_original()
    and (every a, position in @moved_to {
      position < @out.instructions.size and every b in 0..a { @moved_to[b] < position }
    })
    and @out.instructions.size == done + copy_count
    and regenerations(@out.instructions)
      == regenerations(@original.instructions[..done]) + copy_count
    and @original.generators.is_prefix_of(@out.generators)
    and @out.generators.size == @added_from() + copy_count
    and identical(@out.inputs, @original.inputs)
    and @out.counters.is_empty()
    and @copies.ancestors.size == done
    and @copies.places.size == @out.generators.size
    and @has_real_copies()
    and every later in done..@original.instructions.size {
      if @original.instructions[later].generator() is some(g) { @out.is_available(g) }
    }
}

// Whether the flags are the original's, and `copies` keeps what its instructions will ask for. A
// source only lacks a key if each of its uses carries the earlier ones.
spec fn Repair.suits_original(self) -> Bool {
  instructions = @original.instructions
  ancestry.are_right_flags(instructions, @flags)
    and @copies.tracker.generators == @original.generators
    and @copies.tracker.last_use.size == instructions.size
    and @copies.keys.size == instructions.size
    and (every at, instruction in instructions {
      (every operand in instruction.bit_operands() { @copies.tracker.last_use[operand] >= at })
        and if instruction.last_factor() is some(source) { @copies.is_open(source, at) }
    })
    and every at in 0..instructions.size {
      if reuse.source_at(instructions, @flags, at) is some(source)
          and @copies.keys[source] is none {
        reuse.carries_uses_before(instructions, @flags, at, at)
      }
    }
}

// Whether each copy in a source's stock is an inserted regeneration of that source.
spec fn Repair.has_real_copies(self) -> Bool {
  every source: Position {
    every fresh in @copies.of(source) {
      source < @moved_to.size
        and fresh.position < @out.instructions.size
        and fresh.generator >= @added_from()
        and @out.instructions[fresh.position] is :regenerate(copied, g)
        and copied == @moved_to[source]
        and g == fresh.generator
    }
  }
}

proof fn unchanged_stays_in_step(before: Repair, after: Repair) {
  require before.is_in_step() and after.has_added_unchanged(before)
  claim after.is_in_step()

  (original, done) = (before.original.instructions, before.moved_to.size)
  added = Int(before.next() is :regenerate(_, _))
  prove regenerations(original[..done + 1]) == regenerations(original[..done]) + added
  prove regenerations(after.out.instructions) == regenerations(before.out.instructions) + added
}

proof fn copy_stays_in_step(before: Repair, after: Repair, fresh: Fresh) {
  require before.is_in_step() and after.has_added_with_copy(before, fresh)
  claim after.is_in_step()

  (original, done) = (before.original.instructions, before.moved_to.size)
  prove regenerations(original[..done + 1]) == regenerations(original[..done])
  prove regenerations(after.out.instructions)
    == regenerations(before.out.instructions) + after.first_users.size - before.first_users.size
}
