// Describes a repair's next instruction, and what each of the two ways of adding it changes.
part of repair

// The copies' generators are numbered from here on.
spec fn Repair.added_from(self) -> Size { @original.generators.size }

spec fn Repair.has_next(self) -> Bool { @moved_to.size < @original.instructions.size }

spec fn Repair.next(self) -> Instruction {
  require @has_next()

  @original.instructions[@moved_to.size]
}

spec fn Repair.is_next(self, instruction: Instruction) -> Bool {
  @has_next() and identical(@next(), instruction)
}

// The next instruction's last factor, and its other operands.
spec fn Repair.source(self) -> Position {
  @original.instructions.get(@moved_to.size)?.last_factor() else 0
}

spec fn Repair.others(self) -> [Position] {
  match @original.instructions.get(@moved_to.size) {
    some(:multiply(left, _)) => [left]
    some(:blend(when_zero, when_one, _)) => [when_zero, when_one]
    else => []
  }
}

// Whether the next instruction's last factor is related to another operand, even after the repairs
// so far.
spec fn Repair.needs_copy(self) -> Bool {
  any g: GeneratorNumber {
    @copies.is_behind(g, [@source()]) and @copies.is_behind(g, @others())
  }
}

// Whether this is the same repair, one instruction further on.
spec fn Repair.is_after(self, before: Repair) -> Bool {
  identical(@original, before.original)
    and identical(@flags, before.flags)
    and before.has_next()
    and @moved_to == before.moved_to + [@out.instructions.size - 1]
    and identical(@out.inputs, before.out.inputs)
    and @out.counters == before.out.counters
    and @copies.keys == before.copies.keys
    and @copies.deadlines == before.copies.deadlines
}

spec fn Repair.has_added_unchanged(self, before: Repair) -> Bool {
  @is_after(before)
    and before.next().reads_before(before.moved_to.size)
    and not before.needs_copy()
    and @has_written(before, moved(before.next(), before.moved_to))
    and @copies.has_pushed(before.copies, before.next().bit_operands(), before.next().generator())
}

// The copy is an earlier one that no other operand descends from, or else it's inserted.
spec fn Repair.has_added_with_copy(self, before: Repair, fresh: Fresh) -> Bool {
  (source, others) = (before.source(), before.others())
  @is_after(before)
    and before.next().reads_before(before.moved_to.size)
    and before.next().last_factor() == source
    and before.needs_copy()
    and @copies.has_pushed(before.copies, others, fresh.generator)
    and if before.copies.of(source).has(fresh) {
      not before.copies.is_behind(fresh.generator, others)
        and @has_written(before, before.next_with(fresh))
    } else {
      (every earlier in before.copies.of(source) {
        before.copies.is_behind(earlier.generator, others)
      }) and @has_inserted(before, fresh)
    }
}

// The next instruction as it's written out, if it uses this copy.
spec fn Repair.next_with(self, fresh: Fresh) -> Instruction {
  require @has_next() and @next().reads_before(@moved_to.size)

  match moved(@next(), @moved_to) {
    :multiply(left, _) => :multiply(left, fresh.position)
    :blend(when_zero, when_one, _) => :blend(when_zero, when_one, fresh.position)
    other => other
  }
}

// Whether this has one more instruction, and no more copies.
spec fn Repair.has_written(self, before: Repair, instruction: Instruction) -> Bool {
  identical(@out.instructions, before.out.instructions + [instruction])
    and @out.generators == before.out.generators
    and @first_users == before.first_users
    and @copies.places.size == before.copies.places.size
    and every source: Position { @copies.of(source) == before.copies.of(source) }
}

// Whether this has a new copy, and then the instruction that uses it.
spec fn Repair.has_inserted(self, before: Repair, fresh: Fresh) -> Bool {
  require before.has_next() and before.next().reads_before(before.moved_to.size)

  source = before.source()
  source < before.moved_to.size
    and fresh.position == before.out.instructions.size
    and fresh.generator == before.out.generators.size
    and identical(
      @out.instructions,
      before.out.instructions
        + [:regenerate(before.moved_to[source], fresh.generator)]
        + [before.next_with(fresh)],
    )
    and @out.generators == before.out.generators + [:private]
    and @first_users == before.first_users + [before.moved_to.size]
    and @copies.places.size == before.copies.places.size + 1
    and every stream: Position {
      is_stocked = stream == source and @copies.keys.get(source) is some(some(_))
      @copies.of(stream) == before.copies.of(stream) + if is_stocked { [fresh] } else { [] }
    }
}
