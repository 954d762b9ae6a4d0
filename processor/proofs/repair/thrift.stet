// Why no copy is wasted. One is only inserted if the other operands descend from each copy in the
// source's stock. A source with no key has no stock, but then each of its uses carries the earlier
// ones, and so descends from all of their copies.
part of repair

spec fn Repair.is_thrifty(self) -> Bool {
  wastes_no_copy(@out.instructions, @added_from()) and @has_every_copy() and @follows_original()
}

// The source that an instruction of the original may have replaced.
spec fn Repair.source_at(self, at: Int) -> Position? {
  reuse.source_at(@original.instructions, @flags, at)
}

// The instruction that a copy's generator was added for.
spec fn Repair.first_user(self, generator: Int) -> Int? {
  @first_users.get(generator - @added_from())
}

// Whether each inserted copy was made for a use of its source, and is in its stock if it has one.
spec fn Repair.has_every_copy(self) -> Bool {
  every source, stream in @moved_to {
    every position, done in @out.instructions {
      if done is :regenerate(copied, generator)
          and copied == stream
          and generator >= @added_from() {
        @first_user(generator) is some(user)
          and @source_at(user) == source
          and if @copies.keys.get(source) is some(some(_)) {
            any fresh in @copies.of(source) { fresh.position == position }
          }
      }
    }
  }
}

// Whether the repair's descent agrees with the original's. A stream that carries a copy's first
// user descends from that copy, and one that descends from it used to descend from the generator
// that the user's flag names.
spec fn Repair.follows_original(self) -> Bool {
  opaque

  (every user in @first_users { 0 <= user < @copies.ancestors.size })
    and (every stream, all in @copies.ancestors {
      every g: GeneratorNumber {
        if @first_user(g) is some(user)
            and reuse.carries(@original.instructions, @flags, stream, user) {
          all.has(g)
        }
      }
    })
    and every stream, all in @copies.ancestors {
      every g: GeneratorNumber {
        if all.has(g) {
          @root(g) is some(root) and ancestry.descends(@original.instructions, stream, root)
        }
      }
    }
}

// One of the original's generators, or for a copy's, the one that its first user's flag names.
spec fn Repair.root(self, generator: GeneratorNumber) -> GeneratorNumber? {
  if generator < @added_from() { return generator }
  try @flags.get(try @first_user(generator))
}

proof fn unchanged_stays_thrifty(before: Repair, after: Repair) {
  require before.is_in_step() and before.is_thrifty() and after.has_added_unchanged(before)
  claim wastes_no_copy(after.out.instructions, after.added_from())
  claim after.has_every_copy()
  claim after.follows_original()

  other_instruction_wastes_nothing(
    before.out.instructions,
    moved(before.next(), before.moved_to),
    before.added_from(),
  )
}

proof fn copy_stays_thrifty(before: Repair, after: Repair, fresh: Fresh) {
  require before.is_in_step() and before.knows_ancestors() and before.is_thrifty()
  require after.has_added_with_copy(before, fresh)
  claim wastes_no_copy(after.out.instructions, after.added_from())
  claim after.has_every_copy()
  claim after.follows_original()

  only_a_flag_needs_a_copy(before)
  copy_follows_original(before, after, fresh)
  (out, written) = (before.out.instructions, before.next_with(fresh))
  if before.copies.of(before.source()).has(fresh) {
    other_instruction_wastes_nothing(out, written, before.added_from())
  } else {
    no_earlier_copy_would_do(before, fresh)
    needed_copy_wastes_nothing(
      out,
      before.moved_to[before.source()],
      fresh.generator,
      written,
      before.added_from(),
    )
  }
}

// An instruction that needs a copy was flagged in the original, so it's a use of its source.
proof fn only_a_flag_needs_a_copy(repair: Repair) {
  require repair.is_in_step() and repair.follows_original()
  require repair.has_next() and repair.needs_copy()
  claim repair.source_at(repair.moved_to.size) == repair.source()
}

// Descent still agrees with the original's once an instruction has taken a copy.
proof fn copy_follows_original(before: Repair, after: Repair, fresh: Fresh) {
  require before.is_in_step() and before.follows_original() and before.has_every_copy()
  require after.has_added_with_copy(before, fresh)
  require before.source_at(before.moved_to.size) == before.source()
  claim after.follows_original()

  prove after.first_user(fresh.generator) is some(user)
    and before.source_at(user) == before.source()
}

// If the other operands descend from each copy in the source's stock, the next instruction would be
// flagged with the source itself, or with any copy of it at all.
proof fn no_earlier_copy_would_do(repair: Repair, fresh: Fresh) {
  spec source = repair.source()
  spec out = repair.out.instructions

  require repair.is_in_step() and repair.knows_ancestors() and repair.is_thrifty()
  require repair.has_next()
    and repair.needs_copy()
    and repair.source_at(repair.moved_to.size) == source
  require every earlier in repair.copies.of(source) {
    repair.copies.is_behind(earlier.generator, repair.others())
  }

  claim would_clash(out, repair.next_with(fresh), repair.moved_to[source])
  claim has_no_usable_copy(
    out,
    repair.next_with(fresh),
    repair.moved_to[source],
    repair.added_from(),
  )

  prove if repair.copies.keys[source] is none {
    every g: GeneratorNumber {
      if repair.first_user(g) is some(user) and repair.source_at(user) == source {
        repair.copies.is_behind(g, repair.others())
      }
    }
  }

  prove every g: GeneratorNumber {
    every position in 0..out.size {
      if repair.copies.is_behind(g, repair.others()) and ancestry.descends(out, position, g) {
        would_clash(out, repair.next_with(fresh), position)
      }
    }
  }
}

proof fn other_instruction_wastes_nothing(out: [Instruction], next: Instruction, added_from: Int) {
  require wastes_no_copy(out, added_from)
  require if next is :regenerate(_, generator) { generator < added_from }
  claim wastes_no_copy(out + [next], added_from)
}

proof fn needed_copy_wastes_nothing(
  out: [Instruction],
  source: Position,
  generator: GeneratorNumber,
  next: Instruction,
  added_from: Int,
) {
  require wastes_no_copy(out, added_from) and next.last_factor() == out.size
  require would_clash(out, next, source) and has_no_usable_copy(out, next, source, added_from)
  claim wastes_no_copy(out + [:regenerate(source, generator)] + [next], added_from)
}
