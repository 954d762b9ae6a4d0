// Why nothing that's been written is flagged. `copies` knows each stream's true ancestors, so it
// finds every clash, and the copy that it then chooses is behind no other operand.
part of repair

spec fn Repair.is_sound(self) -> Bool {
  @knows_ancestors() and ancestry.is_sound(@out.instructions)
}

spec fn Repair.knows_ancestors(self) -> Bool {
  @copies.ancestors.size == @moved_to.size and every stream, position in @moved_to {
    every g: GeneratorNumber {
      @copies.ancestors[stream].has(g) == ancestry.descends(@out.instructions, position, g)
    }
  }
}

// No stream descends from the next instruction's generator yet, unless it's a shared one.
proof fn next_generator_is_unused(repair: Repair) {
  require repair.is_in_step() and repair.knows_ancestors() and repair.has_next()
  claim if repair.next().generator() is some(g) and repair.original.generators.get(g) != :shared {
    every all in repair.copies.ancestors { not all.has(g) }
  }

  if repair.next().generator() is some(g) and repair.original.generators.get(g) != :shared {
    ancestry.unused_has_no_descendants(repair.out.instructions, g)
  }
}

proof fn unchanged_stays_sound(before: Repair, after: Repair) {
  require before.is_in_step() and before.is_sound() and after.has_added_unchanged(before)
  claim after.knows_ancestors()
  claim ancestry.is_sound(after.out.instructions)

  (out, written) = (before.out.instructions, moved(before.next(), before.moved_to))
  ancestry.descent_is_kept(out, written)
  stays_sound(out, written)
}

proof fn copy_stays_sound(before: Repair, after: Repair, fresh: Fresh) {
  require before.is_in_step() and before.is_sound() and after.has_added_with_copy(before, fresh)
  claim after.knows_ancestors()
  claim ancestry.is_sound(after.out.instructions)

  (out, written) = (before.out.instructions, before.next_with(fresh))
  if before.copies.of(before.source()).has(fresh) {
    ancestry.descent_is_kept(out, written)
    stays_sound(out, written)
  } else {
    inserted: Instruction = :regenerate(before.moved_to[before.source()], fresh.generator)
    ancestry.unused_has_no_descendants(out, fresh.generator)
    ancestry.descent_is_kept(out, inserted)
    stays_sound(out, inserted)
    ancestry.descent_is_kept(out + [inserted], written)
    stays_sound(out + [inserted], written)
  }
}

proof fn stays_sound(out: [Instruction], next: Instruction) {
  require ancestry.is_sound(out), code.is_ordered(out), next.reads_before(out.size)
  require if next.last_factor() is some(last) { not would_clash(out, next, last) }
  claim ancestry.is_sound(out + [next])

  ancestry.descent_is_kept(out, next)
  ancestry.stays_sound(out, next)
}
