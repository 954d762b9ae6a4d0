// Why the arithmetic is the same. Each stream has its original's formula, once the copies are left
// out.
part of repair

spec fn Repair.has_same_formulas(self) -> Bool {
  every stream, position in @moved_to {
    identical(
      formula.of(@out.instructions, position, @added_from()),
      formula.of(@original.instructions, stream, @added_from()),
    )
  }
}

proof fn unchanged_keeps_formulas(before: Repair, after: Repair) {
  require before.is_in_step() and before.has_same_formulas() and after.has_added_unchanged(before)
  claim after.has_same_formulas()

  formula.is_kept(
    before.out.instructions,
    moved(before.next(), before.moved_to),
    before.added_from(),
  )
}

proof fn copy_keeps_formulas(before: Repair, after: Repair, fresh: Fresh) {
  require before.is_in_step() and before.has_same_formulas()
  require after.has_added_with_copy(before, fresh)
  claim after.has_same_formulas()

  (out, added_from) = (before.out.instructions, before.added_from())
  if before.copies.of(before.source()).has(fresh) {
    formula.is_kept(out, before.next_with(fresh), added_from)
  } else {
    inserted: Instruction = :regenerate(before.moved_to[before.source()], fresh.generator)
    formula.is_kept(out, inserted, added_from)
    formula.is_kept(out + [inserted], before.next_with(fresh), added_from)
  }
}
