// Why a repair is right. `is_right` holds before the first instruction, and each of the two ways of
// adding one keeps it so. In the folder repair/, steps.stet describes those two ways, and each of
// the four facts has a file that says what it is, and why each way keeps it.
//
// In a lemma, `before` and `after` are the repair on each side of adding one instruction.
part of repair

spec fn Repair.is_right(self) -> Bool {
  @is_in_step()  // bookkeeping.stet: it has written the instructions, and its copies.
    and @has_same_formulas()  // formulas.stet: they stand for the same arithmetic.
    and @is_sound()           // soundness.stet: none of them is flagged.
    and @is_thrifty()         // thrift.stet: no copy is wasted.
}

// Whether this is a right repair of the program's first few instructions.
spec fn Repair.has_done(self, count: Int, program: Code) -> Bool {
  identical(@original, program) and @moved_to.size == count and @is_right()
}

proof fn adding_unchanged_is_right(before: Repair, after: Repair) {
  require before.is_right() and after.has_added_unchanged(before)
  claim after.is_right()

  unchanged_stays_in_step(before, after)
  unchanged_keeps_formulas(before, after)
  unchanged_stays_sound(before, after)
  unchanged_stays_thrifty(before, after)
}

proof fn adding_with_copy_is_right(before: Repair, after: Repair, fresh: Fresh) {
  require before.is_right() and after.has_added_with_copy(before, fresh)
  claim after.is_right()

  copy_stays_in_step(before, after, fresh)
  copy_keeps_formulas(before, after, fresh)
  copy_stays_sound(before, after, fresh)
  copy_stays_thrifty(before, after, fresh)
}
