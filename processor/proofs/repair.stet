part of repair

// Whether each inserted copy is in its source's stock. A source with no stock has had its only use.
spec fn has_every_copy(
  made: Copies,
  original: [Instruction],
  out: [Instruction],
  moved_to: [Position],
  added_from: Int,
) -> Bool {
  every source, stream in moved_to {
    every position, done in out {
      if done is :regenerate(copied, generator) and copied == stream and generator >= added_from {
        if made.keys.get(source) is some(some(_)) {
          any fresh in made.of(source) { fresh.position == position }
        } else {
          every later in moved_to.size..original.size { original[later].last_factor() != source }
        }
      }
    }
  }
}

proof fn adds_no_copy(before: [Instruction], next: Instruction, added_from: Int) {
  require wastes_no_copy(before, added_from)
  require if next is :regenerate(_, generator) { generator < added_from }
  claim wastes_no_copy(before + [next], added_from)
}

proof fn adds_needed_copy(
  before: [Instruction],
  source: Position,
  generator: GeneratorNumber,
  next: Instruction,
  added_from: Int,
) {
  spec after = before + [:regenerate(source, generator)] + [next]

  require wastes_no_copy(before, added_from) and next.last_factor() == before.size
  require would_clash(before, next, source) and has_no_usable_copy(before, next, source, added_from)

  claim wastes_no_copy(after, added_from)
}

proof fn stays_sound(before: [Instruction], next: Instruction) {
  require ancestry.is_sound(before), code.is_ordered(before), next.reads_before(before.size)
  require if next.last_factor() is some(last) { not would_clash(before, next, last) }
  claim ancestry.is_sound(before + [next])

  ancestry.descent_is_kept(before, next)
  ancestry.stays_sound(before, next)
}
