part of repair

// Whether these are the ancestors that each of the original's streams has in the repaired program.
spec fn has_descent(ancestors: [SpecSet<Int>], out: [Instruction], moved_to: [Position]) -> Bool {
  ancestors.size == moved_to.size and every stream, position in moved_to {
    position < out.size and every g: GeneratorNumber {
      ancestors[stream].has(g) == ancestry.descends(out, position, g)
    }
  }
}

proof fn descends_unrepaired(
  earlier: Copies,
  made: Copies,
  out: [Instruction],
  moved_to: [Position],
  instruction: Instruction,
  rewritten: Instruction,
) {
  require has_descent(earlier.ancestors, out, moved_to) and instruction.reads_before(moved_to.size)
  require identical(rewritten, moved(instruction, moved_to))
  require made.has_pushed(earlier, instruction.bit_operands(), instruction.generator())
  require out.size <= 1 << 56
  claim has_descent(made.ancestors, out + [rewritten], moved_to + [out.size])

  ancestry.descent_is_kept(out, rewritten)
}

proof fn descends_repaired(
  earlier: Copies,
  made: Copies,
  out: [Instruction],
  moved_to: [Position],
  instruction: Instruction,
  rewritten: Instruction,
  source: Position,
  others: [Position],
  fresh: Fresh,
) {
  require has_descent(earlier.ancestors, out, moved_to) and instruction.reads_before(moved_to.size)
  require instruction.last_factor() == source and instruction.bit_operands() == others + [source]
  require identical(rewritten, with_last_factor(moved(instruction, moved_to), fresh.position))
  require out.get(fresh.position) is some(:regenerate(_, g)) and g == fresh.generator
  require made.has_pushed(earlier, others, fresh.generator)
  require out.size <= 1 << 56
  claim has_descent(made.ancestors, out + [rewritten], moved_to + [out.size])

  ancestry.descent_is_kept(out, rewritten)
}

// Whether each inserted copy was made for a use of its source, and is in its stock if it has one.
spec fn has_every_copy(
  made: Copies,
  original: [Instruction],
  flags: FlagTable,
  out: [Instruction],
  moved_to: [Position],
  first_users: [Int],
  added_from: Int,
) -> Bool {
  every source, stream in moved_to {
    every position, done in out {
      if done is :regenerate(copied, generator) and copied == stream and generator >= added_from {
        first_users.get(generator - added_from) is some(user)
          and reuse.source_at(original, flags, user) == source
          and if made.keys.get(source) is some(some(_)) {
            any fresh in made.of(source) { fresh.position == position }
          }
      }
    }
  }
}

// Whether a repair's descent agrees with the original's. A stream that carries a copy's first user
// descends from that copy, and one that descends from it used to descend from that user's flag's
// generator.
spec fn follows_original(
  ancestors: [SpecSet<Int>],
  original: [Instruction],
  flags: FlagTable,
  first_users: [Int],
  added_from: Int,
) -> Bool {
  opaque

  (every user in first_users { 0 <= user < ancestors.size })
    and (every stream, all in ancestors {
      every g: GeneratorNumber {
        if first_users.get(g - added_from) is some(user)
            and reuse.carries(original, flags, stream, user) {
          all.has(g)
        }
      }
    })
    and every stream, all in ancestors {
      every g: GeneratorNumber {
        if all.has(g) {
          root(g, flags, first_users, added_from) is some(earlier)
            and ancestry.descends(original, stream, earlier)
        }
      }
    }
}

// One of the original's generators, or for a copy's, the one that its first user's flag names.
spec fn root(
  generator: GeneratorNumber,
  flags: FlagTable,
  first_users: [Int],
  added_from: Int,
) -> GeneratorNumber? {
  if generator < added_from { return generator }
  try flags.get(try first_users.get(generator - added_from))
}

// Whether the others descend from every copy that has been made of the source.
spec fn has_each_copy_behind(
  made: Copies,
  original: [Instruction],
  flags: FlagTable,
  first_users: [Int],
  added_from: Int,
  source: Position,
  others: [Position],
) -> Bool {
  every g: GeneratorNumber {
    if first_users.get(g - added_from) is some(user)
        and reuse.source_at(original, flags, user) == source {
      made.is_behind(g, others)
    }
  }
}

proof fn follows_at_first(original: [Instruction], flags: FlagTable, added_from: Int) {
  claim follows_original([], original, flags, [], added_from)
}

// Only a flagged instruction needs a repair, and it descends from the copies that it carries.
proof fn repairs_a_use(
  made: Copies,
  original: [Instruction],
  flags: FlagTable,
  first_users: [Int],
  added_from: Int,
  source: Position,
  others: [Position],
) {
  spec at = made.ancestors.size

  require follows_original(made.ancestors, original, flags, first_users, added_from)
  require at < original.size and at < flags.size and original[at].reads_before(at)
  require ancestry.is_right_flag(original, at, flags[at])
  require original[at].last_factor() == source and original[at].bit_operands() == others + [source]
  require any g: GeneratorNumber { made.ancestors[source].has(g) and made.is_behind(g, others) }

  claim reuse.source_at(original, flags, at) == source
  claim if reuse.carries_uses_before(original, flags, at, at) {
    has_each_copy_behind(made, original, flags, first_users, added_from, source, others)
  }
}

proof fn follows_unrepaired(
  earlier: Copies,
  made: Copies,
  original: [Instruction],
  flags: FlagTable,
  first_users: [Int],
  added_from: Int,
) {
  spec at = earlier.ancestors.size

  require follows_original(earlier.ancestors, original, flags, first_users, added_from)
  require at < original.size and original[at].reads_before(at)
  require if original[at].generator() is some(g) { g < added_from }
  require made.has_pushed(earlier, original[at].bit_operands(), original[at].generator())

  claim follows_original(made.ancestors, original, flags, first_users, added_from)
}

proof fn follows_repaired(
  earlier: Copies,
  made: Copies,
  original: [Instruction],
  flags: FlagTable,
  earlier_users: [Int],
  first_users: [Int],
  added_from: Size,
  source: Position,
  others: [Position],
  generator: GeneratorNumber,
) {
  spec at = earlier.ancestors.size

  require follows_original(earlier.ancestors, original, flags, earlier_users, added_from)
  require at < original.size and original[at].reads_before(at)
  require ancestry.are_right_flags(original, flags)
  require reuse.source_at(original, flags, at) == source
  require original[at].bit_operands() == others + [source]
  require made.has_pushed(earlier, others, generator)
  require first_users == earlier_users
    or (first_users == earlier_users + [at] and generator == added_from + earlier_users.size)
  require first_users.get(generator - added_from) is some(user)
    and reuse.source_at(original, flags, user) == source

  claim follows_original(made.ancestors, original, flags, first_users, added_from)
}

// Whether the next instruction would clash with any descendant of a generator that's behind the
// others.
spec fn clashes_with_all_behind(
  made: Copies,
  before: [Instruction],
  next: Instruction,
  others: [Position],
) -> Bool {
  every g: GeneratorNumber {
    every position in 0..before.size {
      if made.is_behind(g, others) and ancestry.descends(before, position, g) {
        would_clash(before, next, position)
      }
    }
  }
}

proof fn clashes_if_behind(
  made: Copies,
  before: [Instruction],
  moved_to: [Position],
  instruction: Instruction,
  rewritten: Instruction,
  source: Position,
  others: [Position],
) {
  require made.ancestors.size == moved_to.size and instruction.reads_before(moved_to.size)
  require has_descent(made.ancestors, before, moved_to)
  require instruction.last_factor() == source and instruction.bit_operands() == others + [source]
  require identical(rewritten, moved(instruction, moved_to))
  claim clashes_with_all_behind(made, before, rewritten, others)
}

// The others descend from each copy in the source's stock, or from each of its copies if it has no
// stock.
proof fn needs_new_copy(
  made: Copies,
  original: [Instruction],
  flags: FlagTable,
  before: [Instruction],
  moved_to: [Position],
  first_users: [Int],
  added_from: Int,
  next: Instruction,
  source: Position,
  others: [Position],
) {
  require source < moved_to.size and source < made.keys.size
  require has_every_copy(made, original, flags, before, moved_to, first_users, added_from)
  require clashes_with_all_behind(made, before, next, others)
  require every fresh in made.of(source) {
    made.is_behind(fresh.generator, others)
      and ancestry.descends(before, fresh.position, fresh.generator)
  }

  require if made.keys[source] is none {
    has_each_copy_behind(made, original, flags, first_users, added_from, source, others)
  }

  claim has_no_usable_copy(before, next, moved_to[source], added_from)
}

proof fn adds_no_copy(before: [Instruction], next: Instruction, added_from: Int) {
  require wastes_no_copy(before, added_from)
  require if next is :regenerate(_, generator) { generator < added_from }
  claim wastes_no_copy(before + [next], added_from)
}

proof fn adds_needed_copy(
  before: [Instruction],
  source: Position,
  generator: GeneratorNumber,
  next: Instruction,
  added_from: Int,
) {
  spec after = before + [:regenerate(source, generator)] + [next]

  require wastes_no_copy(before, added_from) and next.last_factor() == before.size
  require would_clash(before, next, source) and has_no_usable_copy(before, next, source, added_from)

  claim wastes_no_copy(after, added_from)
}

proof fn stays_sound(before: [Instruction], next: Instruction) {
  require ancestry.is_sound(before), code.is_ordered(before), next.reads_before(before.size)
  require if next.last_factor() is some(last) { not would_clash(before, next, last) }
  claim ancestry.is_sound(before + [next])

  ancestry.descent_is_kept(before, next)
  ancestry.stays_sound(before, next)
}
