part of ancestry

// The generator, if there is one, and every ancestor of the operands.
pub spec fn joined(
  ancestors: [SpecSet<Int>],
  operands: [Position],
  generator: GeneratorNumber?,
) -> SpecSet<Int> {
  claim every g: GeneratorNumber {
    result.has(g)
      == (generator == g
        or any operand in operands { operand < ancestors.size and ancestors[operand].has(g) })
  }

  var all = SpecSet<Int>()
  if generator is some(own) { all = all.with_key(own) }
  for operand in operands {
    if operand < ancestors.size { all = all.union(ancestors[operand]) }
  }

  all
}

// The next stream keeps an ancestor in common with each related stream that's needed after it. If
// that stream is one of its operands, they both keep its example. If it's related to an operand,
// they keep what those two did. Otherwise they're related by the next stream's own shared
// generator.
proof fn keeps_relations(
  tracker: Tracker,
  operands: [Position],
  generator: GeneratorNumber?,
  inherited: GeneratorSet,
) {
  spec at = tracker.ancestors.size

  require tracker.can_push(operands, generator)
  require every operand in operands {
    (every g: GeneratorNumber {
      if has(tracker.kept[operand], g) { has(inherited, g) }
    })
      and if tracker.last_use[operand] > at {
        has(tracker.kept[operand], tracker.examples[operand])
      }
  }

  require if generator is some(own) and tracker.generators.get(own) == :shared {
    has(inherited, own)
  }

  claim every other in 0..at {
    every g: GeneratorNumber {
      if (tracker.last_use.get(other) else 0) > at
          and tracker.ancestors[other].has(g)
          and joined(tracker.ancestors, operands, generator).has(g) {
        trees.overlap(tracker.kept[other], inherited)
          and trees.overlap(inherited, tracker.kept[other])
      }
    }
  }
}
