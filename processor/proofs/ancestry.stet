part of ancestry

// The generator, if there is one, and every ancestor of the inputs.
pub spec fn joined(
  ancestors: [SpecSet<Int>],
  inputs: [Position],
  generator: GeneratorNumber?,
) -> SpecSet<Int> {
  claim every g: GeneratorNumber {
    result.has(g)
      == (generator == g
        or any input in inputs { input < ancestors.size and ancestors[input].has(g) })
  }

  var all = SpecSet<Int>()
  if generator is some(own) { all = all.with_key(own) }
  for input in inputs {
    if input < ancestors.size { all = all.union(ancestors[input]) }
  }

  all
}

// The next stream keeps an ancestor in common with each related stream that's needed after it. If
// that stream is one of its inputs, they both keep its example. If it's related to an input, they
// keep what those two did. Otherwise they're related by the next stream's own shared generator.
proof fn keeps_relations(
  tracker: Tracker,
  inputs: [Position],
  generator: GeneratorNumber?,
  inherited: GeneratorSet,
) {
  spec at = tracker.ancestors.size

  require tracker.can_push(inputs, generator)
  require every input in inputs {
    (every g: GeneratorNumber {
      if has(tracker.kept[input], g) { has(inherited, g) }
    }) and if tracker.last_use[input] > at { has(tracker.kept[input], tracker.examples[input]) }
  }

  require if generator is some(own) and tracker.generators.get(own) == :shared {
    has(inherited, own)
  }

  claim every other in 0..at {
    every g: GeneratorNumber {
      if (tracker.last_use.get(other) else 0) > at
          and tracker.ancestors[other].has(g)
          and joined(tracker.ancestors, inputs, generator).has(g) {
        generator_set.overlap(tracker.kept[other], inherited)
          and generator_set.overlap(inherited, tracker.kept[other])
      }
    }
  }
}
