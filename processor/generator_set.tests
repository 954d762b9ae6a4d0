fn set_of(generators: [u8]) -> GeneratorSet {
  var set = GeneratorSet.new()
  for generator in generators { set.add(generator) }
  set
}

test "merged sets have a generator in common exactly when lists do" (a: [u8], b: [u8], c: [u8]) {
  var merged = set_of(a)
  merged.merge(set_of(b))
  both = c.filter(generator => a.has(generator) or b.has(generator))
  expect if common(merged, set_of(c)) is some(found) {
    both.has(u8(found))
  } else {
    both.is_empty()
  }
}

test "each generator is told apart from every other" {
  for a in 0..200 {
    for b in 0..200 {
      expect common(set_of([u8(a)]), set_of([u8(b)])) == if a == b { a } else { none }
    }
  }
}
