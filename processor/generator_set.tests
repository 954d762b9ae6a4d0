import random

// A spacing of more than one spreads the generators over several leaves.
fn GeneratorSets.set_of(edit self, generators: [u8], spacing: Size = 1) -> GeneratorSet {
  var set: GeneratorSet = none
  for generator in generators { set = @added(set, spacing * generator) }
  set
}

test "merged sets have a generator in common exactly when lists do" (a: [u8], b: [u8], c: [u8]) {
  var sets = GeneratorSets.new(1000)
  spacing = each(1, 250)
  merged = sets.merged(sets.set_of(a, spacing), sets.set_of(b, spacing))
  both = c.filter(generator => a.has(generator) or b.has(generator))
  expect common(merged, sets.set_of(c, spacing)) == both.min().map(least => spacing * least)
}

test "each generator is told apart from every other" {
  var sets = GeneratorSets.new(0)
  for a in 0..200 {
    for b in 0..200 {
      expect common(sets.set_of([u8(a)]), sets.set_of([u8(b)])) == if a == b { a } else { none }
    }
  }
}

// Some of these share a word, some have neighboring words, and some are far apart.
const spread: List<Size> =
  List.filled_by(8 * leaf_size, i => i / 4 * (i / 4) * 256 + [0, 1, 63, 64][i % 4])

test "sets with branches in common have the generators of plain ones" {
  var rng = random.new(each(0..40)), sets = GeneratorSets.new(each(0, 10_000))
  var made: List<(GeneratorSet, Set<Size>)> = [(none, Set())]
  for _ in 0..200 {
    (a, plain_a) = made[rng.below(made.size)]
    (b, plain_b) = made[rng.below(made.size)]
    expect common(a, b) == plain_a.intersection(plain_b).keys().min()

    var set = sets.merged(a, b), plain = plain_a.union(plain_b)
    for _ in 0..rng.below(12) {
      extra = spread[rng.below(spread.size)]
      set = sets.added(set, extra)
      plain.add(extra)
    }

    expect spread.all(generator => contains(set, generator) == plain.has(generator))
    made.push((set, plain))
  }
}

test "large sets that meet again and again only cost what has changed" {
  size = 100_000
  var sets = GeneratorSets.new(size), even: GeneratorSet = none, odd: GeneratorSet = none
  for i in 0..size {
    (even, odd) = (sets.added(even, 4 * i), sets.added(odd, 4 * i + 1))
  }

  before = sets.forest.next_serial
  for i in 0..size { _ = sets.merged(sets.added(even, 4 * i + 2), odd) }
  expect sets.forest.next_serial - before < 20 * size
}

test "a small, scattered set that keeps meeting a large one only costs what has changed" {
  size = 100_000
  var sets = GeneratorSets.new(size), large: GeneratorSet = none, small: GeneratorSet = none
  for i in 0..size { large = sets.added(large, 4 * i) }
  for i in 0..leaf_size { small = sets.added(small, 4 * i * (size / leaf_size) + 1) }

  before = sets.forest.next_serial
  for i in 0..size { _ = sets.merged(sets.added(large, 4 * i + 2), small) }
  expect sets.forest.next_serial - before < 30 * size
}
