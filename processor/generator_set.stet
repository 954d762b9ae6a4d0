// A set of generators. Related streams tend to have neighboring ones, so they're packed sixty-four
// to a word, and only the words that are in use are stored.
import ./code { GeneratorNumber }

pub type GeneratorSet { words: Map<Size, u64> }

pub spec fn GeneratorSet.has(self, generator: GeneratorNumber) -> Bool {
  has_bit(@word(generator / 64), generator % 64)
}

pub fn GeneratorSet.contains(self, generator: GeneratorNumber) -> Bool {
  claim result == @has(generator)

  ((@word(generator / 64) >> (generator % 64)) & 1) == 1
}

pub fn GeneratorSet.new() -> GeneratorSet {
  claim every g: GeneratorNumber { not result.has(g) }

  GeneratorSet { words: Map() }
}

pub fn GeneratorSet.add(edit self, generator: GeneratorNumber) {
  claim every g: GeneratorNumber { @has(g) == ((old self).has(g) or g == generator) }

  @words[generator / 64] = @word(generator / 64) | (u64(1) << (generator % 64))
}

// This takes time in proportion to the smaller set.
pub fn GeneratorSet.merge(edit self, take other: GeneratorSet) {
  claim every g: GeneratorNumber { @has(g) == ((old self).has(g) or (old other).has(g)) }

  if other.words.size > @words.size { swap(edit self, edit other) }
  spec larger = self
  for index, word in other.words {
    invariant every i: Size {
      @word(i) == if _rest.has(i) { larger.word(i) } else { larger.word(i) | other.word(i) }
    }

    @words[index] = @word(index) | word
  }
}

// Returns one of the set's generators.
pub fn GeneratorSet.first(self) -> GeneratorNumber? {
  claim if result is some(g) { @has(g) }

  @first_also_in(self)
}

pub spec fn overlap(a: GeneratorSet, b: GeneratorSet) -> Bool {
  any g: GeneratorNumber { a.has(g) and b.has(g) }
}

// Returns a generator that's in both sets, in time that's in proportion to the smaller.
pub fn common(a: GeneratorSet, b: GeneratorSet) -> GeneratorNumber? {
  claim if result is some(g) { a.has(g) and b.has(g) }
  claim if result is none {
    every g: GeneratorNumber { not (a.has(g) and b.has(g)) }
  }

  if a.words.size <= b.words.size { a.first_also_in(b) } else { b.first_also_in(a) }
}

fn GeneratorSet.first_also_in(self, other: GeneratorSet) -> GeneratorNumber? {
  claim if result is some(g) { @has(g) and other.has(g) }
  claim if result is none {
    every g: GeneratorNumber { not (@has(g) and other.has(g)) }
  }

  for index, word in @words {
    both = word & other.word(index)
    if both != 0 { return 64 * index + both.trailing_zeros() }
  }

  none
}

fn GeneratorSet.word(self, index: Size) -> u64 { @words.get(index) else 0 }
