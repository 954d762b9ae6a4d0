// A set of generators. Related streams tend to have neighboring ones, so they're packed sixty-four
// to a word, and only the words that are in use are stored.
import ./code { GeneratorNumber }

pub type GeneratorSet { words: Map<Size, u64> }

pub fn GeneratorSet.new() -> GeneratorSet { GeneratorSet { words: Map() } }

pub fn GeneratorSet.add(edit self, generator: GeneratorNumber) {
  @words[generator / 64] = @word(generator / 64) | (u64(1) << (generator % 64))
}

// This takes time in proportion to the smaller set.
pub fn GeneratorSet.merge(edit self, take other: GeneratorSet) {
  if other.words.size > @words.size { swap(edit self, edit other) }
  for index, word in other.words { @words[index] = @word(index) | word }
}

// Returns a generator that's in both sets, in time that's in proportion to the smaller.
pub fn common(a: GeneratorSet, b: GeneratorSet) -> GeneratorNumber? {
  if a.words.size <= b.words.size { a.first_also_in(b) } else { b.first_also_in(a) }
}

fn GeneratorSet.first_also_in(self, other: GeneratorSet) -> GeneratorNumber? {
  for index, word in @words {
    both = word & other.word(index)
    if both != 0 { return 64 * index + both.trailing_zeros() }
  }

  none
}

fn GeneratorSet.word(self, index: Size) -> u64 { @words.get(index) else 0 }
