// Tells one Builder's streams and generators from another's. A Builder is a plain value that can be
// copied, and it uses no clock or randomness, so it has no identity but the calls that it has had.
// Each stream and generator is therefore marked with a hash of the calls up to its own.
import ./code { Instruction, Sharing }
import ./noise

pub type Mark = u64

pub type History {
  latest: Mark = 0,
  pub readonly streams: List<Mark> = [],
  pub readonly generators: List<Mark> = [],
}

pub fn History.new() -> History { History {} }

pub fn History.add_stream(edit self, instruction: Instruction) -> Mark {
  words: [u64; 4] = match instruction {
    :generate(value, generator) => [1, value.bits(), u64(generator), 0]
    :multiply(left, right) => [2, u64(left), u64(right), 0]
    :blend(when_zero, when_one, selector) => [3, u64(when_zero), u64(when_one), u64(selector)]
    :delay(input, steps) => [4, u64(input), u64(steps), 0]
    :regenerate(source, generator) => [5, u64(source), u64(generator), 0]
  }

  for word in words { @absorb(word) }
  @streams.push(@latest)
  @latest
}

pub fn History.add_generator(edit self, sharing: Sharing) -> Mark {
  @absorb(match sharing {
    :shared => 6
    :private => 7
  })

  @generators.push(@latest)
  @latest
}

fn History.absorb(edit self, word: u64) { @latest = noise.mix(@latest ^ word) }
