// Tells one Builder's streams, generators and inputs from another's. A Builder is a plain value
// that can be copied, and it uses no clock or randomness, so it has no identity but the calls that
// it has had. Each of them is therefore marked with a hash of the calls up to its own.
import ./code { Instruction, Sharing }
import ./noise { Fraction }

pub type Mark = u64

pub type History {
  latest: Mark = 0,
  pub readonly streams: List<Mark> = [],
  pub readonly generators: List<Mark> = [],
  pub readonly inputs: List<Mark> = [],
}

pub fn History.new() -> History { History {} }

pub fn History.add_stream(edit self, instruction: Instruction) -> Mark {
  words: [u64; 4] = match instruction {
    :generate(value, generator, none) => [1, value.bits(), u64(generator), 0]
    :generate(_, generator, some(input)) => [8, u64(input), u64(generator), 0]
    :multiply(left, right) => [2, u64(left), u64(right), 0]
    :blend(when_zero, when_one, selector) => [3, u64(when_zero), u64(when_one), u64(selector)]
    :delay(source, steps) => [4, u64(source), u64(steps), 0]
    :regenerate(source, generator) => [5, u64(source), u64(generator), 0]
  }

  for word in words { @absorb(word) }
  @streams.push(@latest)
  @latest
}

pub fn History.add_generator(edit self, sharing: Sharing) -> Mark {
  @absorb(match sharing {
    :shared => 6
    :private => 7
  })

  @generators.push(@latest)
  @latest
}

pub fn History.add_input(edit self, name: Str, value: Fraction) -> Mark {
  for word in [9, value.bits(), u64(name.size)] { @absorb(word) }
  for byte in name.bytes { @absorb(byte) }
  @inputs.push(@latest)
  @latest
}

fn History.absorb(edit self, word: u64) { @latest = noise.mix(@latest ^ word) }
