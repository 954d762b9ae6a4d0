// Tells one Builder's streams, generators and inputs from another's. A Builder is a plain value
// that can be copied, and it uses no clock or randomness, so it has no identity but the calls that
// it has had. Each of them is therefore marked with a hash of the calls up to its own.
import ./code { Instruction, Sharing }
import ./noise { Fraction }

pub type Mark = u64

// A call's hash starts with the tag of its kind, so that two kinds of call never get the same mark
// for having the same numbers.
type Call =
  | generate
  | multiply
  | blend
  | delay
  | regenerate
  | add_shared_generator
  | add_private_generator
  | generate_from
  | add_input

// Each kind has its own. None is 0, since a new History would absorb that without changing.
fn Call.tag(self) -> u64 { u64(Int(self) + 1) }

pub type History {
  latest: Mark = 0,
  pub readonly streams: List<Mark> = [],
  pub readonly generators: List<Mark> = [],
  pub readonly inputs: List<Mark> = [],
}

pub fn History.new() -> History { History {} }

pub fn History.add_stream(edit self, instruction: Instruction) -> Mark {
  match instruction {
    :generate(value, generator, none) => @record(:generate, [value.bits(), u64(generator), 0])
    :generate(_, generator, some(input)) => @record(:generate_from, [u64(input), u64(generator), 0])
    :multiply(left, right) => @record(:multiply, [u64(left), u64(right), 0])
    :blend(when_zero, when_one, selector) => {
      @record(:blend, [u64(when_zero), u64(when_one), u64(selector)])
    }
    :delay(source, steps) => @record(:delay, [u64(source), u64(steps), 0])
    :regenerate(source, generator) => @record(:regenerate, [u64(source), u64(generator), 0])
  }

  @streams.push(@latest)
  @latest
}

pub fn History.add_generator(edit self, sharing: Sharing) -> Mark {
  match sharing {
    :shared => @record(:add_shared_generator, [])
    :private => @record(:add_private_generator, [])
  }

  @generators.push(@latest)
  @latest
}

pub fn History.add_input(edit self, name: Str, value: Fraction) -> Mark {
  @record(:add_input, [value.bits(), u64(name.size)])
  for byte in name.bytes { @absorb(byte) }
  @inputs.push(@latest)
  @latest
}

inline fn History.record(edit self, call: Call, arguments: [u64]) {
  @absorb(call.tag())
  for word in arguments { @absorb(word) }
}

fn History.absorb(edit self, word: u64) { @latest = noise.mix(@latest ^ word) }
