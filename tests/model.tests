// A plain processor that works on one bit at a time, and calls nothing of the package's.
import ./scripts { Call, picked }

const gamma: u64 = 0x9e37_79b9_7f4a_7c15

fn splitmix(state: u64) -> u64 {
  var z = state
  z = (z ^ (z >> 30)) *% 0xbf58_476d_1ce4_e5b9
  z = (z ^ (z >> 27)) *% 0x94d0_49bb_1331_11eb
  z ^ (z >> 31)
}

fn generated(value: F64, generator: Size, length: Size, seed: u64) -> List<Bool> {
  key = splitmix(splitmix(seed) +% u64(generator + 1) *% gamma)
  List.filled_by(length, t => {
    var draw = 0
    for digit in 0..32 {
      draw = 2 * draw + Int((splitmix(key +% u64(t / 64 * 32 + digit) *% gamma) >> (t % 64)) & 1)
    }

    F64(draw) < (value * 4_294_967_296.0).round()
  })
}

// An instruction, whose operands are the positions of earlier ones.
pub type Step =
  | generate(F64, Size)
  | multiply(Size, Size)
  | blend(Size, Size, Size)
  | delay(Size, Size)
  | regenerate(Size, Size)

pub data Assembly { steps: List<Step>, counted: List<Size>, generators: Size }

fn Assembly.new_generator(edit self) -> Size {
  @generators += 1
  @generators - 1
}

// The program that the calls ask for.
pub fn assembled(calls: [Call]) -> Assembly {
  var out = Assembly { steps: [], counted: [], generators: 2 }
  for call in scripts.completed(calls) {
    made = List.filled_by(out.steps.size, at => at)
    match call {
      :generate(value, :own) => out.steps.push(:generate(value.fraction, out.new_generator()))
      :generate(value, :first_shared) => out.steps.push(:generate(value.fraction, 0))
      :generate(value, :second_shared) => out.steps.push(:generate(value.fraction, 1))
      :multiply(a, b) => out.steps.push(:multiply(picked(made, a), picked(made, b)))
      :blend(a, b, s) => out.steps.push(:blend(picked(made, a), picked(made, b), picked(made, s)))
      :delay(a, steps) => out.steps.push(:delay(picked(made, a), steps))
      :regenerate(a) => out.steps.push(:regenerate(picked(made, a), out.new_generator()))
      :count(a) => out.counted.push(picked(made, a))
    }
  }

  out
}

pub fn Assembly.counts(self, length: Size, seed: u64) -> List<Int> {
  var streams = List<List<Bool>>()
  for step in @steps {
    streams.push(match step {
      :generate(value, generator) => generated(value, generator, length, seed)
      :multiply(a, b) => List.filled_by(length, t => streams[a][t] and streams[b][t])
      :blend(a, b, s) => List.filled_by(length, t => streams[if streams[s][t] { b } else { a }][t])
      :delay(a, steps) => List.filled_by(length, t => streams[a][(t - steps).floor_mod(length)])
      :regenerate(a, generator) => {
        generated(F64(streams[a].count(bit => bit)) / F64(length), generator, length, seed)
      }
    })
  }

  @counted.map(at => streams[at].count(bit => bit))
}

// For each stream, the generators that are behind both sides of a product in its instruction.
pub fn Assembly.shared_generators(self) -> List<Set<Int>> {
  var behind = List<Set<Int>>(), shared = List<Set<Int>>()
  for step in @steps {
    var clash = Set<Int>()
    match step {
      :generate(_, generator) | :regenerate(_, generator) => behind.push(Set<Int>.of([generator]))
      :multiply(a, b) => {
        clash = behind[a].intersection(behind[b])
        behind.push(behind[a].union(behind[b]))
      }
      :blend(a, b, s) => {
        inputs = behind[a].union(behind[b])
        clash = inputs.intersection(behind[s])
        behind.push(inputs.union(behind[s]))
      }
      :delay(a, _) => behind.push(behind[a])
    }

    shared.push(clash)
  }

  shared
}

// What each count stands for in ordinary arithmetic.
pub fn Assembly.exact_values(self) -> List<F64> {
  var values = List<F64>()
  for step in @steps {
    values.push(match step {
      :generate(value, _) => value
      :multiply(a, b) => values[a] * values[b]
      :blend(a, b, s) => values[a] + values[s] * (values[b] - values[a])
      :delay(a, _) | :regenerate(a, _) => values[a]
    })
  }

  @counted.map(at => values[at])
}

// Mends the first flag and then looks again from the top, until there's none left.
pub fn Assembly.repaired(self) -> Assembly {
  var out = copy self
  while out.shared_generators().find_where(clash => not clash.is_empty()) is some(at) {
    out.regenerate_before(at)
  }

  out
}

// Inserts a regeneration of a product's right operand, or of a blend's selector.
fn Assembly.regenerate_before(edit self, at: Size) {
  (stale, mended): (Size, Step) = match @steps[at] {
    :multiply(a, b) => (b, :multiply(a, at))
    :blend(a, b, s) => (s, :blend(a, b, at))
    else => panic("only a product can be flagged")
  }

  @steps = @steps.map(step => match step {
    :generate(_, _) => step
    :multiply(a, b) => :multiply(past(at, a), past(at, b))
    :blend(a, b, s) => :blend(past(at, a), past(at, b), past(at, s))
    :delay(a, steps) => :delay(past(at, a), steps)
    :regenerate(a, generator) => :regenerate(past(at, a), generator)
  })

  @counted = @counted.map(stream => past(at, stream))
  @steps[at] = mended
  fresh = @new_generator()
  @steps.insert(at, :regenerate(stale, fresh))
}

// Where a stream is once an instruction has been inserted.
fn past(inserted: Size, stream: Size) -> Size {
  if stream < inserted { stream } else { stream + 1 }
}

// The lines of the program's listing, without any marks for flags.
pub fn Assembly.lines(self) -> List<Text> {
  var lines = List<Text>()
  for at, step in @steps {
    lines.push(match step {
      :generate(value, generator) => "s{at} = generate {value} from g{generator}"
      :multiply(a, b) => "s{at} = multiply s{a} s{b}"
      :blend(a, b, s) => "s{at} = blend s{a} s{b} by s{s}"
      :delay(a, steps) => "s{at} = delay s{a} by {steps}"
      :regenerate(a, generator) => "s{at} = regenerate s{a} from g{generator}"
    })
  }

  for i, at in @counted { lines.push("count s{at} as answer {i}") }
  lines
}
