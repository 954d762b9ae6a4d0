// A plain processor that works on one bit at a time, and calls nothing of the package's.
import ./helpers/drawn { Call, picked }

const gamma: u64 = 0x9e37_79b9_7f4a_7c15

fn splitmix(state: u64) -> u64 {
  var z = state
  z = (z ^ (z >> 30)) *% 0xbf58_476d_1ce4_e5b9
  z = (z ^ (z >> 27)) *% 0x94d0_49bb_1331_11eb
  z ^ (z >> 31)
}

fn generated(value: F64, generator: Size, length: Size, seed: u64) -> List<Bool> {
  key = splitmix(splitmix(seed) +% u64(generator + 1) *% gamma)
  List.filled_by(length, t => {
    var draw = 0
    for digit in 0..32 {
      draw = 2 * draw + Int((splitmix(key +% u64(t / 64 * 32 + digit) *% gamma) >> (t % 64)) & 1)
    }

    F64(draw) < (value * 4_294_967_296.0).round()
  })
}

// An instruction, whose operands are the positions of earlier ones.
pub type Step =
  | generate(F64, Size)
  | multiply(Size, Size)
  | blend(Size, Size, Size)
  | delay(Size, Size)
  | regenerate(Size, Size)

pub data Assembly { steps: List<Step>, counted: List<Size>, generators: Size }

fn Assembly.new_generator(edit self) -> Size {
  @generators += 1
  @generators - 1
}

// The program that the calls ask for.
pub fn assembled(calls: [Call]) -> Assembly {
  var out = Assembly { steps: [], counted: [], generators: 2 }
  for call in drawn.completed(calls) {
    made = List.filled_by(out.steps.size, at => at)
    match call {
      :generate(value, :own) => out.steps.push(:generate(value.fraction, out.new_generator()))
      :generate(value, :first_shared) => out.steps.push(:generate(value.fraction, 0))
      :generate(value, :second_shared) => out.steps.push(:generate(value.fraction, 1))
      :multiply(a, b) => out.steps.push(:multiply(picked(made, a), picked(made, b)))
      :blend(a, b, s) => out.steps.push(:blend(picked(made, a), picked(made, b), picked(made, s)))
      :delay(a, steps) => out.steps.push(:delay(picked(made, a), steps))
      :regenerate(a) => out.steps.push(:regenerate(picked(made, a), out.new_generator()))
      :count(a) => out.counted.push(picked(made, a))
    }
  }

  out
}

pub fn Assembly.counts(self, length: Size, seed: u64) -> List<Int> {
  var streams = List<List<Bool>>()
  for step in @steps {
    streams.push(match step {
      :generate(value, generator) => generated(value, generator, length, seed)
      :multiply(a, b) => List.filled_by(length, t => streams[a][t] and streams[b][t])
      :blend(a, b, s) => List.filled_by(length, t => streams[if streams[s][t] { b } else { a }][t])
      :delay(a, steps) => List.filled_by(length, t => streams[a][(t - steps).floor_mod(length)])
      :regenerate(a, generator) => {
        generated(F64(streams[a].count(bit => bit)) / F64(length), generator, length, seed)
      }
    })
  }

  @counted.map(at => streams[at].count(bit => bit))
}

// For each stream, the generators that are behind both sides of a product in its instruction.
pub fn Assembly.clashes(self) -> List<Set<Int>> {
  var behind = List<Set<Int>>(), all = List<Set<Int>>()
  for step in @steps {
    var clash = Set<Int>()
    match step {
      :generate(_, generator) | :regenerate(_, generator) => behind.push(Set<Int>.of([generator]))
      :multiply(a, b) => {
        clash = behind[a].intersection(behind[b])
        behind.push(behind[a].union(behind[b]))
      }
      :blend(a, b, s) => {
        sides = behind[a].union(behind[b])
        clash = sides.intersection(behind[s])
        behind.push(sides.union(behind[s]))
      }
      :delay(a, _) => behind.push(behind[a])
    }

    all.push(clash)
  }

  all
}

// What each count stands for in ordinary arithmetic.
pub fn Assembly.exact_values(self) -> List<F64> {
  var values = List<F64>()
  for step in @steps {
    values.push(match step {
      :generate(value, _) => value
      :multiply(a, b) => values[a] * values[b]
      :blend(a, b, s) => values[a] + values[s] * (values[b] - values[a])
      :delay(a, _) | :regenerate(a, _) => values[a]
    })
  }

  @counted.map(at => values[at])
}

// The streams that a step reads, whether for their bits or for their count.
fn Step.operands(self) -> List<Size> {
  match self {
    :generate(_, _) => []
    :multiply(a, b) => [a, b]
    :blend(a, b, s) => [a, b, s]
    :delay(a, _) | :regenerate(a, _) => [a]
  }
}

// For each count, the flagged steps that it depends on, in order.
pub fn Assembly.flags_by_count(self) -> List<List<Size>> {
  var behind = List<Set<Size>>()
  for at, clash in @clashes() {
    var flagged = Set<Size>()
    if not clash.is_empty() { flagged.add(at) }
    for operand in @steps[at].operands() { flagged.add_all(behind[operand]) }
    behind.push(flagged)
  }

  @counted.map(at => behind[at].keys().sorted())
}

// A bit is one with a chance from `low` to `high`, and a count's variance is `factor` times that of
// independent bits.
data Spread { low: F64, high: F64, factor: F64 = 1.0, is_delayed: Bool = false }

fn Spread.counted(self, length: Size) -> (F64, F64) {
  flips = F64(length) / @factor
  [below, above] = [@low, @high].map(chance => {
    variance = chance * (1.0 - chance) / flips
    if chance == 0.0 or chance == 1.0 { 0.0 } else { 4.0 * variance.sqrt() + 16.0 / 3.0 / flips }
  }) else panic("a range has two ends")

  ((@low - below).clamp(0.0, 1.0), (@high + above).clamp(0.0, 1.0))
}

// Reaches out to the multiples of 2^-32 that the ends are rounded to.
fn with_rounding(low: F64, high: F64) -> Spread {
  ends = [low, high].flat_map(end => [end, (end * 4_294_967_296.0).round() / 4_294_967_296.0])
  Spread { low: ends.min() else low, high: ends.max() else high }
}

// Tries every combination of the operands' ends.
fn combined(a: Spread, b: Spread, c: Spread, value: fn(F64, F64, F64) -> F64) -> Spread {
  var out = Spread {
    low: 1.0,
    high: 0.0,
    factor: max(a.factor, max(b.factor, c.factor)),
    is_delayed: a.is_delayed or b.is_delayed or c.is_delayed,
  }

  for x in [a.low, a.high] {
    for y in [b.low, b.high] {
      for z in [c.low, c.high] {
        out.low = min(out.low, value(x, y, z))
        out.high = max(out.high, value(x, y, z))
      }
    }
  }

  out
}

// A stream whose bits are all picked from its origin's. It's the stream `base`, delayed by `shift`.
data Picked {
  origin: Size,
  base: Size,
  shift: Int = 0,
  copies: F64 = 1.0,
  selectors: Set<Size> = Set(),
  variance: F64 = 0.0,
  clump: F64 = 0.0,
}

// Searches for the largest value of a curve that has at most one bend.
fn largest(weights: Spread, curve: fn(F64) -> F64) -> F64 {
  var low = weights.low, high = weights.high
  for _ in 0..60 {
    third = (high - low) / 3.0
    if curve(low + third) < curve(high - third) { low += third } else { high -= third }
  }

  max(curve(low), max(curve(weights.low), curve(weights.high)))
}

// How the next step's stream is picked, given the earlier ones and their spreads.
fn Assembly.next_picked(self, earlier: [Picked], spreads: [Spread], length: Size) -> Picked {
  at = earlier.size
  if @steps[at] is :delay(a, steps) {
    return Picked { ..earlier[a], shift: earlier[a].shift + steps }
  }

  own = Picked { origin: at, base: at }
  :blend(first, second, s) = @steps[at] else return own
  (a, b) = (earlier[first], earlier[second])
  if a.base == b.base and (a.shift - b.shift) % length == 0 { return a }
  if a.origin != b.origin { return own }

  generator = match @steps[earlier[s].base] {
    :generate(_, g) | :regenerate(_, g) => g
    else => return own
  }

  are_related = a.selectors.has_any(b.selectors) or a.copies + b.copies > 64.0
  Picked {
    origin: a.origin,
    base: at,
    copies: a.copies + b.copies,
    selectors: a.selectors.union(b.selectors).union(Set.of([generator])),
    variance: largest(spreads[s], w => {
      (x, y) = ((1.0 - w) * a.variance.sqrt(), w * b.variance.sqrt())
      2.0 * w * (1.0 - w) + if are_related { (x + y) * (x + y) } else { x * x + y * y }
    }),
    clump: largest(spreads[s], w => (1.0 - w) * a.clump + w * b.clump + w * (1.0 - w)),
  }
}

// For each count, the ends of the range that chance would keep it in.
pub fn Assembly.likely_ranges(self, length: Size) -> List<(F64, F64)> {
  clashes = @clashes()
  var all = List<Spread>(), picks = List<Picked>()
  for at, step in @steps {
    picks.push(@next_picked(picks, all, length))
    Picked { origin, variance, clump, .. } = picks[at]
    all.push(match step {
      :generate(value, _) => with_rounding(value, value)
      :multiply(a, b) => combined(all[a], all[b], all[b], (x, y, _) => x * y)
      :blend(a, b, s) => {
        mixed = combined(all[a], all[b], all[s], (x, y, z) => x * (1.0 - z) + y * z)
        factor = if origin != at {
          all[origin].factor + max(variance, clump)
        } else if not mixed.is_delayed {
          mixed.factor
        } else if clashes[at].is_empty() {
          mixed.factor + min(all[s].factor, max(all[a].factor, all[b].factor)) / 2.0
        } else {
          mixed.factor + 0.5
        }

        Spread { ..mixed, factor }
      }
      :delay(a, _) => Spread { ..all[a], is_delayed: true }
      :regenerate(a, _) => {
        (low, high) = @count_spread(all, picks, a).counted(length)
        with_rounding(low, high)
      }
    })
  }

  @counted.map(at => @count_spread(all, picks, at).counted(length))
}

// Goes back to the start of a run of regenerations. `all` has the spread of each stream's own bits.
fn Assembly.count_spread(self, all: [Spread], picks: [Picked], stream: Size) -> Spread {
  var start = stream, factor = all[stream].factor, regenerations = 0.0
  while @steps[picks[start].origin] is :regenerate(source, _) {
    start = source
    factor += all[source].factor
    regenerations += 1.0
  }

  Spread { low, high, .. } = all[start]
  rounding = if high == 0.0 or low == 1.0 { 0.0 } else { regenerations / 8_589_934_592.0 }
  Spread { low: max(low - rounding, 0.0), high: min(high + rounding, 1.0), factor }
}

// The most streams that are needed at once. A step needs its own, and each earlier one whose bits
// it or a later step reads.
pub fn Assembly.register_count(self) -> Int {
  held = List.filled_by(@steps.size, now => {
    read =
      @steps[now..].filter(step => step is not :regenerate(_, _)).flat_map(step => step.operands())
    1 + Set.of(read).count(stream => stream < now)
  })

  held.max() else 0
}

// Mends the first flag and then looks again from the top, until there's none left. It tries each
// regeneration that it has inserted of the same stream, before it inserts another.
pub fn Assembly.repaired(self) -> Assembly {
  var out = copy self
  while out.first_flag() is some(at) {
    if out.reusing_a_copy(at, added_from: @generators) is some(mended) {
      out = mended
    } else {
      out.regenerate_before(at)
    }
  }

  out
}

// Gives each flag that's left a regeneration of its own.
pub fn Assembly.repaired_without_reuse(self) -> Assembly {
  var out = copy self
  while out.first_flag() is some(at) { out.regenerate_before(at) }
  out
}

fn Assembly.first_flag(self) -> Size? { @clashes().find_where(clash => not clash.is_empty()) }

fn Assembly.reusing_a_copy(self, at: Size, added_from: Size) -> Assembly? {
  for fresh, step in @steps[..at] {
    (stale, mended) = @steps[at].replacing_last(fresh)
    if step is :regenerate(source, generator) and source == stale and generator >= added_from {
      var tried = copy self
      tried.steps[at] = mended
      if tried.first_flag() != at { return tried }
    }
  }

  none
}

// A product's right operand or a blend's selector, and the step with another stream in its place.
fn Step.replacing_last(self, fresh: Size) -> (Size, Step) {
  match self {
    :multiply(a, b) => (b, :multiply(a, fresh))
    :blend(a, b, s) => (s, :blend(a, b, fresh))
    else => panic("only a product can be flagged")
  }
}

// Inserts a regeneration of a product's right operand, or of a blend's selector.
fn Assembly.regenerate_before(edit self, at: Size) {
  (stale, mended) = @steps[at].replacing_last(at)
  @steps = @steps.map(step => match step {
    :generate(_, _) => step
    :multiply(a, b) => :multiply(past(at, a), past(at, b))
    :blend(a, b, s) => :blend(past(at, a), past(at, b), past(at, s))
    :delay(a, steps) => :delay(past(at, a), steps)
    :regenerate(a, generator) => :regenerate(past(at, a), generator)
  })

  @counted = @counted.map(stream => past(at, stream))
  @steps[at] = mended
  fresh = @new_generator()
  @steps.insert(at, :regenerate(stale, fresh))
}

// Where a stream is once an instruction has been inserted.
fn past(inserted: Size, stream: Size) -> Size {
  if stream < inserted { stream } else { stream + 1 }
}

// The lines of the program's listing, without any marks for flags.
pub fn Assembly.lines(self) -> List<Text> {
  var lines = List<Text>()
  for at, step in @steps {
    lines.push(match step {
      :generate(value, generator) => "s{at} = generate {value} from g{generator}"
      :multiply(a, b) => "s{at} = multiply s{a} s{b}"
      :blend(a, b, s) => "s{at} = blend s{a} s{b} by s{s}"
      :delay(a, steps) => "s{at} = delay s{a} by {steps}"
      :regenerate(a, generator) => "s{at} = regenerate s{a} from g{generator}"
    })
  }

  for i, at in @counted { lines.push("count s{at} as answer {i}") }
  lines
}
