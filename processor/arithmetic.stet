// Works a program out in ordinary arithmetic, along with how far chance alone could move each
// answer if no related streams were combined.
import ./ancestry { FlagTable }
import ./averages { Average }
import ./bits { Length }
import ./code { Instruction }
import ./formula
import ./noise

pub data Range { low: F64, high: F64 }

// How a count is spread: like that of independent bits whose chance is somewhere in the range, but
// with its variance multiplied by the factor.
data Spread { chance: Range, variance_factor: F64 }

pub type Estimate {
  pub readonly exact: F64,

  // The chance that a bit is one. This is a range because values are rounded, and because a
  // regeneration keeps its count's error.
  chance: Range,

  // A blend of a stream with its delayed self repeats some bits and loses others. This is about how
  // many times noisier that makes a count, as a variance.
  variance_factor: F64 = 1.0,
  is_delayed: Bool = false,

  // If this stream was regenerated, the spread of the count that it was made from. Its own noise is
  // then independent of that count's, so their variances add. A delay or an average keeps this.
  // Any other stream's bits may be the very ones that were counted, as in x * regenerate(x).
  source: Spread? = none,
}

// Returns an estimate for each instruction's stream.
pub fn estimates(instructions: [Instruction], flags: FlagTable, length: Length) -> List<Estimate> {
  claim result.size == instructions.size
  claim every at, estimate in result { identical(estimate.exact, formula.value(instructions, at)) }

  var all = List<Estimate>(), as_averages = List<Average>()
  all.reserve(instructions.size)
  as_averages.reserve(instructions.size)
  for at, instruction in instructions {
    var average = Average.new(at)
    all.push(match instruction {
      :generate(value, _, _) => generated(value, Range { low: value, high: value })
      :multiply(left, right) => product(all[left], all[right])
      :blend(when_zero, when_one, selector) => {
        mixed = mixture(all[when_zero], all[when_one], all[selector], flags[at] is not none)
        weight = all[selector].chance
        average = averages.blended(instructions, as_averages, weight.low, weight.high)
        if average.origin == at { mixed } else { averaged(mixed, all[average.origin], average) }
      }
      :delay(source, steps) => {
        average = as_averages[source].delayed(steps, length)
        Estimate { ..all[source], is_delayed: true }
      }
      :regenerate(source, _) => regenerated(all[source], length)
    })

    as_averages.push(average)
  }

  all
}

// The range that the stream's fraction of ones will be in, in all but about one run in a thousand.
pub fn Estimate.likely_range(self, length: Length) -> Range {
  Spread { chance, variance_factor } = @spread()
  flips = F64(length) / variance_factor
  Range {
    low: max(chance.low - margin(chance.low, flips), 0.0),
    high: min(chance.high + margin(chance.high, flips), 1.0),
  }
}

fn Estimate.spread(self) -> Spread {
  source = @source else return Spread { chance: @chance, variance_factor: @variance_factor }
  Spread { ..source, variance_factor: source.variance_factor + @variance_factor }
}

// Bernstein's bound: four standard deviations, and a little more that matters when ones or zeros
// are rare. Independent flips stray further with a chance of at most 2 * e^-8. The second term
// grows with the whole variance factor, and not its root, because a rare one that's copied or
// regenerated several times can breed many more.
fn margin(chance: F64, flips: F64) -> F64 {
  if chance == 0.0 or chance == 1.0 { return 0.0 }
  4.0 * (chance * (1.0 - chance) / flips).sqrt() + 16.0 / (3.0 * flips)
}

// A stream that's generated from a value in the range, which is first rounded to a level. That's a
// tiny error, but a longer stream doesn't shrink it, and it adds up over many streams.
fn generated(exact: F64, value: Range) -> Estimate {
  low = min(value.low, noise.rounded(value.low))
  high = max(value.high, noise.rounded(value.high))
  Estimate { exact, chance: Range { low, high } }
}

fn regenerated(source: Estimate, length: Length) -> Estimate {
  counted = source.spread()
  Estimate {
    ..generated(source.exact, source.likely_range(length)),
    source: Spread { ..counted, chance: with_any_rounding(counted.chance) },
  }
}

// A count isn't known before the run, so rounding it to a level could go either way.
fn with_any_rounding(chance: Range) -> Range {
  if chance.high == 0.0 or chance.low == 1.0 { return chance }
  half_level = 0.5 / F64(noise.full_level)
  Range { low: max(chance.low - half_level, 0.0), high: min(chance.high + half_level, 1.0) }
}

fn product(a: Estimate, b: Estimate) -> Estimate {
  Estimate {
    exact: a.exact * b.exact,
    chance: Range { low: a.chance.low * b.chance.low, high: a.chance.high * b.chance.high },
    variance_factor: max(a.variance_factor, b.variance_factor),
    is_delayed: a.is_delayed or b.is_delayed,
  }
}

fn mixture(a: Estimate, b: Estimate, selector: Estimate, is_flagged: Bool) -> Estimate {
  (least, most) = (selector.chance.low, selector.chance.high)
  is_delayed = a.is_delayed or b.is_delayed or selector.is_delayed
  side_factor = max(a.variance_factor, b.variance_factor)
  inherited_factor = max(side_factor, selector.variance_factor)

  // If the selector's bits repeat where the sides' do, each of its choices counts several times. A
  // stream that selects from itself would compound this at each stage, and so hide its own error.
  repeats = if is_flagged { 1.0 } else { min(side_factor, selector.variance_factor) }
  Estimate {
    exact: mix(a.exact, b.exact, selector.exact),
    chance: Range {
      low: min(mix(a.chance.low, b.chance.low, least), mix(a.chance.low, b.chance.low, most)),
      high: max(mix(a.chance.high, b.chance.high, least), mix(a.chance.high, b.chance.high, most)),
    },
    variance_factor: inherited_factor + if is_delayed { 0.5 * repeats } else { 0.0 },
    is_delayed,
  }
}

// Narrows the estimate of a blend whose sides are both made of one stream's delayed copies.
fn averaged(mixed: Estimate, origin: Estimate, average: Average) -> Estimate {
  Estimate {
    ..mixed,
    variance_factor: origin.variance_factor + average.added_factor(),
    source: origin.source,
  }
}

fn mix(a: F64, b: F64, weight: F64) -> F64 { (1.0 - weight) * a + weight * b }
