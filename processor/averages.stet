// Follows the streams that are averages of one stream's delayed copies, and works out how much
// noise their selectors add.
//
// A delay keeps a count. A blend's count is the weighted mean of its sides' counts, plus an error
// from its selector's choices. So an average's count is its origin's, plus each selector's error
// times the weight of its blend in the whole. Different generators' errors are independent.
import ./bits { Length }
import ./code { GeneratorNumber, Instruction, Position }

// Looking through an average's selectors takes a step for each copy. Past this many they're taken
// to be related, which only widens a range, and keeps the time for each instruction bounded.
const most_copies = 64

// Each bit of the stream is one of the origin's. Any other stream is its own origin.
pub type Average {
  pub readonly origin: Position,

  // The stream has just the bits of this one, delayed by so many steps.
  undelayed: Position,
  steps: Size = 0,

  copies: Size = 1,  // This stops counting once it's past most_copies.

  // What the selectors add to the count's variance, where a plain stream's is 1.
  variance: F64 = 0.0,

  // About how many ones the selectors may breed from one of the origin's. A small weight shrinks
  // the variance by its square, but this only in proportion, which matters when ones or zeros are
  // rare.
  clump: F64 = 0.0,
}

pub fn Average.new(origin: Position) -> Average { Average { origin, undelayed: origin } }

pub fn Average.delayed(self, steps: Size, length: Length) -> Average {
  Average { ..self, steps: (@steps + steps) % length }
}

// What the selectors add to the origin's variance factor.
pub fn Average.added_factor(self) -> F64 { max(@variance, @clump) }

// Returns the average that the next instruction makes, which is a blend whose selector's chance is
// from `least` to `most`. `earlier` has an entry for each instruction before it.
pub fn blended(instructions: [Instruction], earlier: [Average], least: F64, most: F64) -> Average {
  at = earlier.size
  :blend(when_zero, when_one, selector) = instructions[at] else panic("it's a blend")
  (a, b) = (earlier[when_zero], earlier[when_one])
  if a.undelayed == b.undelayed and a.steps == b.steps { return a }
  if a.origin != b.origin or sole_generator(instructions, earlier[selector]) is none {
    return Average.new(at)
  }

  covariance = if may_share_selector(instructions, earlier, a, b) {
    (a.variance * b.variance).sqrt()
  } else {
    0.0
  }

  // With the weight w, this selector adds 2w(1 - w) to the variance, and half that to the clump.
  Average {
    origin: a.origin,
    undelayed: at,
    copies: min(a.copies + b.copies, most_copies + 1),
    variance: peak(a.variance, covariance + 1.0, b.variance, least, most),
    clump: peak(a.clump, (a.clump + b.clump + 1.0) / 2.0, b.clump, least, most),
  }
}

// The stream's generator, if its bits come straight from one, and so are independent of each other.
fn sole_generator(instructions: [Instruction], stream: Average) -> GeneratorNumber? {
  instructions[stream.undelayed].generator()
}

// If so, the two averages' errors may be the same, and not independent.
fn may_share_selector(instructions: [Instruction], all: [Average], a: Average, b: Average) -> Bool {
  if a.copies == 1 or b.copies == 1 { return false }
  if a.copies + b.copies > most_copies { return true }

  var first = List<GeneratorNumber>(), second = List<GeneratorNumber>()
  add_selectors(edit first, instructions, all, a)
  add_selectors(edit second, instructions, all, b)
  first.any(generator => second.has(generator))
}

// allow(may-not-terminate): each side has fewer copies, and the caller allows at most most_copies.
fn add_selectors(
  edit generators: List<GeneratorNumber>,
  instructions: [Instruction],
  all: [Average],
  average: Average,
) {
  if average.copies > 1 and instructions[average.undelayed] is :blend(a, b, selector) {
    generators.push(
      sole_generator(instructions, all[selector]) else panic("blended checks for one")
    )
    add_selectors(edit generators, instructions, all, all[a])
    add_selectors(edit generators, instructions, all, all[b])
  }
}

// The most that (1 - w)^2 * a + 2w(1 - w) * cross + w^2 * b can be, for w from `least` to `most`.
fn peak(a: F64, cross: F64, b: F64, least: F64, most: F64) -> F64 {
  bend = 2.0 * cross - a - b
  top = if bend > 0.0 { ((cross - a) / bend).clamp(least, most) } else { least }
  max(curve(a, cross, b, top), curve(a, cross, b, most))
}

fn curve(a: F64, cross: F64, b: F64, w: F64) -> F64 {
  (1.0 - w) * (1.0 - w) * a + 2.0 * w * (1.0 - w) * cross + w * w * b
}
