// Compares one run's counts with ordinary arithmetic, and says what's to blame for an error.
part of coinflip

pub type Verdict =
  | within_noise
  | shared_randomness(Flag)  // Too far off for chance. This is the first flag that feeds the count.
  | unexplained  // Too far off with no flag to blame, as happens in under one run in a thousand.

// One count, beside what ordinary arithmetic gives.
pub data Reading {
  name: Text,
  ones: Int,
  measured: F64,
  exact: F64,

  // Chance, and the rounding of values to 2^-32, would keep `measured` between these.
  likely_low: F64,
  likely_high: F64,
  verdict: Verdict,

  // Whether two or more flags feed the count, whatever the verdict. `flags_for` lists them.
  has_several_flags: Bool = false,

  // The first flag that feeds the count, whatever the verdict. A range can be wide enough to hide
  // the harm that it does.
  earliest_flag: FlagLabel? = none,
}

pub fn Reading.error(self) -> F64 { @measured - @exact }

// A spoiled reading names its verdict's flag. `compare` proves that this is `earliest_flag`, but a
// caller can make a Reading that leaves that field out.
Reading is Shown {
  fn text(self) -> Text {
    others = if @has_several_flags { ", and other flags feed it too" } else { "" }
    remark = match @verdict {
      :within_noise if @earliest_flag is some(flag) => "within noise, but {flag}{others}"
      :within_noise => "within noise"
      :shared_randomness(flag) => "spoiled: {flag}{others}"
      :unexplained => "beyond the usual noise"
    }

    "{@name}: measured {@measured.to_fixed(4)}, exact {@exact.to_fixed(4)}, {remark}"
  }
}

// Runs the program, and compares each count with ordinary arithmetic.
pub fn Program.compare(self, length: Length, seed: u64) -> List<Reading> uses nothing {
  claim result.size == @code.counters.size
  claim every i, reading in result {
    reading.name == @code.counters[i].name and identical(reading.exact, @exact_value(i))
  }

  claim every i, reading in result {
    reading.ones == meaning.ones(@code.instructions, length, seed, @code.counters[i].stream)
  }

  claim every reading in result {
    (reading.verdict is :within_noise)
      == (reading.likely_low <= reading.measured <= reading.likely_high)
  }

  // Whatever its verdict, a reading has its count's earliest flag, and a verdict blames no other.
  claim every i, reading in result { @is_earliest_flag(i, reading.earliest_flag) }
  claim every reading in result {
    match reading.verdict {
      :within_noise => true
      :shared_randomness(flag) => {
        reading.earliest_flag
          == FlagLabel { position: flag.stream.position, generator: flag.generator.number }
      }
      :unexplained => reading.earliest_flag is none
    }
  }

  claim every i, reading in result {
    reading.has_several_flags == any a: Position {
      any b: Position { a != b and @has_flag(i, a) and @has_flag(i, b) }
    }
  }

  estimates = arithmetic.estimates(@code.instructions, @flag_table, length)
  blames = blame.blames(@code.instructions, @flag_table)
  var readings = List<Reading>()
  for i, ones in @counts(length, seed) {
    counter = @code.counters[i]
    estimate = estimates[counter.stream]
    likely = estimate.likely_range(length)
    measured = F64(ones) / F64(length)
    blamed = blames[counter.stream]
    cause = if blamed is some(found) { @flag_at(found.earliest) } else { none }
    readings.push(Reading {
      name: counter.name,
      ones,
      measured,
      exact: estimate.exact,
      likely_low: likely.low,
      likely_high: likely.high,
      verdict: verdict_of(likely.low <= measured <= likely.high, cause),
      has_several_flags: blamed?.has_others else false,
      earliest_flag: cause.map(flag => flag.label()),
    })
  }

  readings
}

// Whether this is a true flag that feeds the count, with no other before it, or else is none
// because no flag feeds the count.
spec fn Program.is_earliest_flag(self, count: Int, label: FlagLabel?) -> Bool {
  flag = label else return every at: Position { not @has_flag(count, at) }
  ancestry.clashes(@code.instructions, flag.position, flag.generator)
    and @feeds(flag.position, count)
    and every at: Position {
      if @has_flag(count, at) { flag.position <= at }
    }
}

spec fn Program.has_flag(self, count: Int, position: Int) -> Bool {
  @feeds(position, count)
    and any g: GeneratorNumber { ancestry.clashes(@code.instructions, position, g) }
}

fn verdict_of(is_likely: Bool, cause: Flag?) -> Verdict {
  if is_likely { return :within_noise }
  if cause is some(flag) { :shared_randomness(flag) } else { :unexplained }
}
