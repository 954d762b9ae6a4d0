// Runs a program over many settings and seeds, to see how accurate it is.
part of coinflip

// The size of an error, which is never NaN, so that any two can be compared.
pub type ErrorSize = F64 where it >= 0.0

// How one count did at one setting, over all of a survey's seeds.
pub type Row {
  pub readonly name: Text,
  pub readonly place: Size,  // Counts are numbered from 0, in the order that they were added.
  pub readonly exact: F64,
  pub readonly mean: F64,
  pub readonly rms_error: ErrorSize,
  pub readonly runs: Size,
  pub readonly out_of_range: Size,

  // A setting's rows share this, since a program may have many inputs and many counts.
  inputs: Frozen<List<NamedValue>>,
}

pub Row is Equal

pub fn Row.setting(self) -> Setting { @inputs.map(input => input.value) }

Row is Shown {
  fn text(self) -> Text {
    var title = copy @name
    if not @inputs.is_empty() { title.add(" at") }
    for input in @inputs { title.add(" {input.name}={input.value}") }
    values = "exact {@exact.to_fixed(4)}, mean {@mean.to_fixed(4)}"
    strays = "{@out_of_range} of {@runs} runs out of range"
    "{title}: {values}, rms error {@rms_error.to_fixed(4)}, {strays}"
  }
}

// Runs every setting with every seed. Returns a row for each count at each setting, ordered by
// setting and then by count. Having no settings or no seeds panics, as does a setting that's the
// wrong size.
pub fn Program.survey(self, settings: [Setting], length: Length, seeds: [u64]) -> List<Row>
    uses nothing {
  spec counts = @code.counters.size
  claim not settings.is_empty() and not seeds.is_empty()
  claim every setting in settings { setting.size == @code.inputs.size }
  claim result.size == settings.size * counts
  claim every i, setting in settings {
    every place in 0..counts {
      @is_row_for(result[i * counts + place], place, setting)
        and result[i * counts + place].runs == seeds.size
    }
  }

  if settings.is_empty() { panic("a survey needs at least one setting") }
  if seeds.is_empty() { panic("a survey needs at least one seed") }

  // A mistake in the last setting shouldn't have to wait for the runs before it.
  for setting in settings { @check_size(setting) }

  var rows = List<Row>()
  for setting in settings { rows.append(@with_setting(setting).rows(length, seeds)) }
  rows
}

// Whether the row has this count's name and place, and the inputs' names with these values.
spec fn Program.is_row_for(self, row: Row, place: Int, setting: [Fraction]) -> Bool {
  row.place == place
    and place < @code.counters.size
    and row.name == @code.counters[place].name
    and row.inputs.size == setting.size
    and setting.size == @code.inputs.size
    and every i, value in setting {
      row.inputs[i].name == @code.inputs[i].name and identical(row.inputs[i].value, value)
    }
}

// A row for each count, at the inputs' current values.
fn Program.rows(self, length: Length, seeds: [u64]) -> List<Row> {
  claim result.size == @code.counters.size
  claim every place, row in result {
    row.place == place
      and row.name == @code.counters[place].name
      and row.runs == seeds.size
      and identical(row.inputs.value, @code.inputs)
  }

  estimates = arithmetic.estimates(@code.instructions, @flag_table, length)
  var tallies = @code.counters.map(counter => Tally.new(estimates[counter.stream], length))
  for seed in seeds {
    for place, ones in @counts(length, seed) { tallies[place].add(ones) }
  }

  inputs = Frozen.of(@inputs())
  List.filled_by(tallies.size, place => {
    tally = tallies[place]
    Row {
      name: @code.counters[place].name,
      place,
      exact: tally.exact,
      mean: tally.mean(),
      rms_error: tally.rms_error(),
      runs: tally.runs,
      out_of_range: tally.out_of_range,
      inputs,
    }
  })
}

// A length, with the cycles of one run at it, and its survey's row that has the largest rms error.
pub data Sizing { length: Length, is_enough: Bool, cycles: Int, worst: Row }

Sizing is Shown {
  fn text(self) -> Text {
    verdict = if @is_enough { "enough" } else { "not enough" }
    "length {@length} is {verdict}, at {@cycles} cycles\nworst: {@worst}"
  }
}

// Finds the shortest of the lengths 1, 2, 4 and so on, up to the longest, whose survey has no rms
// error above the tolerance. If none is enough, it returns the last. With few seeds, a length can
// pass by luck. It panics if a survey would, or if the program has no counts.
pub fn Program.sizing(
  self,
  settings: [Setting],
  seeds: [u64],
  tolerance: Fraction,
  longest: Length,
) -> Sizing uses nothing {
  spec rows = @survey(settings, result.length, seeds)
  claim result.length <= longest and any power in 0..=56 { result.length == 1 << power }
  claim result.is_enough == every row in rows { row.rms_error <= tolerance }
  claim result.is_enough or 2 * result.length > longest
  claim result.cycles == @cycles(result.length)
  claim is_worst(result.worst, rows)

  // No shorter power of two is enough.
  claim every power in 0..=56 {
    if (1 << power) < result.length {
      any row in @survey(settings, 1 << power, seeds) { row.rms_error > tolerance }
    }
  }

  if @code.counters.is_empty() { panic("a sizing needs a program with at least one count") }

  // A longer stream can do worse than a shorter one, so no length can be skipped.
  var length: Length = 1
  spec var doublings = 0
  loop {
    // This is the next power of two.
    invariant 0 <= doublings <= 56 and length == 1 << doublings and length <= longest

    // Every one before it has been tried, and wasn't enough.
    invariant every power in 0..doublings {
      any row in @survey(settings, 1 << power, seeds) { row.rms_error > tolerance }
    }

    worst = worst_of(@survey(settings, length, seeds))
    is_enough = worst.rms_error <= tolerance
    if is_enough or 2 * length > longest {
      return Sizing { length, is_enough, cycles: @cycles(length), worst }
    }

    length *= 2
    spec doublings += 1
  }
}

// Whether this is the row with the largest rms error, or the earliest on a tie.
spec fn is_worst(worst: Row, rows: [Row]) -> Bool {
  (every row in rows { row.rms_error <= worst.rms_error }) and any at, row in rows {
    identical(row, worst) and every earlier in 0..at { rows[earlier].rms_error < worst.rms_error }
  }
}

fn worst_of(rows: [Row]) -> Row {
  claim is_worst(result, rows)

  rows.max_by(row => row.rms_error) else panic("there's a row for each count at each setting")
}
