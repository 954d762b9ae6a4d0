import coinflip { Builder, Fraction, Program, Setting }
import sim
import tasks
import ./helpers/drawn { Call, Seeds, Settings }
import ./helpers/samples { first_seeds, fixed }
import ./helpers/refusals { is_refused }

test "a survey has a row for each count at each setting" {
  rows = samples.two_products().survey([[0.7, 0.4], [1.0, 0.0]], 1024, first_seeds(100))
  expect rows.map(row => "{row}") == [
    "p at a=0.7 b=0.4: exact 0.2800, mean 0.4003, rms error 0.1213, 100 of 100 runs out of range",
    "q at a=0.7 b=0.4: exact 0.4900, mean 0.4903, rms error 0.0173, 0 of 100 runs out of range",
    "p at a=1 b=0: exact 0.0000, mean 0.0000, rms error 0.0000, 0 of 100 runs out of range",
    "q at a=1 b=0: exact 1.0000, mean 1.0000, rms error 0.0000, 0 of 100 runs out of range",
  ]

  expect rows.map(row => row.place) == [0, 1, 0, 1]
}

test "a program with no inputs takes the empty setting, and its rows don't say where they are" {
  expect fixed(0.5).survey([[]], 8, [2]).map(row => "{row}")
    == ["h: exact 0.5000, mean 0.6250, rms error 0.1250, 0 of 1 runs out of range"]
}

test "a row writes its values as a listing does" (value: Fraction) {
  (_, written) = samples.square().with_setting([value]).listing().lines()[0].cut_text(" = ")
  row = samples.square().survey([[value]], 1, [0])[0]
  expect written is some(text) and "{row}".starts_with("square at x={text}: ")
}

test "a survey is like rebuilding for each setting, and comparing with each seed" (
  calls: List<Call>,
  settings: Settings,
  seeds: Seeds,
  size: u8,
) {
  (length, runs) = (4 * Int(size) + 1, F64(seeds.size))
  program = drawn.with_inputs(calls).program
  rows = program.survey(settings.map(setting => copy setting[..]), length, seeds)
  var at = 0
  for setting in settings {
    by_seed = seeds.map(seed => drawn.written_in(calls, setting).compare(length, seed))
    for place, first in by_seed[0] {
      (row, readings) = (rows[at], by_seed.map(all => all[place]))
      expect row.name == first.name and row.place == place and row.setting() == setting[..]
      expect row.exact == first.exact and row.runs == seeds.size
      expect row.out_of_range == readings.count(reading => reading.verdict is not :within_noise)
      expect row.mean.is_near(readings.sum(reading => reading.measured) / runs, 1e-14)
      squares = readings.sum(reading => reading.error() * reading.error())
      expect row.rms_error.is_near((squares / runs).sqrt(), 1e-14)
      at += 1
    }
  }

  expect rows.size == at
}

test "a run is out of range if it's too low, as well as if it's too high" {
  var builder = Builder.new()
  x = builder.generate(0.5)
  builder.count("high", builder.multiply(x, x))
  builder.count("low", builder.blend(x, builder.generate(0.0), x))
  rows = builder.build().survey([[]], 1024, first_seeds(10))
  expect rows[1].mean == 0.0 and rows.map(row => row.out_of_range) == [10, 10]
}

test "repeated settings and seeds are run again" {
  program = samples.square()
  [first, second] = program.survey([[0.3], [0.3]], 64, [1, 2, 1]) else panic("there are two rows")
  set = program.with_setting([0.3])
  expect first == second and first.runs == 3
  expect first.mean == F64(2 * set.counts(64, 1)[0] + set.counts(64, 2)[0]) / 192.0
}

test "if every run is off by the same amount, however small, that's exactly the rms error" {
  value = each(1e-5, 3e-7, 1e-10, 1e-200)
  row = fixed(value).survey([[]], 1, first_seeds(each(1, 3, 7, 100)))[0]
  expect row.mean == 0.0 and row.rms_error == value
}

test "a survey needs seeds and settings, and each setting has to be the right size" {
  sim.allow_panics(5)
  program = samples.two_products()
  expect not is_refused(() => program.survey([[0.7, 0.4]], 1, [1]))
  expect is_refused(() => program.survey([[0.7, 0.4]], 1, []))
  expect is_refused(() => program.survey([], 1, [1]))
  expect is_refused(() => program.survey([[0.7], [0.7, 0.4]], 1, [1]))
  expect is_refused(() => program.survey([[0.7, 0.4], [0.7, 0.4, 0.1]], 1, [1]))
  expect is_refused(() => fixed(0.5).survey([[0.5]], 1, [1]))
}

test "a program with no counts has no rows, but its settings and seeds are still checked" {
  sim.allow_panics(2)
  program = Builder.new().build()
  expect program.survey([[]], 64, [1]).is_empty()
  expect is_refused(() => program.survey([[], [0.5]], 1, [1]))
  expect is_refused(() => program.survey([[]], 1, []))
}

test "a survey's memory doesn't grow with its seeds" {
  (program, seeds) = (samples.two_products(), first_seeds(200_000))
  rows = tasks.isolated(limits: tasks.Limits { memory: 1 << 20 }, () => {
    program.survey([[0.0, 1.0]], 1, seeds)
  })

  expect rows.map(row => row.runs) == [200_000, 200_000]
}
