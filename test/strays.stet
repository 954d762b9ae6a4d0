// Runs programs that have no flags on many seeds. Each count has to leave its range in fewer than
// one run in a thousand, which takes more runs to see than a test has time for.
import coinflip { Builder, Length, Program, Stream }

fn expect_few_strays(title: Str, program: Program, length: Length, seeds: Size) {
  if not program.flags().is_empty() { panic("{title} has flags") }

  var strays = program.counts(length, 0).map(_ => 0)
  for seed in 0..seeds {
    for i, reading in program.compare(length, u64(seed)) {
      if reading.verdict is not :within_noise { strays[i] += 1 }
    }
  }

  if strays.any(count => 1000 * count >= seeds) {
    panic("{title} left its ranges {strays} times in {seeds} runs")
  }
}

fn counting(take builder: Builder, stream: Stream) -> Program {
  builder.count("answer", stream)
  builder.build()
}

fn eighth_power() -> Program {
  var builder = Builder.new()
  x = builder.generate(0.9)
  var y = x
  for _ in 0..7 { y = builder.multiply(y, x) }
  counting(builder, y).repaired()
}

// The error in x's count comes in again at every step.
fn running_mean() -> Program {
  var builder = Builder.new()
  x = builder.generate(0.4)
  var y = x
  for _ in 0..20 {
    y = builder.regenerate(builder.blend(y, x, builder.generate(0.25)))
  }

  counting(builder, y)
}

fn doubling_filter() -> Program {
  var builder = Builder.new()
  var y = builder.generate(0.5)
  for i in 0..10 {
    y = builder.blend(y, builder.delay(y, 1 << i), builder.generate(0.5))
  }

  counting(builder, y)
}

fn rare_ones() -> Program {
  var builder = Builder.new()
  var y = builder.generate(0.002)
  for _ in 0..8 { y = builder.regenerate(y) }
  counting(builder, y)
}

// The filter breeds a few large clumps of ones. A small weight hides them from the variance.
fn rare_clumps() -> Program {
  var builder = Builder.new()
  x = builder.generate(20.0 / 4096.0)
  var y = x
  for i in 1..=400 {
    y = builder.blend(y, builder.delay(y, 37 * i * i), builder.generate(0.5))
  }

  mixture = builder.blend(x, y, builder.generate(0.1))
  counting(builder, mixture)
}

// The selector ends up all zeros or all ones, so the blend's chance is always at an end of its
// range, and leaves none of that range over for the later noise.
fn settled_selector() -> Program {
  var builder = Builder.new()
  var s = builder.generate(0.5)
  for _ in 0..12 {
    s = builder.blend(builder.multiply(s, s), builder.blend(s, builder.generate(1.0), s), s)
  }

  mixture = builder.blend(builder.generate(0.3), builder.generate(0.7), s)
  fresh = builder.regenerate(mixture)
  counting(builder, fresh).repaired()
}

fn main() {
  expect_few_strays("an eighth power", eighth_power(), length: 1024, seeds: 100_000)
  expect_few_strays("a running mean", running_mean(), length: 1024, seeds: 100_000)
  expect_few_strays("a doubling filter", doubling_filter(), length: 1024, seeds: 100_000)
  expect_few_strays("rare ones", rare_ones(), length: 256, seeds: 100_000)
  expect_few_strays("rare clumps", rare_clumps(), length: 4096, seeds: 5000)
  expect_few_strays("a settled selector", settled_selector(), length: 256, seeds: 10_000)
}
