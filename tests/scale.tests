// Finding and repairing flags shouldn't cost much more than the program itself.
import coinflip { Builder, Generator, Stream }
import tasks
import ./helpers/shapes { mean }

test "a series of many powers is repaired in little memory" {
  regenerations = tasks.isolated(limits: tasks.Limits { memory: 64 << 20 }, () => {
    var builder = Builder.new()
    x = builder.generate(0.999)
    var powers: List<Stream> = [x]
    for i in 0..30_000 { powers.push(builder.multiply(powers[i], x)) }
    builder.count("series", mean(edit builder, powers))
    builder.build().repaired().regeneration_count()
  })

  expect regenerations == 30_000
}

// The ways that a stage can combine its source with new streams, which nothing else uses.
type Stage = left | right | when_zero | when_one | selector | filter
type Weight = generated | shared | product | complement | delayed | regenerated

fn weight(edit builder: Builder, kind: Weight, shared: Generator) -> Stream {
  x = builder.generate(0.5)
  match kind {
    :generated => x
    :shared => builder.multiply(x, builder.generate(0.5, shared))
    :product => builder.multiply(x, builder.generate(0.5))
    :complement => builder.blend(builder.generate(1.0), builder.generate(0.0), x)
    :delayed => builder.delay(x, 1)
    :regenerated => builder.regenerate(x)
  }
}

fn staged(edit builder: Builder, source: Stream, stage: Stage, weight: Stream) -> Stream {
  match stage {
    :left => builder.multiply(source, weight)
    :right => builder.multiply(weight, source)
    :when_zero => builder.blend(source, builder.generate(0.5), weight)
    :when_one => builder.blend(builder.generate(0.5), source, weight)
    :selector => builder.blend(weight, builder.generate(0.5), source)
    :filter => builder.blend(source, builder.delay(source, 1), weight)
  }
}

// Every stage is still needed at the end, so whatever is copied for one shows up as memory.
test "a chain of any kind of stage takes memory in proportion to its size" {
  (stage, kind) = (each(Stage.all), each(Weight.all))
  flags = tasks.isolated(limits: tasks.Limits { memory: 128 << 20 }, () => {
    var builder = Builder.new()
    shared = builder.add_generator()
    var stages: List<Stream> = [builder.generate(0.5)]
    for i in 0..30_000 {
      stages.push(staged(edit builder, stages[i], stage, weight(edit builder, kind, shared)))
    }

    builder.count("mean", mean(edit builder, stages))
    program = builder.build()
    (program.flags().size, program.repaired().flags().size)
  })

  expect flags == (if kind is :shared { 29_999 } else { 0 }, 0)
}

test "a repair lets go of what it knew about each stream that it regenerates" {
  regenerations = tasks.isolated(limits: tasks.Limits { memory: 32 << 20 }, () => {
    // Each source is used twice, so the total has to keep track of them all.
    var builder = Builder.new()
    sources = List.filled_by(16_000, _ => builder.generate(0.5))
    total = mean(edit builder, sources + sources)
    for steps in 0..10_000 { _ = builder.multiply(total, builder.delay(total, steps)) }
    builder.build().repaired().regeneration_count()
  })

  expect regenerations == 10_000
}

test "many counts that each depend on many flags are compared in little time and memory" {
  limits = tasks.Limits { cpu: :total(20s), memory: 128 << 20 }
  (spoiled, flags) = tasks.isolated(limits: limits, () => {
    var builder = Builder.new()
    x = builder.generate(0.5)
    var power = x
    for _ in 0..200_000 {
      power = builder.multiply(power, x)
      builder.count("power", power)
    }

    program = builder.build()
    readings = program.compare(1024, 1)
    (
      readings.count(reading => reading.verdict is :shared_randomness(_)),
      program.flags_for(199_999).size,
    )
  })

  expect spoiled == 200_000 and flags == 200_000
}

// Each of these has every stage counted. Butterflies have blends with selectors on both sides.
type Filter = chain | cascade | butterflies | regenerations

test "long filters and runs of regenerations are compared in little time and memory" {
  filter = each(Filter.all)
  limits = tasks.Limits { cpu: :total(20s), memory: 128 << 20 }
  readings = tasks.isolated(limits: limits, () => {
    var builder = Builder.new()
    x = builder.generate(0.5)
    var stages: List<Stream> = [x, x]
    for i in 1..=60_000 {
      (last, weight) = (stages[i], builder.generate(1.0 / F64(i + 1)))
      stages.push(match filter {
        :chain => builder.blend(last, builder.delay(x, i), weight)
        :cascade => builder.blend(last, builder.delay(last, i), weight)
        :butterflies => {
          (a, b) = if i % 7 < 2 { (x, x) } else { (last, stages[i - 1]) }
          builder.blend(a, builder.delay(b, i), weight)
        }
        :regenerations => builder.regenerate(last)
      })

      builder.count("stage", stages[i + 1])
    }

    builder.build().compare(256, 1).size
  })

  expect readings == 60_000
}
