// Times each kind of instruction at several lengths, and the analysis of large programs.
import coinflip { Builder, Program, Stream }

const repeats = 100
const steps = 50_000

type Kind = generate | multiply | blend | delay | regenerate

// A program that's almost all one kind of instruction.
fn program_of(kind: Kind) -> Program {
  var builder = Builder.new()
  (other, selector) = (builder.generate(0.5), builder.generate(0.5))
  var stream = builder.generate(0.3)
  for _ in 0..repeats {
    stream = match kind {
      :generate => builder.generate(0.3)
      :multiply => builder.multiply(stream, other)
      :blend => builder.blend(stream, other, selector)
      :delay => builder.delay(stream, 77)
      :regenerate => builder.regenerate(stream)
    }
  }

  builder.count("answer", stream)
  builder.build()
}

fn time_instructions() {
  lengths = [1 << 8, 1 << 12, 1 << 20, 1 << 28]
  Console.print("Billions of stream bits a second, by length")
  Console.print("".pad_end(10) + lengths.map(length => "{length}".pad_start(11)).join(""))
  for kind in Kind.all {
    program = program_of(kind)
    var row = kind.name.pad_end(10), checksum = 0
    for length in lengths {
      runs = max(1, (1 << 24) / length)
      start = Clock.monotonic()
      for seed in 0..runs { checksum += program.counts(length, u64(seed))[0] }
      seconds = (Clock.monotonic() - start).float_seconds()
      row.add((F64(repeats * runs * length) / seconds / 1e9).to_fixed(1).pad_start(11))
    }

    Console.print("{row}  (checksum {checksum})")
  }
}

// Each step makes a stream from the one before, and from a gain that every step can use.
fn time_analysis(title: Str, step: fn(edit Builder, Stream, Stream) -> Stream) {
  var builder = Builder.new()
  gain = builder.generate(0.999)
  var stream = gain
  for _ in 0..steps { stream = step(edit builder, stream, gain) }
  builder.count("answer", stream)

  start = Clock.monotonic()
  program = builder.build()
  repaired = program.repaired()
  elapsed = Clock.monotonic() - start
  Console.print("{title}: {program.flags().size} flags, then {repaired.flags().size}, in {elapsed}")
}

fn main() {
  time_instructions()
  Console.print("\nBuilding and repairing a chain of {steps} steps")
  time_analysis("product", (edit builder, last, _) => builder.multiply(last, builder.generate(0.9)))
  time_analysis("power", (edit builder, last, gain) => builder.multiply(last, gain))
  time_analysis("filter", (edit builder, last, _) => {
    builder.blend(last, builder.delay(last, 1), builder.generate(0.5))
  })
}
