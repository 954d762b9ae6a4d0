// A light sensor that sharpens its contrast with the curve 3x^2 - 2x^3. The obvious program uses
// one stream for every x, and so gives x straight back.
import coinflip { Builder, Fraction, Program }

fn contrast_curve(brightness: Fraction) -> Program {
  var builder = Builder.new()
  x = builder.generate(brightness)

  // The curve is the chance that at least two of three flips come up one.
  both = builder.multiply(x, x)
  either = builder.blend(x, builder.generate(1.0), x)
  builder.count("contrast", builder.blend(both, either, x))
  builder.build()
}

fn show(title: Str, program: Program) {
  length = 1 << 16
  Console.print("{title}, {program.cycles(length)} cycles:")
  for line in program.listing().lines() { Console.print("  {line}") }
  for reading in program.compare(length, seed: 1) { Console.print("{reading}\n") }
}

fn show_tradeoff(program: Program) {
  Console.print("Longer streams trade time for accuracy:")
  Console.print("   length    cycles  mean error")
  runs = 100
  for power in 6..=18 by 4 {
    length = 1 << power
    var total = 0.0
    for seed in 0..runs { total += program.compare(length, u64(seed))[0].error().abs() }
    columns = ["{length}", "{program.cycles(length)}"].map(column => column.pad_start(9))
    Console.print("{columns.join(" ")}      {(total / F64(runs)).to_fixed(4)}")
  }
}

fn main() {
  program = contrast_curve(0.25)
  repaired = program.repaired()
  show("As written", program)
  show("Repaired", repaired)
  show_tradeoff(repaired)
}
