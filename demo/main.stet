// A light sensor that sharpens its contrast with the curve 3x^2 - 2x^3. The obvious program uses
// one stream for every x, and so gives x straight back.
import coinflip { Builder, Program, Setting }

fn contrast_curve() -> Program {
  var builder = Builder.new()
  x = builder.generate_from(builder.add_input("brightness", 0.25))

  // The curve is the chance that at least two of three flips come up one.
  both = builder.multiply(x, x)
  either = builder.blend(x, builder.generate(1.0), x)
  builder.count("contrast", builder.blend(both, either, x))
  builder.build()
}

fn show(title: Str, program: Program) {
  length = 1 << 16
  Console.print("{title}, {program.cycles(length)} cycles:")
  for line in program.listing().lines() { Console.print("  {line}") }
  for reading in program.compare(length, seed: 1) { Console.print("{reading}\n") }
}

fn show_tradeoff(program: Program) {
  Console.print("Longer streams trade time for accuracy:")
  Console.print("   length    cycles  mean error")
  runs = 100
  for power in 6..=18 by 4 {
    length = 1 << power
    var total = 0.0
    for seed in 0..runs { total += program.compare(length, u64(seed))[0].error().abs() }
    columns = ["{length}", "{program.cycles(length)}"].map(column => column.pad_start(9))
    Console.print("{columns.join(" ")}      {(total / F64(runs)).to_fixed(4)}")
  }
}

fn show_sizing(title: Str, program: Program) {
  tenths: List<Setting> = List.filled_by(11, i => [F64(i) / 10.0])
  seeds = List.filled_by(100, seed => u64(seed))
  Console.print("\n{title}, to be within 0.01 at each tenth of full brightness:")
  Console.print("{program.sizing(tenths, seeds, tolerance: 0.01, longest: 1 << 16)}")
}

fn main() {
  program = contrast_curve()
  repaired = program.repaired()
  show("As written", program)
  show("Repaired", repaired)
  show_tradeoff(repaired)
  show_sizing("As written", program)
  show_sizing("Repaired", repaired)
}
