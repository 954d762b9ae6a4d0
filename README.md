# coinflip

An invented processor for stochastic computing, where a number is the fraction of ones in a long stream of bits, and one AND gate multiplies. That only works if the two streams are unrelated: `x AND x` is `x`, and not its square. This package runs programs sixty-four bits at a time, compares their answers with ordinary arithmetic, flags the streams that are too closely related to combine, and inserts fresh ones.

Add it to your project with `stet add PATH/TO/THIS/FOLDER local/coinflip`.

```stet
import local/coinflip { Builder }

fn main() {
  var builder = Builder.new()
  x = builder.generate(0.6)
  builder.count("square", builder.multiply(x, x))
  program = builder.build()

  for version in [program, program.repaired()] {
    Console.print("{version.cycles(length: 100_000)} cycles")
    for reading in version.compare(length: 100_000, seed: 1) { Console.print("{reading}") }
  }
}
```
```text
300000 cycles
square: measured 0.5992, exact 0.3600, spoiled: s1 combines two streams that descend from g0
500000 cycles
square: measured 0.3607, exact 0.3600, within noise
```

demo/main.stet is a longer example, which also shows how length trades time for accuracy. Build and run it with `stet run demo/main.stet`.

## Writing a program
Each of a Builder's instructions returns a new Stream, apart from `count`. Use a Stream or a Generator only with the Builder that it came from.

| Call | What the processor does | It stands for | Cycles a bit |
|-|-|-|-|
| `generate(value)` | Compares a new generator's draws with the value | `value` | 1 |
| `generate(value, generator)` | The same, with a shared one from `add_generator()` | `value` | 1 |
| `multiply(a, b)` | AND | `a * b` | 1 |
| `blend(a, b, selector)` | Takes b's bit where the selector is one, and a's elsewhere | `(1 - selector) * a + selector * b` | 1 |
| `delay(a, steps)` | Moves each bit later, and brings the last ones to the front | `a` | 1 |
| `regenerate(a)` | Counts a, and generates that fraction from a new generator | `a` | 2 |
| `count(name, a)` | Reports a's ones | `a` | 1 |

A value is a `Fraction`, from 0 to 1, and a stream's `Length` is at least 1. Check a number from outside with `Fraction.of(x)` or `Length.of(n)`. To get `1 - x`, blend one and zero with x as the selector.

## Using it
`build()` returns a Program, which you can run any number of times.

| Call | What it returns |
|-|-|
| `counts(length, seed)` | The number of ones for each count |
| `compare(length, seed)` | A Reading for each count: the measured and exact values, the range that chance alone would keep it in, and a verdict |
| `flags()` | Each multiplication of two descendants of one generator, and each blend whose selector is related in that way to an input. A regeneration ends a stream's descent, and a delay doesn't |
| `repaired()` | The program with regenerations inserted, so that it has no flags |
| `cycles(length)`, `regeneration_count()` | What a run costs the processor |
| `register_count()` | How many streams a run holds at once. Each takes `length / 8` bytes |
| `listing()` | The program as assembly code, with its flags marked |

A verdict is `:within_noise`, `:shared_randomness(flag)` if the count is out of its range and depends on a flagged instruction, or else `:unexplained`. The range is a cautious estimate, about four standard deviations each way and wider after each regeneration.

On one core with AVX-512, bench/main.stet generates about 22 billion bits a second, and multiplies about 400 billion, on streams of a million bits.

## What's proved
- A multiplication is flagged exactly when both operands descend from one generator without being regenerated, and the flag names such a generator. The same goes for a blend's selector and either input. This is proved of a program's instructions. That the Builder records the calls you made, and gives out new generators, is only tested.
- The cycle total charges every regeneration twice for each bit, and every other instruction once.
- A regeneration aims at the multiple of 2^-32 that's nearest to the fraction it counted, so at exactly zero or one if it counted no ones or all ones.

The compiler also checks that a run uses no clock, system randomness or anything else outside its arguments, so the same program, length and seed always give the same counts.

## What's only tested
- The counts equal those of a plain processor that works one bit at a time, on generated programs.
- Zero and one are exact through every instruction.
- A repaired program has no flags and the same arithmetic, and its answers are within noise.
- The exact values, ranges and verdicts, and that different generators' streams look unrelated.

## What's checked at run time
A value, a length or a delay that's out of range panics, as does a cycle total too large for an Int, or a run too large for memory. So does another Builder's Stream or Generator, but only if this Builder has none with that number.
