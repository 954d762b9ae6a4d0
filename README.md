# coinflip

This package simulates an invented processor for stochastic computing, so that you can try out a circuit before you build it. In stochastic computing, a number is the fraction of ones in a long stream of bits, and one AND gate multiplies. That only works if the two streams are unrelated: `x AND x` is `x`, and not its square.

You build a circuit by calls, and the package runs it sixty-four bits at a time. It compares the answers with ordinary arithmetic, and flags the streams that are too closely related to combine. It can then repair the circuit by inserting fresh streams, and find how long the streams have to be for the accuracy that you need.

Add it to your project with `stet add PATH/TO/THIS/FOLDER local/coinflip`. Each example below is a whole program, followed by what it prints. demo/main.stet is a longer one, which also shows how length trades time for accuracy. Run it with `stet run demo/main.stet`.

## Build a circuit
A Builder takes one call for each instruction, and `build()` returns a Program, which you can run any number of times. A run needs a length, which is the number of bits in each stream, and a seed. The same program, length and seed always give the same counts.

```stet
import local/coinflip { Builder }

fn main() {
  var builder = Builder.new()
  light = builder.generate(0.6)
  gain = builder.generate(0.5)
  builder.count("dimmed", builder.multiply(light, gain))
  program = builder.build()

  Console.print(program.listing())
  Console.print("{program.counts(length: 1000, seed: 1)} in {program.cycles(length: 1000)} cycles")
}
```
```text
s0 = generate 0.6 from g0
s1 = generate 0.5 from g1
s2 = multiply s0 s1
count s2 as dimmed
[306] in 4000 cycles
```

The product has 306 ones in 1,000 bits, which is close to 0.6 times 0.5. The listing calls the streams s0, s1 and so on, and the generators of their random bits g0, g1 and so on.

These are the instructions. Each returns a new Stream, apart from `count`.

| Call | What the processor does | It stands for | Cycles a bit |
|-|-|-|-|
| `generate(value)` | Compares a new generator's draws with the value | `value` | 1 |
| `generate(value, generator)` | The same, with a shared one from `add_generator()` | `value` | 1 |
| `generate_from(input)`, `generate_from(input, generator)` | The same two, with an input's value | the input | 1 |
| `multiply(a, b)` | AND | `a * b` | 1 |
| `blend(a, b, selector)` | Takes b's bit where the selector is one, and a's elsewhere | `(1 - selector) * a + selector * b` | 1 |
| `delay(a, steps)` | Moves each bit later, and brings the last ones to the front | `a` | 1 |
| `regenerate(a)` | Counts a, and generates that fraction from a new generator | `a` | 2 |
| `count(name, a)` | Reports a's ones | `a` | 1 |

A value is a `Fraction`, from 0 to 1, and a stream's `Length` is at least 1. Check a number from outside with `Fraction.of(x)` or `Length.of(n)`. A blend's `a` and `b` are called its sides. To get `1 - x`, blend one and zero with x as the selector.

An input is a value that you can change once the program is built. `add_input(name, value)` declares one with its starting value.

## Compare it with ordinary arithmetic
`compare` runs the program, and returns a Reading for each count. This circuit tries to square a stream by multiplying it by itself.

```stet
import local/coinflip { Builder }

fn main() {
  var builder = Builder.new()
  x = builder.generate(0.6)
  builder.count("x", x)
  builder.count("square", builder.multiply(x, x))

  for reading in builder.build().compare(length: 100_000, seed: 1) { Console.print("{reading}") }
}
```
```text
x: measured 0.5992, exact 0.6000, within noise
square: measured 0.5992, exact 0.3600, spoiled: s1 combines two streams that descend from g0
```

The square is wrong, and its reading names the flag that's to blame. A multiplication is flagged if both of its operands descend from one generator, and a blend is flagged if its selector is related in that way to either side. A regeneration ends a stream's descent, and a delay doesn't.

A Reading has these fields, and its `error()` is `measured - exact`.

| Field | What it holds |
|-|-|
| `name` | The count's name |
| `ones` | The number of ones that were counted |
| `measured` | The ones, as a fraction of the length |
| `exact` | The value that ordinary arithmetic gives |
| `likely_low`, `likely_high` | The range that chance and rounding would keep `measured` in |
| `verdict` | `:within_noise` if `measured` is in that range. If not, it's `:shared_randomness(flag)` if the count depends on a flagged instruction, or else `:unexplained` |
| `earliest_flag` | The `position` and `generator` of the first flag that the count depends on, whatever the verdict, or none if it depends on no flag |
| `has_several_flags` | Whether the count depends on two or more flags |

## Repair it
`repaired()` returns a program for the same arithmetic that has no flags. It gives a flagged multiplication a regenerated copy of its right operand, or a flagged blend a copy of its selector. Every regeneration is charged in the cycle total.

```stet
import local/coinflip { Builder }

fn main() {
  var builder = Builder.new()
  x = builder.generate(0.6)
  builder.count("square", builder.multiply(x, x))
  program = builder.build()
  repaired = program.repaired()

  Console.print(repaired.listing())
  for reading in repaired.compare(length: 100_000, seed: 1) { Console.print("{reading}") }
  Console.print("{repaired.cycles(100_000)} cycles, up from {program.cycles(100_000)}")
}
```
```text
s0 = generate 0.6 from g0
s1 = regenerate s0 from g1
s2 = multiply s0 s1
count s2 as square
square: measured 0.3607, exact 0.3600, within noise
500000 cycles, up from 300000
```

## Size it
A longer stream is more accurate, and takes more cycles. A sizing says how long the streams have to be for a circuit to be within a tolerance at each setting that you give it. A `Setting` is a list with a value for each input, in the order that they were declared.

```stet
import local/coinflip { Builder, Setting }

fn main() {
  var builder = Builder.new()
  x = builder.add_input("x", 0.6)
  builder.count("square", builder.multiply(builder.generate_from(x), builder.generate_from(x)))
  program = builder.build()

  tenths: List<Setting> = List.filled_by(11, i => [F64(i) / 10.0])
  seeds = List.filled_by(100, seed => u64(seed))
  Console.print("{program.sizing(tenths, seeds, tolerance: 0.01, longest: 65_536)}")
}
```
```text
length 4096 is enough, at 16384 cycles
worst: square at x=0.7: exact 0.4900, mean 0.4897, rms error 0.0074, 0 of 100 runs out of range
```

It surveys the lengths 1, 2, 4 and so on, up to the longest. A length is enough if every row's rms error, the root of the mean of (measured - exact) squared, is at or below the tolerance. Flags and ranges play no part. The Sizing has the shortest `length` that's enough, or else the last one, with `is_enough`, the `cycles` of one run, and the `worst` row, which is the earliest with the largest rms error.

**With few seeds, a length can pass by luck.** With just the seed 2, a stream of 0.5 counts exactly 1 of 2, so length 2 is enough even at a tolerance of 0, though it counts 5 of 8. Use many seeds, such as a hundred, and check the answer by a survey with other ones. An rms error is also an average, so single runs will often be further off than the tolerance.

`survey` gives the figures at one length, as a Row for each count at each setting. The rows are ordered by setting and then by count. Each has the count's `name` and `place`, the `setting()`, the `exact` value, the `mean` measured value, the `rms_error`, the number of `runs`, and how many were `out_of_range`, which are those that `compare` wouldn't call within noise. A program with no inputs takes the empty setting, so its list of settings is `[[]]`.

## A Program's calls
| Call | What it returns |
|-|-|
| `counts(length, seed)` | The number of ones for each count, in the order that they were added |
| `compare(length, seed)` | A Reading for each count |
| `flags()` | A Flag for each flagged instruction, with its `stream` and a `generator` that its operands have in common |
| `flags_for(count)` | The flags that one count depends on, even through a regeneration, each once and in the program's order. Counts are numbered from 0, in the order that they were added. Each call goes through the whole program |
| `repaired()` | The program with regenerations inserted, so that it has no flags |
| `cycles(length)`, `regeneration_count()` | What a run costs the processor |
| `register_count()` | How many streams a run holds at once. Each takes `length / 8` bytes |
| `listing()` | The program as assembly code, with its inputs first and its flags marked |
| `inputs()` | Each input's `name` and current `value`, in the order declared |
| `with_setting(setting)` | A copy whose inputs have those values |
| `survey(settings, length, seeds)` | A Row for each count at each setting, from running every setting with every seed |
| `sizing(settings, seeds, tolerance, longest)` | The shortest power of two that's an accurate enough length |

## What's proved
These hold for every program, length and seed. They're about calls that return, and don't rule out a panic. `stet prove` checks them.

- **Building.** Each call adds just the instruction, count or input that it asks for, and `build()` keeps them all. An input is never added under a name that's taken.
- **Generators.** A regeneration, or a `generate` that isn't given a generator, has one that no other instruction draws from, even after a repair. In a run, no two generators start from the same state.
- **Counts.** They're those of a processor that works one bit at a time, which processor/meaning.stet describes. So they depend only on the program, the length and the seed. That description shares the code's hash function, and the proof doesn't say that its draws look random.
- **Zero and one.** If ordinary arithmetic with no rounding makes a stream exactly zero, its count is 0, and if exactly one, its count is the length. That's so through every instruction, flagged or not.
- **Flags.** A multiplication is flagged exactly when both operands descend from one generator without being regenerated, and the flag names such a generator. The same goes for a blend's selector and either side.
- **A count's flags.** `flags_for` gives exactly the flagged instructions that the count depends on, through regenerations too, each once and in order. It never returns for a count that isn't there.
- **Repair.** A repaired program has no flags, and has every input with its value. Its counts have the same names, order and exact values, and apart from the inserted regenerations each is made by the same operations, with the same values, inputs, generators and delays. The proof doesn't say what becomes of an instruction that feeds no count.
- **A repair's copies.** A repair only inserts a copy of a stream where the very next instruction needs it, as its right operand or selector. That instruction would be flagged if it used the stream itself, or any copy of it that the repair made earlier. Each copy adds one to `regeneration_count()` and two cycles a bit, however many instructions use it. The proof doesn't say that a repair has the fewest regenerations possible, and it may not.
- **Cycles.** The total charges every regeneration twice for each bit, and every other instruction once.
- **Readings.** Each has its count's name and ones, and the value that ordinary floating-point arithmetic gives. It's `:within_noise` exactly when `measured` is in its likely range, and otherwise blames the earliest flag that feeds the count, if there is one. Whatever the verdict, `earliest_flag` is that flag, and is none only if no flag feeds the count. `has_several_flags` is true exactly when two or more do. Whether the range is a good one, and that the text names the flag, are only tested.
- **Settings.** `with_setting` gives each input its value from the setting. The copy has the counts, exact values, flagged instructions and cycles of a program with those values written in. That their likely ranges match, and so their verdicts, and that their flags name the same generators, is only tested.
- **Surveys.** There's a row for each count at each setting, in order, with that count's name and place, the setting, and as many runs as seeds. A survey never returns if it has no settings or no seeds, or a setting is the wrong size. A row's other numbers, including its rms error, are only tested.
- **Sizings.** A sizing gives the shortest power of two, up to the longest length, whose survey has no rms error over the tolerance. If there's none, it gives the last that fits, and only then is `is_enough` false. The cycles are those of one run, and the worst row is that survey's earliest with the largest rms error. This takes the survey's rms errors on trust, so it doesn't prove that the length is accurate enough.

## What's only tested
- The likely ranges are only tested, and so is all that's said below about their width. They match a plain model, and for a set of sound programs they're compared with the spread of 500 to 100,000 runs, to see that they're neither too narrow nor too wide. They also allow for the rounding of values.
- Tests show that different generators' streams look random and unrelated, and that a seed's counts don't change from one version to the next.
- A repair's listing is compared with that of a plain model. So it uses the earliest copy that will do, numbers its generators in order, keeps every other instruction, and leaves the operands alone where no repair is needed. Where separate copies would regenerate no stream twice, it gives just those.
- Tests show that a count which depended on no flag stays the same after a repair, and that repaired answers are within noise.
- A reading's `measured` is tested to be its ones over the length.
- A row's exact value, mean, rms error and runs out of range are compared with those from rebuilding the program for each setting, and calling `compare` with each seed. `setting()` is tested to return the setting that the row holds.
- Tests check which characters an input's or a count's name may have, and that no name adds a line to a listing, a reading or a row.
- `register_count()` is tested to be the most streams that are needed at once.
- Tests show that a Builder accepts its own streams, generators and inputs, and that Builders with different calls mark theirs differently.
- Tests limit the time and memory that large programs take to build, repair, compare and set, and check that a survey's memory doesn't grow with its seeds.
- The text of listings, flags, readings, rows and sizings is only tested.

## What's checked at run time
A value, a length or a delay that's out of range panics, as does a cycle total too large for an Int, or a run too large for memory. So does sharing a generator that didn't come from `add_generator()`, or asking for the flags of a count that isn't there. So does a bad or repeated input name, a count's name with a control character, a setting that's the wrong size, a survey or a sizing with no settings or no seeds, and a sizing of a program with no counts.

## Details
### Names
A count's name can be any text, even empty, that has no ASCII control character. Those are the codes from 0 to 31, and 127, so they include line breaks and tabs.

An input's name has to be a new one, of one or more ASCII letters, digits or underscores. Declaring an input takes no cycles, stream or generator, and two streams aren't related just because they come from one input.

### Builders
A Builder can go on after `build()`, which leaves the earlier program as it was. Use a Stream, a Generator or an Input only with the Builder that it came from, or with a later copy of that Builder. Once two copies' calls differ, each refuses what the other makes from then on.

A Builder panics if it's given another one's Stream, Generator or Input. Each is marked with a 64-bit hash of the calls up to its own, and every call checks that mark. So two Builders that have had exactly the same calls up to there, apart from counts, accept each other's, which then means the same bits in both. A Flag names its own Builder's Stream at every setting, so to compare the flags of two Builders' programs, use their positions or their text, and not `==`.

### Which flag a reading names
A range can be wide enough to hide an error, so a reading names a flag whenever its count depends on one, even through a regeneration, and even if the flag does no harm. In its range, its text then ends like "within noise, but s2 combines two streams that descend from g0".

If several flags feed a count, the reading names the earliest, which may not be the one that did the harm. Its `has_several_flags` is then true, its text ends with ", and other flags feed it too", and `flags_for` lists them all. A flag that arrives by several paths is still one flag.

### Which copies a repair uses
Multiplications and blends that need a fresh copy of the same stream use one copy wherever they can. Each takes the earliest copy that none of its other operands descends from. If there's none, the repair inserts one just before that instruction. So if three channels each multiply by one gain twice, they all use one copy, which is charged once.

A copy is never multiplied by its own descendant, so `x * x * x` still takes two. Streams that use the same copy are related by it, so combining them later can take another regeneration. A repair doesn't search for the fewest regenerations.

Reusing a copy saves cycles, but it can cost registers, since a copy is held until its last use. Two channels that each multiply by one gain 1,000 times, one after the other, need 1,002 registers once repaired, where separate copies need 4. They take 4,003 cycles a bit, against 6,001. To have separate copies, call `regenerate` yourself.

### How wide a range is
Each count of a program with no flags leaves its range in fewer than one run in a thousand, so a program with hundreds of counts will more often have a stray. The range reaches about four standard deviations each way, and further when ones or zeros are rare or the stream is short.

Take a generated stream with a value from 0.1 to 0.9, at a length of 4,096 or more. Its range reaches at most six real standard deviations each way after up to 16 regenerations in a row, or after an equal average of up to 64 of its delayed copies, by blends with fresh selectors in a chain, a tree or stages. Runs of regenerations and averages can follow each other, and whatever else is built on such a stream starts from its range.

Other shapes are more cautious. They can be wide enough to hide a real error. A reading still names its flag, but a verdict or a survey doesn't, so check `flags()` too.
- A product or a blend of regenerated streams adds their margins to its own, as if they all erred the same way. So a chain that alternates regenerations with products or blends, as a repair can make, widens with each link.
- A blend that has a delay behind it only counts as an average if both sides are made of one stream's copies, and its selector is a generated or regenerated stream. Any other is allowed the noise of an even blend, however small its weight, and more if its selector and a side are both filtered. So a long chain is cautious if it takes in different streams, multiplies its taps by weights, or computes its selectors.
- An average is more cautious if the two sides of a blend have a selector in common, or over 64 copies between them, unless one side is a single copy. So is one in which most of the copies, but not all, have the same delay.

## Speed
On one core with AVX-512, bench/main.stet generates about 22 billion bits a second, and multiplies about 400 billion, on streams of a million bits.

Working out `compare`'s ranges and verdicts takes time and memory in proportion to the program's size, however many counts it has.

`build()` and `repaired()` usually take under a second and a few hundred megabytes for a million instructions. That includes a picture whose mean feeds every pixel, whether it's written by layers or by pixels. It also includes a network on one generator in which each node takes in its own last value, since no copy of a weight can then be used again.

They slow down to quadratic time and memory in a mesh, where many streams each have a different large set of ancestors. The repair is slowest if the mesh reuses thousands of weights, because it has to follow each copy that could still be used again, and the worst case that's known is a network wired at random. These figures are from one core, and the memory is the whole process's peak.

| Program | Instructions | Build | Repair | Memory |
|-|-|-|-|-|
| A 640 by 480 picture, with each pixel blended with the mean and then dimmed | 2.2 million | 0.3 s | It has no flags | 340 MB |
| The same picture, with automatic exposure | 1.8 million | 0.3 s | 0.3 s | 350 MB |
| A butterfly network on one generator, 32,768 wide, for 30 rounds with the same weights | 1 million | 0.1 s | 0.2 s | 230 MB |
| That butterfly, with a generator for each value and weight | 1 million | 3 s | 4 s | 580 MB |
| A 64 by 64 picture, blurred 81 times with the same selectors | 1 million | 2 s | About 30 s | 440 MB |
| A network of the butterfly's size on one generator, in which each node blends two chosen at random | 1 million | 0.2 s | About two minutes | 6 GB |

That random network's memory grows as the square of its width. For the same million instructions, one that's 16,384 wide takes a minute and 1.6 GB, and one that's 65,536 wide had passed 14 GB when it was stopped.

A picture is a mesh too if each pixel takes in a different pair of means whose pixels are scattered, such as its column's and its diagonal's. That takes 1 GB at 320 by 240.

`with_setting` takes time in proportion to the program's size, even if building was slow. A survey's memory doesn't grow with the number of seeds.

## The files
| Where | What's there |
|-|-|
| coinflip.stet | The module that callers import. Its parts are builder.stet, program.stet, readings.stet and surveys.stet |
| processor/code.stet, history.stet | The instruction set, and the marks that tell one Builder's streams from another's |
| processor/machine.stet, bits.stet, noise.stet | Running a program, sixty-four bits at a time |
| processor/ancestry.stet, blame.stet | Finding the flags, and which counts they feed |
| processor/repair.stet, copies.stet, reuse.stet | The repair, the copies that it has made, and which of them are worth following |
| processor/trees.stet, generator_set.stet, depth_maps.stet | The tree that keeps large programs cheap to flag and repair, and the two kinds that are made of it |
| processor/arithmetic.stet, averages.stet, tally.stet | Exact values, likely ranges and a survey's totals |
| processor/meaning.stet, formula.stet | What a program means, written only for the claims |
| processor/proofs/ | The lemmas. To see why a repair is right, start at its repair.stet |
| proofs/found/ | Proofs that `stet prove` has saved |
| X.tests, beside X.stet | Tests of one module, which can see its private names |
| tests/ | Tests that use the package as a caller does, which `stet test` runs. model.tests is the plain model that they compare it with, helpers/ has their helpers, and ranges/ has the tests of likely ranges |
| test/ | Whole programs, for checks that need a million instructions or 100,000 runs. Only `stet test --scripts` builds and runs them |
| demo/, bench/ | A longer example, and the benchmark |
| SPEC.md, NOTES.md | The owner's brief, and the rules that must always hold, with the finer ones that aren't given here |
