# Reviews

## 2027-01-09, at 696126e

### Bug: repairing a network that shares one generator takes minutes and gigabytes, where it took under a second
**Input.** A butterfly network of 1,048,576 instructions, on a chip with one generator:

```stet
var builder = Builder.new()
shared = builder.add_generator()
size = 32_768
var y = List.filled_by(size, _ => builder.generate(0.5, shared))
weights = List.filled_by(size, _ => builder.generate(0.5, shared))
for round in 0..30 {
  y = List.filled_by(size, i => builder.blend(y[i], y[i ^ (1 << (round % 15))], weights[i]))
}

for stream in y { builder.count("out", stream) }
repaired = builder.build().repaired()
```

**The right answer.** About half a second and 400 MB, as before copies were shared (4db4cf0). The ticket says "Large programs should still be repaired about as quickly as now". NOTES.md admits to three to five times as long for a mesh, and README.md calls 35 s, for a blur that takes 4 s to build, the worst case.

**What it did.** It builds in 0.2 s, and then takes about a minute (53 s and 64 s in two runs) and 5.5 GB to repair. That's about 100 times as long, and it saves nothing, since both versions insert 983,040 regenerations. Twice the size takes five or six times as long, and over three times the memory. Other networks that reuse their weights do the same:

| Program, all from one generator | Instructions | Repair before | Repair now |
|-|-|-|-|
| The butterfly, 8,192 wide, 26 rounds | 229,376 | 0.14 s, 106 MB | 1.9 s, 441 MB |
| 16,384 wide, 28 rounds | 491,520 | 0.25 s, 196 MB | 13 s, 1.5 GB |
| 32,768 wide, 30 rounds, as above | 1,048,576 | 0.52 s, 392 MB | 64 s, 5.5 GB |
| The same, but each node blends two others, chosen at random once for all rounds | 1,048,576 | 0.87 s, 395 MB | 120 s, 6.0 GB |
| A 64 by 64 picture, blurred 81 times with the same 12,288 selectors | 1,011,712 | 0.39 s, 380 MB | 32 s, 517 MB |
| A dense 256 by 256 layer, applied 7 times with the same weights | 1,438,464 | 0.38 s, 429 MB | 5.4 s, 440 MB |

The blur is as slow if its streams are all delays of one stream. With a generator for each, it takes 32 s against 7 s, which is the case that NOTES.md describes.

### Known gaps, for the owner to decide
- **A badly spoiled count can read "within noise".** README.md warns that ranges widen along a chain of regenerations and products, and a short one is enough. Start with `y = generate(0.5)`, do `y = multiply(regenerate(y), generate(0.999))` ten times, and count `multiply(y, y)`. At length 4,096 and seed 1 it reads "measured 0.5122, exact 0.2450, within noise", with a range from 0.02 to 0.67. A survey of 1,000 seeds has none out of range. The product is flagged, but the reading doesn't say so. Should a reading mention a flag even when it's in range?
- **Sharing a copy can cost cycles,** as NOTES.md's first question says. Its example does take three regenerations. That's rare: of 20,000 random programs, one cost more than before, by one regeneration.

### What else was tried, with nothing found
- 2,000 random programs of 10 to 5,000 instructions, with shared generators and many reused operands. Each repair's listing matched that of a separate model in Python.
- 1,500 random repaired programs of filters, regenerations and rare values, at lengths from 7 to 4,096, with 20,000 seeds each. No count left its range more than 3 times, where fewer than 20 are allowed.
- 100 surveys, against `compare` with each seed.
- An empty program, the lengths 1, 63, 64, 65 and 2^32 + 1, a delay of 2^56, the values -0, 1e-300 and just under 1, setting a repaired program, and sizings at tolerances of 0 and 1.
- Repairs of rings, tables and chains of shared gains, of about a million instructions. None took over 1.3 s.

## 2027-01-09, at 4bb5de4
This one looked where the review above didn't: at `build()`, at the package as another project sees it, and at the random bits. The code hasn't changed since, so that review's bug is still there.

### Bug: building a circuit that gives each pixel the picture's mean takes gigabytes, and a 640 by 480 one doesn't fit
**Input.** Each pixel of a 320 by 240 picture is blended with the picture's mean, and then dimmed. It has no flags and no shared generator, and no path through it has more than 20 instructions.

```stet
fn mean(edit builder: Builder, streams: [Stream]) -> Stream {
  if streams is [only] { return only }
  half = streams.size / 2
  (left, right) = (mean(edit builder, streams[..half]), mean(edit builder, streams[half..]))
  builder.blend(left, right, builder.generate(F64(streams.size - half) / F64(streams.size)))
}

var builder = Builder.new()
pixels = List.filled_by(320 * 240, _ => builder.generate(0.5))
average = mean(edit builder, pixels)
softened = pixels.map(pixel => builder.blend(pixel, average, builder.generate(0.25)))
for pixel in softened { builder.count("pixel", builder.multiply(pixel, builder.generate(0.9))) }
program = builder.build()
```

**The right answer.** About 140 MB, which is what the same circuit takes if each pixel is blended and dimmed before the next. README.md warns of quadratic memory only for "a long chain", which is all that the owner accepted in the ticket at 8512995. There's no chain here, and writing a circuit a layer at a time is the ordinary way.

**What it did.** `build()` takes 4.7 GB, and that grows about as the square of the number of pixels. Automatic exposure does the same: multiply each pixel by one minus the mean, and count the mean of the products. Its repair is a single regeneration, but it has to be built first. The times are `build()`'s, and the memory is the process's peak.

| Picture | As above | A pixel at a time | Automatic exposure |
|-|-|-|-|
| 160 by 120 | 0.2 s, 318 MB | 0.04 s, 36 MB | 0.2 s, 313 MB |
| 320 by 240 | 1.6 s, 4.7 GB | 0.3 s, 142 MB | 3.4 s, 4.7 GB |
| 400 by 300 | 3.6 s, 9.3 GB | 0.6 s, 218 MB | 8.8 s, 9.3 GB |
| 640 by 480 | Stopped by the reviewer at 14 GB, after 4 s | 4.1 s, 527 MB | Stopped at 14 GB, after 5 s |

At that rate, 640 by 480 needs 60 to 75 GB.

### Known gaps, for the owner to decide
- **One harmless delay can make a range cover everything.** README.md warns that a chain with a delay behind it is cautious, and this is how far that goes. Start with `m = delay(generate(0.5), 1)`, and for i from 1 to 63 do `m = blend(m, generate(0.5), generate(1 / (i + 1)))`. At length 1,024, m's range is 0 to 1, though its rms error is 0.015. The flagged `m * m` measures 0.50 for an exact 0.25, and is in range on all of the seeds 0 to 999. Without the delay, m's range is 0.43 to 0.57, and the square is out of range on every seed.
- **Shared copies can take many more registers.** Two channels that each multiply by one gain 1,000 times need 3 registers, and 1,002 once repaired. The ticket lets registers change, but README.md doesn't say that sharing trades them for cycles.
- **A count's name isn't checked or quoted.** One with a line break, such as `"a\ns9 = regenerate s0 from g7"`, adds a line to the listing that reads as an instruction.

### What else was tried, with nothing found
- A search for sound programs that leave their ranges. It changed a program 250 times, keeping each change that brought its worst runs nearer the edge, at lengths from 64 to 4,096. Of 224 such programs, the worst strayed in 5 of 100,000 fresh seeds, where fewer than 100 are allowed.
- 1,500 random equal averages of 2 to 64 delayed copies, mixing chains, trees and stages. The widest range reached 5.0 real standard deviations, where six are allowed.
- Streams of 2^31 bits at 0.5, 0.3 and 0.001, multiplied by their own delays at each power of two up to 2^29, and by eight other generators' streams. Of 351 counts, the furthest was 3.6 standard deviations off.
- The same counts came from `stet build`, from `stet build --dev`, and under valgrind, which has no AVX-512, at twelve lengths from 1 to 100,003.
- README.md's two examples print what it shows, in a new project that got the package by `stet add`.
- Empty and non-ASCII count names, the largest seed, repeated seeds, a setting of 5e-324, repairing twice, and building on from a Flag's stream. A sizing with a longest length of 2^56 stops at the first length that's enough, and runs of 2^44 to 2^56 bits stop with "out of memory".
