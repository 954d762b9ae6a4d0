# Reviews

## 2027-01-09, at 696126e

### Bug: repairing a network that shares one generator takes minutes and gigabytes, where it took under a second
**Input.** A butterfly network of 1,048,576 instructions, on a chip with one generator:

```stet
var builder = Builder.new()
shared = builder.add_generator()
size = 32_768
var y = List.filled_by(size, _ => builder.generate(0.5, shared))
weights = List.filled_by(size, _ => builder.generate(0.5, shared))
for round in 0..30 {
  y = List.filled_by(size, i => builder.blend(y[i], y[i ^ (1 << (round % 15))], weights[i]))
}

for stream in y { builder.count("out", stream) }
repaired = builder.build().repaired()
```

**The right answer.** About half a second and 400 MB, as before copies were shared (4db4cf0). The ticket says "Large programs should still be repaired about as quickly as now". NOTES.md admits to three to five times as long for a mesh, and README.md calls 35 s, for a blur that takes 4 s to build, the worst case.

**What it did.** It builds in 0.2 s, and then takes about a minute (53 s and 64 s in two runs) and 5.5 GB to repair. That's about 100 times as long, and it saves nothing, since both versions insert 983,040 regenerations. Twice the size takes five or six times as long, and over three times the memory. Other networks that reuse their weights do the same:

| Program, all from one generator | Instructions | Repair before | Repair now |
|-|-|-|-|
| The butterfly, 8,192 wide, 26 rounds | 229,376 | 0.14 s, 106 MB | 1.9 s, 441 MB |
| 16,384 wide, 28 rounds | 491,520 | 0.25 s, 196 MB | 13 s, 1.5 GB |
| 32,768 wide, 30 rounds, as above | 1,048,576 | 0.52 s, 392 MB | 64 s, 5.5 GB |
| The same, but each node blends two others, chosen at random once for all rounds | 1,048,576 | 0.87 s, 395 MB | 120 s, 6.0 GB |
| A 64 by 64 picture, blurred 81 times with the same 12,288 selectors | 1,011,712 | 0.39 s, 380 MB | 32 s, 517 MB |
| A dense 256 by 256 layer, applied 7 times with the same weights | 1,438,464 | 0.38 s, 429 MB | 5.4 s, 440 MB |

The blur is as slow if its streams are all delays of one stream. With a generator for each, it takes 32 s against 7 s, which is the case that NOTES.md describes.

### Known gaps, for the owner to decide
- **A badly spoiled count can read "within noise".** README.md warns that ranges widen along a chain of regenerations and products, and a short one is enough. Start with `y = generate(0.5)`, do `y = multiply(regenerate(y), generate(0.999))` ten times, and count `multiply(y, y)`. At length 4,096 and seed 1 it reads "measured 0.5122, exact 0.2450, within noise", with a range from 0.02 to 0.67. A survey of 1,000 seeds has none out of range. The product is flagged, but the reading doesn't say so. Should a reading mention a flag even when it's in range?
- **Sharing a copy can cost cycles,** as NOTES.md's first question says. Its example does take three regenerations. That's rare: of 20,000 random programs, one cost more than before, by one regeneration.

### What else was tried, with nothing found
- 2,000 random programs of 10 to 5,000 instructions, with shared generators and many reused operands. Each repair's listing matched that of a separate model in Python.
- 1,500 random repaired programs of filters, regenerations and rare values, at lengths from 7 to 4,096, with 20,000 seeds each. No count left its range more than 3 times, where fewer than 20 are allowed.
- 100 surveys, against `compare` with each seed.
- An empty program, the lengths 1, 63, 64, 65 and 2^32 + 1, a delay of 2^56, the values -0, 1e-300 and just under 1, setting a repaired program, and sizings at tolerances of 0 and 1.
- Repairs of rings, tables and chains of shared gains, of about a million instructions. None took over 1.3 s.
