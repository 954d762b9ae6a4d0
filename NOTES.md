# Notes

## Open questions about the spec
- **Should a range be this cautious after regenerations?** Each adds its whole margin, so a large error can pass as noise. At a length of 4096, `x * x` for x = 0.5 and then eight regenerations measures 0.47 against 0.25, and is `:within_noise`, though it's still flagged. Adding the margins as variances would catch that, but would raise more false alarms.
- **Which flag should a reading blame?** It's the earliest that feeds the count, even if that one is harmless. So `(x * delay(x)) * (y * y)` blames the first product, though the error comes from the second. A reading could instead list them all.
- **Does a delay make two streams safe to multiply?** Hardware designers often use one that way, but the spec names only regeneration. So `x * delay(x)` is flagged, even where its answer is good.
- **Is a blend a multiplication?** It multiplies each input by the selector or its opposite. So it's flagged too when the selector shares a generator with an input. The two inputs may share one.
- **What comes out of a delay first?** Zeros would spoil an exact one, so the stream's last bits come round to the front.
- **What does an instruction cost?** The spec gives no figures. Each takes one cycle for each bit of the stream, and a regeneration takes two, since it counts and then generates.
- **When is a Stream another Builder's?** A Builder is a plain value that can be copied, and building uses no randomness, so it's known only by its calls. If two have had exactly the same calls up to a Stream or a Generator, leaving counts aside, each accepts the other's as its own. That's the same stream, bit for bit. Telling such twins apart would take the Random port, and two builds of one program would then have unequal flags.

## Rules that must always hold
1. The same program, length and seed always give exactly the same counts.
2. A multiplication is flagged whenever both operands descend from the same generator without being regenerated, and at no other time.
3. Zero and one are exact, at every length and through every instruction.
4. Every regeneration is charged in the cycle total, whoever inserted it.
5. A repaired program has no flags, and stands for the same arithmetic as the original.
6. Working on sixty-four bits at a time gives the counts that working on one at a time would.
7. A regeneration, and a `generate` that isn't given a generator, each have a generator that nothing else draws from.
8. A Builder refuses a Stream or a Generator that was made by other calls than its own.

## Other rules that a user would notice
- A value, or a regeneration's fraction of ones, is rounded to the nearest multiple of 2^-32 before it's generated. `exact` uses the value as it was given, and the likely range allows for both, so rounding counts as noise.
- Only a generator from `add_generator` can be shared. A Flag may name another, and passing that to `generate` panics.
- A copy of a Builder accepts all that was made before the copy, and refuses what the other makes once their calls differ.
- Streams that share a generator are compared with the same draws, so their AND is the smaller of them.
- If two operands have several generators in common, their flag names just one.
- A product is flagged by descent alone, even if an operand is zero or one and no harm is done.
- A delay that's a multiple of the length leaves a stream as it was.
- A repair regenerates a multiplication's right operand or a blend's selector. It skips a flag that an earlier repair has cleared, but doesn't search for the fewest regenerations.
- A repair moves the positions in a listing, but keeps the generators' numbers. So a count that depended on no flag stays exactly the same.
- A count's likely range reaches `4 * sqrt(p * (1 - p) / n) + 16 / (3 * n)` past each end of the range of its chance p, and no further than that end if it's 0 or 1. Here n is the length, divided by 1 plus a half for each blend that has a delayed stream behind it, along the path to the count that has the most of those.
- A regeneration's chance is anywhere in its source's likely range, and it forgets the delays and blends before it. A product's or a blend's chance is anything that its operands' chances could give.
- A reading blames the earliest flag that its count depends on, even through a regeneration.
- An instruction is run and charged even if nothing uses its stream.
- Counts may have the same name. They're reported in the order that they were added.
