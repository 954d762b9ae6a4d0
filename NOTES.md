# Notes

## Open questions about the spec
None.

## Rules that must always hold
1. The same program, length and seed always give exactly the same counts, which are those of working on one bit at a time.
2. Zero and one are exact, at every length and through every instruction.
3. A regeneration, and a `generate` that isn't given a generator, each have a generator that nothing else draws from.
4. A multiplication is flagged whenever both operands descend from the same generator without being regenerated, and at no other time.
5. The flags given for a count are exactly the flagged instructions that it depends on, and its reading names a flag exactly when there is one.
6. Each count of a program with no flags, taken by itself, reads "within noise" in more than 999 runs of 1,000.
7. A repaired program has no flags, stands for the same arithmetic as the original, and keeps every input and its value, used or not.
8. Every regeneration is counted once and charged once in the cycle total, whoever inserted it and however many instructions use it.
9. A Builder refuses a Stream, a Generator or an Input that was made by other calls than its own.
10. A program with its inputs set gives exactly the counts, readings, flags and cycles of one built with those values written in. Flags match by position, generator and text, and needn't be equal as values.
11. A sizing agrees with the survey at its length, and no shorter power of two is enough.
12. A listing has one line for each input, instruction and count, and a reading is one line.
13. Changing a setting takes time only in step with the program's size, and a survey's memory doesn't grow with the number of seeds.
14. When a stream that's made from many feeds a whole layer, building and repairing take memory about in step with the program's size, whether it's written by layers or by pixels.
15. A network in which each node takes in its own last value, so that no copy of its weight can be used again, is repaired about as quickly as with separate copies. Any other mesh that reuses thousands of weights may be slow.

## Other rules that a user would notice
### Building and running
- A value, or a regeneration's fraction of ones, is rounded to the nearest multiple of 2^-32 before it's generated. `exact` uses the value as it was given, and the likely range allows for both.
- Streams that share a generator are compared with the same draws, so their AND is the smaller of them.
- A delay that's a multiple of the length leaves a stream as it was.
- An instruction is run, charged and repaired even if it feeds no count.
- Counts may have the same name.
- Inputs' names are case-sensitive, may begin with a digit, and may be the same as a count's.
- A listing has `input x = 0.6` for each input, at its current value. A stream from one is `s0 = generate input x from g0`.
- A survey or a sizing checks the size of every setting before it runs any, even if the program has no counts.
- Rms errors are compared, with a tolerance and with each other, as floats and not as the four places that a row shows. If every run is off by the same amount, the rms error is exactly that amount.

### Flags and repairs
- A product is flagged by descent alone, even if an operand is zero or one.
- If two operands have several generators in common, their flag names just one.
- A count depends on every operand behind it, even one that can't affect its bits, such as one that a selector never chooses.
- A repair skips a flag that the repairs before it have cleared.
- A repair uses a copy again even where that costs a regeneration later. With x = p * q, a = p * x and b = q * x, a program that ends with a * b and b * a gets three regenerations, where separate copies of x would need two.
- A copy stands in only for the very stream that it was made from, and not for a delay of it, or another with the same value or input. The designer's own regenerations are never merged or used as copies.
- A repair moves the positions in a listing, but keeps the generators' numbers, and numbers its own on from them, in order and with no gaps.

### Likely ranges
- A count's likely range reaches `4 * sqrt(p * (1 - p) / n) + 16 / (3 * n)` past each end of the range of its chance p, and no further than that end if it's 0 or 1. Here n is the length, divided by the stream's variance factor.
- The factor of a generated or regenerated stream is 1. A product or a blend has the largest of its operands' factors, unless it's an average. A blend with a delayed stream behind it adds a half if it's flagged, and otherwise half of its selector's factor or of its sides' larger one, whichever is less.
- An average is a blend whose sides are each one origin stream, or a delay or an average of it, and whose selector is a generated or regenerated stream, perhaps delayed. A blend of two copies with the same delay, modulo the length, is just that copy, whatever its selector.
- An average's factor is its origin's, plus the larger of two terms. For the weight w, the first is `2w(1 - w) + (1 - w)^2 * a + w^2 * b`, where a and b are its sides' first terms. That gains `2w(1 - w) * sqrt(a * b)` if the sides have a selector's generator in common, or over 64 copies between them. The second is `w(1 - w) + (1 - w) * a + w * b`, for their second terms. Each takes the worst w that the selector's chance allows.
- A product's or a blend's chance is anything that its operands' chances could give. As an operand, a regeneration's chance is anywhere in its source's likely range, and it forgets the delays and blends before it.
- When a regeneration is counted or regenerated again, even after delays and averages, its range is its source's, with the two factors added, and with 2^-33 more each way for rounding unless it's exactly 0 or 1.
