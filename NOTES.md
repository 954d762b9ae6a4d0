# Notes

## Open questions about the spec
None.

## Rules that must always hold
1. The same program, length and seed always give exactly the same counts.
2. A multiplication is flagged whenever both operands descend from the same generator without being regenerated, and at no other time.
3. Zero and one are exact, at every length and through every instruction.
4. Every regeneration is charged in the cycle total, whoever inserted it.
5. A repaired program has no flags, and stands for the same arithmetic as the original.
6. Working on sixty-four bits at a time gives the counts that working on one at a time would.
7. A regeneration, and a `generate` that isn't given a generator, each have a generator that nothing else draws from.
8. A Builder refuses a Stream, a Generator or an Input that was made by other calls than its own.
9. Each count of a program with no flags, taken by itself, reads "within noise" in more than 999 runs of 1,000.
10. The flags given for a count are exactly the flagged instructions that it depends on.
11. A program with its inputs set gives exactly the counts, readings, flags and cycles of one built with those values written in. Flags match by position, generator and text, and needn't be equal as values.
12. A repair keeps every input and its value, used or not.
13. A sizing agrees with the survey at its length, and no shorter power of two is enough.
14. Changing a setting takes time only in step with the program's size, and a survey's memory doesn't grow with the number of seeds.
15. A repair's copy is counted as one regeneration, and charged once, however many instructions use it.
16. If giving each repaired instruction its own copy would regenerate no stream twice, the repair is exactly that one.
17. A reading names a flag exactly when its count depends on one.
18. A listing has one line for each input, instruction and count, and a reading is one line.
19. When a stream that's made from many feeds a whole layer, building and repairing take memory about in step with the program's size, whether it's written by layers or by pixels.
20. A network in which each node takes in its own last value, so that no copy of its weight can be used again, is repaired about as quickly as with separate copies. Any other mesh that reuses thousands of weights may be slow.

## Other rules that a user would notice
- A value, or a regeneration's fraction of ones, is rounded to the nearest multiple of 2^-32 before it's generated. `exact` uses the value as it was given, and the likely range allows for both, so rounding counts as noise.
- Only a generator from `add_generator` can be shared. A Flag may name another, and passing that to `generate` panics.
- A copy of a Builder accepts all that was made before the copy, and refuses what the other makes once their calls differ.
- Streams that share a generator are compared with the same draws, so their AND is the smaller of them.
- If two operands have several generators in common, their flag names just one.
- A product is flagged by descent alone, even if no harm is done, as when an operand is zero or one, or in `x * delay(x)`.
- A delay that's a multiple of the length leaves a stream as it was.
- A repair replaces a multiplication's right operand, or a blend's selector, with a regenerated copy. It skips a flag that the repairs before it have cleared, but doesn't search for the fewest regenerations.
- It uses the earliest of its copies of that stream that no other operand descends from, and only inserts one if there's none. A copy goes just before the first instruction that needs it, and multiplications and blends can share it.
- A repair shares a copy even where that costs a regeneration later. With x = p * q, a = p * x and b = q * x, a program that ends with a * b and b * a gets three regenerations, where separate copies of x would need two.
- A copy stands in only for the very stream that it was made from, and not for a delay of it, or another with the same value or input. The designer's own regenerations are never merged or used as copies.
- A repair moves the positions in a listing, but keeps the generators' numbers, and numbers its own on from them, in order and with no gaps. So a count that depended on no flag stays exactly the same.
- A count's likely range reaches `4 * sqrt(p * (1 - p) / n) + 16 / (3 * n)` past each end of the range of its chance p, and no further than that end if it's 0 or 1. Here n is the length, divided by the stream's variance factor.
- The factor of a generated or regenerated stream is 1. A product or a blend has the largest of its operands' factors, unless it's an average. A blend with a delayed stream behind it adds a half if it's flagged, and otherwise half of its selector's factor or of its inputs' larger one, whichever is less.
- An average is a blend whose inputs are each one origin stream, or a delay or an average of it, and whose selector is a generated or regenerated stream, perhaps delayed. A blend of two copies with the same delay, modulo the length, is just that copy, whatever its selector.
- An average's factor is its origin's, plus the larger of two terms. For the weight w, the first is `2w(1 - w) + (1 - w)^2 * a + w^2 * b`, where a and b are its inputs' first terms. That gains `2w(1 - w) * sqrt(a * b)` if the inputs have a selector's generator in common, or over 64 copies between them. The second is `w(1 - w) + (1 - w) * a + w * b`, for their second terms. Each takes the worst w that the selector's chance allows.
- A product's or a blend's chance is anything that its operands' chances could give. As an operand, a regeneration's chance is anywhere in its source's likely range, and it forgets the delays and blends before it.
- When a regeneration is counted or regenerated again, even after delays and averages, its range is its source's, with the two factors added, and with 2^-33 more each way for rounding unless it's exactly 0 or 1.
- A reading names the earliest flag that its count depends on, even through a regeneration. A flag that arrives by several paths is still one flag.
- A count depends on every operand behind it, even one that can't affect its bits, such as an input that a selector never chooses.
- An instruction is run and charged even if nothing uses its stream.
- Counts may have the same name. They're reported in the order that they were added.
- Inputs' names are case-sensitive, may begin with a digit, and may be the same as a count's.
- A listing begins with `input x = 0.6` for each input, at its current value, wherever it was declared. A stream from one is `s0 = generate input x from g0`.
- A survey or a sizing checks the size of every setting before it runs any, even if the program has no counts.
- A run is out of range in a survey exactly when `compare` wouldn't call it within noise.
- Rms errors are compared, with a tolerance and with each other, as floats and not as the four places that a row shows. If every run is off by the same amount, the rms error is exactly that amount.
