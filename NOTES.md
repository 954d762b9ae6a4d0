# Notes

## Open questions about the spec
- **Does a delay make two streams safe to multiply?** Hardware designers often use one that way, but the spec names only regeneration. So `x * delay(x)` is flagged, even where its answer is good.
- **Is a blend a multiplication?** It multiplies each input by the selector or its opposite. So it's flagged too when the selector shares a generator with an input. The two inputs may share one.
- **What comes out of a delay first?** Zeros would spoil an exact one, so the stream's last bits come round to the front.
- **What does an instruction cost?** The spec gives no figures. Each takes one cycle for each bit of the stream, and a regeneration takes two, since it counts and then generates.

## Rules that must always hold
1. The same program, length and seed always give exactly the same counts.
2. A multiplication is flagged whenever both operands descend from the same generator without being regenerated, and at no other time.
3. Zero and one are exact, at every length and through every instruction.
4. Every regeneration is charged in the cycle total, whoever inserted it.
5. A repaired program has no flags, and stands for the same arithmetic as the original.
6. Working on sixty-four bits at a time gives the counts that working on one at a time would.
