# Notes

## Open questions
- SPEC.md leaves the machine open. We chose 64-bit values in SSA form, with branches and loops, and instructions of 8, 16, 32 and 64 bits that clear the rest of their result. Is that close enough to the real target?
- We take a narrower instruction to be always better, and a load to have no effect but its value, so a load may be narrowed or deleted. A target with device registers, or loads that trap, would need a load that's left alone.
- Is linear time cheap enough for a very large function? A million instructions usually take 0.1 to 0.8 s to optimize, but one huge loop whose facts change a bit at a time can take about 8 s. We always work the facts out in full. A limit on the work would be quicker there, and would leave some needless masks.

## Rules that must always hold
1. My function stores the same values at the same addresses in the same order, and returns the same value, after it's optimized.
2. A bit that's called known has that value for every input, carries included.
3. A bit that's called unneeded can be changed without changing anything that's stored or returned.
4. An operation is removed or narrowed only if that can't affect a needed bit.
5. Optimizing never leaves me with more instructions, or with a function that isn't well formed.
6. A very large function stays cheap: a few words for each value, and time about in proportion to its size, whatever its shape. A run takes that, plus time for each instruction that it executes.
7. No text and no well-formed function makes the package panic or hang while it's read, analyzed, optimized or written.

## Other rules
- The optimizer keeps every parameter, block, jump, branch and store, even a branch whose condition is known. It learns nothing from a branch's condition or from what was stored.
- It makes two rounds and then stops, to keep its time linear. Optimizing again can find a little more.
- Optimizing renumbers the values, but keeps their names. An Analysis only describes the function that it was made from, and doesn't notice a Value of another, unless that's beyond its end.
- However often a function is optimized, `origin` points into the one that was first built or parsed.
- A block that can't be reached is allowed, and its operands needn't be computed on every path to it.
- A value's number has 32 bits, so a function has at most 2^32 instructions, counting constants and labels. A Builder panics after that. `parse` refuses a line that could pass that limit, or the same one on blocks or on phis' inputs.
