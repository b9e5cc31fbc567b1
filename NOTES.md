# Notes

## Rules that must always hold
1. My function stores the same values at the same addresses in the same order, and returns the same value, after it's optimized. If it never returned, it still doesn't.
2. A bit that's called known has that value for every input, carries included. One that's called known in a block has that value whenever the block runs, and a block that's called unreachable never runs.
3. A bit that's called unneeded can be changed without changing anything that's stored or returned.
4. An operation is removed or narrowed only if that can't affect a needed bit.
5. Optimizing never leaves me with more instructions, or with a function that isn't well formed.
6. A very large function stays cheap: a few words for each value, and time and memory about in proportion to its size, whatever its shape and however deeply its tests nest. A run takes that, plus time for each instruction that it executes.
7. No text and no well-formed function makes the package panic or hang while it's read, analyzed, optimized or written.
8. A load never reads a byte that it didn't read before.

## Other rules
- The optimizer learns nothing from what was stored. It keeps every store of a block that may be reached.
- It makes two rounds and then stops, to keep its time linear. Optimizing again can find a little more.
- Steps combine into one field even if that changes bits that aren't needed. Each step looks back through at most four that haven't been combined themselves.
- Loads are moved last, so a load's uses, and its address's, are those that the two rounds leave. A mask that stays an `and` isn't a field, and one that a move makes needless may stay until the function is optimized again.
- The moves that add instructions are made in the order of the code, while what the whole optimization has saved pays for them. One that can't be paid for doesn't give way to a wider one. So `w = load.64 p | f = uextract w, 36, 10 | return f` stays as it is.
- An address's `add.64` may have been narrowed by then. A narrow `add` of a constant takes in the skipped bytes too, and is widened again if it has to be. But if it might wrap differently, or its operand's high bits may no longer be zeros, the load gets a new `add.64`. A narrow one that's left adding 0 only goes if those high bits are sure to stay zeros, which isn't known of a select or a phi.
- The analysis makes at most four passes. It starts again when a block has lost a way in, since what the remaining one teaches then holds there. It keeps a side that could only be ruled out by first supposing that it's never taken.
- Code that's never reached still needs its bits, and a decided branch needs its condition.
- A loop's facts are always worked out in full, with no limit on the work.
- bench/decoder.stet may take 1.5 times the time and memory that it took before branches were followed.
- Only `eq t, 0` counts as negating a comparison. `eq 0, t` and `xor t, 1` don't.
- What a branch teaches of a value doesn't change what's known of others that were computed from it before the branch.
- A side that would teach the opposite of what's known is never taken. If that rules out both sides, the block can't really run, and its branch becomes a jump to the first block.
- A phi that had only one input to begin with is replaced like one that's left with one.
- Optimizing renumbers the values and the blocks, but keeps their names. An Analysis only describes the function that it was made from, and doesn't notice a Value or a Block of another, unless that's beyond its end.
- However often a function is optimized, `origin` and `block_origin` point into the one that was first built or parsed.
- A block that no path leads to is allowed, and its operands needn't be computed on every path to it.
- A value's number has 32 bits, so a function has at most 2^32 instructions, counting constants and labels. A Builder panics after that. `parse` refuses a line that could pass that limit, or the same one on blocks or on phis' inputs. `analyze` and `optimize` number what branches teach among the values, at a few for each branch and up to one for each phi input, and panic if that passes the limit. The values that moved loads add count toward it too.
