# Notes

## Rules that must always hold
1. My function stores the same values at the same addresses in the same order, and returns the same value, after it's optimized. If it never returned, it still doesn't.
2. A bit that's called known has that value for every input, carries included. One that's called known in a block has that value whenever the block runs, and a block that's called unreachable never runs.
3. A bit that's called unneeded can be changed without changing anything that's stored or returned. An operation is removed or narrowed only if that can't affect a needed bit.
4. Optimizing never leaves me with more instructions, or with a function that isn't well formed.
5. A load never reads a byte that it didn't read before.
6. A very large function stays cheap: a few words for each value, and time and memory about in proportion to its size, whatever its shape and however deeply its tests nest. A run takes that, plus time for each instruction that it executes. bench/decoder.stet may take 1.5 times the time and memory that it took before branches were followed.
7. No text and no well-formed function makes the package panic or hang while it's read, analyzed, optimized or written.

## Other rules
### Analyzing
- Nothing is learned from what was stored.
- A loop's facts are always worked out in full, with no limit on the work.
- The analysis makes at most four passes. It starts again when a block has lost a way in, since what the remaining one teaches then holds there. It keeps a side that could only be ruled out by first supposing that it's never taken.
- A side that would teach the opposite of what's known is never taken. If that rules out both sides, the block can't really run, and its branch becomes a jump to the first block.
- Code that's never reached still needs its bits, and a decided branch needs its condition.
- An Analysis only describes the function that it was made from, and doesn't notice a Value or a Block of another, unless that's beyond its end.

### Optimizing
- The optimizer makes two rounds, then moves loads, and then stops, to keep its time linear. Optimizing again can find a little more, such as a mask that a move has made needless.
- It keeps every store of a block that may be reached.
- Steps combine into one field even if that changes bits that aren't needed. Each step looks back through at most four that haven't been combined themselves.
- It renumbers the values and the blocks, but keeps their names. However often a function is optimized, `origin` and `block_origin` point into the one that was first built or parsed.

### Moving a load
Any load sheds the high bytes that aren't needed. It's moved, to shed the low ones too, if every use takes a field. That's an extraction, a `shr` or `sar` by a constant, or shifts and masks that combine into one of those, but not a mask that stays an `and` or a `shl` by 0. The uses that count, of the load and of its address, are those that the two rounds leave.
- **The load** gets the smallest width that covers the bytes with any field's needed bits. It starts at the lowest of them, or as little below as keeps it inside the old load, and only moves if that makes it narrower. It keeps its name, its origin and its place.
- **Each field's offset** falls to match, and the field goes if that leaves it nothing to do. A `sar` becomes a `sextract`. If the offset would fall below 0, the field becomes a `shl`, which may need a new extraction before it.
- **The address** rises by the bytes that are skipped, and wraps at 64 bits. A constant takes that in, and so does an `add` of a constant that nothing else uses, which goes if it's left adding 0. Any other address gets a new `add.64`, just before the load.
- **An `add` that's narrower than 64 bits** is widened if it has to be. But if it might wrap differently, or its operand's high bits may no longer be zeros, the load gets a new `add.64`. One that's left adding 0 only goes if those high bits are sure to stay zeros, which isn't known of a select or a phi.
- **A new value** has the origin of its load, if it's an address, or else of its field. Its name is `v` and a number. The numbers count up from the size of `code` in the function that was first built or parsed, and skip any name that was used there. So the result can always be written and read back, and optimizing again keeps the name.
- **The moves that add instructions** are made in the order of the code, while what the whole optimization has saved pays for them. One that can't be paid for doesn't give way to a wider one. So `w = load.64 p | f = uextract w, 36, 10 | return f` stays as it is.

### Functions
- A block that no path leads to is allowed, and its operands needn't be computed on every path to it.
- A value's number has 32 bits, so a function has at most 2^32 instructions, counting constants and labels. A Builder panics after that. `parse` refuses a line that could pass that limit, or the same one on blocks or on phis' inputs. `analyze` and `optimize` number what branches teach among the values, at a few for each branch and up to one for each phi input, and panic if that passes the limit. The values that moved loads add count toward it too.
