# Reviews

## 2027-01-08, at 56aabce
I found one bug, which is a missed optimization. I found no wrong value, no wrong known or needed bit, no newly read byte, no panic and nothing slow.

Each example is one block of `function(p, out)`, with `|` between its instructions.

### Bug: two signed shifts aren't combined, so their load reads all eight bytes
- **Input:** `w = load.64 0x1000 | a = sar.64 w, 40 | f = sar.64 a, 8 | store.32 out, f | return 0`
- **Right answer:** `w = load.16 0x1006 | f = sextract.32 w, 0, 16 | store.32 out, f | return 0`. The two shifts are `sar.64 w, 48`, and written that way, the function gets this answer. SPEC.md says that shifts are combined into extractions. README.md and TICKET.md say that shifts which combine into one field let a load shed its low bytes.
- **What it did:** `w = load.64 0x1000 | a = sar.64 w, 40 | f = shr.64 a, 8 | store.32 out, f | return 0`. The stored value is right, but the whole load and both shifts stay, even after optimizing again. With `store.16` or `store.64`, the load does become `load.16 0x1006`.

The shifts also stay apart if they read a parameter, or if the first is a `sextract`. Of 58,759 generated chains that amount to one field, 1,065 kept a wider load than the field needs.

### For the owner to decide
NOTES.md allows each of these, and the values are right. But each still reads eight bytes where TICKET.md asks for fewer "wherever it can".
1. **Should a move be allowed to add an instruction?** `w = load.64 p | f = sar.64 w, 56 | return f`, a signed top byte, stays as it is. So does the top nibble, `shr.64 w, 60`, until an unused `dead = add.64 p, 1` is added, and then it moves. This is NOTES.md's first question.
2. **Should a move that can't be paid for give way to one that's free?** `w = load.64 0x1000 | s = sar.64 w, 48 | f = and.64 s, -256 | return f` keeps its `load.64`. With `-128`, which needs one more bit, it gets `load.16 0x1006` and is no longer. This follows from NOTES.md's second question.
3. **Should a field that's used twice still move its load?** In `w = load.64 0x1000 | b = shr.64 w, 56 | n = and.64 b, 15 | store.8 out, n | return b`, the load has one use. Optimizing gives it a second, `n = uextract w, 56, 4`, and leaves it at 64 bits. A parser that splits a byte into nibbles meets this.
4. **Should an `add.64` of a constant always take in the skipped bytes?** In `s = select p, 0xf0, 0x80 | a = add.64 s, 12 | w = load.64 a | f = shr.64 w, 60 | return f`, it becomes `add.8 s, 12`, and the load stays.

### What I tried
All of it went through a separate program that adds the package, and a model of the machine in Python. Neither is committed.
- About 600,000 random functions, with loops, tests, shuffled blocks, chains of fields and addresses that wrap. Some were parsed, and some built with shared constants. Runs checked known bits, `known_in`, `may_reach` and needed bits. After optimizing once and three times, they checked stores, results, the blocks entered, each load's bytes, size, origins and reading the text back.
- 54,000 functions with an operand or a target swapped. `parse` accepted just those that a separate check of SSA form did.
- The ticket's six cases, names like the new `v7`, mnemonics as names, odd numbers, and one function's text inside another's.
- The analysis of 90,000 functions, against the version before the ticket. It was the same.
- Eleven new shapes, each at a quarter of a million and a million instructions or phi inputs, and one at nine million. Time was about linear, and no step took more than 2.5 s.
- bench/decoder.stet, against the version before branches were followed. It takes about 1.42 times the time and 1.2 times the memory, where 1.5 is allowed.

## 2027-01-08, a second review, at 4e697bd
I found one small bug, which is again a missed optimization. I found no wrong value, no wrong known or needed bit, no newly read byte, no panic and nothing slow. The bug above is still there.

Examples are written as above.

### Bug: a comparison that's negated twice teaches nothing about its operands
- **Input,** as for C's `if (!!(p < 256))`: `t = ult.64 p, 256 | n = eq.64 t, 0 | c = eq.64 n, 0 | branch c, small, big | small: | m = and.64 p, 255 | return m | big: | return 0`
- **Right answer:** `known_in(p, small).zeros` is 0xffffffffffffff00, and `small` becomes `return p`. README.md's table says that `eq n, 0`, where `n` is a comparison, teaches what the opposite outcome of `n` does. And `branch n, big, small` does get this answer. Only README.md promises this, and no ticket asked for it.
- **What it did:** nothing is known of `p` in `small`, and the mask stays, even after optimizing again. A branch on `shr.64 p, 8` there keeps its dead arm too.

### For the owner to decide
The values are right in each of these.
1. **Should testing a signed field's sign teach about all the copies of that sign?** In `s = sextract.64 p, 0, 12 | neg = slt.64 s, 0 | branch neg, minus, plus | minus: | return 0 | plus: | v = and.64 s, 0xfff | return v`, the mask does nothing, but stays as a `uextract`. In `plus`, the `zeros` of `s` has only bit 63, though its `repeats` says that bits 11 to 63 are equal. Nothing is learned of bit 11 of `p` either, which a reader of README.md could take for an extraction's "matching bit".
2. **Should moving a load clear up after itself?** `a = add.64 p, -4 | w = load.64 a | f = shr.64 w, 32 | return f` is left with `a = add.64 p, 0`. And `a = add.64 p, 8 | w = load.64 a | f = shr.64 w, 48 | g = and.64 f, 0xff00 | return g` keeps a mask that now does nothing. Optimizing again removes both, as NOTES.md allows.
3. **Should a mask that stays an `and` move its load?** `w = load.64 0x1000 | s = shr.64 w, 56 | b = shl.64 s, 56 | return b` reads one byte. Return `and.64 b, 0xf000000000000000` instead, which needs fewer bits, and it reads all eight, since only the mask is left. NOTES.md allows this.
4. **Is README.md's 400 MB meant as the most that a million tests and branches take?** Parsing and optimizing that many peaked at 353 MB, but at 491 MB inside one loop. A loop of a million loads, masks, tests and branches took 658 MB.

### What I tried
I used a separate program that adds the package, and a new model of the machine in Python. Neither is committed.
- 84,000 random functions, with up to 12 phis in a block, long loop bodies, counters of mixed widths, jumps to the entry and blocks that no path leads to. Runs checked `run` itself, known and needed bits, `known_in` and `may_reach`, and then stores, results and each load's bytes after optimizing once and twice. No result kept an unused value, a branch on a constant, an unreachable block or a lone phi that could go.
- The same functions through a Builder, with the blocks renumbered and reordered, unused blocks, parameters and constants scattered anywhere, and `set_inputs` called twice. The analysis was the same. Swapping the operands of `add`, `mul`, `and`, `or` and `xor` changed no known bit.
- 40,000 texts, most with a line dropped, repeated or swapped, or cut short. Adding a byte-order mark, CR LF, odd spacing and comments that look like code changed no answer, and each error kept to its line.
- 120,000 chains of shifts and masks, each against the one field that it amounts to. 426 kept a wider load. Each of those has a signed step, and the ones that I read are like the first review's bug. None of the 55,717 unsigned chains did.
- Nine large shapes at two sizes, up to about a million instructions. They include two ladders with shared targets, a grid of loops, 200,000 nested counters, and names that collide with the new addresses'. Time was about linear, and the slowest step took 4.2 s.
- A Builder that's empty, one whose names pass `v9999999`, and README.md's three programs.
