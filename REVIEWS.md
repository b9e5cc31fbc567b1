# Reviews

## 2027-01-08, at 56aabce
I found one bug, which is a missed optimization. I found no wrong value, no wrong known or needed bit, no newly read byte, no panic and nothing slow.

Each example is one block of `function(p, out)`, with `|` between its instructions.

### Bug: two signed shifts aren't combined, so their load reads all eight bytes
- **Input:** `w = load.64 0x1000 | a = sar.64 w, 40 | f = sar.64 a, 8 | store.32 out, f | return 0`
- **Right answer:** `w = load.16 0x1006 | f = sextract.32 w, 0, 16 | store.32 out, f | return 0`. The two shifts are `sar.64 w, 48`, and written that way, the function gets this answer. SPEC.md says that shifts are combined into extractions. README.md and TICKET.md say that shifts which combine into one field let a load shed its low bytes.
- **What it did:** `w = load.64 0x1000 | a = sar.64 w, 40 | f = shr.64 a, 8 | store.32 out, f | return 0`. The stored value is right, but the whole load and both shifts stay, even after optimizing again. With `store.16` or `store.64`, the load does become `load.16 0x1006`.

The shifts also stay apart if they read a parameter, or if the first is a `sextract`. Of 58,759 generated chains that amount to one field, 1,065 kept a wider load than the field needs.

### For the owner to decide
NOTES.md allows each of these, and the values are right. But each still reads eight bytes where TICKET.md asks for fewer "wherever it can".
1. **Should a move be allowed to add an instruction?** `w = load.64 p | f = sar.64 w, 56 | return f`, a signed top byte, stays as it is. So does the top nibble, `shr.64 w, 60`, until an unused `dead = add.64 p, 1` is added, and then it moves. This is NOTES.md's first question.
2. **Should a move that can't be paid for give way to one that's free?** `w = load.64 0x1000 | s = sar.64 w, 48 | f = and.64 s, -256 | return f` keeps its `load.64`. With `-128`, which needs one more bit, it gets `load.16 0x1006` and is no longer. This follows from NOTES.md's second question.
3. **Should a field that's used twice still move its load?** In `w = load.64 0x1000 | b = shr.64 w, 56 | n = and.64 b, 15 | store.8 out, n | return b`, the load has one use. Optimizing gives it a second, `n = uextract w, 56, 4`, and leaves it at 64 bits. A parser that splits a byte into nibbles meets this.
4. **Should an `add.64` of a constant always take in the skipped bytes?** In `s = select p, 0xf0, 0x80 | a = add.64 s, 12 | w = load.64 a | f = shr.64 w, 60 | return f`, it becomes `add.8 s, 12`, and the load stays.

### What I tried
All of it went through a separate program that adds the package, and a model of the machine in Python. Neither is committed.
- About 600,000 random functions, with loops, tests, shuffled blocks, chains of fields and addresses that wrap. Some were parsed, and some built with shared constants. Runs checked known bits, `known_in`, `may_reach` and needed bits. After optimizing once and three times, they checked stores, results, the blocks entered, each load's bytes, size, origins and reading the text back.
- 54,000 functions with an operand or a target swapped. `parse` accepted just those that a separate check of SSA form did.
- The ticket's six cases, names like the new `v7`, mnemonics as names, odd numbers, and one function's text inside another's.
- The analysis of 90,000 functions, against the version before the ticket. It was the same.
- Eleven new shapes, each at a quarter of a million and a million instructions or phi inputs, and one at nine million. Time was about linear, and no step took more than 2.5 s.
- bench/decoder.stet, against the version before branches were followed. It takes about 1.42 times the time and 1.2 times the memory, where 1.5 is allowed.
