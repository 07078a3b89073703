# Reviews

## 2027-01-07, of eb0ec23
**No bug found.** Everything was tried from a separate program that added the package with `stet add`.

- README.md's three examples print what it says, and the demo's answers are right.
- 20,000 runs of random bytes agree with a model that was written from README.md's table, on the outcome, the stored words and each `InvalidProgram`. They had damaged bytes, extreme jumps, limits from 0 to 2^56, sizes on either side of 64 and 512, and loads into erased slots between runs.
- 20,000 programs that join `choose`, `count`, `sort`, `minimum` and kept tags agree with ordinary arithmetic, as do 1,943 additions in the responders. They had empty slots, ties, empty lists, overlapping and 64-bit fields, and numbers too large for their field.
- A million words sort correctly in under 1 s when they're random, reversed, all equal or heavily tied, and take at most 1.5 times as long with `max_held`. Loading them one at a time takes 0.4 s. test/million.stet's times are about README.md's.
- Programs that fill `max_held` with groups, then with kept sets of 17 sizes in turn, and then with selected records stay within README.md's bytes for each record.

### For the owner to decide
README.md names each of these gaps, so none is a bug. They're the ones that could hurt a user.

1. **A run that stops at a limit can leave records half changed, and can't be continued.** Load a word with the total 127 and the addend 1, in 8-bit fields, and run `add` with `max_steps: 34`. It fails with `OutOfSteps` and leaves the total at 112, neither 127 nor 128. Running it again with no limit gives 113. A caller has to copy the machine first to be safe.
2. **Neither limit covers the program's own size.** 10 MB of the byte 23, with `max_steps: 0` and `max_held: 0`, takes about 250 MB to decode. A caller who doesn't trust the bytes has to limit their length too.
3. **Both limits are off by default.** `[:search(anything), :read_all, :jump(-1)]` on two words took 800 MB in 6 s with only `max_steps` set, at 100 million, and nothing would stop it without that.
4. **A very deep condition stops the caller, with no error to catch.** `choose` on `:any` nested 1,000,000 deep, as folding a list two at a time would give, overflows the stack. 500,000 deep worked, and one flat `:any` doesn't nest at all.

## 2027-01-07, of 2cd63af
**No bug found.** This looked where the review above didn't: other targets, many runs on one machine, and a caller's mistakes. It too used a separate program that added the package.

- 300 programs that join `choose`, `count`, `add_in_responders`, `sort`, `erase`, `maximum` and stepping give the same records and compares in a plain build, one without AVX-512, a development build, JavaScript and Wasm. Conditions nested 1,000 deep give the right answer in all five, and in a page in the simulated browser. No real browser was at hand.
- A million words, used as a priority queue for 20,000 rounds of minimum, erase and load, agree with a heap. Stepping through a million from the caller's own loop takes 0.2 s. 16 tasks that each erase from a copy of one machine, and sort it, all get the right answer.
- 600,000 runs on one machine, most of them refused or stopped at a limit, stay within 2 MB. Decoding 8 to 17 MB takes about the 25 bytes for each byte that README.md gives, even just past a power of two.
- The messages and offsets are right for each kind of failure. A field outside the word (even by a later edit), a value too large for its field, a carry of 64 or -1 and a negative limit each panic at the caller's line.
- Building, encoding and running a flat `:any` take time in proportion to its length, up to 100,000 parts. On a million words, that many `:pattern`s take 7 s, and as many `:number(field, :equal, n)` on 20 bits take 63 s, since each is 20 compares.

### For the owner to decide
The four gaps above are still open, and the fourth is much nearer than it looked.

5. **In JavaScript and Wasm, `choose` overflows the stack at a depth of a few thousand, not a million.** Begin with a `:range`, wrap it n times as `:any([condition, :pattern(p)])`, and pass it to `choose`. Under node 22 it works at 2,200 and panics at 2,400, and as Wasm it works at 3,000 and panics at 4,000. A page panics at 3,000. Wrapping it as `:not(:all([:pattern(anything), condition]))` works at 1,400 and panics at 1,600 on both. So folding a list of a few thousand ids two at a time works natively, but not in a page. It isn't a bug, since the ticket for conditions asked for 1,000 and README.md says that the stack is the limit, but a browser with a smaller stack may not reach 1,000.
