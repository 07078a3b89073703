# Notes

## Open questions about the spec
None is open.

## Rules that must always hold
1. A search tags every stored word that matches under the mask, and no other.
2. A write changes only the masked bits of tagged words.
3. Stepping through responders visits each exactly once, in storage order.
4. An empty slot never matches or responds, whatever the instructions or the condition, even to a pattern that ignores every bit.
5. A record comes back as it was loaded, unless a program wrote to it or erased it.
6. Each count is exactly the number of responders at that moment, and counting changes no word, tag, group or kept set. An outcome has a count for each `count` that its run carried out, in order, even if the run stopped at a limit.
7. Bytes that aren't a program are refused before any of them runs, and never crash the caller.
8. An opcode keeps its meaning. So saved bytes keep theirs, even those of a routine that's now built another way, unless they're too long for `max_held`.
9. With `max_held` set, a run never holds more than that, and its memory is bounded by that limit and the machine's size, whatever the bytes and however many steps it takes. A run that stays within the limit, and whose program is at most `max_held` + 1,000,000 bytes long, is just as it would be with no limit.
10. An all-or-nothing run that fails leaves the machine exactly as it was.
11. Addition, minimum finding and sorting give the answers that ordinary arithmetic does, and the pass counts are exact.
12. Adding in the responders changes only their totals and carry bits, and leaves just those words tagged.
13. A condition, of any depth that fits in memory, leaves tagged exactly those responders for which ordinary arithmetic says that it's true. It changes no word and selects nothing, and its compares depend on the condition alone.
14. A routine does the same wherever it stands in a program. It never runs the program's own instructions again, skips them, or touches its groups or the tags that it has kept. A condition, or an addition in the responders, also gives back all the room that it took under `max_held`.

## Other rules
- A million words isn't a limit. It's just the size that the machine is timed at.
- A write doesn't change which words are tagged, even if they no longer match.
- Erasing frees slots for later records, but memory never shrinks.
- `resume_within` accepts any number, even one that reaches back past the start of the program.
- `sort` moves no word, and leaves the greatest ones tagged.
- `add` changes the tags, so search again after it.
- The outcome so far of an all-or-nothing run can have records that the machine no longer does, since the writes that made them were undone.
