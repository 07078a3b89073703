# Notes

## Open questions about the spec
None is open. SPEC.md is a brief, so these were decided here.
- **How wide is a word?** 64 bits, and a record is one word.
- **Is a million words a limit?** No. It's the size that the machine is timed at, and memory grows as records are loaded.
- **What is storage order once words have been erased?** The order of the slots. A new record takes the first empty slot, so it can come before an older one.
- **What is a pass?** One compare or one write, however many bits its mask has and however many words respond. Reading, counting, jumping and only moving tags aren't passes.
- **How much of `max_held` does a kept set of tags take?** One for each word, as a group does. An empty one takes 1, since a loop could otherwise keep them without end. So a routine that keeps tags needs some room even with no responders.
- **Does a count take room under `max_held`?** Yes, 1 for each, whatever its value. The ticket for `count` doesn't mention the limit, but a loop could otherwise add counts without end, against rule 11. So a `count` that wouldn't fit isn't carried out, and the run fails with `OutOfRoom`.

## Rules that must always hold
1. A search tags every stored word that matches under the mask, and no other.
2. A write changes only the masked bits of tagged words.
3. Stepping through responders visits each exactly once, in storage order.
4. Empty slots never match anything, even a pattern that ignores every bit.
5. A record comes back as it was loaded, unless a program wrote to it or erased it.
6. Bytes that aren't a program are refused before any of them runs, and never crash the caller.
7. Addition, minimum finding and sorting give the answers that ordinary arithmetic does, and the pass counts are exact.
8. A routine does the same wherever it stands in a program. It never runs the program's own instructions again, skips them, or touches its groups or the tags that it has kept.
9. An opcode keeps its meaning, so saved bytes run as before, unless they're too long for `max_held`.
10. A run never holds more than `max_held`. One that stays within it, and whose program is at most `max_held` + 1,000,000 bytes long, is just as it would be with no limit.
11. With `max_held` set, a run's memory is bounded by that limit and the machine's size, whatever the bytes and however many steps it takes.
12. A condition leaves tagged exactly those responders for which ordinary arithmetic says that it's true. It changes no word and selects nothing, and its compares depend on the condition alone.
13. Adding in the responders changes only their totals and carry bits, and leaves just those words tagged.
14. An empty slot never responds, whatever the condition or the instructions.
15. A condition, or an addition in the responders, gives back all the room that it took under `max_held`.
16. Each count is exactly the number of responders at that moment. An outcome has one for each `count` that its run carried out, in order, even if the run stopped at a limit.
17. Counting changes no word, tag, group or kept set.
18. An all-or-nothing run that fails leaves the machine exactly as it was.
19. A condition of any depth that fits in memory gives its right answer.

## Other rules
- A write doesn't change which words are tagged, even if they no longer match.
- A pass counts even if the memory is empty or nothing responds.
- Groups that `split` set aside are dropped when the run ends. A word that's erased while it's set aside isn't tagged by `resume`.
- Kept tags are dropped when the run ends too, and a word that's erased while its tag is kept is never tagged again.
- Kept tags and groups are apart, so `resume` neither drops nor brings back a kept set.
- `sort` moves no word, and leaves the greatest ones tagged. With no responders, it still takes a compare for each bit.
- Bytes saved from a `sort` that ends with a plain `resume` (33) take the program's groups too. Encode the routine again to get one that doesn't.
- `resume_within` accepts any count, even one that reaches back past the start of the program.
- `add` changes the tags, so search again after it. `add_in_responders` doesn't.
- Erasing frees slots for later records, but memory never shrinks.
- The outcome so far of an all-or-nothing run can have records that the machine no longer does, since the writes that made them were undone.
