# associative
This Stet package simulates a computer that finds its data by content, for people who study unusual ways to search. The machine has no data addresses. One instruction compares a pattern with every stored word and tags those that match, and another rewrites chosen bits in all of the tagged words together. Programs build sorting, minimum finding and addition out of such steps.

You give the machine some records and a program. It gives back the records that the program selected, and how much work that took.

## A first program
Add the package to your program with `stet add DIR lab/associative`, where DIR is this folder. Put this in src/main.stet, and run it with `stet run src/main.stet`. It lists the prices of the items that are in stock, lowest first.

```stet
import lab/associative { Field, Instruction, Machine, encode }
import lab/associative/routines

const price = Field { start: 0, width: 16 }
const in_stock = Field { start: 16, width: 1 }

fn main() {
  var machine = Machine.new()
  machine.load([price.pack(70) | in_stock.pack(1), price.pack(20), price.pack(45) | in_stock.pack(1)])

  program: List<Instruction> = [:search(in_stock.holding(1))] + routines.sort(price)
  outcome = machine.run(encode(program))
  Console.print("{outcome.selected.map(word => price.get(word))}")  // [45, 70]
  Console.print("{outcome.passes.compares} compares")  // 23 compares
}
```

demo/main.stet is a longer example, which scores a race by adding, erasing, stepping, finding a minimum and sorting. In this folder, build it with `stet build demo/main.stet -o tmp/demo`, and run tmp/demo.

## The basics
- A **record** is one 64-bit **word**. A **field** is a run of a word's bits that holds an unsigned number, such as the price above.
- Each word is stored in a **slot**, and **storage order** is the order of the slots. A new record takes the first empty slot, so after an erase it can come before an older one.
- A **pattern** has bits and a mask. A word matches it if the two agree in every bit of the mask. The pattern `anything` has an empty mask, so it matches every stored word. An empty slot never matches.
- A search **tags** the words that match, and the tagged words are called the **responders**. Most instructions work on the responders.
- To **select** a word is to add a copy of it to the run's result, which is called its **outcome**.
- A **pass** is one compare or one write, however many bits its mask has and however many words respond. It counts even if nothing responds, or the machine is empty. Reading, counting, jumping and only moving tags aren't passes.

| Call | What it does |
|-|-|
| `Machine.new()` | Makes an empty machine. |
| `machine.load(records)` | Puts each record in the first empty slot, untagged. Memory grows as needed. |
| `machine.run(bytes)` | Runs a program to its end, and returns an outcome with `selected`, `counts` and `passes`. |
| `machine.records()` | Returns every stored word, in storage order, without running a pass. |
| `machine.record_count()`, `machine.responder_count()` | Count the stored words or the responders, without running a pass. |
| `encode(instructions)`, `decode(bytes)` | Convert between instructions and their bytes. |
| `Field { start, width }` | Names a field. It has `pack(value)` to make a word, `get(word)` to read one, and `holding(value)` to make a pattern. |

Words and tags last from one run to the next. Bytes that aren't a program fail with `InvalidProgram`, and none of them runs. A field outside the word panics, and so does a value that's too large for its field.

A program can loop forever or use up your memory. **If you don't trust the bytes, set both of the limits** in [Limits and memory](#limits-and-memory).

## Instructions
Besides the tags, a run has two stacks for coming back to words later. Both start empty, and are dropped when the run ends. They're apart from each other, and neither brings back a word that has been erased.
- A **group** is the responders that a `split` untagged and set aside. `resume` tags them again and goes back to that point in the program, so the same instructions can handle each group in turn.
- A **kept set** is a copy of the tags that `keep_tags` made. The program can tag those words again as often as it likes, until it drops the set.

| Opcode | Instruction | Pass | What it does |
|-|-|-|-|
| 01 | `search(pattern)` | compare | Tags the stored words that match, and no others. |
| 02 | `narrow(pattern)` | compare | Untags the responders that don't match. |
| 03 | `prefer(pattern)` | compare | The same, unless none match, when it changes nothing. |
| 04 | `split(pattern)` | compare | As `prefer`, but if it untags any responders, it sets them aside as a group. |
| 05 | `exclude(pattern)` | compare | Untags the responders that match. |
| 10 | `write(pattern)` | write | Sets the masked bits of every responder. |
| 11 | `erase` | write | Empties every responder's slot. |
| 20 | `keep_first` | | Untags every responder but the first. |
| 21 | `read_next` | | Selects the first responder, if there is one, and untags it. |
| 22 | `read_all` | | Selects every responder, in storage order, and leaves them tagged. |
| 23 | `count` | | Adds the number of responders, which may be 0, to the outcome's `counts`. It changes nothing else. |
| 30 | `jump(distance)` | | Jumps. |
| 31 | `jump_if_any(distance)` | | Jumps if there's a responder. |
| 32 | `jump_if_none(distance)` | | Jumps if there's none. |
| 33 | `resume` | | Makes the group that was set aside last the responders, and goes back to just after its `split`. With no group left, it does nothing. |
| 34 | `resume_within(n)` | | As `resume`, but only if that group's `split` is among the n instructions just before this one. Otherwise it does nothing, and the group stays set aside. |
| 40 | `keep_tags` | | Keeps the set of responders, on top of any sets that were kept earlier, and leaves them tagged. |
| 41 | `recall_tags` | | Makes the words of the top set the responders. The set stays kept. |
| 42 | `invert_tags` | | Makes those words of the top set that aren't tagged the responders. The set stays kept. |
| 43 | `drop_tags` | | Drops the top set, and changes no tag. |

With no set kept, `recall_tags`, `invert_tags` and `drop_tags` do nothing.

`[:read_next, :jump_if_any(-1)]` steps through the responders. To step from a loop of your own, run `read_next` until it selects nothing, since `responder_count()` counts afresh each time.

### Their bytes
An instruction is its opcode byte, which the table gives in hex, and then its operand. Numbers are little-endian.
- A pattern is 8 bytes of bits and then 8 of mask. Bits outside the mask are ignored.
- A distance is 4 bytes, signed, and counts instructions from the jump itself. It may reach just past the last instruction, which ends the run.
- The operand of `resume_within` is 4 bytes, unsigned.

### Counting
An outcome's `counts` has an entry for each time that a `count` was carried out, in that order, and every run starts a new list. Words that are only in a group or a kept set aren't responders, so they aren't counted. This counts the items in three price bands in one run.

```stet
import lab/associative { Field, Machine, anything, encode }
import lab/associative/routines

const price = Field { start: 0, width: 16 }

fn main() {
  var machine = Machine.new()
  prices: List<u64> = [999, 1000, 4999, 5000, 65535, 2500]
  machine.load(prices.map(amount => price.pack(amount)))

  program = [:search(anything), :keep_tags]
    + routines.choose(:number(price, :less, 1000))
    + [:count, :recall_tags]
    + routines.choose(:range(price, 1000, 4999))
    + [:count, :recall_tags]
    + routines.choose(:number(price, :at_least, 5000))
    + [:count]
  outcome = machine.run(encode(program))
  Console.print("{outcome.counts}")  // [1, 3, 2]
}
```

## Routines
A routine is a function in `associative/routines` that returns a list of the instructions above, to join with your own.

| Routine | What it does | Passes |
|-|-|-|
| `minimum(field)`, `maximum(field)` | Leaves tagged the responders with the least or greatest number, including ties. | A compare for each bit |
| `sort(field)` | Selects the responders in ascending order, with ties in storage order. | A compare for each distinct prefix of the numbers, short of the whole field |
| `add(addend, total, carry, among)` | Adds one field to another in every word that matches `among`, or in all of them. In those words, bit `carry` is left set just where the sum overflowed, and in the others it keeps its value. It fails if any of the four share a bit, or the addend is wider than the total. | For two fields of w bits, 4w + 1 compares and as many writes |
| `add_in_responders(addend, total, carry)` | The same addition, in the responders. It leaves just those words tagged, however their totals change. | The same as `add` |
| `choose(condition)` | Leaves tagged just those responders that meet the condition. It changes no word, selects nothing and needs no spare bit. | The compares below, and no write |

A sort with no responders still takes a compare for each bit.

A routine does the same wherever you put it, and leaves your groups and kept sets as they were. So `[:split(pattern)] + sort(field)` sorts just the responders that the `split` leaves, and a `resume` after it goes back to sort the others.

### Conditions
This finds the items with a price from 1000 to 4999, or with stock below their reorder level, and adds a fee to their prices.

```stet
import lab/associative { Condition, Field, Machine, anything, encode }
import lab/associative/routines

const price = Field { start: 0, width: 16 }
const stock = Field { start: 16, width: 8 }
const level = Field { start: 24, width: 4 }
const fee = Field { start: 28, width: 8 }

fn main() {
  var machine = Machine.new()
  machine.load([price.pack(900) | level.pack(5), price.pack(2500) | fee.pack(20), price.pack(5000)])

  wanted: Condition = :any([:range(price, 1000, 4999), :fields(stock, :less, level)])
  program = [:search(anything)]
    + routines.choose(wanted)
    + routines.add_in_responders(fee, price, carry: 36)
    + [:read_all]
  outcome = machine.run(encode(program))
  Console.print("{outcome.selected.map(word => price.get(word))}")  // [900, 2520]
}
```

| Condition | It's true if | Compares |
|-|-|-|
| `:pattern(pattern)` | The word matches. | 1 |
| `:number(field, comparison, n)` | The field compares so with n. | The field's width, or 0 if n is too large for the field |
| `:range(field, low, high)` | The field is from low to high, with both included. | Those of a `:number` for each end, so twice the width if both fit |
| `:fields(left, comparison, right)` | The left field compares so with the right. They may differ in width, overlap or be the same. | The sum of their widths, or the difference if they start at the same bit |
| `:all(list)`, `:any(list)` | All of the conditions are, or any is. All of an empty list is true, and any of it is false. | The sum of the conditions' |
| `:not(condition)` | The condition isn't. | The condition's |

A comparison is `:less`, `:at_most`, `:equal`, `:unequal`, `:at_least` or `:greater`. Numbers are unsigned, and may be any 64-bit value. Only memory limits how deeply conditions nest, in native code, JavaScript and Wasm, and `choose` takes time in proportion to the condition's size. But Stet's own `==`, hashing and printing use the stack, so don't use those on a very deep condition.

## Limits and memory
`run` has two limits, and both are off unless you set them. For bytes that you don't trust, set both, as in `machine.run(bytes, max_steps: 1_000_000, max_held: 100_000)`. `max_steps` alone doesn't limit memory, and running out of memory ends the calling program. `max_held` alone doesn't stop an endless loop that stays within it.

| Option | What it limits | The failure |
|-|-|-|
| `max_steps` | How many instructions the run carries out | `OutOfSteps` |
| `max_held` | How many records the run holds, and how long its program is | `OutOfRoom` |

Each failure has its limit, and the outcome until then as `so_far`, with its selected records, counts and passes. If both limits would stop the same instruction, the failure is `OutOfSteps`. What the run did before it stopped stays done, unless it's all or nothing.

### All or nothing
Pass `all_or_nothing: true` for a program that mustn't be left half done, such as an addition. If the run stops at either limit, every word, empty slot and tag is as it was before. The failure and its outcome so far are the same as without the option, and a run that ends is like any other. The run first copies the machine, and that copy doesn't count toward `max_held`.

### What a run holds
Every run starts out holding nothing, and responders don't count. An instruction that would have it hold more than `max_held` records isn't carried out. The run holds:
- one record for each time that it has selected a word
- one for each entry in `counts`, whatever its value
- one for each word that a group had when it was set aside, until the group is resumed
- one for each word that a set had when it was kept, or one for an empty set, until the set is dropped

The routines need this much room, on top of what the run already holds. Here r is the number of responders when the routine starts, or 1 if there are none.

| Routine | Room, in records |
|-|-|
| `sort` | r at most |
| `add_in_responders` | r |
| `choose` | (d + 2) × r at most, where d is how deeply `:all` and `:any` nest |

A `:not` adds nothing to d, so the example under "Conditions" needs at most 3r. `add_in_responders` and `choose` give all of their room back by their end.

### How long a program may be
With `max_held: n`, a program may be at most n + 1,000,000 bytes long. A shorter one's length doesn't count as held records. `decode`, and a run without `max_held`, accept any length.

A longer program fails with `OutOfRoom` and an empty outcome so far, whatever its bytes and whatever `max_steps` is. It isn't decoded, so the machine is unchanged, and the refusal takes no memory that grows with its length. **A program that's too long fails with the same message as one that holds too much,** which is "the program would hold more records than max_held, which is n". So if that's a surprise, look at the program's length too.

This can happen to a large condition. Each compare is 17 bytes or a few more, so one with tens of thousands of compares can be too long for a small limit.

### The memory that a run needs
A run with `max_held: n` needs at most **60 MB, plus 410 bytes × n, plus a byte for each slot** in the machine, or 10 for each slot with `all_or_nothing`. That's in a native build, on top of the machine and the bytes themselves. Slots come in blocks of 512, and empty ones count too. The sum is made of these parts.

| Part | The most that it takes |
|-|-|
| Decoding each byte of the program | 60 bytes |
| Each held record | 300 bytes, or 350 if the program both splits and keeps tags |
| The copy for `all_or_nothing`, however many steps follow | Under 9 bytes for each slot |

These are worst cases, since a list can take three times its size while it doubles. A decoded byte itself takes 25 bytes. A word that's a group by itself takes 88, and a kept set of one word about 110. A selected record or a count takes 8, or 24 at worst, and the words of a large group or set take as little as a bit each. The 350 is because the groups' lists keep their room once they've grown.

## Speed
Words are stored as 64 bit columns. A pass reads only the columns in its mask, 512 words at a time, and only a `search` visits blocks that have no responders. test/million.stet measured these on 1,048,576 random words, on one core of a Xeon with AVX-512.

| Job | Time |
|-|-:|
| Load them | 7 ms |
| Search for one word | 0.15 ms |
| Find the 64-bit minimum | 0.3 ms |
| Add two 31-bit fields in every word | 3 ms |
| Choose a range of a 16-bit field | 1 ms |
| Choose a range of all 64 bits | 6 ms |
| Compare two 31-bit fields | 3 ms |
| Count them all | 0.01 ms |
| Read them all | 4 ms |
| Step through them all | 80 ms |
| The same, with a `count` at each step | 3 s |
| Sort by all 64 bits, in 46 million passes | 0.8 s |

With `max_held`, each `split` is sized before it's carried out, so a sort takes up to twice as long. With `all_or_nothing`, each run first copies the machine, which takes about 4 ms for these words. A `count` looks afresh at each block that has responders, so programs that don't count pay nothing for it.

## What's proved
Stet proves these rules for every input, and not just for those that a test tries. meaning.stet describes a plain machine, which keeps a list of words and follows the table of instructions above. The real one, with its bit columns, is proved against it for every memory and every program. proved.stet has the rules that span several calls, and `stet prove --list-claims` lists them all.

**The machine**
- A search tags just the stored words that match. No instruction ever leaves an empty slot tagged, whatever its mask.
- A write sets the masked bits of tagged words, and changes no other bit, word or tag.
- Stepping with `[:read_next, :jump_if_any(-1)]` selects each responder exactly once, in storage order.
- Each count is exactly the number of responders at that moment, wherever it stands. It takes one step and no pass, selects nothing, and changes no word, tag, group or kept set. No other instruction adds or changes a count, and every run starts with none.
- A run leaves the words and tags that the plain machine does, with the same selected records, counts and passes, even if it stops at a limit.
- The exception is an all-or-nothing run that fails. It reports the same failure and outcome so far, but leaves the machine exactly as it was before the run.
- Unless its bytes are refused, a run fails with `OutOfSteps` just when it has taken `max_steps` steps and the program hasn't ended.
- A run never holds more than `max_held`. If its program is short enough, it fails with `OutOfRoom` just when it has a step left and that step would hold more, and that step isn't carried out. Otherwise the limit changes nothing.
- A program that's longer than `max_held` + 1,000,000 bytes always fails with `OutOfRoom` and an empty outcome, leaves the machine as it was, and is never decoded. The memory that the refusal takes is only tested.
- Between instructions, the lists of selected records, of counts, of groups and of kept sets never have more than `max_held` entries, whatever the bytes. What that comes to in bytes is only measured.
- `load` puts each record in the first empty slot, untagged, and overwrites no word. A program that neither writes nor erases changes no word. `records()`, `record_count()` and `responder_count()` report what's there.
- `load` always ends without a panic, and so does a run with `max_steps`, whatever its bytes. Without `max_steps`, a run goes on until the program ends or it's out of room, and can only panic after 2^63 instructions.

**Bytes**
- Decoding any bytes ends without a panic. It accepts the encoding of every program whose jumps stay inside it, and returns that program. It accepts nothing else.
- A run fails with `InvalidProgram` just when its bytes are short enough for `max_held` and decoding them fails, and then leaves the machine as it was.

**Routines and fields**
- `minimum` and `maximum` leave tagged just the responders with the least or greatest number.
- `sort` selects each responder once, in ascending order, with ties in storage order.
- `add` leaves the whole sum in the total and the carry bit of every word that matches, and changes no other bit. It accepts every layout in which no bit is shared and the addend is no wider than the total, and no other.
- `add_in_responders` does that to the responders, changes no other word, and leaves just those words tagged. It accepts the same layouts.
- `choose` leaves tagged just those responders for which ordinary arithmetic says that the condition is true. It changes no word and selects nothing.
- Turning a condition into instructions always ends without a panic, however deeply it nests.
- `add_in_responders` and `choose` never run out of room if they have what "What a run holds" says they need. For `choose`, that includes its bytes being short enough. An addition's always are.
- No routine adds a count.
- Each routine takes exactly the passes that the tables above give, except that a sort with no responders takes a compare for each bit.
- Wherever it stands in a program, and however the run got to its first instruction, each routine does step for step what it would in a run of its own. It runs none of your instructions, goes on to the next one, and leaves your groups and kept sets as they were, with none of its own.
- `get` returns just a field's bits. A value that's packed into a field is read back from it, and sets no bit outside it.

**Where the proofs stop**
- A routine's answer is proved only if it runs from its first instruction to its end. If you jump into the middle of it, or a limit stops it partway, the tags may be wrong, and an addition may leave totals that are neither the old number nor the sum. With `all_or_nothing`, a limit can't do that.
- They assume the claims of Stet's own libraries, and that memory doesn't run out.

## What's only tested
- That the opcodes and operands are the bytes in the table above, the offset and problem in an `InvalidProgram`, which `InvalidLayout` an addition fails with, and the errors' messages.
- That meaning.stet says what the table of instructions does, beyond the rules above. Generated programs are compared with a second model, tests/model.tests, which shares no code with it. The routines are also compared with ordinary arithmetic and sorting, up to a million words.
- That a held record costs at most 300 bytes, or 350 with both groups and kept sets, that decoding takes at most 60 for each byte and `all_or_nothing` under 9 for each slot, and so the most memory that a run needs. Also that refusing 10,000,000 bytes takes under 1 MB, and that a sort needs room for just its responders. test/held.stet runs endless loops, the longest programs that a limit allows and a million-word sort under a cap on memory.
- That deep conditions work in JavaScript and Wasm builds. test/deep.stet goes 1,000,000 deep, and test/deep_builds.sh runs it in both, under node.
- The demo. Speed is only measured.

Checked at run time: that a `Field` is inside the word, that a value fits its field, that `carry` is from 0 to 63, and that `record_count()` fits a Size. The build also keeps some checks on indexes and counts, though they're proved never to fail.

## Working on the package
Run `stet prove --thorough` and then `stet test --thorough --scripts` to check all of the above. NOTES.md has the rules that a change has to keep.

| Where | What's there |
|-|-|
| associative.stet | The public calls. running.stet has the steps of a run and its limits. |
| routines.stet, routines/ | The routines, with a file for each job. Their lemmas are in proofs/. |
| instructions.stet, patterns.stet, conditions.stet | The instructions and their bytes, patterns and fields, and conditions. |
| core/ | The bit columns, the tags, the groups and the kept sets. |
| meaning.stet, proved.stet | The plain machine, and the claims that span several calls. |
| tests/, test/ | The tests that span modules, and the scripts that try large inputs. |

meaning.stet, tests/model.tests and the spec functions in the proofs look like the code that they check. Keep them apart from it and from each other, since one slip would otherwise change both.
