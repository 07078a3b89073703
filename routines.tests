import random
import ./associative { OutOfRoom, Outcome, Passes, anything, encode }
import ./tests/helpers { four_words, high_digit, machine_with, odd, random_words, whole_word }

// ## The minimum and the maximum

// Runs a routine on the records that match, and selects the responders that it leaves.
fn left_by(routine: [Instruction], records: [u64], among: Pattern = anything) -> Outcome {
  var machine = machine_with(records)
  machine.run(encode([:search(among)]) + encode(routine) + encode([:read_all]))
}

test "the minimum and maximum keep their ties, and take a compare for each bit" {
  records: List<u64> = [0x15, 0x23, 0x3c, 0x43, 0x5c]
  low = Field { start: 0, width: 4 }
  expect left_by(minimum(low), records)
    == Outcome { selected: [0x23, 0x43], passes: Passes { compares: 5 } }
  expect left_by(maximum(low), records).selected == [0x3c, 0x5c]
}

expect left_by(minimum(whole_word), []).selected == []
expect left_by(minimum(whole_word), [u64.max_value()]).selected == [u64.max_value()]
expect left_by(maximum(whole_word), [1, 1 << 63, 0]).selected == [1 << 63]

test "they agree with a plain scan of the responders" (field: Field, extra: List<u64>, seed: u64) {
  records = random_words(600, seed) + extra
  candidates = records.filter(word => word & 1 == 1)
  keys = candidates.map(word => field.get(word))
  expect left_by(minimum(field), records, odd).selected
    == candidates.filter(word => field.get(word) == keys.min())
  expect left_by(maximum(field), records, odd).selected
    == candidates.filter(word => field.get(word) == keys.max())
}

// ## Sorting

fn sorted_on_machine(key: Field, records: [u64], among: Pattern = anything) -> Outcome {
  var machine = machine_with(records)
  outcome = machine.run(encode([:search(among)]) + encode(sort(key)))
  expect machine.records() == records
  outcome
}

test "a sort, worked by hand" {
  // After the search, there's a compare for the empty prefix, and one each for 0 and 1.
  outcome = sorted_on_machine(Field { start: 0, width: 2 }, [0x13, 0x20, 0x33, 0x41])
  expect outcome == Outcome { selected: [0x20, 0x41, 0x13, 0x33], passes: Passes { compares: 4 } }
}

expect sorted_on_machine(whole_word, []).selected == []

expect sorted_on_machine(whole_word, [u64.max_value(), 0, 1 << 63]).selected
  == [0, 1 << 63, u64.max_value()]

test "sorting is stable, and takes a compare for each prefix" (
  key: Field,
  extra: List<u64>,
  seed: u64,
) {
  records = random_words(600, seed) + extra
  candidates = records.filter(word => word & 1 == 1)
  outcome = sorted_on_machine(key, records, odd)
  expect outcome.selected == candidates.sorted_by(word => key.get(word))

  var prefixes = 1
  for dropped in 1..key.width {
    prefixes += Set.of(candidates.map(word => key.get(word) >> dropped)).size
  }

  expect outcome.passes == Passes { compares: 1 + prefixes }
}

test "a sort needs room for just its responders" {
  var machine = machine_with(four_words)
  program = encode([:search(anything)] + sort(high_digit))
  expect machine.run(program, max_held: 4)
    == Outcome { selected: [0x11, 0x20, 0x31, 0x40], passes: Passes { compares: 8 } }
  expect machine.run(program, max_held: 3) fails OutOfRoom { .. }
}

// ## Sorting after the program's own splits

const split_by_parity: List<Instruction> = [:search(anything), :split(odd)]

test "a sort selects just the responders that it starts with" {
  var machine = machine_with(four_words)
  expect machine.run(encode(split_by_parity + sort(high_digit)))
    == Outcome { selected: [0x11, 0x31], passes: Passes { compares: 7 } }
  expect machine.run(encode([:read_all])).selected == [0x31]
}

test "a sort doesn't repeat what lies between it and an earlier split" {
  var machine = machine_with([0x11, 0x12])
  addition = add(Field { start: 0, width: 2 }, high_digit, 8)
  program = split_by_parity + addition + [:search(anything)] + sort(high_digit)
  expect machine.run(encode(program))
    == Outcome { selected: [0x21, 0x32], passes: Passes { compares: 20, writes: 13 } }
  expect machine.records() == [0x21, 0x32]
}

test "a loop can sort each group, and erase its greatest" {
  var machine = machine_with(four_words)
  expect machine.run(encode(split_by_parity + sort(high_digit) + [:erase, :resume]))
    == Outcome { selected: [0x11, 0x31, 0x20, 0x40], passes: Passes { compares: 13, writes: 2 } }
  expect machine.records() == [0x11, 0x20]
}

test "a saved sort that ends with a plain resume still takes every group" {
  var machine = machine_with(four_words)
  splits =
    [0x80, 0x40, 0x20, 0x10].map(bit => Instruction.split(Pattern { bits: 0, mask: u64(bit) }))
  expect machine.run(encode(split_by_parity + splits + [:read_all, :resume]))
    == Outcome { selected: [0x11, 0x31, 0x20, 0x40], passes: Passes { compares: 13 } }
}

// ## Addition

// Checks every bit of every word against ordinary arithmetic, and the passes against their formula.
fn expect_sums(records: [u64], addend: Field, total: Field, carry: Bit, among: Pattern) {
  var machine = machine_with(records)
  outcome = machine.run(encode(add(addend, total, carry, among)))
  passes = 1 + 4 * addend.width + 2 * (total.width - addend.width)
  expect outcome == Outcome { passes: Passes { compares: passes, writes: passes } }

  limit = u64(1) << total.width
  sums = records.map(word => {
    if (word ^ among.bits) & among.mask != 0 { return word }
    sum = addend.get(word) + total.get(word)
    others = word & ~(total.mask() | u64(1) << carry)
    others | total.pack(sum % limit) | (sum / limit) << carry
  })

  expect machine.records() == sums

  // The other form does the same to the responders of a search, and leaves them tagged.
  var other = machine_with(records)
  program = [:search(among)] + add_in_responders(addend, total, carry) + [:read_all]
  expect other.run(encode(program)) == Outcome {
    selected: sums.filter(word => (word ^ among.bits) & among.mask == 0),
    passes: Passes { compares: 1 + passes, writes: passes },
  }

  expect other.records() == sums
}

test "every sum of two small numbers, whatever the carry bit held" {
  addend = Field { start: 0, width: each(1..=4) }
  expect_sums(List.filled_by(512, n => u64(n)), addend, Field { start: 4, width: 4 }, 8, anything)
}

test "a carry ripples through the widest total" {
  total = Field { start: 2, width: 62 }
  expect_sums([u64.max_value(), total.mask(), 1], Field { start: 0, width: 1 }, total, 1, anything)
}

test "sums in any layout, in just the words that match" (seed: u64, stray_bits: u64) {
  var rng = random.new(seed)
  narrow_width = 1 + rng.below(31)
  widths = [narrow_width, narrow_width + rng.below(63 - 2 * narrow_width), 1, 1]
  var order = [0, 1, 2, 3], fields = [whole_word; 4], start = rng.below(65 - widths.sum())
  rng.shuffle(edit order)
  for which in order {
    fields[which] = Field { start, width: widths[which] }
    start += widths[which]
  }

  among = Pattern { bits: stray_bits, mask: fields[3].mask() }
  expect_sums(random_words(600, seed), fields[0], fields[1], fields[2].start, among)
}

test "the responders may be chosen by their total, and need room for one set" {
  var machine = machine_with([0x11, 0x21, 0x1f])
  addition = add_in_responders(Field { start: 0, width: 4 }, high_digit, 8)
  program = encode([:search(high_digit.holding(1))] + addition + [:read_all])
  expect machine.run(program, max_held: 1) fails OutOfRoom { .. }
  expect machine.run(program, max_held: 2).selected == [0x21, 0x10f]
  expect machine.records() == [0x21, 0x21, 0x10f]
}

test "a layout that would give wrong sums is refused" {
  low = Field { start: 0, width: 4 }
  high = Field { start: 4, width: 4 }
  expect add(low, Field { start: 3, width: 4 }, 8) fails :overlap
  expect add(low, high, each(0, 3, 4, 7)) fails :overlap
  expect add(low, high, 8, Pattern { bits: 0, mask: each(0x001, 0x010, 0x100) }) fails :overlap
  expect add(Field { start: 9, width: 5 }, high, 8) fails :addend_too_wide
  expect add_in_responders(low, Field { start: 3, width: 4 }, 8) fails :overlap
  expect add_in_responders(low, high, each(0, 3, 4, 7)) fails :overlap
  expect add_in_responders(Field { start: 9, width: 5 }, high, 8) fails :addend_too_wide
}

test "an addend that's too wide is reported before an overlap" {
  (width, message) = each(
    (5, "the addend is wider than the total"),
    (4, "the addend, the total, the carry and the condition can't share a bit"),
  )
  (addend, total) = (Field { start: 0, width }, Field { start: 3, width: 4 })
  expect add(addend, total, 8) fails refusal and "{refusal}" == message
  expect add_in_responders(addend, total, 8) fails refusal and "{refusal}" == message
}

// ## Joining routines

test "routines that are joined do what they do in separate runs" (seed: u64) {
  var rng = random.new(seed)
  records = random_words(rng.below(700), rng.next())
  var joined = machine_with(records), separate = machine_with(records)

  var program = List<Instruction>(), expected = Outcome {}
  for _ in 0..8 {
    key = Field { start: rng.below(8), width: 1 + rng.below(8) }
    pieces: List<List<Instruction>> = [
      [:search(anything)],
      [:search(odd)],
      [:read_next, :jump_if_any(-1)],
      [:write(key.holding(1))],
      [:erase],
      minimum(key),
      maximum(key),
      sort(key),
      sort(key),
      add(Field { start: 16, width: key.width }, key, 24),
      add_in_responders(Field { start: 16, width: key.width }, key, 24),
    ]

    piece = pieces[rng.below(pieces.size)]
    program += piece
    outcome = separate.run(encode(piece))
    expected.selected += outcome.selected
    expected.passes.compares += outcome.passes.compares
    expected.passes.writes += outcome.passes.writes
  }

  expect joined.run(encode(program + [:read_all])) == Outcome {
    ..expected,
    selected: expected.selected + separate.run(encode([:read_all])).selected,
  }

  expect joined.records() == separate.records()
}
