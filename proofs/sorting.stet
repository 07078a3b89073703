part of routines

// Wherever it stands in a program, `sort` selects the responders in order, if no group is waiting.
internal proof fn responders_are_sorted(state: State, program: [Instruction], field: Field) {
  spec order = sort_order(state.words, state.tagged, field, 0)

  require state.is_at(program, sort(field)), state.stack == [], meaning.is_ascending(state.tagged)

  claim meaning.is_sorted_from(state.words, state.tagged, field, order)
  claim state.after(program, sort_steps(state.words, state.tagged, field, 0) + 1) == State {
    ..state,
    tagged: meaning.greatest(state.words, state.tagged, field),
    next: state.next + field.width + 2,
    selected: state.selected + words_in(state.words, order),
    compares: state.compares + meaning.compares_to_sort(state.words, state.tagged, field),
  }

  prove share_prefix(state.words, state.tagged, field, 0)
  group_is_read(state, program, state.next, field, 0)
  order_is_sorted(state.words, state.tagged, field, 0)
  winners_are_best(state.words, state.tagged, field, true, 0)
  compares_count_prefixes(state.words, state.tagged, field, 0)
}

internal spec fn is_sort_at(program: [Instruction], start: Int, field: Field) -> Bool {
  0 <= start <= program.size - field.width - 2
    and (every depth in 0..field.width {
      program[start + depth] == :split(bit_pattern(field, depth, false))
    })
    and program[start + field.width] == :read_all
    and program[start + field.width + 1] == :resume_within(u32(field.width + 1))
}

// ## The same sort, as a recursion on the bits

spec fn zeros_at(words: [u64?], slots: [Int], field: Field, depth: Int) -> List<Int> {
  require 0 <= depth < field.width

  matches(words, slots, bit_pattern(field, depth, false))
}

spec fn ones_at(words: [u64?], slots: [Int], field: Field, depth: Int) -> List<Int> {
  require 0 <= depth < field.width

  misses(words, slots, bit_pattern(field, depth, false))
}

// The order in which the slots are selected, by the bits from this depth on.
internal spec fn sort_order(words: [u64?], slots: [Int], field: Field, depth: Int) -> List<Int> {
  require 0 <= depth
  decreases field.width - depth

  if depth >= field.width { return slots }
  zeros = zeros_at(words, slots, field, depth)
  ones = ones_at(words, slots, field, depth)
  if zeros.is_empty() or ones.is_empty() { return sort_order(words, slots, field, depth + 1) }
  sort_order(words, zeros, field, depth + 1) + sort_order(words, ones, field, depth + 1)
}

// How many instructions that takes, up to the last `resume_within`.
internal spec fn sort_steps(words: [u64?], slots: [Int], field: Field, depth: Int) -> Int {
  require 0 <= depth
  claim result >= 1
  decreases field.width - depth

  if depth >= field.width { return 1 }
  zeros = zeros_at(words, slots, field, depth)
  ones = ones_at(words, slots, field, depth)
  if zeros.is_empty() or ones.is_empty() { return 1 + sort_steps(words, slots, field, depth + 1) }
  2 + sort_steps(words, zeros, field, depth + 1) + sort_steps(words, ones, field, depth + 1)
}

spec fn sort_compares(words: [u64?], slots: [Int], field: Field, depth: Int) -> Int {
  require 0 <= depth
  decreases field.width - depth

  if depth >= field.width { return 0 }
  zeros = zeros_at(words, slots, field, depth)
  ones = ones_at(words, slots, field, depth)
  if zeros.is_empty() or ones.is_empty() {
    return 1 + sort_compares(words, slots, field, depth + 1)
  }

  1 + sort_compares(words, zeros, field, depth + 1) + sort_compares(words, ones, field, depth + 1)
}

// ## The machine follows the recursion

// From the split at this depth, the machine selects all of its responders, and reaches its last
// instruction with the stack as it found it.
proof fn group_is_read(state: State, program: [Instruction], start: Int, field: Field, depth: Int) {
  spec words = state.words

  require is_sort_at(program, start, field), 0 <= depth <= field.width, state.next == start + depth
  require share_prefix(words, state.tagged, field, depth)

  claim state.after(program, sort_steps(words, state.tagged, field, depth)) == State {
    ..state,
    tagged: winners(words, state.tagged, field, true, depth),
    next: start + field.width + 1,
    selected: state.selected + words_in(words, sort_order(words, state.tagged, field, depth)),
    compares: state.compares + sort_compares(words, state.tagged, field, depth),
  }

  decreases field.width - depth

  if depth == field.width {
    prove state.after(program, 1) == state.step(:read_all)
    return
  }

  zeros = zeros_at(words, state.tagged, field, depth)
  ones = ones_at(words, state.tagged, field, depth)
  bit_divides(words, state.tagged, field, depth)
  split = state.after(program, 1)
  prove split == state.step(:split(bit_pattern(field, depth, false)))
  group_is_read(split, program, start, field, depth + 1)
  first_steps = sort_steps(words, split.tagged, field, depth + 1)
  steps_add_up(state, program, 1, first_steps)
  if zeros.is_empty() or ones.is_empty() {
    prove split == State { ..state, next: state.next + 1, compares: state.compares + 1 }
    return
  }

  prove split.tagged == zeros
    and split.stack == state.stack + [meaning.Waiting { slots: ones, label: state.next + 1 }]
  read = state.after(program, 1 + first_steps)
  resumed = state.after(program, 2 + first_steps)
  filter_all(ones, slot => word_in(words, slot) is not none)
  prove resumed == read.step(:resume_within(u32(field.width + 1)))
  prove resumed == State { ..read, tagged: ones, stack: state.stack, next: state.next + 1 }
  group_is_read(resumed, program, start, field, depth + 1)
  steps_add_up(state, program, 2 + first_steps, sort_steps(words, ones, field, depth + 1))
}

// ## The recursion sorts

proof fn filter_stays_ascending(slots: [Int], test: fn(Int) -> Bool) {
  require meaning.is_ascending(slots)
  claim meaning.is_ascending(slots.filter(test))
}

proof fn order_is_sorted(words: [u64?], slots: [Int], field: Field, depth: Int) {
  require 0 <= depth <= field.width,
    share_prefix(words, slots, field, depth),
    meaning.is_ascending(slots)
  claim meaning.is_sorted_from(words, slots, field, sort_order(words, slots, field, depth))
  decreases field.width - depth

  if depth == field.width {
    prove every slot in slots {
      prefix(words, slot, field, depth) == number_in(words, slot, field)
    }

    return
  }

  zeros = zeros_at(words, slots, field, depth)
  ones = ones_at(words, slots, field, depth)
  bit_divides(words, slots, field, depth)
  if zeros.is_empty() or ones.is_empty() {
    order_is_sorted(words, slots, field, depth + 1)
    return
  }

  pattern = bit_pattern(field, depth, false)
  filter_stays_ascending(slots, slot => is_match(word_in(words, slot), pattern))
  order_is_sorted(words, zeros, field, depth + 1)
  order_is_sorted(words, ones, field, depth + 1)
  halves_are_joined(
    words,
    field,
    zeros,
    sort_order(words, zeros, field, depth + 1),
    ones,
    sort_order(words, ones, field, depth + 1),
  )
}

proof fn halves_are_joined(
  words: [u64?],
  field: Field,
  low: [Int],
  low_order: [Int],
  high: [Int],
  high_order: [Int],
) {
  require meaning.is_sorted_from(words, low, field, low_order),
    meaning.is_sorted_from(words, high, field, high_order)
  require every a in low {
    every b in high { number_in(words, a, field) < number_in(words, b, field) }
  }

  claim meaning.is_sorted_from(words, low + high, field, low_order + high_order)
}

// ## It takes a compare for each prefix

spec fn prefixes_from(words: [u64?], slots: [Int], field: Field, depth: Int) -> Int {
  range_list(depth, field.width)
    .sum(length => meaning.prefixes_of_length(words, slots, field, length))
}

proof fn shared_prefix_counts_once(words: [u64?], slots: [Int], field: Field, depth: Int) {
  require share_prefix(words, slots, field, depth)
  claim meaning.prefixes_of_length(words, slots, field, depth) == min(slots.size, 1)

  if slots.size > 0 {
    shared_prefix_counts_once(words, slots[..slots.size - 1], field, depth)
  }
}

proof fn prefixes_are_divided(words: [u64?], slots: [Int], field: Field, depth: Int, length: Int) {
  require 0 <= depth < length <= field.width, share_prefix(words, slots, field, depth)
  claim meaning.prefixes_of_length(words, slots, field, length)
    == meaning.prefixes_of_length(words, zeros_at(words, slots, field, depth), field, length)
      + meaning.prefixes_of_length(words, ones_at(words, slots, field, depth), field, length)

  if slots.last() is some(last) {
    earlier = slots[..slots.size - 1]
    pattern = bit_pattern(field, depth, false)
    prefixes_are_divided(words, earlier, field, depth, length)
    prove every other in earlier {
      if is_match(word_in(words, other), pattern) != is_match(word_in(words, last), pattern) {
        prefix(words, other, field, length) != prefix(words, last, field, length)
      }
    } by {
      prefix_grows(words, other, field, depth)
      prefix_grows(words, last, field, depth)
      if is_match(word_in(words, other), pattern) {
        prefix_decides(words, other, last, field, depth + 1)
      } else {
        prefix_decides(words, last, other, field, depth + 1)
      }
    }

    prove slots == earlier + [last]
  }
}

proof fn compares_count_prefixes(words: [u64?], slots: [Int], field: Field, depth: Int) {
  require 0 <= depth <= field.width, share_prefix(words, slots, field, depth)
  claim sort_compares(words, slots, field, depth)
    == if slots.is_empty() {
      field.width - depth
    } else {
      prefixes_from(words, slots, field, depth)
    }

  decreases field.width - depth

  if depth == field.width { return }
  zeros = zeros_at(words, slots, field, depth)
  ones = ones_at(words, slots, field, depth)
  bit_divides(words, slots, field, depth)
  shared_prefix_counts_once(words, slots, field, depth)
  prove range_list(depth, field.width) == [depth] + range_list(depth + 1, field.width)
  if zeros.is_empty() or ones.is_empty() {
    compares_count_prefixes(words, slots, field, depth + 1)
    return
  }

  compares_count_prefixes(words, zeros, field, depth + 1)
  compares_count_prefixes(words, ones, field, depth + 1)
  prove every length in depth + 1..field.width {
    meaning.prefixes_of_length(words, slots, field, length)
      == meaning.prefixes_of_length(words, zeros, field, length)
        + meaning.prefixes_of_length(words, ones, field, length)
  } by {
    prefixes_are_divided(words, slots, field, depth, length)
  }
}
