part of routines

// Wherever it stands in a program, `minimum` leaves just the least of the responders tagged.
internal proof fn minimum_is_found(state: State, program: [Instruction], field: Field) {
  require state.is_at(program, minimum(field))
  claim state.after(program, field.width) == State {
    ..state,
    tagged: meaning.least(state.words, state.tagged, field),
    next: state.next + field.width,
    compares: state.compares + field.width,
  }

  bits_are_preferred(state, program, field, false, 0)
  winners_are_best(state.words, state.tagged, field, false, 0)
}

internal proof fn maximum_is_found(state: State, program: [Instruction], field: Field) {
  require state.is_at(program, maximum(field))
  claim state.after(program, field.width) == State {
    ..state,
    tagged: meaning.greatest(state.words, state.tagged, field),
    next: state.next + field.width,
    compares: state.compares + field.width,
  }

  bits_are_preferred(state, program, field, true, 0)
  winners_are_best(state.words, state.tagged, field, true, 0)
}

// ## A field's bits, from the top

// Looks for a one or a zero, in the bit that has `depth` of the field's bits above it.
spec fn bit_pattern(field: Field, depth: Int, wants_one: Bool) -> Pattern {
  require 0 <= depth < field.width

  bit = u64(1) <<% (field.start + field.width - 1 - depth)
  Pattern { bits: if wants_one { bit } else { 0 }, mask: bit }
}

// True if the slots are all occupied, and their numbers have the same top bits.
spec fn share_prefix(words: [u64?], slots: [Int], field: Field, depth: Int) -> Bool {
  every a in slots {
    word_in(words, a) is not none and every b in slots {
      prefix(words, a, field, depth) == prefix(words, b, field, depth)
    }
  }
}

proof fn prefix_grows(words: [u64?], slot: Int, field: Field, depth: Int) {
  spec is_zero = is_match(word_in(words, slot), bit_pattern(field, depth, false))

  require 0 <= depth < field.width, word_in(words, slot) is not none

  claim prefix(words, slot, field, depth + 1)
    == 2 * prefix(words, slot, field, depth) + Int(not is_zero)
  claim is_match(word_in(words, slot), bit_pattern(field, depth, true)) == not is_zero

  word = word_in(words, slot) else 0
  one_bit_is_matched(word, field.start + field.width - 1 - depth)
  shift_drops_a_bit(field.get(word), field.width - 1 - depth)
  number_fits(field, word)
}

proof fn one_bit_is_matched(word: u64, bit: Int) {
  require 0 <= bit < 64
  claim (word & (u64(1) <<% bit) == 0) == not has_bit(word, bit)
  claim (word & (u64(1) <<% bit) == u64(1) <<% bit) == has_bit(word, bit)
}

proof fn shift_drops_a_bit(number: u64, bit: Int) {
  require 0 <= bit < 64
  claim number >> bit
    == Int(has_bit(number, bit)) + if bit == 63 { 0 } else { 2 * (number >> (bit + 1)) }
}

proof fn number_fits(field: Field, word: u64) {
  claim field.width == 64 or field.get(word) >> field.width == 0
}

proof fn prefix_decides(words: [u64?], a: Int, b: Int, field: Field, depth: Int) {
  require 0 <= depth <= field.width, word_in(words, a) is not none, word_in(words, b) is not none
  require prefix(words, a, field, depth) < prefix(words, b, field, depth)
  claim number_in(words, a, field) < number_in(words, b, field)
  claim every deeper in depth..field.width + 1 {
    prefix(words, a, field, deeper) < prefix(words, b, field, deeper)
  }

  decreases field.width - depth

  if depth < field.width {
    prefix_grows(words, a, field, depth)
    prefix_grows(words, b, field, depth)  // Both prefixes gain a bit.
    prefix_decides(words, a, b, field, depth + 1)
  } else {
    unfold prefix(words, a, field, depth)
  }
}

// One bit divides slots that share a prefix into two groups that each share a longer one, and all
// of one group's numbers are below the other's.
proof fn bit_divides(words: [u64?], slots: [Int], field: Field, depth: Int) {
  spec zeros = matches(words, slots, bit_pattern(field, depth, false))
  spec ones = misses(words, slots, bit_pattern(field, depth, false))

  require 0 <= depth < field.width, share_prefix(words, slots, field, depth)

  claim ones == matches(words, slots, bit_pattern(field, depth, true))
  claim share_prefix(words, zeros, field, depth + 1) and share_prefix(words, ones, field, depth + 1)
  claim if zeros.is_empty() { ones == slots }
  claim if ones.is_empty() { zeros == slots }
  claim every slot in slots { zeros.has(slot) or ones.has(slot) }
  claim every a in zeros {
    every b in ones { number_in(words, a, field) < number_in(words, b, field) }
  } by {
    prefix_decides(words, a, b, field, depth + 1)
  }

  prove every slot in slots {
    prefix(words, slot, field, depth + 1)
        == 2 * prefix(words, slot, field, depth)
          + Int(not is_match(word_in(words, slot), bit_pattern(field, depth, false)))
      and is_match(word_in(words, slot), bit_pattern(field, depth, true))
        != is_match(word_in(words, slot), bit_pattern(field, depth, false))
  } by {
    prefix_grows(words, slot, field, depth)
  }
}

// ## Preferring each bit in turn

internal spec fn prefers_each_bit(routine: [Instruction], field: Field, wants_one: Bool) -> Bool {
  routine.size == field.width and every depth, instruction in routine {
    instruction == :prefer(bit_pattern(field, depth, wants_one))
  }
}

// The slots that are left once each bit from this depth on has been preferred.
spec fn winners(
  words: [u64?],
  slots: [Int],
  field: Field,
  wants_one: Bool,
  depth: Int,
) -> List<Int> {
  require 0 <= depth
  decreases field.width - depth

  if depth >= field.width { return slots }
  winners(
    words,
    preferred(words, slots, bit_pattern(field, depth, wants_one)),
    field,
    wants_one,
    depth + 1,
  )
}

proof fn steps_add_up(state: State, program: [Instruction], first: Int, then: Int) {
  require first >= 0, then >= 0
  claim state.after(program, first + then) == state.after(program, first).after(program, then)

  if then > 0 { steps_add_up(state, program, first, then - 1) }
}

proof fn bits_are_preferred(
  state: State,
  program: [Instruction],
  field: Field,
  wants_one: Bool,
  depth: Int,
) {
  spec left = field.width - depth

  require 0 <= depth <= field.width, 0 <= state.next <= program.size - left
  require every at in state.next..state.next + left {
    program[at] == :prefer(bit_pattern(field, depth + at - state.next, wants_one))
  }

  claim state.after(program, left) == State {
    ..state,
    tagged: winners(state.words, state.tagged, field, wants_one, depth),
    next: state.next + left,
    compares: state.compares + left,
  }

  decreases left

  if left > 0 {
    prove state.after(program, 1) == state.step(:prefer(bit_pattern(field, depth, wants_one)))
    bits_are_preferred(state.after(program, 1), program, field, wants_one, depth + 1)
    steps_add_up(state, program, 1, left - 1)
  }
}

spec fn is_best(words: [u64?], slots: [Int], field: Field, wants_one: Bool, slot: Int) -> Bool {
  every other in slots {
    if wants_one {
      number_in(words, slot, field) >= number_in(words, other, field)
    } else {
      number_in(words, slot, field) <= number_in(words, other, field)
    }
  }
}

proof fn filters_combine(
  slots: [Int],
  first: fn(Int) -> Bool,
  second: fn(Int) -> Bool,
  both: fn(Int) -> Bool,
) {
  require every slot in slots { both(slot) == (first(slot) and second(slot)) }
  claim slots.filter(first).filter(second) == slots.filter(both)
}

proof fn winners_are_best(words: [u64?], slots: [Int], field: Field, wants_one: Bool, depth: Int) {
  require 0 <= depth <= field.width, share_prefix(words, slots, field, depth)
  claim winners(words, slots, field, wants_one, depth)
    == slots.filter(slot => is_best(words, slots, field, wants_one, slot))
  decreases field.width - depth

  if depth == field.width {
    prove every slot in slots {
      prefix(words, slot, field, depth) == number_in(words, slot, field)
    }

    filter_all(slots, slot => is_best(words, slots, field, wants_one, slot))
    return
  }

  pattern = bit_pattern(field, depth, wants_one)
  staying = preferred(words, slots, pattern)
  bit_divides(words, slots, field, depth)
  winners_are_best(words, staying, field, wants_one, depth + 1)
  if not matches(words, slots, pattern).is_empty() {
    prove every slot in slots {
      is_best(words, slots, field, wants_one, slot)
        == (is_match(word_in(words, slot), pattern)
          and is_best(words, staying, field, wants_one, slot))
    } by {
      prove slots.has(staying[0])
    }

    filters_combine(
      slots,
      slot => is_match(word_in(words, slot), pattern),
      slot => is_best(words, staying, field, wants_one, slot),
      slot => is_best(words, slots, field, wants_one, slot),
    )
  }
}
