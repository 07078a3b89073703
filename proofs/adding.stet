part of routines

// ## Rules
// A rule is a search and then a write. It treats each word by itself, so the rest of this proof
// can follow just one.

internal spec fn are_rules(program: [Instruction]) -> Bool {
  program.size % 2 == 0 and every at, instruction in program {
    if at % 2 == 0 { instruction is :search(_) } else { instruction is :write(_) }
  }
}

spec fn after_rule(word: u64, wanted: Pattern, change: Pattern) -> u64 {
  if is_match(word, wanted) { meaning.overwritten(word, change) } else { word }
}

// What some rules make of a word.
internal spec fn rewritten(word: u64, rules: [Instruction]) -> u64 {
  end = rules.size
  if end >= 2 and rules[end - 2] is :search(wanted) and rules[end - 1] is :write(change) {
    after_rule(rewritten(word, rules[..end - 2]), wanted, change)
  } else {
    word
  }
}

// Wherever they stand in a program, the first `count` rules do that to every stored word.
internal proof fn rules_are_run(
  state: State,
  program: [Instruction],
  rules: [Instruction],
  count: Int,
) {
  spec end = state.after(program, 2 * count)

  require are_rules(rules), state.is_at(program, rules), 0 <= 2 * count <= rules.size

  claim end.next == state.next + 2 * count
    and end.selected == state.selected
    and end.counts == state.counts
    and end.stack == state.stack
  claim end.compares == state.compares + count and end.writes == state.writes + count
  claim end.words.size == state.words.size and every slot, content in state.words {
    if content is some(word) {
      end.words[slot] == rewritten(word, rules[..2 * count])
    } else {
      end.words[slot] is none
    }
  }

  if count == 0 { return }
  rules_are_run(state, program, rules, count - 1)
  before = state.after(program, 2 * count - 2)
  prove rules[2 * count - 2] is :search(_) and rules[2 * count - 1] is :write(_)
  if rules[2 * count - 2] is :search(wanted) and rules[2 * count - 1] is :write(change) {
    prove state.after(program, 2 * count - 1) == before.step(:search(wanted))
    rule_is_run(before.words, wanted, change)
  }
}

proof fn rule_is_run(words: [u64?], wanted: Pattern, change: Pattern) {
  spec after = meaning.written(words, matches(words, range_list(0, words.size), wanted), change)
  claim every slot, content in words {
    if content is some(word) {
      after[slot] == after_rule(word, wanted, change)
    } else {
      after[slot] is none
    }
  }
}

// ## Rules in the responders

// True if the word gets its sum when it's tagged, doesn't change when it isn't, and keeps its tag.
internal spec fn adds_if_tagged(
  routine: [Instruction],
  word: u64,
  addend: Field,
  total: Field,
  carry: Int,
) -> Bool {
  tagged = Trace { word, is_tagged: true, spare_sets: 1 }.through(routine)
  untagged = Trace { word, is_tagged: false, spare_sets: 1 }.through(routine)
  tagged.is_tagged
    and meaning.is_added(word, tagged.word, addend, total, carry, anything)
    and not untagged.is_tagged
    and untagged.word == word
}

// With its searches kept to the top set, a rule rewrites just the words of that set.
proof fn kept_words_follow_rules(start: Trace, rules: [Instruction]) {
  spec end = start.through(rules.flat_map(instruction => among_kept(instruction)))

  require are_rules(rules), start.kept.size == 1

  claim end == Trace {
    ..start,
    word: if start.kept[0] { rewritten(start.word, rules) } else { start.word },
    is_tagged: end.is_tagged,
    compares: start.compares + rules.size / 2,
    writes: start.writes + rules.size / 2,
  }

  if rules.is_empty() { return }
  earlier = rules[..rules.size - 2]
  kept_words_follow_rules(start, earlier)
  if rules[rules.size - 2] is :search(wanted) and rules[rules.size - 1] is :write(change) {
    before = earlier.flat_map(instruction => among_kept(instruction))
    prove rules.flat_map(instruction => among_kept(instruction))
      == before + [:recall_tags, :narrow(wanted), :write(change)]
  }
}

proof fn responders_follow_rules(word: u64, is_tagged: Bool, rules: [Instruction]) {
  spec start = Trace { word, is_tagged, spare_sets: 1 }
  spec middle = rules.flat_map(instruction => among_kept(instruction))

  require are_rules(rules)

  claim start.through([:keep_tags] + middle + [:recall_tags, :drop_tags]) == Trace {
    ..start,
    word: if is_tagged { rewritten(word, rules) } else { word },
    compares: rules.size / 2,
    writes: rules.size / 2,
  }

  kept_words_follow_rules(start.step(:keep_tags), rules)
}

// ## The layout

spec data Layout { addend: Field, total: Field, carry: Int, among: Pattern }

spec fn Layout.is_valid(self) -> Bool {
  0 <= @carry < 64 and meaning.can_add(@addend, @total, @carry, @among)
}

// A mask of just this bit.
spec fn only(bit: Int) -> u64 {
  opaque

  claim every other in 0..64 { has_bit(result, other) == (other == bit) }

  if 0 <= bit < 64 { u64(1) <<% bit } else { 0 }
}

spec fn uses_of(masks: [u64], bit: Int) -> Int { masks.count(mask => has_bit(mask, bit)) }

proof fn masks_decide_layout(layout: Layout) {
  spec masks = [
    layout.addend.mask(),
    layout.total.mask(),
    u64(1) <<% layout.carry,
    layout.among.mask,
  ]

  require 0 <= layout.carry < 64

  claim layout.is_valid()
    == (layout.addend.width <= layout.total.width
      and every bit in 0..64 { uses_of(masks, bit) <= 1 })

  prove every bit in 0..64 {
    uses_of(masks, bit)
      == Int(meaning.is_in(layout.addend, bit))
        + Int(meaning.is_in(layout.total, bit))
        + Int(bit == layout.carry)
        + Int(has_bit(layout.among.mask, bit))
  }
}

// ## One place of the sum

spec fn Layout.digits(self, word: u64, place: Int) -> Digits {
  Digits {
    carry: has_bit(word, @carry),
    addend: place < @addend.width and has_bit(word, @addend.start + place),
    total: has_bit(word, @total.start + place),
  }
}

// What the rule for one row of the table makes of a word.
spec fn after_row(layout: Layout, word: u64, place: Int, row: Digits) -> u64 {
  if row.addend and place >= layout.addend.width { return word }
  addend_bit = if place < layout.addend.width { only(layout.addend.start + place) } else { 0 }
  total_bit = only(layout.total.start + place)
  incoming = with_bit(with_bit(layout.among, only(layout.carry), row.carry), addend_bit, row.addend)
  outgoing = with_bit(anything, only(layout.carry), row.total)
  after_rule(
    word,
    with_bit(incoming, total_bit, row.total),
    with_bit(outgoing, total_bit, not row.total),
  )
}

spec fn after_rows(layout: Layout, word: u64, place: Int, count: Int) -> u64 {
  if count <= 0 or count > 4 { return word }
  after_row(layout, after_rows(layout, word, place, count - 1), place, changing_rows[count - 1])
}

// True if the two words differ at most in the carry and this place of the total.
spec fn is_same_elsewhere(layout: Layout, before: u64, after: u64, place: Int) -> Bool {
  every bit in 0..64 {
    bit == layout.carry
      or bit == layout.total.start + place
      or has_bit(after, bit) == has_bit(before, bit)
  }
}

proof fn pattern_gains_a_bit(word: u64, pattern: Pattern, bit: Int, is_set: Bool) {
  spec longer = with_bit(pattern, only(bit), is_set)

  require 0 <= bit < 64, not has_bit(pattern.mask, bit)

  claim is_match(word, longer) == (is_match(word, pattern) and has_bit(word, bit) == is_set)
  claim every other in 0..64 {
    has_bit(longer.mask, other) == (other == bit or has_bit(pattern.mask, other))
  }

  claim every other in 0..64 {
    has_bit(meaning.overwritten(word, longer), other)
      == if other == bit { is_set } else { has_bit(meaning.overwritten(word, pattern), other) }
  }
}

proof fn row_is_applied(layout: Layout, word: u64, place: Int, row: Digits) {
  spec after = after_row(layout, word, place, row)

  require layout.is_valid(), 0 <= place < layout.total.width

  claim if is_match(word, layout.among) and layout.digits(word, place) == row {
    layout.digits(after, place)
      == Digits { carry: row.total, addend: row.addend, total: not row.total }
  } else {
    after == word
  }

  claim is_same_elsewhere(layout, word, after, place)
  claim is_match(after, layout.among) == is_match(word, layout.among)

  total_at = layout.total.start + place
  addend_at = layout.addend.start + place
  prove meaning.is_in(layout.total, total_at)
    and total_at != layout.carry
    and not has_bit(layout.among.mask, total_at)
    and not has_bit(layout.among.mask, layout.carry)
  with_carry = with_bit(layout.among, only(layout.carry), row.carry)
  pattern_gains_a_bit(word, layout.among, layout.carry, row.carry)
  if place < layout.addend.width {
    prove meaning.is_in(layout.addend, addend_at)
      and addend_at != total_at
      and addend_at != layout.carry
      and not has_bit(layout.among.mask, addend_at)
    pattern_gains_a_bit(word, with_carry, addend_at, row.addend)
    pattern_gains_a_bit(
      word,
      with_bit(with_carry, only(addend_at), row.addend),
      total_at,
      row.total,
    )
  } else {
    prove with_bit(with_carry, 0, row.addend) == with_carry
    pattern_gains_a_bit(word, with_carry, total_at, row.total)
  }

  prove meaning.overwritten(word, anything) == word
  pattern_gains_a_bit(word, anything, layout.carry, row.total)
  pattern_gains_a_bit(
    word,
    with_bit(anything, only(layout.carry), row.total),
    total_at,
    not row.total,
  )
  meaning.match_is_by_bits(word, layout.among)
}

// The four rows, in their order, are a full adder.
proof fn rows_are_an_adder(layout: Layout, word: u64, place: Int) {
  spec after = after_rows(layout, word, place, 4)
  spec input = layout.digits(word, place)
  spec output = layout.digits(after, place)

  require layout.is_valid(), 0 <= place < layout.total.width

  claim if is_match(word, layout.among) {
    2 * Int(output.carry) + Int(output.total)
      == Int(input.carry) + Int(input.addend) + Int(input.total)
  } else {
    after == word
  }

  claim is_same_elsewhere(layout, word, after, place)

  row_is_applied(layout, after_rows(layout, word, place, 0), place, changing_rows[0])
  row_is_applied(layout, after_rows(layout, word, place, 1), place, changing_rows[1])
  row_is_applied(layout, after_rows(layout, word, place, 2), place, changing_rows[2])
  row_is_applied(layout, after_rows(layout, word, place, 3), place, changing_rows[3])
}

// ## The whole sum

spec fn carry_into(a: u64, b: u64, place: Int) -> Bool { has_bit((a +% b) ^ a ^ b, place) }

proof fn carry_ripples(a: u64, b: u64, place: Int) {
  require 0 <= place < 63
  claim 2 * Int(carry_into(a, b, place + 1)) + Int(has_bit(a +% b, place))
    == Int(carry_into(a, b, place)) + Int(has_bit(a, place)) + Int(has_bit(b, place))
}

// True if a word that matches has the sum's bits below this place, and the carry into it.
spec fn is_partway(layout: Layout, word: u64, now: u64, place: Int) -> Bool {
  opaque

  if not is_match(word, layout.among) { return now == word }
  a = layout.addend.get(word)
  b = layout.total.get(word)
  every bit in 0..64 {
    has_bit(now, bit)
      == if bit == layout.carry {
        carry_into(a, b, place)
      } else if 0 <= bit - layout.total.start < place {
        has_bit(a +% b, bit - layout.total.start)
      } else {
        has_bit(word, bit)
      }
  }
}

proof fn place_is_added(layout: Layout, word: u64, now: u64, place: Int) {
  spec after = after_rows(layout, now, place, 4)

  require layout.is_valid(), 0 <= place < layout.total.width, is_partway(layout, word, now, place)

  claim is_partway(layout, word, after, place + 1)

  unfold is_partway(layout, word, now, place)
  rows_are_an_adder(layout, now, place)
  if not is_match(word, layout.among) { return }

  a = layout.addend.get(word)
  b = layout.total.get(word)
  prove not meaning.is_in(layout.total, layout.carry)
  meaning.match_is_by_bits(word, layout.among)
  prove is_match(now, layout.among)
  prove layout.digits(now, place) == Digits {
    carry: carry_into(a, b, place),
    addend: has_bit(a, place),
    total: has_bit(b, place),
  }

  carry_ripples(a, b, place)
}

proof fn bits_make_the_sum(a: u64, b: u64, low: u64, width: Int) {
  require 1 <= width < 64
  require every bit in 0..64 {
    if bit < width {
      has_bit(low, bit) == has_bit(a +% b, bit)
    } else {
      not has_bit(low, bit) and not has_bit(a, bit) and not has_bit(b, bit)
    }
  }

  claim low + (if carry_into(a, b, width) { 1 << width } else { 0 }) == a + b

  prove low == (a +% b) & ~(u64.max_value() <<% width) by bits

  sum_has_one_more_bit(a, b, width)
}

proof fn sum_has_one_more_bit(a: u64, b: u64, width: Int) {
  spec low = (a +% b) & ~(u64.max_value() <<% width)

  require 1 <= width < 64, a >> width == 0, b >> width == 0

  claim low + (if carry_into(a, b, width) { u64(1) <<% width } else { 0 }) == a + b by bits
  claim u64(1) <<% width == 1 << width
}

proof fn sum_is_whole(layout: Layout, word: u64, now: u64) {
  spec total = layout.total

  require layout.is_valid(), is_partway(layout, word, now, total.width)

  claim meaning.is_added(word, now, layout.addend, total, layout.carry, layout.among)

  if not is_match(word, layout.among) { return }
  prove not meaning.is_in(total, layout.carry)
  bits_make_the_sum(layout.addend.get(word), total.get(word), total.get(now), total.width)
}
