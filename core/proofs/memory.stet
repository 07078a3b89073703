part of memory

// True if the list is in order, and has no slot that the whole lacks.
spec fn is_part_of(part: [Tags], whole: [Tags]) -> Bool {
  is_descending(part) and every tags in part {
    any source in whole {
      tags.block == source.block and blocks.is_within(tags.slots, source.slots)
    }
  }
}

// ## From columns to words

spec fn has_block(columns: Columns, block: Int) -> Bool {
  every column in columns { 0 <= block < column.size }
}

spec fn line_of(column: [Line], block: Int) -> Line {
  if 0 <= block < column.size { column[block] } else { no_slots }
}

// The bits that the columns have for a slot, even if it's empty.
spec fn bits_in(columns: Columns, block: Int, at: Int) -> u64 {
  opaque

  claim every bit in 0..64 {
    has_bit(result, bit) == has(line_of(columns[bit], block), at)
  }

  low_bits_in(columns, block, at, 64)
}

spec fn low_bits_in(columns: Columns, block: Int, at: Int, count: Int) -> u64 {
  require 0 <= count <= 64
  claim every bit in 0..64 {
    has_bit(result, bit) == (bit < count and has(line_of(columns[bit], block), at))
  } by {
    if count > 0 {
      set_bit_if(
        low_bits_in(columns, block, at, count - 1),
        count - 1,
        has(line_of(columns[count - 1], block), at),
      )
    }
  }

  if count == 0 { return 0 }
  is_set = has(line_of(columns[count - 1], block), at)
  low_bits_in(columns, block, at, count - 1) | if is_set { u64(1) <<% (count - 1) } else { 0 }
}

spec fn word_of(columns: Columns, occupied: [Line], block: Int, at: Int) -> u64? {
  if has(line_of(occupied, block), at) { bits_in(columns, block, at) } else { none }
}

spec fn contents_of(columns: Columns, occupied: [Line]) -> List<u64?> {
  opaque

  claim result.size == occupied.size * block_slots
  claim every slot in 0..result.size {
    result[slot] == word_of(columns, occupied, slot / block_slots, slot % block_slots)
  }

  range_list(0, occupied.size * block_slots)
    .map(slot => word_of(columns, occupied, slot / block_slots, slot % block_slots))
}

// ## From tags to the numbers of slots

// The numbers of a line's slots, up to a position in its block.
spec fn slots_before(block: Int, line: Line, end: Int) -> List<Int> {
  claim result.size == blocks.count_before(line, end)
  claim every slot in result {
    0 <= slot - block * block_slots < end and has(line, slot - block * block_slots)
  }

  if end <= 0 { return [] }
  earlier = slots_before(block, line, end - 1)
  if has(line, end - 1) { earlier + [block * block_slots + end - 1] } else { earlier }
}

spec fn slots_in(block: Int, line: Line) -> List<Int> {
  opaque

  claim result.size == blocks.size_of(line)
  claim result.is_empty() == (line == no_slots) by { blocks.only_no_slots_is_empty(line) }
  claim every slot in result {
    0 <= slot - block * block_slots < block_slots and has(line, slot - block * block_slots)
  }

  slots_before(block, line, block_slots)
}

spec fn slots_of(list: [Tags]) -> List<Int> {
  claim result.is_empty() == list.is_empty()

  last = list.last() else return []
  slots_in(last.block, last.slots) + slots_of(list[..list.size - 1])
}

proof fn line_is_filter(block: Int, line: Line, end: Int, test: fn(Int) -> Bool) {
  require end >= 0, every at in 0..end { has(line, at) == test(block * block_slots + at) }
  claim slots_before(block, line, end)
    == range_list(block * block_slots, block * block_slots + end).filter(test)

  if end > 0 { line_is_filter(block, line, end - 1, test) }
}

proof fn part_is_filter(block: Int, whole: Line, part: Line, end: Int, test: fn(Int) -> Bool) {
  require end >= 0
  require every at in 0..end {
    has(part, at) == (has(whole, at) and test(block * block_slots + at))
  }

  claim slots_before(block, part, end) == slots_before(block, whole, end).filter(test)

  if end > 0 { part_is_filter(block, whole, part, end - 1, test) }
}

proof fn tagged_are_stored(columns: Columns, occupied: [Line], list: [Tags]) {
  require every tags in list { is_occupied(tags, occupied) }
  claim every slot in slots_of(list) {
    slot >= 0 and word_in(contents_of(columns, occupied), slot) == bits_of(columns, slot)
  }

  if list.size > 0 { tagged_are_stored(columns, occupied, list[..list.size - 1]) }
}

spec fn bits_of(columns: Columns, slot: Int) -> u64 {
  bits_in(columns, slot / block_slots, slot % block_slots)
}

// ## Comparing

// True if the word matches in the bits that aren't left to compare.
spec fn agrees(word: u64, pattern: Pattern, bits_left: u64) -> Bool {
  (word ^ pattern.bits) & pattern.mask & ~bits_left == 0
}

proof fn matches_agree(word: u64, pattern: Pattern, bits_left: u64) {
  claim if is_match(word, pattern) { agrees(word, pattern, bits_left) }
  claim if bits_left == 0 and agrees(word, pattern, bits_left) { is_match(word, pattern) }
}

proof fn bit_is_compared(word: u64, pattern: Pattern, bits_left: u64) {
  require bits_left != 0, bits_left & ~pattern.mask == 0

  spec bit = bits_left.trailing_zeros()
  claim agrees(word, pattern, bits_left & (bits_left - 1))
    == (agrees(word, pattern, bits_left) and has_bit(word, bit) == has_bit(pattern.bits, bit))
}

proof fn column_is_compared(before: Line, after: Line, line: Line, flip: u64, at: Int) {
  require flip == 0 or flip == u64.max_value(), 0 <= at < block_slots
  require every lane in 0..lanes { after[lane] == before[lane] & (line[lane] ^ flip) }
  claim has(after, at) == (has(before, at) and has(line, at) == (flip == 0))
}

proof fn block_is_searched(
  columns: Columns,
  occupied: [Line],
  block: Int,
  slots: Line,
  pattern: Pattern,
) {
  spec words = contents_of(columns, occupied)
  spec start = block * block_slots

  require 0 <= block < occupied.size
  require every at in 0..block_slots {
    has(slots, at) == (has(occupied[block], at) and is_match(bits_in(columns, block, at), pattern))
  }

  claim matches(words, range_list(start, words.size), pattern)
    == slots_in(block, slots) + matches(words, range_list(start + block_slots, words.size), pattern)

  line_is_filter(block, slots, block_slots, slot => is_match(word_in(words, slot), pattern))
  prove range_list(start, words.size)
    == range_list(start, start + block_slots) + range_list(start + block_slots, words.size)
}

// The slots whose bits match, or those whose bits don't.
spec fn agreeing(columns: Columns, slots: [Int], pattern: Pattern, wanted: Bool) -> List<Int> {
  slots.filter(slot => is_match(bits_of(columns, slot), pattern) == wanted)
}

proof fn columns_decide(columns: Columns, occupied: [Line], list: [Tags], pattern: Pattern) {
  spec words = contents_of(columns, occupied)

  require every tags in list { is_occupied(tags, occupied) }

  claim agreeing(columns, slots_of(list), pattern, true) == matches(words, slots_of(list), pattern)
  claim agreeing(columns, slots_of(list), pattern, false) == misses(words, slots_of(list), pattern)

  tagged_are_stored(columns, occupied, list)
}

proof fn block_is_divided(
  columns: Columns,
  list: [Tags],
  slots: Line,
  rest: Line,
  pattern: Pattern,
) {
  spec last = list[list.size - 1]
  spec earlier = slots_of(list[..list.size - 1])

  require list.size > 0
  require every at in 0..block_slots {
    has(slots, at) == (has(last.slots, at) and is_match(bits_in(columns, last.block, at), pattern))
      and has(rest, at) == (has(last.slots, at) and not has(slots, at))
  }

  claim agreeing(columns, slots_of(list), pattern, true)
    == slots_in(last.block, slots) + agreeing(columns, earlier, pattern, true)
  claim agreeing(columns, slots_of(list), pattern, false)
    == slots_in(last.block, rest) + agreeing(columns, earlier, pattern, false)

  part_is_filter(
    last.block,
    last.slots,
    slots,
    block_slots,
    slot => is_match(bits_of(columns, slot), pattern) == true,
  )
  part_is_filter(
    last.block,
    last.slots,
    rest,
    block_slots,
    slot => is_match(bits_of(columns, slot), pattern) == false,
  )
  unfold slots_in(last.block, last.slots)
}

// ## Setting aside

proof fn each_matches_or_misses(words: [u64?], slots: [Int], pattern: Pattern) {
  claim matches(words, slots, pattern).size + misses(words, slots, pattern).size == slots.size

  if slots.last() is some(last) {
    each_matches_or_misses(words, slots[..slots.size - 1], pattern)
  }
}

spec fn stack_of(tags: [Tags], groups: [Group]) -> List<Waiting> {
  claim result.size == groups.size

  top = groups.last() else return []
  start = min(top.start, tags.size)
  stack_of(tags[..start], groups[..groups.size - 1])
    + [Waiting { slots: slots_of(tags[start..]), label: top.label }]
}

proof fn entries_hold_words(tags: [Tags], groups: [Group]) {
  require is_stack(tags, groups)
  claim groups.size <= tags.size <= meaning.words_waiting(stack_of(tags, groups))

  if groups.last() is some(top) {
    entries_hold_words(tags[..top.start], groups[..groups.size - 1])
    tags_have_slots(tags[top.start..])
  }
}

proof fn tags_have_slots(list: [Tags]) {
  claim list.size <= slots_of(list).size

  if list.size > 0 { tags_have_slots(list[..list.size - 1]) }
}

proof fn block_is_resumed(columns: Columns, occupied: [Line], list: [Tags], slots: Line) {
  spec words = contents_of(columns, occupied)
  spec last = list[list.size - 1]

  require list.size > 0, last.block < occupied.size
  require every at in 0..block_slots {
    has(slots, at) == (has(last.slots, at) and has(occupied[last.block], at))
  }

  claim stored(words, slots_of(list))
    == slots_in(last.block, slots) + stored(words, slots_of(list[..list.size - 1]))

  part_is_filter(
    last.block,
    last.slots,
    slots,
    block_slots,
    slot => word_in(words, slot) is not none,
  )
}

// ## Keeping tags

proof fn lists_hold_words(lists: [List<Tags>]) {
  claim lists.sum(list => max(list.size, 1))
    <= meaning.words_kept(lists.map(list => slots_of(list)))

  if lists.last() is some(last) {
    lists_hold_words(lists[..lists.size - 1])
    tags_have_slots(last)
  }
}

spec fn are_above(list: [Tags], block: Int) -> Bool {
  every tags in list { tags.block > block }
}

// A block's tags can only be in the first entry that isn't above it.
proof fn block_is_found(list: [Tags], next: Int, block: Int) {
  require is_descending(list), 0 <= next <= list.size, are_above(list[..next], block)
  require next == list.size or list[next].block <= block

  claim every at in 0..block_slots {
    is_tagged(list, block, at)
      == (next < list.size and list[next].block == block and has(list[next].slots, at))
  }
}

proof fn block_is_inverted(
  columns: Columns,
  occupied: [Line],
  responders: [Tags],
  list: [Tags],
  slots: Line,
) {
  spec words = contents_of(columns, occupied)
  spec tagged = slots_of(responders)
  spec last = list[list.size - 1]

  require list.size > 0, last.block < occupied.size
  require every at in 0..block_slots {
    has(slots, at)
      == (has(last.slots, at)
        and has(occupied[last.block], at)
        and not is_tagged(responders, last.block, at))
  }

  claim meaning.all_but(stored(words, slots_of(list)), tagged)
    == slots_in(last.block, slots)
      + meaning.all_but(stored(words, slots_of(list[..list.size - 1])), tagged)

  present = blocks.intersection(last.slots, occupied[last.block])
  block_is_resumed(columns, occupied, list, present)
  prove every at in 0..block_slots {
    tagged.has(last.block * block_slots + at) == is_tagged(responders, last.block, at)
  } by {
    tagged_are_listed(responders, last.block * block_slots + at)
  }

  part_is_filter(last.block, present, slots, block_slots, slot => not tagged.has(slot))
}

// ## Reading

proof fn lists_are_joined(a: [Tags], b: [Tags]) {
  claim slots_of(a + b) == slots_of(b) + slots_of(a)

  if b.size > 0 { lists_are_joined(a, b[..b.size - 1]) }
}

proof fn line_is_ascending(block: Int, line: Line, end: Int) {
  claim meaning.is_ascending(slots_before(block, line, end))

  if end > 0 { line_is_ascending(block, line, end - 1) }
}

proof fn tagged_are_ascending(list: [Tags]) {
  require is_descending(list)
  claim meaning.is_ascending(slots_of(list))
  claim every slot in slots_of(list) { slot >= list[list.size - 1].block * block_slots }

  if list.last() is some(last) {
    tagged_are_ascending(list[..list.size - 1])
    line_is_ascending(last.block, last.slots, block_slots)
  }
}

proof fn first_is_taken(block: Int, line: Line) {
  spec first = block * block_slots + blocks.first_of(line)

  require line != no_slots

  claim slots_in(block, blocks.first_only(line)) == [first]
  claim slots_in(block, line)
    == [first] + slots_in(block, blocks.without(line, blocks.first_only(line)))

  only = blocks.first_only(line)
  rest = blocks.without(line, only)
  line_is_cut(block, line, only, rest, block_slots)
}

proof fn line_is_cut(block: Int, line: Line, only: Line, rest: Line, end: Int) {
  spec first = blocks.first_of(line)

  require 0 <= end <= block_slots
  require every at in 0..block_slots {
    has(only, at) == (at == first) and has(rest, at) == (has(line, at) and at != first)
  }

  claim if end <= first {
    slots_before(block, only, end) == [] and slots_before(block, rest, end) == []
  } else {
    slots_before(block, only, end) == [block * block_slots + first]
  }

  claim slots_before(block, line, end)
    == slots_before(block, only, end) + slots_before(block, rest, end)

  if end > 0 { line_is_cut(block, line, only, rest, end - 1) }
}

proof fn gap_adds_nothing(block: Int, line: Line, from: Int, to: Int) {
  require 0 <= from <= to, every at in from..to { not has(line, at) }
  claim slots_before(block, line, to) == slots_before(block, line, from)
  decreases to - from

  if from < to { gap_adds_nothing(block, line, from, to - 1) }
}

// What each_bit needs, to read a lane: a set bit adds its word, and the gaps between add nothing.
proof fn lane_is_read(columns: Columns, occupied: [Line], block: Int, line: Line, lane: Int) {
  spec words = contents_of(columns, occupied)
  spec start = lane * 64

  require 0 <= block < occupied.size, blocks.is_within(line, occupied[block]), 0 <= lane < lanes

  claim slots_before(block, line, start + line[lane].trailing_zeros())
    == slots_before(block, line, start)
  claim every row in 0..64 {
    every next in row + 1..65 {
      if has_bit(line[lane], row) and (every k in row + 1..next { not has_bit(line[lane], k) }) {
        words_in(words, slots_before(block, line, start + next))
          == words_in(words, slots_before(block, line, start + row))
            + [bits_in(columns, block, start + row)]
      }
    }
  } by {
    gap_adds_nothing(block, line, start + row + 1, start + next)
  }

  prove every at in start..start + 64 { has(line, at) == has_bit(line[lane], at - start) }
  if line[lane] != 0 { blocks.lowest_bit_is_first(line[lane]) }
  gap_adds_nothing(block, line, start, start + line[lane].trailing_zeros())
}

proof fn block_is_stored(columns: Columns, occupied: [Line], block: Int) {
  spec words = contents_of(columns, occupied)
  spec start = block * block_slots

  require 0 <= block < occupied.size

  claim stored(words, range_list(0, start + block_slots))
    == stored(words, range_list(0, start)) + slots_in(block, occupied[block])

  line_is_filter(block, occupied[block], block_slots, slot => word_in(words, slot) is not none)
  prove range_list(0, start + block_slots)
    == range_list(0, start) + range_list(start, start + block_slots)
}

proof fn stored_are_counted(columns: Columns, occupied: [Line], end: Int) {
  require 0 <= end <= occupied.size
  claim stored(contents_of(columns, occupied), range_list(0, end * block_slots)).size
    == occupied[..end].sum(line => size_of(line))

  if end > 0 {
    stored_are_counted(columns, occupied, end - 1)
    block_is_stored(columns, occupied, end - 1)
  }
}

// ## Writing

spec fn is_tagged(list: [Tags], block: Int, at: Int) -> Bool {
  last = list.last() else return false
  (last.block == block and has(last.slots, at)) or is_tagged(list[..list.size - 1], block, at)
}

proof fn tagged_are_listed(list: [Tags], slot: Int) {
  require slot >= 0
  claim slots_of(list).has(slot) == is_tagged(list, slot / block_slots, slot % block_slots)

  if list.last() is some(last) {
    tagged_are_listed(list[..list.size - 1], slot)
    slot_is_listed(last.block, last.slots, block_slots, slot)
  }
}

proof fn slot_is_listed(block: Int, line: Line, end: Int, slot: Int) {
  spec at = slot - block * block_slots
  claim slots_before(block, line, end).has(slot) == (0 <= at < end and has(line, at))

  if end > 0 { slot_is_listed(block, line, end - 1, slot) }
}

// True if the column has changed just by giving the tagged slots this value.
spec fn is_set_to(before: [Line], after: [Line], list: [Tags], value: Bool) -> Bool {
  after.size == before.size and every block in 0..after.size {
    every at in 0..block_slots {
      has(after[block], at)
        == if is_tagged(list, block, at) { value } else { has(before[block], at) }
    }
  }
}

proof fn columns_are_written(
  before: Columns,
  after: Columns,
  occupied: [Line],
  list: [Tags],
  pattern: Pattern,
) {
  spec expected = meaning.written(contents_of(before, occupied), slots_of(list), pattern)

  require every column in before { column.size == occupied.size }
  require every bit in 0..word_bits {
    if has_bit(pattern.mask, bit) {
      is_set_to(before[bit], after[bit], list, has_bit(pattern.bits, bit))
    } else {
      after[bit] == before[bit]
    }
  }

  claim contents_of(after, occupied) == expected

  prove every slot in 0..expected.size { contents_of(after, occupied)[slot] == expected[slot] } by {
    block = slot / block_slots
    at = slot % block_slots
    word = bits_in(before, block, at)
    tagged_are_listed(list, slot)
    masked_bits_are_overwritten(word, pattern)
    blocks.same_bits_are_equal(
      bits_in(after, block, at),
      if is_tagged(list, block, at) { meaning.overwritten(word, pattern) } else { word },
    )
  }
}

proof fn masked_bits_are_overwritten(word: u64, pattern: Pattern) {
  claim every bit in 0..64 {
    has_bit(meaning.overwritten(word, pattern), bit)
      == if has_bit(pattern.mask, bit) { has_bit(pattern.bits, bit) } else { has_bit(word, bit) }
  }
}

proof fn slots_are_erased(columns: Columns, before: [Line], after: [Line], list: [Tags]) {
  spec expected = meaning.erased(contents_of(columns, before), slots_of(list))

  require is_set_to(before, after, list, false)

  claim contents_of(columns, after) == expected

  prove every slot in 0..expected.size { contents_of(columns, after)[slot] == expected[slot] } by {
    tagged_are_listed(list, slot)
  }
}
