part of memory

// ## One load after another

proof fn empty_grows(words: [u64?], from: Int, to: Int) {
  require from <= to
  claim meaning.empty_before(words, from) <= meaning.empty_before(words, to)
  decreases to - from

  if from < to { empty_grows(words, from, to - 1) }
}

proof fn load_uses_up_empty(before: [u64?], after: [u64?], records: [u64], slot: Int) {
  require meaning.is_loaded(before, after, records), slot >= 0
  claim meaning.empty_before(after, slot)
    == max(meaning.empty_before(before, slot) - records.size, 0)
  claim word_in(after, slot)
    == (word_in(before, slot) else records.get(meaning.empty_before(before, slot)))

  if slot > 0 { load_uses_up_empty(before, after, records, slot - 1) }
}

proof fn loads_are_joined(first: [u64?], second: [u64?], third: [u64?], a: [u64], b: [u64]) {
  require meaning.is_loaded(first, second, a), meaning.is_loaded(second, third, b)
  claim meaning.is_loaded(first, third, a + b)

  load_uses_up_empty(first, second, a, third.size)
  prove every slot, word in third {
    word == (word_in(first, slot) else (a + b).get(meaning.empty_before(first, slot)))
  } by {
    load_uses_up_empty(first, second, a, slot)
  }
}

proof fn block_is_added(before: Columns, occupied: [Line], after: Columns) {
  spec words = contents_of(before, occupied)
  spec grown = contents_of(after, occupied + [no_slots])

  require every bit in 0..word_bits {
    before[bit].size == occupied.size and after[bit] == before[bit] + [no_slots]
  }

  claim meaning.is_loaded(words, grown, [])

  prove every slot, word in grown { word == word_in(words, slot) }
}

// ## Placing records in a block's rows

// How many empty slots come before this one in its block.
spec fn rank(occupied: Line, at: Int) -> Int { at - blocks.count_before(occupied, at) }

// True if each empty slot before `end` has been given its record, as long as those lasted.
spec fn is_placed(
  occupied: Line,
  records: [u64],
  rows: Block,
  filled: Line,
  taken: Int,
  end: Int,
) -> Bool {
  taken == min(rank(occupied, end), records.size) and every at in 0..block_slots {
    has(filled, at) == (at < end and not has(occupied, at) and rank(occupied, at) < records.size)
      and rows[at % 64][at / 64] == if has(filled, at) { records[rank(occupied, at)] } else { 0 }
  }
}

// True if these are all of a lane's empty slots, from the first of them on.
spec fn is_rest_of_lane(empty: u64, occupied: Line, lane: Int) -> Bool {
  every row in 0..64 {
    has_bit(empty, row) == (row >= empty.trailing_zeros() and not has(occupied, lane * 64 + row))
  }
}

proof fn rank_grows(occupied: Line, from: Int, to: Int) {
  require 0 <= from <= to
  claim rank(occupied, from) <= rank(occupied, to)
  claim if every at in from..to { has(occupied, at) } { rank(occupied, from) == rank(occupied, to) }
  decreases to - from

  if from < to { rank_grows(occupied, from, to - 1) }
}

proof fn gap_is_passed(
  occupied: Line,
  records: [u64],
  rows: Block,
  filled: Line,
  taken: Int,
  from: Int,
  to: Int,
) {
  require 0 <= from <= to, is_placed(occupied, records, rows, filled, taken, from)
  require taken == records.size or every at in from..to { has(occupied, at) }
  claim is_placed(occupied, records, rows, filled, taken, to)
}

proof fn lane_is_begun(
  occupied: Line,
  records: [u64],
  rows: Block,
  filled: Line,
  taken: Int,
  lane: Int,
) {
  spec empty = ~occupied[lane]

  require 0 <= lane < lanes, is_placed(occupied, records, rows, filled, taken, lane * 64)

  claim is_rest_of_lane(empty, occupied, lane)
  claim is_placed(occupied, records, rows, filled, taken, lane * 64 + empty.trailing_zeros())

  gap_is_passed(
    occupied,
    records,
    rows,
    filled,
    taken,
    lane * 64,
    lane * 64 + empty.trailing_zeros(),
  )
}

proof fn record_is_placed(
  occupied: Line,
  records: [u64],
  rows_before: Block,
  rows: Block,
  filled_before: Line,
  filled: Line,
  taken: Int,
  lane: Int,
  empty: u64,
) {
  spec row = empty.trailing_zeros()
  spec left = empty & (empty - 1)

  require 0 <= lane < lanes,
    0 <= taken < records.size,
    empty != 0,
    is_rest_of_lane(empty, occupied, lane)
  require is_placed(occupied, records, rows_before, filled_before, taken, lane * 64 + row)
  require every i in 0..lanes {
    filled[i] == if i == lane { filled_before[i] | (u64(1) << row) } else { filled_before[i] }
      and every j in 0..64 {
        rows[j][i] == if i == lane and j == row { records[taken] } else { rows_before[j][i] }
      }
  }

  claim is_rest_of_lane(left, occupied, lane)
  claim is_placed(occupied, records, rows, filled, taken + 1, lane * 64 + left.trailing_zeros())

  blocks.lowest_bit_is_first(empty)
  if left != 0 { blocks.lowest_bit_is_first(left) }
  here = lane * 64 + row
  prove every at in 0..block_slots {
    has(filled, at) == (has(filled_before, at) or at == here)
  } by {
    set_bit_if(filled_before[lane], row, true)  // Only this row's bit is new.
    unfold has(filled, at)
  }

  prove is_placed(occupied, records, rows, filled, taken + 1, here + 1)

  gap_is_passed(
    occupied,
    records,
    rows,
    filled,
    taken + 1,
    here + 1,
    lane * 64 + left.trailing_zeros(),
  )
}

// ## From the rows to the columns

proof fn placed_are_counted(
  occupied: Line,
  records: [u64],
  rows: Block,
  filled: Line,
  taken: Int,
  after: Line,
) {
  require is_placed(occupied, records, rows, filled, taken, block_slots)
  require every at in 0..block_slots { has(after, at) == (has(occupied, at) or has(filled, at)) }
  claim taken == min(records.size, block_slots - size_of(occupied))
  claim size_of(after) == size_of(occupied) + taken

  prove every end in 0..block_slots + 1 {
    blocks.count_before(filled, end) == min(rank(occupied, end), records.size)
  }

  blocks.sizes_add_up(after, occupied, filled)
}

// True if the column has changed just by taking the filled slots' bits from the line.
spec fn is_merged(before: [Line], after: [Line], block: Int, filled: Line, line: Line) -> Bool {
  0 <= block < before.size
    and after == before.with_item_at(block, after.get(block) else no_slots)
    and every at in 0..block_slots {
      has(after[block], at) == ((has(before[block], at) and not has(filled, at)) or has(line, at))
    }
}

proof fn full_blocks_have_no_room(columns: Columns, occupied: [Line], block: Int, slot: Int) {
  spec words = contents_of(columns, occupied)
  spec start = block * block_slots

  require 0 <= block < occupied.size,
    is_full_before(occupied, block),
    0 <= slot <= start + block_slots

  claim meaning.empty_before(words, slot)
    == if slot <= start { 0 } else { rank(occupied[block], slot - start) }
  claim if slot < start { words[slot] is not none }

  if slot > 0 { full_blocks_have_no_room(columns, occupied, block, slot - 1) }
  if slot < start {
    blocks.full_line_has_all(occupied[slot / block_slots], slot % block_slots, block_slots)
  }
}

proof fn block_is_filled(
  columns_before: Columns,
  columns: Columns,
  occupied_before: [Line],
  occupied: [Line],
  block: Int,
  records: [u64],
  rows: Block,
  lines: Block,
  filled: Line,
  taken: Int,
) {
  spec before = contents_of(columns_before, occupied_before)
  spec after = contents_of(columns, occupied)

  require 0 <= block < occupied_before.size, is_full_before(occupied_before, block)
  require is_placed(occupied_before[block], records, rows, filled, taken, block_slots)
  require is_merged(occupied_before, occupied, block, filled, filled)
  require every bit in 0..word_bits {
    is_merged(columns_before[bit], columns[bit], block, filled, lines[bit])
  }

  require every at in 0..block_slots {
    every bit in 0..word_bits { has(lines[bit], at) == has_bit(rows[at % 64][at / 64], bit) }
  }

  claim meaning.is_loaded(before, after, records[..taken])

  end = (block + 1) * block_slots
  full_blocks_have_no_room(columns_before, occupied_before, block, end)
  prove every slot, word in after {
    word == (word_in(before, slot) else records[..taken].get(meaning.empty_before(before, slot)))
  } by {
    its_block = slot / block_slots
    at = slot % block_slots
    zero_has_no_bits()
    if its_block == block and has(filled, at) {
      blocks.same_bits_are_equal(bits_in(columns, block, at), rows[at % 64][at / 64])
      rank_grows(occupied_before[block], at + 1, block_slots)
    } else {
      blocks.same_bits_are_equal(
        bits_in(columns, its_block, at),
        bits_in(columns_before, its_block, at),
      )
    }

    if slot < end {
      full_blocks_have_no_room(columns_before, occupied_before, block, slot)
    } else {
      empty_grows(before, end, slot)
    }
  }
}
