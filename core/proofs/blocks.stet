part of blocks

proof fn lane_is_counted(line: Line, lane: Int, rows: Int) {
  require 0 <= lane < lanes, 0 <= rows <= 64
  claim count_before(line, lane * 64 + rows) - count_before(line, lane * 64)
    == line[lane].count_ones() - if rows == 64 { 0 } else { (line[lane] >> rows).count_ones() }
  decreases rows

  if rows > 0 {
    lane_is_counted(line, lane, rows - 1)
    bit_is_counted(line[lane], rows - 1)
  }
}

proof fn bit_is_counted(bits: u64, row: Int) {
  require 0 <= row < 64
  claim (bits >> row).count_ones()
    == Int(has_bit(bits, row)) + if row == 63 { 0 } else { (bits >> (row + 1)).count_ones() }
}

pub proof fn lowest_bit_is_first(bits: u64) {
  require bits != 0

  spec first = bits.trailing_zeros()
  claim first < 64 and has_bit(bits, first) and every k in 0..first { not has_bit(bits, k) }
  claim every k in 0..64 { has_bit(bits & ~(bits - 1), k) == (k == first) }
  claim every k in 0..64 {
    has_bit(bits & (bits - 1), k) == (has_bit(bits, k) and k != first)
  }
}

proof fn next_bit_is_first(bits: u64, left: u64) {
  spec next = left & (left - 1)

  require left != 0
  require every k in 0..64 {
    has_bit(left, k) == (has_bit(bits, k) and k >= left.trailing_zeros())
  }

  claim left.trailing_zeros() < next.trailing_zeros() and has_bit(bits, left.trailing_zeros())
  claim every k in 0..64 {
    has_bit(next, k) == (has_bit(bits, k) and k >= next.trailing_zeros())
  }

  claim every k in left.trailing_zeros() + 1..next.trailing_zeros() { not has_bit(bits, k) }

  lowest_bit_is_first(left)
  if next != 0 { lowest_bit_is_first(next) }
}

pub proof fn same_bits_are_equal(a: u64, b: u64) {
  require every k in 0..64 { has_bit(a, k) == has_bit(b, k) }
  claim a == b
}

pub proof fn only_no_slots_is_empty(line: Line) {
  claim (count_before(line, block_slots) == 0) == (line == no_slots)
  claim (size_of(line) == 0) == (line == no_slots)

  if line == no_slots {
    nothing_is_counted(block_slots)
  } else {
    slot_is_counted(line, first_of(line), block_slots)
  }
}

pub proof fn no_slots_has_none(at: Int) {
  about has(no_slots, at)
  claim not has(no_slots, at)
}

proof fn nothing_is_counted(end: Int) { claim count_before(no_slots, end) == 0 }

proof fn slot_is_counted(line: Line, at: Int, end: Int) {
  require 0 <= at < end, has(line, at)
  claim count_before(line, end) > 0
}

pub proof fn sizes_add_up(whole: Line, a: Line, b: Line) {
  require every at in 0..block_slots { Int(has(whole, at)) == Int(has(a, at)) + Int(has(b, at)) }
  claim size_of(whole) == size_of(a) + size_of(b)

  prove every end in 0..block_slots + 1 {
    count_before(whole, end) == count_before(a, end) + count_before(b, end)
  }
}

pub proof fn full_line_has_all(line: Line, at: Int, end: Int) {
  require 0 <= at < end, count_before(line, end) == end
  claim has(line, at)
}

// ## Transposing

spec fn cell(block: Block, lane: Int, row: Int, bit: Int) -> Bool {
  opaque

  0 <= lane < lanes and 0 <= row < 64 and has_bit(block[row][lane], bit)
}

// Cut into squares of this side, each square of `start` has crossed the diagonal, but is still the
// same way up.
spec fn are_squares_moved(start: Block, block: Block, side: Int) -> Bool {
  require side > 0

  every lane in 0..lanes {
    every row in 0..64 {
      every bit in 0..64 {
        has_bit(block[row][lane], bit)
          == cell(start, lane, mixed(bit, row, side), mixed(row, bit, side))
      }
    }
  }
}

spec fn mixed(high: Int, low: Int, side: Int) -> Int { (high & ~(side - 1)) | (low & (side - 1)) }

proof fn cell_has_crossed(start: Block, block: Block, at: Int, bit: Int) {
  require are_squares_moved(start, block, 1), 0 <= at < block_slots, 0 <= bit < 64
  claim has(block[bit], at) == has_bit(start[at % 64][at / 64], bit)
  claim has_bit(block[at % 64][at / 64], bit) == has(start[bit], at)

  // A square of side 1 is a single cell, so its row and its bit have just changed places.
  prove mixed(bit, at % 64, 1) == bit and mixed(at % 64, bit, 1) == at % 64

  unfold cell(start, at / 64, at % 64, bit)  // This is the cell that the first claim reads.
  unfold cell(start, at / 64, bit, at % 64)  // The same, the other way round.
}

spec fn are_low_halves(mask: u64, side: Int) -> Bool {
  side is 1 | 2 | 4 | 8 | 16 | 32 and every bit in 0..64 { has_bit(mask, bit) == (bit & side == 0) }
}

// The first of the two rows that exchange bits, of which this is one.
spec fn upper_row(row: Int, side: Int) -> Int {
  if row & side == 0 { row } else { row - side }
}

proof fn rows_are_paired(at: Int, side: Int) {
  require side is 1 | 2 | 4 | 8 | 16 | 32, 0 <= at < 64
  claim if at & side == 0 {
    at + side < 64 and (at + side) & side != 0
  } else {
    at >= side and (at - side) & side == 0
  }
}

// What exchange_quarters leaves in one lane of a row.
spec fn exchanged(block: Block, side: Int, low_halves: u64, row: Int, lane: Int) -> u64 {
  require side is 1 | 2 | 4 | 8 | 16 | 32, 0 <= row < 64, 0 <= lane < lanes

  upper = block[upper_row(row, side)][lane]
  lower = block[upper_row(row, side) + side][lane]
  changed = ((upper >> side) ^ lower) & low_halves
  if row & side == 0 { upper ^ (changed <<% side) } else { lower ^ changed }
}

proof fn squares_are_halved(start: Block, before: Block, after: Block, side: Int, low_halves: u64) {
  require are_low_halves(low_halves, side), are_squares_moved(start, before, 2 * side)
  require every row in 0..64 {
    every lane in 0..lanes {
      after[row][lane] == exchanged(before, side, low_halves, row, lane)
    }
  }

  claim are_squares_moved(start, after, side)

  prove every lane in 0..lanes {
    every row in 0..64 {
      every bit in 0..64 {
        has_bit(after[row][lane], bit)
          == cell(start, lane, mixed(bit, row, side), mixed(row, bit, side))
      }
    }
  } by {
    bit_is_exchanged(before, side, low_halves, row, lane, bit)
  }
}

proof fn bit_is_exchanged(block: Block, side: Int, low_halves: u64, row: Int, lane: Int, bit: Int) {
  require are_low_halves(low_halves, side), 0 <= row < 64, 0 <= lane < lanes, 0 <= bit < 64

  spec from_row = (row & ~side) | (bit & side)
  spec from_bit = (bit & ~side) | (row & side)
  claim 0 <= from_row < 64 and 0 <= from_bit < 64
  claim has_bit(exchanged(block, side, low_halves, row, lane), bit)
    == has_bit(block[from_row][lane], from_bit)
  claim mixed(from_bit, from_row, 2 * side) == mixed(bit, row, side)
  claim mixed(from_row, from_bit, 2 * side) == mixed(row, bit, side)

  top = upper_row(row, side)
  rows_are_paired(row, side)
  halves_are_exchanged(block[top][lane], block[top + side][lane], side, low_halves, bit)
  prove from_row == if bit & side == 0 { top } else { top + side }
  prove from_bit == upper_row(bit, side) + if row & side == 0 { 0 } else { side }
}

proof fn halves_are_exchanged(upper: u64, lower: u64, side: Int, low_halves: u64, bit: Int) {
  require are_low_halves(low_halves, side), 0 <= bit < 64

  spec changed = ((upper >> side) ^ lower) & low_halves
  claim has_bit(upper ^ (changed <<% side), bit)
    == if bit & side == 0 { has_bit(upper, bit) } else { has_bit(lower, bit - side) }
  claim has_bit(lower ^ changed, bit)
    == if bit & side == 0 { has_bit(upper, bit + side) } else { has_bit(lower, bit) }
}
