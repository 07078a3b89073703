// The machine works on a block of 512 slots at a time. A block's part of one bit column is a Line,
// which is the size of a cache line and of one or two vector registers.

part proofs/blocks

pub const word_bits = 64
pub const lanes = 8
pub const block_slots = lanes * 64

// One bit for each slot of a block. Slot s has bit s % 64 of lane s / 64.
pub type Line = [u64; lanes]

pub const no_slots: Line = [0; lanes]

// A whole block. As columns, line b has bit b of every word. As rows, the word in slot s is in
// lane s / 64 of line s % 64.
pub type Block = [Line; word_bits]

// True if the line has the slot at this position in its block.
pub spec fn has(line: Line, at: Int) -> Bool {
  opaque

  0 <= at < block_slots and has_bit(line[at / 64], at % 64)
}

pub spec fn is_within(part: Line, whole: Line) -> Bool {
  every at in 0..block_slots { has(whole, at) or not has(part, at) }
}

// How many of the slots before `end` the line has.
pub spec fn count_before(line: Line, end: Int) -> Int {
  claim 0 <= result <= max(end, 0)

  if end <= 0 { 0 } else { count_before(line, end - 1) + Int(has(line, end - 1)) }
}

pub spec fn size_of(line: Line) -> Int {
  opaque

  claim 0 <= result <= block_slots

  count_before(line, block_slots)
}

pub inline fn is_empty(line: Line) -> Bool {
  claim result == (line == no_slots)

  var seen: u64 = 0
  for lane in 0..lanes { seen |= line[lane] }
  seen == 0
}

pub inline fn count(line: Line) -> Int {
  claim result == size_of(line)

  var total = 0
  for lane in 0..lanes {
    proof lane_is_counted(line, lane, 64)
    total += line[lane].count_ones()
  }

  total
}

pub inline fn union(line: Line, others: Line) -> Line {
  claim every at in 0..block_slots { has(result, at) == (has(line, at) or has(others, at)) }

  var all = no_slots
  for lane in 0..lanes { all[lane] = line[lane] | others[lane] }
  all
}

pub inline fn intersection(line: Line, others: Line) -> Line {
  claim every at in 0..block_slots { has(result, at) == (has(line, at) and has(others, at)) }

  var common = no_slots
  for lane in 0..lanes { common[lane] = line[lane] & others[lane] }
  common
}

// Returns the slots of line that aren't in others.
pub inline fn without(line: Line, others: Line) -> Line {
  claim every at in 0..block_slots { has(result, at) == (has(line, at) and not has(others, at)) }

  var rest = no_slots
  for lane in 0..lanes { rest[lane] = line[lane] & ~others[lane] }
  rest
}

// The position of a line's first slot, or block_slots if it has none.
pub spec fn first_of(line: Line) -> Int {
  opaque

  claim 0 <= result <= block_slots and (result == block_slots) == (line == no_slots)
  claim result == block_slots or has(line, result)
  claim every at in 0..result { not has(line, at) }

  lane = line.find_where(bits => bits != 0) else return block_slots
  lane * 64 + line[lane].trailing_zeros()
}

pub inline fn first_lane(line: Line) -> Int? {
  claim (result is none) == (line == no_slots)
  claim if result is some(lane) {
    0 <= lane < lanes
      and line[lane] != 0
      and first_of(line) == lane * 64 + line[lane].trailing_zeros()
  }

  line.find_where(bits => bits != 0)
}

// Returns just the first of a line's slots, if it has any.
pub inline fn first_only(line: Line) -> Line {
  claim every at in 0..block_slots { has(result, at) == (at == first_of(line)) } by {
    unfold has(result, at)
  }

  var first = no_slots
  if first_lane(line) is some(lane) {
    proof lowest_bit_is_first(line[lane])
    first[lane] = line[lane] & ~(line[lane] - 1)
  }

  first
}

// Calls visit with the position of each bit that's set, lowest first.
pub inline fn each_bit(bits: u64, visit: fn(Int)) {
  var left = bits
  while left != 0 {
    // No bit is skipped: what's left is all of them, from the next one up.
    invariant every k in 0..64 {
      has_bit(left, k) == (has_bit(bits, k) and k >= left.trailing_zeros())
    }

    decreases left

    proof next_bit_is_first(bits, left)
    visit(left.trailing_zeros())
    left &= left - 1
  }
}

// Turns rows into columns, or columns into rows. Each lane is a square of 64 by 64 bits, which is
// transposed by exchanging two of its quarters, then two quarters of each quarter, and so on.
pub simd fn transpose(edit block: Block) {
  claim never panics
  claim every at in 0..block_slots {
    every bit in 0..word_bits {
      has(block[bit], at) == has_bit((old block)[at % 64][at / 64], bit)
        and has_bit(block[at % 64][at / 64], bit) == has((old block)[bit], at)
    }
  } by {
    cell_has_crossed(old block, block, at, bit)
  }

  spec start = block
  exchange_quarters(edit block, 32, 0x0000_0000_ffff_ffff)
  exchange_quarters(edit block, 16, 0x0000_ffff_0000_ffff)
  exchange_quarters(edit block, 8, 0x00ff_00ff_00ff_00ff)
  exchange_quarters(edit block, 4, 0x0f0f_0f0f_0f0f_0f0f)
  exchange_quarters(edit block, 2, 0x3333_3333_3333_3333)
  exchange_quarters(edit block, 1, 0x5555_5555_5555_5555)
  prove are_squares_moved(start, block, 1)
}

inline fn exchange_quarters(edit block: Block, side: Int, low_halves: u64) {
  require 1 <= side <= 32
  proved require are_low_halves(low_halves, side)
  claim every start: Block {
    if are_squares_moved(start, old block, 2 * side) { are_squares_moved(start, block, side) }
  } by {
    squares_are_halved(start, old block, block, side, low_halves)
  }

  for at in 0..word_bits - side {
    invariant every row in 0..64 {
      every lane in 0..lanes {
        block[row][lane]
          == if upper_row(row, side) < at {
            exchanged(old block, side, low_halves, row, lane)
          } else {
            (old block)[row][lane]
          }
      }
    }

    proof rows_are_paired(at, side)
    if at & side != 0 { continue }
    var upper = block[at], lower = block[at + side]
    for lane in 0..lanes {
      invariant every i in 0..lanes {
        upper[i]
            == if i < lane {
              exchanged(old block, side, low_halves, at, i)
            } else {
              (old block)[at][i]
            }
          and lower[i]
            == if i < lane {
              exchanged(old block, side, low_halves, at + side, i)
            } else {
              (old block)[at + side][i]
            }
      }

      changed = ((upper[lane] >> side) ^ lower[lane]) & low_halves
      upper[lane] ^= changed <<% side
      lower[lane] ^= changed
    }

    block[at] = upper
    block[at + side] = lower
  }
}
