// The machine works on a block of 512 slots at a time. A block's part of one bit column is a Line,
// which is the size of a cache line and of one or two vector registers.

pub const word_bits = 64
pub const lanes = 8
pub const block_slots = lanes * 64

// One bit for each slot of a block. Slot s has bit s % 64 of lane s / 64.
pub type Line = [u64; lanes]

pub const no_slots: Line = [0; lanes]

// A whole block. As columns, line b has bit b of every word. As rows, the word in slot s is in
// lane s / 64 of line s % 64.
pub type Block = [Line; word_bits]

pub inline fn is_empty(line: Line) -> Bool {
  var seen: u64 = 0
  for lane in 0..lanes { seen |= line[lane] }
  seen == 0
}

pub inline fn count(line: Line) -> Int {
  var total = 0
  for lane in 0..lanes { total += line[lane].count_ones() }
  total
}

pub inline fn union(line: Line, others: Line) -> Line {
  var all = no_slots
  for lane in 0..lanes { all[lane] = line[lane] | others[lane] }
  all
}

pub inline fn intersection(line: Line, others: Line) -> Line {
  var common = no_slots
  for lane in 0..lanes { common[lane] = line[lane] & others[lane] }
  common
}

// Returns the slots of line that aren't in others.
pub inline fn without(line: Line, others: Line) -> Line {
  var rest = no_slots
  for lane in 0..lanes { rest[lane] = line[lane] & ~others[lane] }
  rest
}

pub inline fn first_lane(line: Line) -> Int? { line.find_where(bits => bits != 0) }

// Returns just the first of a line's slots, if it has any.
pub inline fn first_only(line: Line) -> Line {
  var first = no_slots
  if first_lane(line) is some(lane) { first[lane] = line[lane] & ~(line[lane] - 1) }
  first
}

// Calls visit with the position of each bit that's set, lowest first.
pub inline fn each_bit(bits: u64, visit: fn(Int)) {
  var left = bits
  while left != 0 {
    decreases left

    visit(left.trailing_zeros())
    left &= left - 1
  }
}

// Turns rows into columns, or columns into rows. Each lane is a square of 64 by 64 bits, which is
// transposed by exchanging two of its quarters, then two quarters of each quarter, and so on.
pub simd fn transpose(edit block: Block) {
  exchange_quarters(edit block, 32, 0x0000_0000_ffff_ffff)
  exchange_quarters(edit block, 16, 0x0000_ffff_0000_ffff)
  exchange_quarters(edit block, 8, 0x00ff_00ff_00ff_00ff)
  exchange_quarters(edit block, 4, 0x0f0f_0f0f_0f0f_0f0f)
  exchange_quarters(edit block, 2, 0x3333_3333_3333_3333)
  exchange_quarters(edit block, 1, 0x5555_5555_5555_5555)
}

inline fn exchange_quarters(edit block: Block, side: Int, low_halves: u64) {
  require 1 <= side <= 32

  for at in 0..word_bits - side {
    if at & side != 0 { continue }
    var upper = block[at], lower = block[at + side]
    for lane in 0..lanes {
      changed = ((upper[lane] >> side) ^ lower[lane]) & low_halves
      upper[lane] ^= changed <<% side
      lower[lane] ^= changed
    }

    block[at] = upper
    block[at + side] = lower
  }
}
