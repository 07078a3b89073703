import random

test "transposing moves every bit across its lane's diagonal" (seed: u64) {
  var rng = random.new(seed), rows: Block = [no_slots; word_bits]
  for edit line in rows {
    for edit word in line { word = rng.next() }
  }

  var columns = copy rows
  transpose(edit columns)
  for lane in 0..lanes {
    for row in 0..64 {
      for bit in 0..64 {
        expect (columns[bit][lane] >> row) & 1 == (rows[row][lane] >> bit) & 1
      }
    }
  }
}

test "each_bit visits the set bits, lowest first" (bits: u64) {
  var visited = List<Int>()
  each_bit(bits, bit => visited.push(bit))
  expect visited == List.filled_by(64, bit => bit).filter(bit => (bits >> bit) & 1 == 1)
}

test "a slot in any lane counts" {
  var line = no_slots
  expect is_empty(line) and count(line) == 0
  line[each(0..lanes)] = 0x8000_0000_0000_0001
  expect not is_empty(line) and count(line) == 2
  expect is_empty(without(line, line)) and without(line, no_slots) == line
}
