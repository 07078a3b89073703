import ../patterns { anything }
import ../tests/helpers { odd, random_words }

fn memory_with(words: [u64]) -> Memory {
  var memory = Memory.new()
  memory.load(words)
  memory
}

fn Memory.responder_words(self) -> List<u64> {
  var words = List<u64>()
  @read_all(edit words)
  words
}

test "records come back as they were loaded, at the edges of lanes and blocks" {
  words = random_words(each(0, 1, 6, 7, 63, 64, 65, 511, 512, 513, 1500), 1)
  first_batch = min(each(0, 1, 64, 512), words.size)
  var memory = memory_with(words[..first_batch])
  memory.load(words[first_batch..])
  expect memory.words() == words and memory.record_count() == words.size
}

test "a search finds the words that match" (seed: u64, bits: u64, mask: u64) {
  words = random_words(700, seed) + [bits]
  var memory = memory_with(words)
  memory.search(Pattern { bits, mask })
  expected = words.filter(word => word & mask == bits & mask)
  expect memory.responder_words() == expected and memory.responder_count() == expected.size
}

test "a search can tell words apart by any one bit" {
  bit = u64(1) << each(0..64)
  var memory = memory_with([bit, 0, ~bit])
  memory.search(Pattern { bits: u64.max_value(), mask: bit })
  expect memory.responder_words() == [bit]
  memory.search(Pattern { bits: 0, mask: bit })
  expect memory.responder_words() == [0, ~bit]
}

test "slots that were never filled don't match" {
  size = each(0, 1, 513)
  var memory = memory_with(List.filled(size, u64(0)))
  memory.search(each(anything, Pattern { bits: 0, mask: u64.max_value() }))
  expect memory.responder_count() == size
}

test "a write changes only the masked bits of tagged words" (seed: u64, bits: u64, mask: u64) {
  words = random_words(700, seed)
  var memory = memory_with(words)
  memory.search(odd)
  memory.write(Pattern { bits, mask })
  for at, word in memory.words() {
    if words[at] & 1 == 1 {
      expect word & mask == bits & mask and word & ~mask == words[at] & ~mask
    } else {
      expect word == words[at]
    }
  }
}

test "stepping visits each responder once, in storage order" (seed: u64, mask: u8) {
  words = random_words(1100, seed)
  var memory = memory_with(words), visited = List<u64>()
  memory.search(Pattern { bits: 0, mask })
  while memory.read_next() is some(word) { visited.push(word) }
  expect visited == words.filter(word => word & u64(mask) == 0)
  expect not memory.has_responders() and memory.words() == words
}

test "narrowing keeps the responders that match both patterns" (seed: u64, first: u8, second: u8) {
  words = random_words(1100, seed)
  var memory = memory_with(words)
  memory.search(Pattern { bits: 0, mask: first })
  memory.narrow(Pattern { bits: 0, mask: second })
  expected = words.filter(word => word & u64(first | second) == 0)
  expect memory.responder_words() == expected
  memory.keep_first()
  expect memory.responder_words() == expected.first_items(1)
}

test "an erased word doesn't match, though its bits are still in the columns" {
  var memory = memory_with([5, 6, 5])
  memory.search(Pattern { bits: 5, mask: 7 })
  memory.erase()
  expect memory.record_count() == 1 and not memory.has_responders()
  memory.search(Pattern { bits: 5, mask: 7 })
  expect memory.responder_words() == []
  memory.search(anything)
  expect memory.responder_words() == [6]
}

test "new records fill the empty slots in order, and inherit no bits or tags" {
  var memory =
    memory_with(List.filled_by(1100, at => if at % 550 == 3 { u64.max_value() } else { 2 }))
  memory.search(odd)
  memory.erase()
  memory.search(anything)
  memory.load([7, 8, 9])
  var expected = List.filled(1101, u64(2))
  (expected[3], expected[553], expected[1100]) = (7, 8, 9)
  expect memory.words() == expected and memory.responder_count() == 1098
}
