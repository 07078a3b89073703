import random
import ../patterns { anything }

fn random_words(count: Size, seed: u64) -> List<u64> {
  var rng = random.new(seed)
  List.filled_by(count, _ => rng.next())
}

fn holding(words: [u64]) -> Memory {
  var memory = Memory.new()
  memory.load(words)
  memory
}

fn Memory.responder_words(self) -> List<u64> {
  var words = List<u64>()
  @read_all(edit words)
  words
}

test "records come back as they were loaded, at the edges of lanes and blocks" {
  words = random_words(each(0, 1, 6, 7, 63, 64, 65, 511, 512, 513, 1500), 1)
  first_batch = min(each(0, 1, 64, 512), words.size)
  var memory = holding(words[..first_batch])
  memory.load(words[first_batch..])
  expect memory.words() == words and memory.size == words.size
}

test "a search finds the words that match" (seed: u64, bits: u64, mask: u64) {
  words = random_words(700, seed) + [bits]
  var memory = holding(words)
  memory.search(Pattern { bits, mask })
  expected = words.filter(word => word & mask == bits & mask)
  expect memory.responder_words() == expected and memory.responder_count() == expected.size
}

test "a search can tell words apart by any one bit" {
  bit = u64(1) << each(0..64)
  var memory = holding([bit, 0, ~bit])
  memory.search(Pattern { bits: u64.max_value(), mask: bit })
  expect memory.responder_words() == [bit]
  memory.search(Pattern { bits: 0, mask: bit })
  expect memory.responder_words() == [0, ~bit]
}

test "slots that were never filled don't match" {
  size = each(0, 1, 513)
  var memory = holding(List.filled(size, u64(0)))
  memory.search(each(anything, Pattern { bits: 0, mask: u64.max_value() }))
  expect memory.responder_count() == size
}
