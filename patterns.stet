// What an instruction looks for in a word, or writes to it.

// Bits outside the mask are ignored.
pub data Pattern { bits: u64, mask: u64 }

// Ignores every bit, so it matches every stored word.
pub const anything = Pattern { bits: 0, mask: 0 }

// A run of a word's bits that holds an unsigned number. Bit 0 is the least significant.
pub data Field { start: Int, width: Int } where 0 <= start < 64 and 1 <= width <= 64 - start

pub fn Field.mask(self) -> u64 {
  claim every bit in 0..64 { has_bit(result, bit) == (@start <= bit < @start + @width) }

  (u64.max_value() >> (64 - @width)) <<% @start
}

// Returns the number that a word has in this field.
pub fn Field.get(self, word: u64) -> u64 {
  claim every bit in 0..64 {
    has_bit(result, bit) == (bit < @width and has_bit(word, @start + bit))
  }

  (word & @mask()) >> @start
}

// Returns a word that has the value in this field, and zeros elsewhere. Join several with `|`.
pub fn Field.pack(self, value: u64) -> u64 {
  require value.bit_width() <= @width
  claim @get(result) == value and result & ~@mask() == 0

  value <<% @start
}

// Returns the pattern that looks for the value in this field, or writes it there.
pub fn Field.holding(self, value: u64) -> Pattern {
  require value.bit_width() <= @width
  claim result.mask == @mask() and @get(result.bits) == value

  Pattern { bits: @pack(value), mask: @mask() }
}
