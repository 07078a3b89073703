// What an instruction looks for in a word, or writes to it.

// Bits outside the mask are ignored.
pub data Pattern { bits: u64, mask: u64 }

// Ignores every bit, so it matches every stored word.
pub const anything = Pattern { bits: 0, mask: 0 }
