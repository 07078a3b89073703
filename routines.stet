// Programs that are built out of passes. Each is a list of instructions to join with your own. None
// has any power that your programs lack.

pub module

part routines/ordering, routines/addition, routines/choice, routines/comparisons
part proofs/extremes, proofs/sorting, proofs/adding, proofs/joining, proofs/tracing, proofs/choosing

import ./associative { Comparison, Condition, Field, Instruction, Pattern, anything }
import ./meaning {
  State, is_match, matches, misses, number_in, preferred, prefix, word_in, words_in,
}

// Returns the mask for one place of a field, where place 0 is the least significant. Past its last
// bit, a field is zero, and so is the mask.
fn bit_at(field: Field, place: Size) -> u64 {
  if place < field.width { u64(1) << (field.start + place) } else { 0 }
}
