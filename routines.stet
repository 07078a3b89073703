// Programs that are built out of passes. Each is a list of instructions to join with your own. None
// has any power that your programs lack.

pub module

import ./associative { Field, Instruction, Pattern }

// Leaves tagged those of the responders that have the least number in the field, including ties. It
// takes one compare for each bit of the field.
pub fn minimum(field: Field) -> List<Instruction> {
  bits_from_top(field).map(bit => Instruction.prefer(Pattern { bits: 0, mask: bit }))
}

// The same for the greatest number.
pub fn maximum(field: Field) -> List<Instruction> {
  bits_from_top(field).map(bit => Instruction.prefer(Pattern { bits: bit, mask: bit }))
}

// Selects the responders in ascending order of the field. Ties keep their storage order, no word is
// moved, and those with the greatest number stay tagged.
//
// It finds the minimum, but sets aside the words that lose at each bit, so the next search can
// start from that bit and not from the top. It takes one compare for each distinct prefix of the
// numbers, from the empty one to those that lack only the last bit.
//
// It ends by resuming until no group is left, so that includes any that you had set aside.
pub fn sort(field: Field) -> List<Instruction> {
  splits = bits_from_top(field).map(bit => Instruction.split(Pattern { bits: 0, mask: bit }))
  splits + [:read_all, :resume]
}

// Returns a mask for each bit of the field, most significant first.
fn bits_from_top(field: Field) -> List<u64> {
  List.filled_by(field.width, at => u64(1) << (field.start + field.width - 1 - at))
}
