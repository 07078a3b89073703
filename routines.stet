// Programs that are built out of passes. Each is a list of instructions to join with your own. None
// has any power that your programs lack.

pub module

import ./associative { Field, Instruction, Pattern }

// Leaves tagged those of the responders that have the least number in the field, including ties. It
// takes one compare for each bit of the field.
pub fn minimum(field: Field) -> List<Instruction> {
  bits_from_top(field).map(bit => Instruction.prefer(Pattern { bits: 0, mask: bit }))
}

// The same for the greatest number.
pub fn maximum(field: Field) -> List<Instruction> {
  bits_from_top(field).map(bit => Instruction.prefer(Pattern { bits: bit, mask: bit }))
}

// Returns a mask for each bit of the field, most significant first.
fn bits_from_top(field: Field) -> List<u64> {
  List.filled_by(field.width, at => u64(1) << (field.start + field.width - 1 - at))
}
