// Finding the least and the greatest of the responders, and sorting them.

part of routines

// Leaves tagged those of the responders that have the least number in the field, including ties. It
// takes one compare for each bit of the field.
pub fn minimum(field: Field) -> List<Instruction> {
  claim never panics
  claim prefers_each_bit(result, field, false)

  bits_from_top(field).map(bit => Instruction.prefer(Pattern { bits: 0, mask: bit }))
}

// The same for the greatest number.
pub fn maximum(field: Field) -> List<Instruction> {
  claim never panics
  claim prefers_each_bit(result, field, true)

  bits_from_top(field).map(bit => Instruction.prefer(Pattern { bits: bit, mask: bit }))
}

// Selects the responders in ascending order of the field. Ties keep their storage order, no word is
// moved, and those with the greatest number stay tagged.
//
// It finds the minimum, but sets aside the words that lose at each bit, so the next search can
// start from that bit and not from the top. It takes one compare for each distinct prefix of the
// numbers, from the empty one to those that lack only the last bit.
//
// It resumes only its own groups. Any that you had set aside stay there, for your own `resume`.
pub fn sort(field: Field) -> List<Instruction> {
  claim never panics
  claim result.size == field.width + 2 and is_sort_at(result, 0, field)

  splits = bits_from_top(field).map(bit => Instruction.split(Pattern { bits: 0, mask: bit }))
  splits + [:read_all, :resume_within(u32(field.width + 1))]
}

// Returns a mask for each bit of the field, most significant first.
fn bits_from_top(field: Field) -> List<u64> {
  List.filled_by(field.width, depth => bit_at(field, field.width - 1 - depth))
}
