// The instruction set, and its bytes. An instruction is a one-byte opcode and then its operand, if
// it has one. Numbers are little-endian.
//
//   pattern   8 bytes of bits, and then 8 bytes of mask
//   distance  4 bytes, signed. It counts instructions, from the jump itself
//   reach     4 bytes, unsigned. It counts the instructions just before a resume_within
//
// Jumps are relative, so two programs can be joined by joining their bytes.

// Programs can come from anywhere, so no bytes may crash the decoder.
must not panic

import cursor { Cursor }
import ./patterns { Pattern }

pub type Instruction =
  | search(Pattern)   // Tags the stored words that match, and no others.
  | narrow(Pattern)   // Untags the responders that don't match.
  | prefer(Pattern)   // Untags the responders that don't match, unless that's all of them.
  | split(Pattern)    // The same, but any that it untags are set aside as a group.
  | exclude(Pattern)  // Untags the responders that match.
  | write(Pattern)    // Sets the masked bits of every responder.
  | erase             // Empties every responder's slot.
  | keep_first        // Untags every responder but the first.
  | read_next         // Selects the first responder, if there is one, and untags it.
  | read_all          // Selects every responder, in storage order, and leaves them tagged.
  | count             // Reports how many responders there are.
  | jump(i32)
  | jump_if_any(i32)  // Jumps if there's a responder.
  | jump_if_none(i32)
  // Makes the group that was set aside last the responders, and goes back to just after its split.
  // It does nothing if there's none. Groups are dropped when the run ends.
  | resume
  // The same, but only if that group's split is among this many instructions just before this one.
  | resume_within(u32)
  // Keeps a set of the responders, on top of any earlier ones, and leaves them tagged. The next
  // three use the top set, and do nothing if there's none. Sets are dropped when the run ends.
  | keep_tags
  | recall_tags  // Makes its words the responders.
  | invert_tags  // Makes those of its words that aren't tagged the responders.
  | drop_tags    // Drops it, and changes no tag.

pub type Problem = unknown_opcode | truncated | jump_out_of_range

// The offset is that of the faulty instruction's first byte.
pub data InvalidProgram { offset: Size, problem: Problem }

InvalidProgram is Shown {
  fn text(self) -> Text {
    match @problem {
      :unknown_opcode => "the instruction at byte {@offset} has an unknown opcode"
      :truncated => "the instruction at byte {@offset} is cut short"
      :jump_out_of_range => "the instruction at byte {@offset} jumps outside the program"
    }
  }
}

pub fn encode(program: [Instruction]) -> List<u8> {
  claim result.size <= 17 * program.size

  program.flat_map(instruction => bytes_of(instruction))
}

fn bytes_of(instruction: Instruction) -> List<u8> {
  match instruction {
    :search(pattern) => with_pattern(0x01, pattern)
    :narrow(pattern) => with_pattern(0x02, pattern)
    :prefer(pattern) => with_pattern(0x03, pattern)
    :split(pattern) => with_pattern(0x04, pattern)
    :exclude(pattern) => with_pattern(0x05, pattern)
    :write(pattern) => with_pattern(0x10, pattern)
    :erase => [0x11]
    :keep_first => [0x20]
    :read_next => [0x21]
    :read_all => [0x22]
    :count => [0x23]
    :jump(distance) => with_number(0x30, u32.wrap(distance))
    :jump_if_any(distance) => with_number(0x31, u32.wrap(distance))
    :jump_if_none(distance) => with_number(0x32, u32.wrap(distance))
    :resume => [0x33]
    :resume_within(reach) => with_number(0x34, reach)
    :keep_tags => [0x40]
    :recall_tags => [0x41]
    :invert_tags => [0x42]
    :drop_tags => [0x43]
  }
}

fn with_pattern(opcode: u8, pattern: Pattern) -> List<u8> {
  var bytes: List<u8> = [opcode]
  bytes.put_le64(pattern.bits)
  bytes.put_le64(pattern.mask)
  bytes
}

fn with_number(opcode: u8, number: u32) -> List<u8> {
  var bytes: List<u8> = [opcode]
  bytes.put_le32(number)
  bytes
}

// Every jump lands on an instruction, or just after the last one, which ends the run.
pub spec fn jumps_stay_inside(program: [Instruction]) -> Bool {
  every at, instruction in program {
    if instruction is :jump(distance) | :jump_if_any(distance) | :jump_if_none(distance) {
      0 <= at + distance <= program.size
    }
  }
}

pub fn decode(bytes: [u8]) -> List<Instruction> fails InvalidProgram {
  claim never panics
  claim terminates

  // No byte is skipped or misread.
  claim if succeeds { encode(result) == bytes }

  claim if succeeds { jumps_stay_inside(result) }

  // Every valid program is accepted, and comes back as it was.
  claim every valid: List<Instruction> {
    if jumps_stay_inside(valid) and bytes == valid.flat_map(instruction => bytes_of(instruction)) {
      succeeds and result == valid
    }
  }

  var program = List<Instruction>(), offsets = List<Size>(), input = cursor.new(bytes)
  while not input.is_at_end() {
    invariant bytes == program.flat_map(instruction => bytes_of(instruction)) + input.rest
    invariant every valid: List<Instruction> {
      if bytes == valid.flat_map(instruction => bytes_of(instruction)) {
        program.size <= valid.size
          and program == valid[..program.size]
          and input.rest == valid[program.size..].flat_map(instruction => bytes_of(instruction))
      }
    }

    offset = input.position()
    found = read_instruction(edit input) catch _ {
      fail InvalidProgram { offset, problem: :truncated }
    }

    program.push(found else fail InvalidProgram { offset, problem: :unknown_opcode })
    offsets.push(offset)
  }

  for at, instruction in program {
    if instruction is :jump(distance) | :jump_if_any(distance) | :jump_if_none(distance) {
      if not (0 <= at + distance <= program.size) {
        fail InvalidProgram { offset: offsets[at], problem: :jump_out_of_range }
      }
    }
  }

  program
}

// Returns none for an unknown opcode. Zero is one, so a buffer that was never filled is refused.
fn read_instruction(edit input: Cursor) -> Instruction? fails cursor.Error {
  claim if succeeds and result is some(found) { old input.rest == bytes_of(found) + input.rest }
  claim every next: Instruction {
    if (old input.rest).starts_with(bytes_of(next)) { succeeds and result == next }
  }

  match input.u8() {
    0x01 => :search(read_pattern(edit input))
    0x02 => :narrow(read_pattern(edit input))
    0x03 => :prefer(read_pattern(edit input))
    0x04 => :split(read_pattern(edit input))
    0x05 => :exclude(read_pattern(edit input))
    0x10 => :write(read_pattern(edit input))
    0x11 => :erase
    0x20 => :keep_first
    0x21 => :read_next
    0x22 => :read_all
    0x23 => :count
    0x30 => :jump(i32.wrap(input.le32()))
    0x31 => :jump_if_any(i32.wrap(input.le32()))
    0x32 => :jump_if_none(i32.wrap(input.le32()))
    0x33 => :resume
    0x34 => :resume_within(input.le32())
    0x40 => :keep_tags
    0x41 => :recall_tags
    0x42 => :invert_tags
    0x43 => :drop_tags
    else => none
  }
}

fn read_pattern(edit input: Cursor) -> Pattern fails cursor.Error {
  Pattern { bits: input.le64(), mask: input.le64() }
}
