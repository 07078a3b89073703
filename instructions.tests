import ./tests/helpers { with_jumps_inside }

const sample = Pattern { bits: 0x0102, mask: 0x8000_0000_0000_00ff }
const sample_bytes: List<u8> = [2, 1, 0, 0, 0, 0, 0, 0, 0xff, 0, 0, 0, 0, 0, 0, 0x80]

// A round trip would still pass if both directions had the wrong opcode.
test "every instruction's bytes, worked by hand" {
  cases: List<(Instruction, List<u8>)> = [
    (:search(sample), [0x01] + sample_bytes),
    (:narrow(sample), [0x02] + sample_bytes),
    (:prefer(sample), [0x03] + sample_bytes),
    (:split(sample), [0x04] + sample_bytes),
    (:exclude(sample), [0x05] + sample_bytes),
    (:write(sample), [0x10] + sample_bytes),
    (:erase, [0x11]),
    (:keep_first, [0x20]),
    (:read_next, [0x21]),
    (:read_all, [0x22]),
    (:count, [0x23]),
    (:jump(1), [0x30, 1, 0, 0, 0]),
    (:jump_if_any(0), [0x31, 0, 0, 0, 0]),
    (:jump_if_none(1), [0x32, 1, 0, 0, 0]),
    (:resume, [0x33]),
    (:resume_within(0x8000_0102), [0x34, 2, 1, 0, 0x80]),
    (:keep_tags, [0x40]),
    (:recall_tags, [0x41]),
    (:invert_tags, [0x42]),
    (:drop_tags, [0x43]),
  ]

  for (instruction, bytes) in cases {
    expect encode([instruction]) == bytes and decode(bytes) == [instruction]
    for size in 1..bytes.size {
      expect decode([0x11] + bytes[..size]) fails InvalidProgram { offset: 1, problem: :truncated }
    }
  }

  for opcode in 0..256 {
    if cases.any(((_, bytes)) => bytes[0] == opcode) { continue }
    expect decode([0x11, u8(opcode)]) fails InvalidProgram { offset: 1, problem: :unknown_opcode }
  }
}

expect decode([]) == []
expect decode([0x21, 0x31, 0xff, 0xff, 0xff, 0xff]) == [:read_next, :jump_if_any(-1)]

test "a jump may reach the start or the end, and no further" {
  distance = i32(each(-0x8000_0000, -2, -1, 0, 1, 2, 3, 0x7fff_ffff))
  jump: Instruction = each(:jump(distance), :jump_if_any(distance), :jump_if_none(distance))
  program: List<Instruction> = [:search(sample), jump, :erase]
  if -1 <= distance <= 2 {
    expect decode(encode(program)) == program
  } else {
    expect decode(encode(program)) fails InvalidProgram { offset: 17, problem: :jump_out_of_range }
  }
}

test "decoding undoes encoding" (generated: List<Instruction>) {
  program = with_jumps_inside(generated)
  expect decode(encode(program)) == program
}

test "bytes that are accepted are exactly a program's encoding" (bytes: List<u8>) {
  program = decode(bytes) catch refusal {
    expect refusal.offset < bytes.size
    return
  }

  expect encode(program) == bytes
}
