import associative { InvalidProgram, Machine, OutOfRoom, Outcome, decode }

const keep_first: u8 = 0x20
const count: u8 = 0x23

fn expect_refused(bytes: [u8], max_held: Size, max_steps: Size? = none) {
  var machine = Machine.new()
  expect machine.run(bytes, max_steps, max_held) fails OutOfRoom(stop)
    and stop == OutOfRoom { max_held, so_far: Outcome {} }
}

test "a long program is out of room before it's out of steps" {
  expect_refused(List.filled(10_000_000, count), max_held: 0, max_steps: 0)
}

test "a program may be 1,000,000 bytes longer than max_held" {
  var machine = Machine.new(), bytes = List.filled(1_000_000, keep_first)
  expect machine.run(bytes, max_held: 0) == Outcome {}

  bytes.push(keep_first)
  expect_refused(bytes, max_held: 0)
  expect machine.run(bytes, max_held: 1) == Outcome {}
  expect machine.run(bytes, max_held: 1 << 56) == Outcome {}
  expect decode(bytes).size == 1_000_001
}

test "bytes that are too long are out of room even if they aren't a program" {
  var machine = Machine.new(), bytes = List.filled(1_000_000, u8(0))
  invalid = InvalidProgram { offset: 0, problem: :unknown_opcode }
  expect machine.run(bytes, max_held: 0) fails InvalidProgram(found) and found == invalid

  bytes.push(0)
  expect_refused(bytes, max_held: 0)
  expect machine.run(bytes) fails InvalidProgram(found) and found == invalid
}
