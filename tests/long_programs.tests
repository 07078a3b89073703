import associative {
  Condition, Field, InvalidProgram, Machine, OutOfRoom, Outcome, Passes, anything, decode, encode,
}
import associative/routines
import ./helpers { even, machine_with }

const keep_first: u8 = 0x20
const count: u8 = 0x23

fn expect_refused(bytes: [u8], max_held: Size, max_steps: Size? = none) {
  var machine = Machine.new()
  expect machine.run(bytes, max_steps, max_held) fails OutOfRoom(stop)
    and stop == OutOfRoom { max_held, so_far: Outcome {} }
}

test "a long program is out of room before it's out of steps" {
  expect_refused(List.filled(10_000_000, count), max_held: 0, max_steps: 0)
}

test "a program may be 1,000,000 bytes longer than max_held" {
  var machine = Machine.new(), bytes = List.filled(1_000_000, keep_first)
  expect machine.run(bytes, max_held: 0) == Outcome {}

  bytes.push(keep_first)
  expect_refused(bytes, max_held: 0)
  expect machine.run(bytes, max_held: 1) == Outcome {}
  expect machine.run(bytes, max_held: 1 << 56) == Outcome {}
  expect decode(bytes).size == 1_000_001
}

test "bytes that are too long are out of room even if they aren't a program" {
  var machine = Machine.new(), bytes = List.filled(1_000_000, u8(0))
  invalid = InvalidProgram { offset: 0, problem: :unknown_opcode }
  expect machine.run(bytes, max_held: 0) fails InvalidProgram(found) and found == invalid

  bytes.push(0)
  expect_refused(bytes, max_held: 0)
  expect machine.run(bytes) fails InvalidProgram(found) and found == invalid
}

test "the limit is on bytes and not instructions, and none of a longer program runs" {
  var machine = machine_with([1, 2])
  _ = machine.run(encode([:search(even)]))

  // That's 60,001 instructions, in 1,020,001 bytes.
  bytes = encode([:erase] + List.filled_by(60_000, _ => :search(anything)))
  expect machine.run(bytes, max_held: 20_000, all_or_nothing: each(false, true)) fails OutOfRoom(_)
  expect machine.records() == [1, 2] and machine.run(encode([:read_all])).selected == [2]
  expect machine.run(bytes, max_held: 20_001).passes.compares == 60_000
}

test "a program's length takes none of its room" {
  var machine = Machine.new()
  bytes = List.filled(1_000_000, keep_first) + [count, count, count]
  expect machine.run(bytes, max_held: 3).counts == [0, 0, 0]
}

test "a condition with many parts may be too long for a small limit" {
  id = Field { start: 0, width: 24 }
  ids: List<Condition> = List.filled_by(60_000, n => :pattern(id.holding(u64(1000 + n))))
  bytes = encode([:search(anything)] + routines.choose(:any(ids)) + [:read_all])
  expect bytes.size == 1_020_021

  var machine = machine_with([0, 5, 2000])
  expect machine.run(bytes, max_held: 20_020) fails OutOfRoom(stop)
    and stop == OutOfRoom { max_held: 20_020, so_far: Outcome {} }
  expect machine.responder_count() == 0
  expect machine.run(bytes, max_held: 20_021)
    == Outcome { selected: [2000], passes: Passes { compares: 60_001 } }
}
