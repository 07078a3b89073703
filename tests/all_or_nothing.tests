import associative {
  Field, Instruction, InvalidProgram, Machine, OutOfRoom, OutOfSteps, Outcome, Passes, Pattern,
  anything, encode,
}
import associative/routines
import ./helpers { even, four_words, high_digit, machine_with }

const total = Field { start: 0, width: 8 }
const addend = Field { start: 8, width: 8 }
const loaded = total.pack(127) | addend.pack(1)

fn addition() -> List<u8> { encode(routines.add(addend, total, carry: 16)) }

test "an addition that runs out of steps is undone, so it can be run again" {
  (max_steps, compares, writes) = each((34, 17, 17), (60, 30, 30), (65, 33, 32))
  so_far = Outcome { passes: Passes { compares, writes } }
  var machine = machine_with([loaded])
  expect machine.run(addition(), max_steps, all_or_nothing: true) fails OutOfSteps(stop)
    and stop == OutOfSteps { max_steps, so_far }
  expect machine.records() == [loaded] and machine.responder_count() == 0

  expect machine.run(addition(), max_steps: 66, all_or_nothing: true)
    == Outcome { passes: Passes { compares: 33, writes: 33 } }
  expect machine.records() == [total.pack(128) | addend.pack(1)]
}

test "nothing is undone unless the caller asks" {
  var machine = machine_with([loaded])
  expect machine.run(addition(), max_steps: 34) fails OutOfSteps { .. }
  expect total.get(machine.records()[0]) == 112
}

fn with_tagged(records: [u64], pattern: Pattern) -> Machine {
  var machine = machine_with(records)
  _ = machine.run(encode([:search(pattern)]))
  machine
}

const erase_and_rewrite: List<Instruction> = [
  :erase,
  :search(anything),
  :write(Pattern { bits: 8, mask: 8 }),
  :read_all,
  :read_all,
]

test "a run that's out of room gives back the words, the slots and the tags" {
  var machine = with_tagged([1, 2, 3, 4], even)
  so_far = Outcome { selected: [9, 11], passes: Passes { compares: 1, writes: 2 } }
  bytes = encode(erase_and_rewrite)
  expect machine.run(bytes, max_held: 3, all_or_nothing: true) fails OutOfRoom(stop)
    and stop == OutOfRoom { max_held: 3, so_far }
  expect machine.run(encode([:read_all])).selected == [2, 4]

  machine.load([5])
  expect machine.records() == [1, 2, 3, 4, 5]
}

test "a run that ends keeps its changes" {
  var machine = with_tagged([1, 2, 3, 4], even)
  expect machine.run(encode(erase_and_rewrite), max_held: 4, all_or_nothing: true).selected
    == [9, 11, 9, 11]
  expect machine.records() == [9, 11]
}

test "invalid bytes leave the words and the tags" {
  var machine = with_tagged([1, 2], even)
  expect machine.run([0x11, 0xff], all_or_nothing: true) fails InvalidProgram(found)
    and found == InvalidProgram { offset: 1, problem: :unknown_opcode }
  expect machine.records() == [1, 2] and machine.run(encode([:read_all])).selected == [2]
}

fn count_and_sort() -> List<u8> { encode([:count] + routines.sort(high_digit)) }

test "a sort that's out of room gives back its tags, and reports its count" {
  var machine = with_tagged(four_words, anything)
  so_far = Outcome { passes: Passes { compares: 4 }, counts: [4] }
  expect machine.run(count_and_sort(), max_held: 4, all_or_nothing: true) fails OutOfRoom(stop)
    and stop == OutOfRoom { max_held: 4, so_far }
  expect machine.run(encode([:read_all])).selected == four_words
}

test "so does a sort that's out of steps" {
  var machine = with_tagged(four_words, anything)
  so_far = Outcome { selected: [0x11], passes: Passes { compares: 5 }, counts: [4] }
  expect machine.run(count_and_sort(), max_steps: 8, all_or_nothing: true) fails OutOfSteps(stop)
    and stop == OutOfSteps { max_steps: 8, so_far }
  expect machine.run(encode([:read_all])).selected == four_words
}

test "a sort that ends keeps its tags" {
  var machine = with_tagged(four_words, anything)
  expect machine.run(count_and_sort(), max_held: 5, all_or_nothing: true)
    == Outcome { selected: [0x11, 0x20, 0x31, 0x40], passes: Passes { compares: 7 }, counts: [4] }
  expect machine.run(encode([:read_all])).selected == [0x40]
}
