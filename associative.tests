import ./tests/helpers { even, four_words, machine_with, odd }

// ## Searching, writing and stepping

test "a program rewrites its responders, and reports them with its passes" {
  var machine = machine_with([0x11, 0x22, 0x33])
  outcome =
    machine.run(encode([:search(odd), :write(Pattern { bits: 0xaf, mask: 0xf0 }), :read_all]))
  expect outcome == Outcome { selected: [0xa1, 0xa3], passes: Passes { compares: 1, writes: 1 } }
  expect machine.records() == [0xa1, 0x22, 0xa3]
}

test "an empty machine has no responders, but its passes still count" {
  var machine = Machine.new()
  outcome = machine.run(encode([:search(anything), :keep_first, :write(odd), :read_all, :erase]))
  expect outcome == Outcome { passes: Passes { compares: 1, writes: 2 } }
}

test "each kind of compare reads every column of a full mask" {
  bit = u64(1) << each(0..64)
  wanted: u64 = each(0, u64.max_value())
  exactly = Pattern { bits: wanted, mask: u64.max_value() }
  compare: Instruction = each(:search(exactly), :narrow(exactly), :prefer(exactly), :split(exactly))
  var machine = machine_with([wanted, wanted ^ bit])
  expect machine.run(encode([:search(anything), compare, :read_all])).selected == [wanted]
}

test "exclude untags the responders that match, and tags no other word" {
  var machine = machine_with([1, 2, 3, 4])
  two = Pattern { bits: 2, mask: 2 }
  expect machine.run(encode([:search(odd), :exclude(two), :read_all]))
    == Outcome { selected: [1], passes: Passes { compares: 2 } }
  expect machine.run(encode([:exclude(two), :read_all, :exclude(anything), :read_all])).selected
    == [1]
}

test "a loop steps through the responders" {
  var machine = machine_with([7, 2, 3, 7])
  outcome = machine.run(encode([:search(odd), :read_next, :jump_if_any(-1)]))
  expect outcome == Outcome { selected: [7, 3, 7], passes: Passes { compares: 1 } }
  expect machine.responder_count() == 0
}

test "tags last between runs, so the caller can step too" {
  var machine = machine_with([7, 2, 3])
  _ = machine.run(encode([:search(odd)]))
  machine.load([5])
  answers: List<List<u64>> = [[7], [3], []]
  for expected in answers {
    expect machine.run(encode([:read_next])).selected == expected
  }
}

// ## Groups

test "resume goes back to the split, with the responders that it set aside" {
  var machine = machine_with([2, 3, 4, 5])
  outcome = machine.run(encode([:search(anything), :split(odd), :read_all, :resume]))
  expect outcome == Outcome { selected: [3, 5, 2, 4], passes: Passes { compares: 2 } }
}

test "a split sets nothing aside if all of the responders match, or none do" {
  records: List<u64> = each([1, 3], [2, 4])
  var machine = machine_with(records)
  expect machine.run(encode([:search(anything), :split(odd), :read_all, :resume])).selected
    == records
}

test "resume_within takes a group only if its split is near enough, and else leaves it waiting" {
  var machine = machine_with([1, 2])
  reach = u32(each(0, 1, 2, 3, 0xffff_ffff))
  program: List<Instruction> = [:search(anything), :split(odd), :read_all, :resume_within(reach)]
  outcome = machine.run(encode(program + [:read_all, :resume]))
  expected: List<u64> = if reach >= 2 { [1, 2, 2] } else { [1, 1, 2, 2] }
  expect outcome == Outcome { selected: expected, passes: Passes { compares: 2 } }
}

test "resume_within leaves a group whose split comes after it" {
  var machine = machine_with([1, 2])
  program = encode([
    :search(anything),
    :jump(3),
    :resume_within(99),
    :jump(3),
    :split(odd),
    :jump(-3),
    :read_all,
  ])
  expect machine.run(program, max_steps: 99).selected == [1]
}

test "groups don't outlast their run" {
  var machine = machine_with([1, 2])
  _ = machine.run(encode([:search(anything), :split(odd)]))
  expect machine.run(encode([:resume, :read_all])).selected == [1]
}

test "a word that's erased while it's set aside doesn't come back" {
  var machine = machine_with([1, 2, 4])
  two = Pattern { bits: 2, mask: 2 }
  program = encode([:search(anything), :split(odd), :read_all, :search(two), :erase, :resume])
  expect machine.run(program).selected == [1, 4]
}

test "a group whose words have all been erased resumes with no responders" {
  var machine = machine_with([1, 2])
  two = Pattern { bits: 2, mask: 2 }
  start: List<Instruction> = [:search(anything), :split(odd)]
  program = start + [:jump_if_any(2), :jump(4), :search(two), :erase, :resume]

  // If `jump_if_any` jumped again after the resume, there'd be a fourth compare.
  expect machine.run(encode(program)).passes == Passes { compares: 3, writes: 1 }
  expect machine.records() == [1] and machine.responder_count() == 0
}

test "stepping selects nothing from a group whose words have all been erased" {
  var machine = machine_with([1, 2])
  two = Pattern { bits: 2, mask: 2 }
  program = encode([:search(anything), :split(odd), :read_next, :search(two), :erase, :resume])
  expect machine.run(program).selected == [1]
}

// ## Kept sets

test "recall_tags and invert_tags use the set that was kept last, and aren't passes" {
  var machine = machine_with([1, 2, 3, 4])
  two = Pattern { bits: 2, mask: 2 }
  start: List<Instruction> = [:search(anything), :keep_tags, :narrow(odd), :keep_tags, :search(two)]
  cases: List<(List<Instruction>, List<u64>)> = [
    ([:recall_tags], [1, 3]),
    ([:invert_tags], [1]),
    ([:invert_tags, :invert_tags], [3]),
    ([:drop_tags], [2, 3]),
    ([:drop_tags, :recall_tags], [1, 2, 3, 4]),
    ([:drop_tags, :invert_tags], [1, 4]),
  ]

  for (moves, selected) in cases {
    expect machine.run(encode(start + moves + [:read_all]))
      == Outcome { selected, passes: Passes { compares: 3 } }
  }
}

test "kept sets don't outlast their run, and without one the tags stay as they are" {
  var machine = machine_with([1, 2])
  _ = machine.run(encode([:search(anything), :keep_tags, :narrow(odd)]))
  move: Instruction = each(:recall_tags, :invert_tags, :drop_tags)
  expect machine.run(encode([move, :read_all])).selected == [1]
}

test "a word that's erased while its tag is kept doesn't come back" {
  var machine = machine_with([1, 2, 3])
  move: Instruction = each(:recall_tags, :invert_tags)
  program = encode([:search(anything), :keep_tags, :narrow(odd), :erase, move, :read_all])
  expect machine.run(program).selected == [2] and machine.responder_count() == 1
}

// ## Bytes that aren't a program

test "no part of an invalid program runs" {
  var machine = machine_with([1, 2])
  expect machine.run(encode([:search(anything), :erase]) + [0xff]) fails InvalidProgram {
    offset: 18,
    ..,
  }

  expect machine.records() == [1, 2] and machine.responder_count() == 0
}

test "invalid bytes that aren't too long are refused as invalid, however low the limits are" {
  var machine = machine_with(four_words)
  bytes = encode([:search(anything), :read_all]) + [0xff]
  expect machine.run(bytes, each(0, 99), max_held: 0) fails InvalidProgram { offset: 18, .. }
}

test "a stray jump is reported only if every instruction can be read" {
  (last_byte, message) = each(
    (0x20, "the instruction at byte 0 jumps outside the program"),
    (0xff, "the instruction at byte 5 has an unknown opcode"),
    (0x01, "the instruction at byte 5 is cut short"),
  )
  var machine = Machine.new()
  expect machine.run([0x30, 5, 0, 0, 0, u8(last_byte)]) fails InvalidProgram(found)
    and "{found}" == message
}

expect "{InvalidProgram { offset: 3, problem: :truncated }}"
  == "the instruction at byte 3 is cut short"

// ## The limit on steps

test "a program may use all of its steps" {
  var machine = machine_with([1])
  program = encode([:search(odd), :read_all])
  expect machine.run(program, max_steps: 2).selected == [1]
  expect machine.run(program, max_steps: 1) fails OutOfSteps { .. }
  expect machine.run([], max_steps: 0) == Outcome {}
}

test "max_steps stops an endless loop, and what was selected isn't lost" {
  var machine = machine_with([1, 3])
  program = encode([:search(odd), :read_next, :jump(0)])
  expect machine.run(program, max_steps: 99) fails OutOfSteps {
    max_steps: 99,
    so_far: Outcome { selected: [1], .. },
  }

  expect machine.responder_count() == 1
}

// A generated variation of the stepping loop did this, and was reported as possibly endless. It is.
test "a loop that jumps back to its search starts over each time" {
  var machine = machine_with([7, 2, 3])
  program = encode([:search(odd), :read_next, :jump_if_any(-2)])
  expect machine.run(program, max_steps: 9) fails OutOfSteps {
    so_far: Outcome { selected: [7, 7, 7], .. },
    ..,
  }
}

test "a run that's out of steps names its limit" {
  var machine = Machine.new()
  expect machine.run(encode([:jump(0)]), max_steps: 3) fails OutOfSteps(stop)
    and "{stop}" == "the program didn't end within max_steps, which is 3"
}

// ## The limit on held records

test "a run that holds nothing needs no room" {
  var machine = machine_with(four_words)
  program = encode([
    :search(anything),
    :write(Pattern { bits: 0, mask: 1 }),
    :split(odd),
    :split(anything),
    :search(odd),
    :read_next,
    :read_all,
  ])
  expect machine.run(program, max_held: 0) == Outcome { passes: Passes { compares: 4, writes: 1 } }
  expect machine.records() == [0x30, 0x40, 0x10, 0x20]
}

test "max_held stops a loop of read_all before the one that wouldn't fit" {
  var machine = machine_with(four_words)
  program = encode([:search(anything), :read_all, :jump_if_any(-1)])
  so_far = Outcome { selected: four_words + four_words, passes: Passes { compares: 1 } }
  expect machine.run(program, max_held: 11) fails OutOfRoom(stop)
    and stop == OutOfRoom { max_held: 11, so_far }
  expect machine.responder_count() == 4

  // Both limits stop the sixth instruction.
  expect machine.run(program, max_steps: 5, max_held: 11) fails OutOfSteps(stop)
    and stop == OutOfSteps { max_steps: 5, so_far }
}

test "a read_next that wouldn't fit leaves its word for a later run" {
  var machine = machine_with(four_words)
  program = encode([:search(anything), :read_next, :jump_if_any(-1)])
  expect machine.run(program, max_held: 3) fails OutOfRoom { so_far, .. }
    and so_far.selected == [0x31, 0x40, 0x11]
  expect machine.responder_count() == 1
  expect machine.run(encode([:read_next]), max_held: 1).selected == [0x20]
}

test "a split that wouldn't fit changes no tag and counts no pass" {
  var machine = machine_with(four_words)
  program = encode([:search(anything), :split(odd), :jump(-2)])
  expect machine.run(program, max_held: 5) fails OutOfRoom { max_held: 5, so_far }
    and so_far == Outcome { passes: Passes { compares: 5 } }
  expect machine.responder_count() == 4
}

test "a group counts at its first size until it's resumed, though its words are erased" {
  var machine = machine_with([1, 2, 4])
  start: List<Instruction> = [:search(anything), :split(odd), :search(even), :erase]
  program = encode(start + [:resume, :search(odd), :read_all, :read_all])
  expect machine.run(program, max_held: 2).selected == [1, 1]

  machine.load([2, 4])
  expect machine.run(encode(start + [:search(odd), :read_all]), max_held: 2) fails OutOfRoom { .. }
  expect machine.records() == [1]
}

test "a kept set counts at its first size until it's dropped" {
  var machine = machine_with(four_words)
  start: List<Instruction> = [:search(anything), :keep_tags, :narrow(odd)]
  expect machine.run(encode(start), max_held: 3) fails OutOfRoom { .. }
  expect machine.run(encode(start + [:read_next]), max_held: 4) fails OutOfRoom { .. }
  expect machine.run(
    encode(start + [:erase, :drop_tags, :search(anything), :read_all, :read_all]),
    max_held: 4,
  ).selected == [0x40, 0x20, 0x40, 0x20]
}

const sets_around_a_group: List<Instruction> = [
  :search(anything),
  :keep_tags,
  :split(odd),
  :keep_tags,
  :resume,
  :count,
  :drop_tags,
  :recall_tags,
  :count,
]

test "groups, kept sets and counts share the room" {
  var machine = machine_with([3, 1, 2])
  max_held: Size? = each(none, 7)
  expect machine.run(encode(sets_around_a_group), max_held: max_held)
    == Outcome { passes: Passes { compares: 2 }, counts: [1, 2] }
  expect machine.run(encode([:read_all])).selected == [3, 1]
}

test "with room for one record fewer, that run stops at its first count" {
  var machine = machine_with([3, 1, 2])
  expect machine.run(encode(sets_around_a_group), max_held: 6) fails OutOfRoom(stop)
    and stop == OutOfRoom { max_held: 6, so_far: Outcome { passes: Passes { compares: 2 } } }
  expect machine.run(encode([:read_all])).selected == [2]
}

test "max_held stops a loop that keeps empty sets" {
  var machine = Machine.new()
  expect machine.run(
    encode([:search(anything), :keep_tags, :jump(-2)]),
    99,
    max_held: 5,
  ) fails OutOfRoom { so_far, .. } and so_far.passes.compares == 6
}

expect "{OutOfRoom { max_held: 3, so_far: Outcome {} }}"
  == "the program would hold more records than max_held, which is 3"
