import associative { Field, Instruction, Machine, OutOfRoom, OutOfSteps, Pattern, anything, encode }
import random
import associative/routines
import ./helpers { random_condition, random_words, with_jumps_inside }
import ./model { Model }

// A machine and a model that have been given the same records and programs.
type Pair { machine: Machine, model: Model }

fn Pair.new(records: [u64] = []) -> Pair {
  var pair = Pair { machine: Machine.new(), model: Model.new() }
  pair.load(records)
  pair
}

fn Pair.load(edit self, records: [u64]) {
  @machine.load(records)
  @model.load(records)
}

// The program's jumps may go anywhere, since they're first brought inside it.
fn Pair.expect_same_run(
  edit self,
  generated: [Instruction],
  max_steps: Size = 30,
  routine_ends: Map<Int, Int> = Map(),
  max_held: Size? = none,
  all_or_nothing: Bool = false,
) {
  program = with_jumps_inside(generated)
  before = copy @model
  (expected, stop) = @model.run(program, max_steps, max_held, routine_ends)
  if all_or_nothing and stop is not :ended { @model = before }

  bytes = encode(program)
  match stop {
    :ended => expect @machine.run(bytes, max_steps, max_held, all_or_nothing) == expected
    :out_of_steps => {
      expect @machine.run(bytes, max_steps, max_held, all_or_nothing) fails OutOfSteps(failure)
        and failure.so_far == expected
    }
    :out_of_room => {
      expect @machine.run(bytes, max_steps, max_held, all_or_nothing) fails OutOfRoom(failure)
        and failure.so_far == expected
    }
  }

  expect @machine.records() == @model.records()
  expect @machine.record_count() == @model.records().size
  expect @machine.responder_count() == @model.responders().size
  expect @machine.run(encode([:read_all])).selected == @model.responders()
}

test "generated programs run as they do on the model" (
  records: List<u64>,
  programs: List<List<Instruction>>,
) {
  var pair = Pair.new()
  for program in programs {
    pair.load(records)
    pair.expect_same_run(program)
  }
}

// Most masks have only a few bits, so that anything from all of the words to none of them respond.
fn random_pattern(edit rng: random.Rng) -> Pattern {
  var mask: u64 = if rng.below(20) == 0 { rng.next() } else { 0 }
  for _ in 0..rng.below(if rng.chance(0.7) { 3 } else { 12 }) { mask |= u64(1) << rng.below(64) }
  Pattern { bits: rng.next(), mask }
}

// Looks at one bit, among this many of the lowest, so about half of any random words match.
fn one_bit_pattern(edit rng: random.Rng, among_bits: Int = 64) -> Pattern {
  Pattern { bits: rng.next(), mask: u64(1) << rng.below(among_bits) }
}

fn random_instruction(edit rng: random.Rng, pattern: Pattern) -> Instruction {
  distance = i32(rng.below(100))
  choices: List<Instruction> = [
    :search(pattern),
    :search(pattern),
    :search(pattern),
    :narrow(pattern),
    :prefer(pattern),
    :exclude(pattern),
    :split(pattern),
    :split(pattern),
    :resume,
    :resume,
    :resume_within(u32(rng.below(8))),
    :write(pattern),
    :write(pattern),
    :erase,
    :keep_first,
    :read_next,
    :read_all,
    :count,
    :count,
    :jump(distance),
    :jump_if_any(distance),
    :jump_if_none(distance),
    :keep_tags,
    :keep_tags,
    :recall_tags,
    :invert_tags,
    :invert_tags,
    :drop_tags,
  ]

  choices[rng.below(choices.size)]
}

// Generated lists are too short to fill a block.
test "so do programs on several blocks, with holes that are filled again" (seed: u64) {
  var rng = random.new(seed), pair = Pair.new()
  for round in 0..5 {
    pair.load(random_words(rng.below(if round == 0 { 1600 } else { 300 }), rng.next()))
    program = List.filled_by(rng.below(12), _ => {
      pattern = random_pattern(edit rng)
      random_instruction(edit rng, pattern)
    })

    pair.expect_same_run(program)
  }
}

// Random words differ within their first few columns, and a random program seldom erases a whole
// group. Here words and patterns differ in just two bits, and masks may have any of the others.
test "so do programs on words that are nearly alike" (seed: u64) {
  var rng = random.new(seed)
  for _ in 0..40 {
    base = rng.next()
    varying = u64(1) << rng.below(64) | u64(1) << rng.below(64)
    records = List.filled_by(1 + rng.below(4), _ => base ^ (rng.next() & varying))
    var pair = Pair.new(records)
    program = List.filled_by(16, _ => {
      ignored = rng.next() & varying
      random_instruction(edit rng, Pattern { bits: base ^ (rng.next() & varying), mask: ~ignored })
    })

    pair.expect_same_run(program)
  }
}

// A mask of one bit picks words from every block, and a random word's mask from one or none. These
// words are their slots' numbers, so a kept set and the responders can each lack any of the blocks.
test "so do programs that keep the tags of just some blocks" (seed: u64) {
  var rng = random.new(seed), pair = Pair.new(List.filled_by(2100, n => u64(n)))
  var program = List<Instruction>()
  for _ in 0..4 {
    patterns = List.filled_by(3, _ => Pattern { bits: rng.next(), mask: rng.next() & 0x601 })
    program += [:search(patterns[0]), :keep_tags, :search(patterns[1])]
    program += [random_instruction(edit rng, patterns[2]), :invert_tags, :read_all]
  }

  pair.expect_same_run(program)
}

// Each machine runs several programs, so some begin where another ran out of room.
test "a run stops just where it would hold more than max_held" (seed: u64) {
  var rng = random.new(seed)
  for round in 0..20 {
    var pair = Pair.new()
    for _ in 0..3 {
      pair.load(random_words(rng.below(if round == 0 { 700 } else { 6 }), rng.next()))
      var program: List<Instruction> = [:search(anything)]
      for _ in 0..rng.below(12) {
        pattern = one_bit_pattern(edit rng)
        program.push(random_instruction(edit rng, pattern))
      }

      max_held = Size(rng.below(2 * pair.machine.record_count() + 1))
      pair.expect_same_run(program, max_held: max_held)
    }
  }
}

// Each load shows which slots are empty, and each program begins with the tags that the last left.
test "an all-or-nothing run leaves no trace if it stops, and is like any other if it ends" (
  seed: u64,
) {
  var rng = random.new(seed)
  for round in 0..10 {
    var pair = Pair.new()
    for _ in 0..5 {
      pair.load(random_words(rng.below(if round == 0 { 500 } else { 6 }), rng.next()))
      program = List.filled_by(rng.below(16), _ => {
        pattern = one_bit_pattern(edit rng)
        random_instruction(edit rng, pattern)
      })

      pair.expect_same_run(
        program,
        max_steps: rng.below(20),
        max_held: Size(rng.below(pair.machine.record_count() + 1)),
        all_or_nothing: rng.chance(0.7),
      )
    }
  }
}

fn random_routine(edit rng: random.Rng) -> List<Instruction> {
  key = Field { start: rng.below(4), width: 1 + rng.below(3) }
  match rng.below(9) {
    0 => routines.minimum(key)
    1 => routines.maximum(key)
    2 => routines.add(Field { start: 8, width: 1 }, key, 9)
    3 => routines.add_in_responders(Field { start: 8, width: 1 }, key, 9)
    4 | 5 => routines.choose(random_condition(edit rng, 2))
    else => routines.sort(key)
  }
}

// Jumps go anywhere, so a routine may be in a loop, or be reached with groups that were set aside
// before it or after it, or be entered in the middle.
test "a routine does what it does by itself, among any other instructions" (seed: u64) {
  var rng = random.new(seed)
  for _ in 0..40 {
    var pair = Pair.new(random_words(rng.below(12), rng.next()))
    var program: List<Instruction> = [:search(anything)], routine_ends = Map<Int, Int>()
    for _ in 0..10 {
      pattern = one_bit_pattern(edit rng, among_bits: 8)
      match rng.below(4) {
        0 => {
          start = program.size
          program += random_routine(edit rng)
          if program.size > start { routine_ends[start] = program.size }
        }
        1 => program.push(:split(pattern))
        else => program.push(random_instruction(edit rng, pattern))
      }
    }

    pair.expect_same_run(program, 200, routine_ends)
  }
}
