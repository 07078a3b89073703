// Checks README.md's figures for memory. Each job runs under a cap on its memory, so this fails if
// a run takes more than it should.

import associative {
  Field, Instruction, InvalidProgram, Machine, OutOfRoom, OutOfSteps, Outcome, Pattern, anything,
  encode,
}
import tasks
import associative/routines

// README.md gives these figures.
const program_allowance = 1_000_000  // How many bytes longer than max_held a program may be.
const bytes_per_record = 300
const bytes_with_both = 350
const bytes_to_decode_byte = 60
const bytes_per_slot = 1
const bytes_to_undo_slot = 9
const bytes_to_refuse = 1_000_000

const word_count = 1 << 20  // The size of a large machine.

// A list's room doubles at each power of two, so it has the most to spare at one entry more.
const just_doubled = (1 << 20) + 1

const odd = Pattern { bits: 1, mask: 1 }
const whole_word = Field { start: 0, width: 64 }
const reading_loop: List<Instruction> = [:search(anything), :read_all, :jump_if_any(-1)]
const splitting_loop: List<Instruction> = [:search(anything), :split(odd), :jump(-2)]
const keeping_loop: List<Instruction> = [:search(anything), :keep_tags, :jump(-2)]
const counting_loop: List<Instruction> = [:search(anything), :count, :jump(-1)]

fn main() {
  check_large_machine()
  check_cost_of_a_record()
  check_groups_then_sets()
  check_longest_programs()
  check_too_long_program()
  check_all_or_nothing()
}

// ## Running under a cap

// The machine has the numbers below `words`. Loading them counts toward max_bytes.
data Job { name: Text, words: Size, max_bytes: Size, expected: Report }

type Ending = ended | out_of_steps | out_of_room

// How a run ended, and the size of its outcome. Most of these runs are out of room.
data Report {
  ending: Ending = :out_of_room,
  selected: Size = 0,
  compares: Int = 0,
  counts: Size = 0,
}

data WrongAnswer { job: Text, found: Report }
data NotUndone {}

fn report(ending: Ending, outcome: Outcome) -> Report {
  Report {
    ending,
    selected: outcome.selected.size,
    compares: outcome.passes.compares,
    counts: outcome.counts.size,
  }
}

fn numbers_below(end: Size) -> List<u64> { List.filled_by(end, n => u64(n)) }

// Calls `run` under the job's cap, checks its report, and returns the machine as it was left.
fn check(
  job: Job,
  run: fn(edit Machine) -> Outcome fails InvalidProgram | OutOfSteps | OutOfRoom,
) -> Machine {
  (found, after) = tasks.isolated(limits: tasks.Limits { memory: job.max_bytes }, () => {
    var machine = Machine.new()
    machine.load(numbers_below(job.words))
    seen = report(:ended, run(edit machine)) catch stop {
      match stop {
        OutOfSteps(failure) => report(:out_of_steps, failure.so_far)
        OutOfRoom(failure) => report(:out_of_room, failure.so_far)
        InvalidProgram(failure) => fail failure
      }
    }

    (seen, machine)
  })

  if found != job.expected { fail WrongAnswer { job: job.name, found } }
  after
}

// Most jobs have max_held as their only limit.
fn check_held(program: [Instruction], max_held: Size, job: Job) {
  _ = check(job, machine => machine.run(encode(program), max_held: max_held))
}

// ## The jobs

// The loops would use up any memory, but for max_held.
fn check_large_machine() {
  max_held = 4_000_000
  read_three_times = Report { selected: 3 * word_count, compares: 1 }
  check_held(reading_loop, max_held, large_job("read_all", read_three_times))
  check_held(splitting_loop, max_held, large_job("split", Report { compares: 15 }))
  check_held(keeping_loop, max_held, large_job("keep_tags", Report { compares: 4 }))

  // A set mustn't inherit the room that the list of responders once needed.
  shrinking: List<Instruction> = [
    :search(anything),
    :narrow(whole_word.holding(0)),
    :keep_tags,
    :jump(-1),
  ]
  check_held(shrinking, just_doubled, large_job("sets of 1 in a million", Report { compares: 2 }))

  // A sort needs room for just its responders. The numbers share their top 44 bits, and have every
  // prefix of the other 20.
  sorted = Report { ending: :ended, selected: word_count, compares: 44 + word_count }
  check_held([:search(anything)] + routines.sort(whole_word), word_count, large_job("sort", sorted))
}

fn large_job(name: Str, expected: Report) -> Job {
  Job { name, words: word_count, max_bytes: 200_000_000, expected }
}

// A group or a set costs the most for each word when it has just one, or none.
fn check_cost_of_a_record() {
  max_held = just_doubled
  max_bytes = bytes_per_record * max_held
  check_held(splitting_loop, max_held, Job {
    name: "groups of one",
    words: 2,
    max_bytes,
    expected: Report { compares: 2 * max_held + 1 },
  })

  for words in 0..2 {
    check_held(keeping_loop, max_held, Job {
      name: "sets of {words}",
      words,
      max_bytes,
      expected: Report { compares: max_held + 1 },
    })

    check_held(counting_loop, max_held, Job {
      name: "counts of {words}",
      words,
      max_bytes,
      expected: Report { compares: 1, counts: max_held },
    })
  }
}

// The groups' lists keep their room once the groups are resumed, so a record can cost more.
fn check_groups_then_sets() {
  groups = (1 << 16) + 1
  check_held(groups_then_sets(u64(groups)), max_held: groups, job: Job {
    name: "groups, then sets",
    words: 2,
    max_bytes: bytes_with_both * groups,

    // Each group takes 41 compares, and one more once it's resumed.
    expected: Report { compares: 42 * groups + 1 },
  })
}

// On the words 0 and 1, this sets aside that many groups of one word, counting them in the odd
// word. Then it resumes them all, and keeps sets of one word without end.
fn groups_then_sets(groups: u64) -> List<Instruction> {
  counter = Field { start: 8, width: groups.bit_width() }
  counting = routines.add(Field { start: 0, width: 1 }, counter, 1)
  var program: List<Instruction> = [:search(anything), :split(odd), :narrow(odd)]
  program += [:jump_if_none(i32(counting.size + 3))] + counting + [:search(counter.holding(groups))]
  program + [:jump_if_none(i32(-program.size)), :resume, :search(odd), :keep_tags, :jump(-1)]
}

// Each program is the longest that its limit allows. It's padded with instructions of one byte,
// which cost the most to decode, and its loop then fills the room with what costs the most to hold.
fn check_longest_programs() {
  loop_bytes = encode(splitting_loop).size

  // The first has a limit of 0. With the other two, the decoded program's lists have just doubled.
  for padding in [program_allowance - loop_bytes, just_doubled, (1 << 21) + 1] {
    length = padding + loop_bytes
    max_held = length - program_allowance
    program = List.filled(padding, Instruction.drop_tags) + copy splitting_loop
    check_held(program, max_held, Job {
      name: "{length} bytes",
      words: 2,
      max_bytes: bytes_to_decode_byte * length + bytes_per_record * max_held,
      expected: Report { compares: 2 * max_held + 1 },
    })
  }
}

// The bytes are made outside the cap, so it's just on what the run takes.
fn check_too_long_program() {
  bytes = List.filled(10_000_000, u8(0x23))  // Each is a `count`.
  job = Job { name: "a long program", words: 0, max_bytes: bytes_to_refuse, expected: Report {} }
  _ = check(job, machine => machine.run(bytes, max_steps: 0, max_held: 0))

  var machine = Machine.new()
  found = report(:ended, machine.run(bytes))
  if found.counts != bytes.size {
    fail WrongAnswer { job: "a long program with no limit", found }
  }
}

// Undoing 100,000 steps that rewrite every word takes one copy of the machine, and no held record.
fn check_all_or_nothing() {
  rewriting = encode([:search(anything), :write(odd), :jump(-1)])
  job = Job {
    name: "all or nothing",
    words: word_count,

    // The machine itself is under the cap too, and is as large as its copy.
    max_bytes: (2 * bytes_to_undo_slot + bytes_per_slot) * word_count,
    expected: Report { ending: :out_of_steps, compares: 1 },
  }

  stopped =
    check(job, machine => machine.run(rewriting, 100_000, max_held: 0, all_or_nothing: true))
  if stopped.records() != numbers_below(word_count) or stopped.responder_count() != 0 {
    fail NotUndone {}
  }
}
