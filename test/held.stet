// Runs programs that would use up any memory, with max_held as their only limit. Each gets a cap on
// its memory, so this fails if a held record costs more than it should.

import associative {
  Field, Instruction, Machine, OutOfRoom, OutOfSteps, Outcome, Passes, Pattern, anything, encode,
}
import tasks
import associative/routines

const word_count = 1 << 20
const odd = Pattern { bits: 1, mask: 1 }
const reading_loop: List<Instruction> = [:search(anything), :read_all, :jump_if_any(-1)]
const splitting_loop: List<Instruction> = [:search(anything), :split(odd), :jump(-2)]

// README.md gives these figures.
const bytes_per_record = 300
const bytes_with_both = 350
const bytes_to_decode_byte = 60
const bytes_per_slot = 1
const bytes_to_undo_slot = 9

data Report { had_room: Bool, selected: Size, compares: Int, counts: Size = 0 }
data WrongAnswer { job: Text, found: Report }
data NotUndone {}

fn report(outcome: Outcome, had_room: Bool) -> Report {
  Report {
    had_room,
    selected: outcome.selected.size,
    compares: outcome.passes.compares,
    counts: outcome.counts.size,
  }
}

// Runs the program on the numbers below `words`.
fn check(
  job: Str,
  words: Size,
  program: [Instruction],
  max_held: Size,
  max_bytes: Size,
  expected: Report,
) {
  found = tasks.isolated(limits: tasks.Limits { memory: max_bytes }, () => {
    var machine = Machine.new()
    machine.load(List.filled_by(words, n => u64(n)))
    outcome = machine.run(encode(program), max_held: max_held) catch OutOfRoom(stop) {
      return report(stop.so_far, false)
    }

    report(outcome, true)
  })

  if found != expected { fail WrongAnswer { job, found } }
}

// On the words 0 and 1, this sets aside `count` groups of one word, counting them in the odd word.
// Then it resumes them all, and keeps sets of one word without end.
fn groups_then_sets(count: u64) -> List<Instruction> {
  counter = Field { start: 8, width: count.bit_width() }
  counting = routines.add(Field { start: 0, width: 1 }, counter, 1)
  var program: List<Instruction> = [:search(anything), :split(odd), :narrow(odd)]
  program += [:jump_if_none(i32(counting.size + 3))] + counting + [:search(counter.holding(count))]
  program + [:jump_if_none(i32(-program.size)), :resume, :search(odd), :keep_tags, :jump(-1)]
}

// Undoing 100,000 steps that rewrite every word takes one copy of the machine, and no held record.
fn check_all_or_nothing() {
  var original = Machine.new()
  original.load(List.filled_by(word_count, n => u64(n)))
  rewriting = encode([:search(anything), :write(odd), :jump(-1)])

  // The machine that runs is a copy too.
  max_bytes = (2 * bytes_to_undo_slot + bytes_per_slot) * word_count
  stopped = tasks.isolated(limits: tasks.Limits { memory: max_bytes }, () => {
    var machine = copy original
    _ = machine.run(rewriting, 100_000, max_held: 0, all_or_nothing: true) catch OutOfSteps(_) {}
    machine
  })

  if stopped.records() != original.records() or stopped.responder_count() != 0 { fail NotUndone {} }
}

// The bytes are made outside the cap, so it's just on what the run takes.
fn check_long_program() {
  bytes = List.filled(10_000_000, u8(0x23))
  found = tasks.isolated(limits: tasks.Limits { memory: 1_000_000 }, () => {
    var machine = Machine.new()
    outcome = machine.run(bytes, max_steps: 0, max_held: 0) catch OutOfRoom(stop) {
      return report(stop.so_far, false)
    }

    report(outcome, true)
  })

  if found != (Report { had_room: false, selected: 0, compares: 0 }) {
    fail WrongAnswer { job: "a long program", found }
  }

  var machine = Machine.new()
  unlimited = report(machine.run(bytes), true)
  if unlimited.counts != bytes.size {
    fail WrongAnswer { job: "a long program with no limit", found: unlimited }
  }
}

// Runs the longest program that the limit allows. Its padding costs the most to decode, and its
// loop then fills the room with what costs the most to hold.
fn check_longest_program(max_held: Size) {
  length = max_held + 1_000_000
  padding = List.filled(length - encode(splitting_loop).size, Instruction.drop_tags)
  max_bytes = bytes_to_decode_byte * length + bytes_per_record * max_held
  check("{length} bytes", 2, padding + splitting_loop, max_held, max_bytes, Report {
    had_room: false,
    selected: 0,
    compares: 2 * max_held + 1,
  })
}

fn main() {
  check_all_or_nothing()
  check_long_program()

  // With the last two, the decoded program's lists have just doubled.
  for max_held in [0, (1 << 20) + 40 - 1_000_000, (1 << 21) + 40 - 1_000_000] {
    check_longest_program(max_held)
  }

  cap = 200_000_000
  check("read_all", word_count, reading_loop, 4_000_000, cap, Report {
    had_room: false,
    selected: 3 * word_count,
    compares: 1,
  })

  check("split", word_count, splitting_loop, 4_000_000, cap, Report {
    had_room: false,
    selected: 0,
    compares: 15,
  })

  // The numbers share their top 44 bits, and have every prefix of the other 20.
  sorting = [:search(anything)] + routines.sort(Field { start: 0, width: 64 })
  check("sort", word_count, sorting, word_count, cap, Report {
    had_room: true,
    selected: word_count,
    compares: 44 + word_count,
  })

  // Groups of one word cost the most, and most of all just as the lists double.
  max_held = word_count + 1
  check("groups of one", 2, splitting_loop, max_held, bytes_per_record * max_held, Report {
    had_room: false,
    selected: 0,
    compares: 2 * max_held + 1,
  })

  keeping_loop: List<Instruction> = [:search(anything), :keep_tags, :jump(-2)]
  check("keep_tags", word_count, keeping_loop, 4_000_000, cap, Report {
    had_room: false,
    selected: 0,
    compares: 4,
  })

  for words in 0..2 {
    check("sets of {words}", words, keeping_loop, max_held, bytes_per_record * max_held, Report {
      had_room: false,
      selected: 0,
      compares: max_held + 1,
    })
  }

  counting_loop: List<Instruction> = [:search(anything), :count, :jump(-1)]
  for words in 0..2 {
    check("counts of {words}", words, counting_loop, max_held, bytes_per_record * max_held, Report {
      had_room: false,
      selected: 0,
      compares: 1,
      counts: max_held,
    })
  }

  // A set mustn't inherit the room that the list of responders once needed.
  first_word = Field { start: 0, width: 64 }.holding(0)
  shrinking: List<Instruction> = [:search(anything), :narrow(first_word), :keep_tags, :jump(-1)]
  check("sets of 1 in a million", word_count, shrinking, max_held, cap, Report {
    had_room: false,
    selected: 0,
    compares: 2,
  })

  // The groups' lists keep their room. Each group takes 41 compares, and one more once it's
  // resumed.
  count = (1 << 16) + 1
  check(
    "groups, then sets",
    2,
    groups_then_sets(u64(count)),
    count,
    bytes_with_both * count,
    Report { had_room: false, selected: 0, compares: 42 * count + 1 },
  )
}
