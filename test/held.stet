// Runs programs that would use up any memory, with max_held as their only limit. Each gets a cap on
// its memory, so this fails if a held record costs more than it should.

import associative {
  Field, Instruction, Machine, OutOfRoom, Outcome, Passes, Pattern, anything, encode,
}
import tasks
import associative/routines

const word_count = 1 << 20
const odd = Pattern { bits: 1, mask: 1 }
const reading_loop: List<Instruction> = [:search(anything), :read_all, :jump_if_any(-1)]
const splitting_loop: List<Instruction> = [:search(anything), :split(odd), :jump(-2)]

// README.md gives this figure.
const bytes_per_record = 300

data Report { had_room: Bool, selected: Size, compares: Int }
data WrongAnswer { job: Text, found: Report }

fn report(outcome: Outcome, had_room: Bool) -> Report {
  Report { had_room, selected: outcome.selected.size, compares: outcome.passes.compares }
}

// Runs the program on the numbers below `words`.
fn check(
  job: Str,
  words: Size,
  program: [Instruction],
  max_held: Size,
  max_bytes: Size,
  expected: Report,
) {
  found = tasks.isolated(limits: tasks.Limits { memory: max_bytes }, () => {
    var machine = Machine.new()
    machine.load(List.filled_by(words, n => u64(n)))
    outcome = machine.run(encode(program), max_held: max_held) catch OutOfRoom(stop) {
      return report(stop.so_far, false)
    }

    report(outcome, true)
  })

  if found != expected { fail WrongAnswer { job, found } }
}

fn main() {
  cap = 200_000_000
  check("read_all", word_count, reading_loop, 4_000_000, cap, Report {
    had_room: false,
    selected: 3 * word_count,
    compares: 1,
  })

  check("split", word_count, splitting_loop, 4_000_000, cap, Report {
    had_room: false,
    selected: 0,
    compares: 15,
  })

  // The numbers share their top 44 bits, and have every prefix of the other 20.
  sorting = [:search(anything)] + routines.sort(Field { start: 0, width: 64 })
  check("sort", word_count, sorting, word_count, cap, Report {
    had_room: true,
    selected: word_count,
    compares: 44 + word_count,
  })

  // Groups of one word cost the most, and most of all just as the lists double.
  max_held = word_count + 1
  check("groups of one", 2, splitting_loop, max_held, bytes_per_record * max_held, Report {
    had_room: false,
    selected: 0,
    compares: 2 * max_held + 1,
  })
}
