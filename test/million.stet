// Runs each kind of program on a million words, checks its answer against plain code, and prints
// how long the machine took.

import associative { Field, Instruction, Machine, anything, encode }
import random
import associative/routines

const word_count = 1 << 20
const low = Field { start: 0, width: 31 }
const high = Field { start: 31, width: 31 }
const whole_word = Field { start: 0, width: 64 }
const carry = 62

data WrongAnswer { job: Text }

fn check(job: Str, found: [u64], expected: [u64]) {
  if found != expected { fail WrongAnswer { job } }
}

fn timed(edit machine: Machine, job: Str, program: [Instruction]) -> List<u64> {
  bytes = encode(program)
  start = Clock.monotonic()
  outcome = machine.run(bytes)
  elapsed = Clock.monotonic() - start
  Console.print(
    "{job}: {elapsed}, {outcome.passes.compares} compares, {outcome.passes.writes} writes"
  )
  outcome.selected
}

fn check_selects(edit machine: Machine, job: Str, program: [Instruction], expected: [u64]) {
  check(job, timed(edit machine, job, program), expected)
}

fn main() {
  var rng = random.new(1), machine = Machine.new()
  words = List.filled_by(word_count, _ => rng.next())
  start = Clock.monotonic()
  machine.load(words)
  Console.print("load: {Clock.monotonic() - start}")

  all: List<Instruction> = [:search(anything)]
  check_selects(edit machine, "read all", all + [:read_all], words)
  check_selects(edit machine, "step through all", all + [:read_next, :jump_if_any(-1)], words)

  wanted = words[word_count - 1]
  check_selects(edit machine, "search", [:search(whole_word.holding(wanted)), :read_all], [wanted])

  sorted = words.sorted()
  check_selects(
    edit machine,
    "minimum",
    all + routines.minimum(whole_word) + [:read_all],
    sorted[..1],
  )
  check_selects(edit machine, "sort by 64 bits", all + routines.sort(whole_word), sorted)
  check_selects(
    edit machine,
    "sort by 31 bits",
    all + routines.sort(low),
    words.sorted_by(word => low.get(word)),
  )

  // The carry bit is just above the total, so the two hold the whole sum.
  _ = timed(edit machine, "add 31 bits", routines.add(low, high, carry))
  sums = words.map(word => (word & (1 << 63 | low.mask())) | (low.get(word) + high.get(word)) << 31)
  check("add", machine.records(), sums)

  _ = timed(edit machine, "erase half", [:search(Field { start: 0, width: 1 }.holding(1)), :erase])
  check_selects(
    edit machine,
    "read the rest",
    all + [:read_all],
    sums.filter(word => word & 1 == 0),
  )

  refill_start = Clock.monotonic()
  for word in sums {
    if word & 1 == 1 { machine.load([word]) }
  }

  Console.print("refill, a record at a time: {Clock.monotonic() - refill_start}")
  check("refill", machine.records(), sums)
}
