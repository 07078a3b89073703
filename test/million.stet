// Runs each kind of program on a million words, checks its answer against plain code, and prints
// how long the machine took.

import associative { Condition, Field, Instruction, Machine, Outcome, Passes, anything, encode }
import random
import associative/routines

const word_count = 1 << 20
const low = Field { start: 0, width: 31 }
const high = Field { start: 31, width: 31 }
const whole_word = Field { start: 0, width: 64 }
const carry = 62

data WrongAnswer { job: Text }

fn check(job: Str, found: [u64], expected: [u64]) {
  if found != expected { fail WrongAnswer { job } }
}

fn timed(edit machine: Machine, job: Str, program: [Instruction]) -> Outcome {
  bytes = encode(program)
  start = Clock.monotonic()
  outcome = machine.run(bytes)
  elapsed = Clock.monotonic() - start
  Console.print(
    "{job}: {elapsed}, {outcome.passes.compares} compares, {outcome.passes.writes} writes"
  )
  outcome
}

fn check_selects(edit machine: Machine, job: Str, program: [Instruction], expected: [u64]) {
  check(job, timed(edit machine, job, program).selected, expected)
}

fn choosing(condition: Condition) -> List<Instruction> {
  [:search(anything)] + routines.choose(condition)
}

fn check_chooses(edit machine: Machine, job: Str, condition: Condition, expected: [u64]) {
  _ = timed(edit machine, job, choosing(condition))
  check(job, machine.run(encode([:read_all])).selected, expected)
}

fn check_conditions(words: [u64]) {
  var machine = Machine.new()
  machine.load(words)
  (least, most) = (u64.max_value() / 7, u64.max_value() / 11 * 9)
  check_chooses(
    edit machine,
    "range of 64 bits",
    :range(whole_word, least, most),
    words.filter(word => least <= word <= most),
  )
  check_chooses(
    edit machine,
    "range of 16 bits",
    :range(Field { start: 0, width: 16 }, 1000, 4999),
    words.filter(word => 1000 <= word & 0xffff <= 4999),
  )

  is_lower: Condition = :fields(low, :less, high)
  lower = words.filter(word => low.get(word) < high.get(word))
  check_chooses(edit machine, "two fields of 31 bits", is_lower, lower)

  var nested = copy is_lower
  for _ in 0..1000 { nested = :not(:all([:pattern(anything), nested])) }
  check_chooses(edit machine, "1,000 lists deep", nested, lower)

  _ = timed(edit machine, "add in those responders", routines.add_in_responders(low, high, carry))
  check("their tags", machine.run(encode([:read_all])).selected, lower.map(word => added(word)))
  check(
    "their sums",
    machine.records(),
    words.map(word => if low.get(word) < high.get(word) { added(word) } else { word }),
  )
}

fn check_even_numbers() {
  var machine = Machine.new()
  machine.load(List.filled_by(word_count, n => u64(n)))
  odd: Condition = :pattern(Field { start: 0, width: 1 }.holding(1))
  outcome = machine.run(
    encode(choosing(:all([:range(whole_word, 1000, 999_999), :not(odd)])) + [:read_all])
  )
  check("even numbers", outcome.selected, List.filled_by(499_500, n => u64(1000 + 2 * n)))
  if outcome.passes.compares != 130 { fail WrongAnswer { job: "even numbers' compares" } }
}

fn check_counts() {
  var machine = Machine.new()
  machine.load(List.filled_by(word_count, n => u64(n)))
  program = [:search(anything), :count, :narrow(Field { start: 0, width: 1 }.holding(1)), :count]
    + routines.choose(:number(whole_word, :less, 1000))
    + [:count]
  expected = Outcome { passes: Passes { compares: 66 }, counts: [1_048_576, 524_288, 500] }
  if machine.run(encode(program)) != expected { fail WrongAnswer { job: "three counts" } }

  _ = machine.run(encode([:search(anything)]))
  once = timed(edit machine, "count all", [:count])
  if once.counts != [word_count] { fail WrongAnswer { job: "count all" } }

  stepped = timed(edit machine, "count at each step", [:count, :read_next, :jump_if_any(-2)])
  if stepped.counts != List.filled_by(word_count, n => word_count - n) {
    fail WrongAnswer { job: "count at each step" }
  }
}

// The carry bit is just above the total, so the two hold the whole sum.
fn added(word: u64) -> u64 {
  (word & (1 << 63 | low.mask())) | (low.get(word) + high.get(word)) << 31
}

fn main() {
  var rng = random.new(1), machine = Machine.new()
  words = List.filled_by(word_count, _ => rng.next())
  start = Clock.monotonic()
  machine.load(words)
  Console.print("load: {Clock.monotonic() - start}")

  all: List<Instruction> = [:search(anything)]
  check_selects(edit machine, "read all", all + [:read_all], words)
  check_selects(edit machine, "step through all", all + [:read_next, :jump_if_any(-1)], words)

  wanted = words[word_count - 1]
  check_selects(edit machine, "search", [:search(whole_word.holding(wanted)), :read_all], [wanted])

  sorted = words.sorted()
  check_selects(
    edit machine,
    "minimum",
    all + routines.minimum(whole_word) + [:read_all],
    sorted[..1],
  )
  check_selects(edit machine, "sort by 64 bits", all + routines.sort(whole_word), sorted)
  check_selects(
    edit machine,
    "sort by 31 bits",
    all + routines.sort(low),
    words.sorted_by(word => low.get(word)),
  )

  _ = timed(edit machine, "add 31 bits", routines.add(low, high, carry))
  sums = words.map(word => added(word))
  check("add", machine.records(), sums)

  _ = timed(edit machine, "erase half", [:search(Field { start: 0, width: 1 }.holding(1)), :erase])
  check_selects(
    edit machine,
    "read the rest",
    all + [:read_all],
    sums.filter(word => word & 1 == 0),
  )

  refill_start = Clock.monotonic()
  for word in sums {
    if word & 1 == 1 { machine.load([word]) }
  }

  Console.print("refill, a record at a time: {Clock.monotonic() - refill_start}")
  check("refill", machine.records(), sums)

  check_conditions(words)
  check_even_numbers()
  check_counts()
}
