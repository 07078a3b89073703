// Chooses by conditions that are nested far deeper than any stack could follow. deep_builds.sh runs
// this as JavaScript and as Wasm too.

import associative { Condition, Field, Machine, Outcome, Passes, anything, encode }
import associative/routines

const id = Field { start: 0, width: 24 }
const four_or_five: Condition = :range(id, 4, 5)

data WrongAnswer { job: Text, found: Outcome }

fn check(job: Str, condition: Condition, selected: [u64], compares: Int) {
  var machine = Machine.new()
  machine.load([0, 5, 7, 2000, 9_999_999])
  start = Clock.monotonic()
  found = machine.run(encode([:search(anything)] + routines.choose(condition) + [:read_all]))
  Console.print("{job}: {Clock.monotonic() - start}")
  if found != (Outcome { selected, passes: Passes { compares } }) {
    fail WrongAnswer { job, found }
  }
}

// Wraps four_or_five this many times. `wrap` is also told how many times it has been called before.
fn wrapped(times: Size, wrap: fn(take Condition, Size) -> Condition) -> Condition {
  var condition = four_or_five
  for done in 0..times { condition = wrap(condition, done) }
  condition
}

fn or_next_id(take condition: Condition, done: Size) -> Condition {
  :any([condition, :pattern(id.holding(u64(1000 + done)))])
}

fn not_all(take condition: Condition, _done: Size) -> Condition {
  :not(:all([:pattern(anything), condition]))
}

fn main() {
  check("100,000 ids", wrapped(100_000, or_next_id), [5, 2000], 100_049)
  check("1,000,000 ids", wrapped(1_000_000, or_next_id), [5, 2000], 1_000_049)
  check("100,000 not-alls", wrapped(100_000, not_all), [5], 100_049)
  check("100,001 not-alls", wrapped(100_001, not_all), [0, 7, 2000, 9_999_999], 100_050)
  check("1,000,000 nots", wrapped(1_000_000, (condition, _) => :not(condition)), [5], 49)
}
