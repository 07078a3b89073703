// Scores a two-leg race without ever saying where a runner's record is stored.

import associative { Field, Instruction, Machine, anything, encode }
import associative/routines

// The layout of a word. Times are in seconds.
const bib = Field { start: 0, width: 8 }
const time = Field { start: 8, width: 13 }
const second_leg = Field { start: 21, width: 12 }
const is_junior = Field { start: 33, width: 1 }
const carry = 34

fn runner(number: u64, first: u64, second: u64, junior: Bool = false) -> u64 {
  bib.pack(number) | time.pack(first) | second_leg.pack(second) | is_junior.pack(u64(Int(junior)))
}

fn show(edit machine: Machine, title: Str, program: [Instruction]) {
  outcome = machine.run(encode(program))
  compares = outcome.passes.compares.with_noun("compare", "compares")
  Console.print("{title}: {compares}, {outcome.passes.writes.with_noun("write", "writes")}")
  for word in outcome.selected { Console.print("  bib {bib.get(word)}, {time.get(word)} s") }
}

fn main() {
  var machine = Machine.new()
  machine.load([
    runner(11, 1320, 1405),
    runner(12, 1290, 1512, junior: true),
    runner(13, 1188, 1240),
    runner(14, 1402, 1365, junior: true),
    runner(15, 1250, 1301),
  ])

  show(edit machine, "Add the second leg to every time", routines.add(second_leg, time, carry))
  show(edit machine, "Disqualify bib 13", [:search(bib.holding(13)), :erase])

  juniors: List<Instruction> = [:search(is_junior.holding(1))]
  show(edit machine, "Step through the juniors", juniors + [:read_next, :jump_if_any(-1)])
  show(edit machine, "Find the fastest junior", juniors + routines.minimum(time) + [:read_all])
  show(edit machine, "Rank everyone", [:search(anything)] + routines.sort(time))
}
