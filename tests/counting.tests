import associative {
  Instruction, Machine, OutOfRoom, OutOfSteps, Outcome, Passes, anything, encode,
}
import associative/routines { choose }
import ./helpers { machine_with }
import ./shop { a, b, c, items, price, stock }

const sold_out = stock.holding(0)
const one_compare = Passes { compares: 1 }

fn after_search(program: [Instruction]) -> List<u8> { encode([:search(anything)] + program) }

test "counting adds its counts to the outcome, and changes nothing else" {
  var machine = machine_with(items)
  counted = machine.run(after_search([:count, :count, :read_all]))
  expect counted == Outcome { selected: items, passes: one_compare, counts: [6, 6] }
  expect machine.run(after_search([:read_all])) == Outcome { ..counted, counts: [] }
  expect machine.records() == items
}

test "a count may be 0" {
  var empty = Machine.new(), untagged = machine_with(items)
  expect empty.run(after_search([:count])) == Outcome { passes: one_compare, counts: [0] }
  expect untagged.run([0x23]) == Outcome { counts: [0] }
}

test "one run counts three price bands" {
  var machine = machine_with(items)
  program = [:keep_tags]
    + choose(:number(price, :less, 1000))
    + [:count, :recall_tags]
    + choose(:range(price, 1000, 4999))
    + [:count, :recall_tags]
    + choose(:number(price, :at_least, 5000))
    + [:count]
  expect machine.run(after_search(program))
    == Outcome { passes: Passes { compares: 65 }, counts: [1, 3, 2] }
}

test "a group isn't counted until it's resumed" {
  var machine = machine_with(items)
  expect machine.run(after_search([:split(sold_out), :count, :read_next, :resume]), max_steps: 99)
    == Outcome { selected: [c, a], passes: Passes { compares: 2 }, counts: [1, 5] }
}

const countdown: List<Instruction> = [:count, :read_next, :jump_if_any(-2)]

test "a loop counts each time round, and each count takes a step" {
  var machine = machine_with(items)
  expect machine.run(after_search(countdown), max_steps: 19)
    == Outcome { selected: items, passes: one_compare, counts: [6, 5, 4, 3, 2, 1] }
  expect machine.run(after_search(countdown), max_steps: 5) fails OutOfSteps { so_far, .. }
    and so_far == Outcome { selected: [a], passes: one_compare, counts: [6, 5] }
}

test "a kept set isn't counted until it's recalled, and each run starts a new list" {
  var machine = machine_with(items)
  program =
    after_search([:keep_tags, :narrow(sold_out), :count, :erase, :count, :recall_tags, :count])
  expect machine.run(program).counts == [1, 0, 5]
  expect machine.run(encode([:count])) == Outcome { counts: [5] }
}

test "a count takes the room of one record, however many words respond" {
  var machine = machine_with(items)
  expect machine.run(after_search([:count]), max_held: 1).counts == [6]
  expect machine.run(after_search(countdown), 99, max_held: 4) fails OutOfRoom { so_far, .. }
    and so_far == Outcome { selected: [a, b], passes: one_compare, counts: [6, 5] }
  expect machine.responder_count() == 4
}

test "max_held stops a loop that counts no responders" {
  var machine = Machine.new()
  expect machine.run(encode([:count, :jump(-1)]), 99, max_held: 3) fails OutOfRoom { so_far, .. }
    and so_far == Outcome { counts: [0, 0, 0] }
}
