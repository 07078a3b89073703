import associative {
  Condition, Instruction, Machine, OutOfRoom, Outcome, Passes, Pattern, anything, encode,
}
import random
import associative/routines { choose }
import ./helpers { random_condition, random_words }
import ./model

const odd = Pattern { bits: 1, mask: 1 }

fn holding(records: [u64]) -> Machine {
  var machine = Machine.new()
  machine.load(records)
  machine
}

fn chosen(records: [u64], condition: Condition, among: Pattern = anything) -> Outcome {
  var machine = holding(records)
  outcome = machine.run(encode([:search(among)] + choose(condition) + [:read_all]))
  expect machine.records() == records
  outcome
}

test "patterns combine, and combining takes no pass" {
  one: Condition = :pattern(odd)
  two: Condition = :pattern(Pattern { bits: 2, mask: 2 })
  cases: List<(Condition, List<u64>)> = [
    (:all([one, two]), [3]),
    (:any([one, two]), [1, 2, 3]),
    (:not(:all([one, two])), [0, 1, 2]),
    (:not(:any([one, two])), [0]),
    (:any([:not(one), :all([two])]), [0, 2, 3]),
  ]

  for (condition, selected) in cases {
    expect chosen([0, 1, 2, 3], condition) == Outcome { selected, passes: Passes { compares: 3 } }
  }
}

// The room is README.md's figure.
test "any condition agrees with ordinary arithmetic, in its stated passes and room" (seed: u64) {
  var rng = random.new(seed)
  for round in 0..20 {
    records = random_words(rng.below(if round == 0 { 1200 } else { 30 }), rng.next())
    condition = random_condition(edit rng, 3)
    responders = records.filter(word => word & 1 == 1)
    var machine = holding(records)
    _ = machine.run(encode([:search(odd)]))

    room = (model.depth(condition) + 2) * max(responders.size, 1)
    expect machine.run(encode(choose(condition)), max_held: room)
      == Outcome { passes: Passes { compares: model.compares(condition) } }
    expect machine.run(encode([:read_all])).selected
      == responders.filter(word => model.is_true(condition, word))
    expect machine.records() == records
  }
}
