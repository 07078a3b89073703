import associative {
  Comparison, Condition, Field, Instruction, OutOfSteps, Outcome, Passes, Pattern, anything, encode,
}
import random
import associative/routines { add_in_responders, choose, sort }
import ./helpers { machine_with, odd, random_condition, random_words, whole_word }
import ./model
import ./shop { a, b, c, d, e, f, fee, item, items, level, price, stock }

const mid: Condition = :range(price, 1000, 4999)
const low: Condition = :fields(stock, :less, level)

fn chosen(records: [u64], condition: Condition, among: Pattern = anything) -> Outcome {
  var machine = machine_with(records)
  outcome = machine.run(encode([:search(among)] + choose(condition) + [:read_all]))
  expect machine.records() == records
  outcome
}

test "patterns combine, and combining takes no pass" {
  one: Condition = :pattern(odd)
  two: Condition = :pattern(Pattern { bits: 2, mask: 2 })
  cases: List<(Condition, List<u64>)> = [
    (:all([one, two]), [3]),
    (:any([one, two]), [1, 2, 3]),
    (:not(:all([one, two])), [0, 1, 2]),
    (:not(:any([one, two])), [0]),
    (:any([:not(one), :all([two])]), [0, 2, 3]),
  ]

  for (condition, selected) in cases {
    expect chosen([0, 1, 2, 3], condition) == Outcome { selected, passes: Passes { compares: 3 } }
  }
}

// A saved program's jumps and max_steps depend on just which instructions a condition has.
test "a list keeps tags only if its answer has to be inverted" {
  two = Pattern { bits: 2, mask: 2 }
  parts: List<Condition> = [:pattern(odd), :not(:pattern(two))]
  all: List<Instruction> = [:narrow(odd), :exclude(two)]
  neither: List<Instruction> = [:exclude(odd), :narrow(two)]
  expect choose(:all(parts)) == all and choose(:not(:all(parts))) == inverted(all)
  expect choose(:not(:any(parts))) == neither and choose(:any(parts)) == inverted(neither)
  expect choose(:all([])) == [] and choose(:any([])) == inverted([])
  expect choose(:any([:any(parts), :all(parts), :not(mid), :all([])]))
    == inverted(neither + inverted(all) + choose(mid) + inverted([]))
}

fn inverted(instructions: [Instruction]) -> List<Instruction> {
  [:keep_tags] + instructions + [:invert_tags, :drop_tags]
}

// The room is README.md's figure.
test "any condition agrees with ordinary arithmetic, in its stated passes and room" (seed: u64) {
  var rng = random.new(seed)
  for round in 0..20 {
    records = random_words(rng.below(if round == 0 { 1200 } else { 30 }), rng.next())
    condition = random_condition(edit rng, 3)
    responders = records.filter(word => word & 1 == 1)
    var machine = machine_with(records)
    _ = machine.run(encode([:search(odd)]))

    room = (model.depth(condition) + 2) * max(responders.size, 1)
    expect machine.run(encode(choose(condition)), max_held: room)
      == Outcome { passes: Passes { compares: model.compares(condition) } }
    expect machine.run(encode([:read_all])).selected
      == responders.filter(word => model.is_true(condition, word))
    expect machine.records() == records
  }
}

fn expect_arithmetic(records: [u64], condition: Condition) {
  for asked in [condition, :not(condition)] {
    expect chosen(records, asked) == Outcome {
      selected: records.filter(word => model.is_true(asked, word)),
      passes: Passes { compares: 1 + model.compares(asked) },
    }
  }
}

const small_words = List.filled_by(64, n => u64(n))

test "every small field against every number and range near it" {
  field = Field { start: 1, width: each(1..=3) }
  for number in 0..10 {
    for comparison in Comparison.all {
      expect_arithmetic(small_words, :number(field, comparison, u64(number)))
    }

    for high in 0..10 {
      expect_arithmetic(small_words, :range(field, u64(number), u64(high)))
    }
  }
}

test "any one bit of a wide field can decide" (number: u64, comparison: Comparison) {
  neighbors = List.filled_by(64, bit => number ^ (u64(1) << bit))
  expect_arithmetic(neighbors + [number], :number(whole_word, comparison, number))
}

test "a range takes the same compares on any machine, and may be empty" {
  passes = Passes { compares: 33 }
  expect chosen(items, mid) == Outcome { selected: [b, c, f], passes }
  expect chosen([], mid) == Outcome { passes }
  expect chosen(items, :range(price, 4999, 1000)).selected == []
}

test "a number may be too large for its field" {
  expect chosen(items, :number(price, :less, 70000)).selected == items
  expect chosen(items, :number(price, :equal, 66536)).selected == []
}

expect chosen(items, :not(mid), odd).selected == [a, e]

test "an erased word meets no condition" {
  var machine = machine_with(items)
  _ = machine.run(encode([:search(whole_word.holding(c)), :erase]))
  cases: List<(Condition, List<u64>)> = [
    (:number(price, :unequal, 1000), [a, d, e, f]),
    (:all([]), [a, b, d, e, f]),
    (:any([]), []),
  ]

  for (condition, selected) in cases {
    expect machine.run(encode([:search(anything)] + choose(condition) + [:read_all])).selected
      == selected
  }
}

test "numbers are unsigned, up to 64 bits" {
  top: u64 = 1 << 63
  words: List<u64> = [0, top - 1, top, u64.max_value()]
  expect chosen(words, :number(whole_word, :greater, top - 1)).selected == words[2..]
  expect chosen(words, :number(whole_word, :at_most, u64.max_value())).selected == words
  expect chosen(words, :number(whole_word, :less, 0)).selected == []
}

test "a condition on the total can choose the words to add in" {
  var machine = machine_with(items)
  choice = choose(:any([mid, :number(price, :greater, 60000)]))
  outcome = machine.run(
    encode([:search(anything)] + choice + add_in_responders(fee, price, 36) + [:read_all])
  )
  sums: List<u64> = [
    item([1200, 16, 15, 200]),
    item([5000, 0, 0, 1]),
    item([1, 2, 9, 2]) | 1 << 36,
    f,
  ]
  expect outcome.selected == sums and outcome.passes.writes == 49
  expect machine.records() == [a, sums[0], sums[1], d, sums[2], f]
  expect add_in_responders(fee, price, 30) fails :overlap
}

test "a condition can be applied to each group" {
  var machine = machine_with(items)
  start: List<Instruction> = [:search(anything), :split(odd)]
  program = start + choose(:number(price, :at_least, 1000)) + [:read_all, :resume]
  expect machine.run(encode(program)).selected == [c, e, b, d, f]
}

test "conditions nest 1,000 deep" {
  var negated = copy mid, listed = copy mid
  for depth in 1..=1000 {
    negated = :not(negated)
    listed = if depth % 2 == 0 {
      :all([:pattern(anything), listed])
    } else {
      :any([listed, :any([])])
    }

    if depth == 999 { expect chosen(items, negated).selected == [a, d, e] }
  }

  expect chosen(items, negated).selected == [b, c, f]
  expect chosen(items, listed).selected == [b, c, f]
}

test "every pair of small fields, apart, overlapping or the same" {
  left = Field { start: each(0..=3), width: each(1..=3) }
  right = Field { start: each(0..=3), width: each(1..=3) }
  for comparison in Comparison.all {
    expect_arithmetic(small_words, :fields(left, comparison, right))
  }
}

test "any two fields, however wide" (
  left: Field,
  comparison: Comparison,
  right: Field,
  extra: List<u64>,
) {
  one_bit_words = List.filled_by(64, bit => u64(1) << bit)
  expect_arithmetic(one_bit_words + [0, u64.max_value()] + extra, :fields(left, comparison, right))
}

test "two fields may differ in width" {
  expect chosen(items, low) == Outcome { selected: [a, e, f], passes: Passes { compares: 13 } }
  expect chosen(items, :fields(stock, :at_most, level)).selected == [a, c, d, e, f]
}

test "two fields may overlap" {
  words: List<u64> = [0x07, 0x3c, 0x15, 0x3f]
  (left, right) = (Field { start: 0, width: 4 }, Field { start: 2, width: 4 })
  expect chosen(words, :fields(left, :greater, right)).selected == [0x07]
  expect chosen(words, :fields(left, :equal, right)).selected == [0x15, 0x3f]
}

test "the chosen words can be sorted" {
  var machine = machine_with(items)
  program = [:search(anything)] + choose(:any([mid, low])) + sort(price)
  expect machine.run(encode(program)).selected == [a, b, f, c, e]
}

test "a condition in an endless loop gives back its room each time" {
  var machine = machine_with(items)
  body = [:search(anything)] + choose(:any([mid, low]))
  program = encode(body + [:jump(i32(-body.size))])
  expect machine.run(program, max_steps: 1_000_000, max_held: 1000) fails OutOfSteps { .. }
  expect machine.records() == items
}

test "no routine disturbs a set that the program has kept" {
  routine = each(
    choose(:not(:any([mid, low]))),
    choose(:any([])),
    add_in_responders(fee, price, 36),
    sort(price),
  )
  var machine = machine_with(items)
  start: List<Instruction> = [
    :search(anything),
    :keep_tags,
    :exclude(odd),
    :keep_tags,
    :search(odd),
  ]
  outcome =
    machine.run(encode(start + routine + [:recall_tags, :read_all, :drop_tags, :recall_tags]))
  expect outcome.selected.last_items(3) == [b, d, f] and machine.responder_count() == 6
}
