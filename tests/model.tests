// A plain machine, written from SPEC.md and the README's table of instructions. It keeps a list of
// slots and looks at them one at a time, and calls none of the package's code.

import associative { Comparison, Condition, Field, Instruction, Outcome, Pattern }

type Slot { word: u64?, is_tagged: Bool = false }
type Group { members: List<Bool>, split_at: Int }

pub type Stop = ended | out_of_steps | out_of_room

pub type Model { slots: List<Slot> }

pub fn Model.new() -> Model { Model { slots: [] } }

fn matches(slot: Slot, pattern: Pattern) -> Bool {
  slot.word is some(word) and word & pattern.mask == pattern.bits & pattern.mask
}

pub fn Model.load(edit self, records: [u64]) {
  var at = 0
  for record in records {
    while at < @slots.size and @slots[at].word is not none { at += 1 }
    if at == @slots.size { @slots.push(Slot { word: record }) } else { @slots[at].word = record }
  }
}

pub fn Model.records(self) -> List<u64> { @slots.filter_map(slot => slot.word) }

pub fn Model.responders(self) -> List<u64> {
  @slots.filter_map(slot => if slot.is_tagged { slot.word } else { none })
}

fn Model.narrow(edit self, pattern: Pattern) {
  for edit slot in @slots { slot.is_tagged = slot.is_tagged and matches(slot, pattern) }
}

// Returns the position to go back to.
fn Model.resume(edit self, group: Group) -> Int {
  for index, edit slot in @slots {
    slot.is_tagged = group.members[index] and slot.word is not none
  }

  group.split_at + 1
}

// Returns the outcome so far, and why the run stopped. `routines` has the end of each routine in
// the program, by its start. A routine runs with no groups or kept sets but its own, as it would
// by itself.
pub fn Model.run(
  edit self,
  program: [Instruction],
  max_steps: Int,
  max_held: Size?,
  routines: Map<Int, Int>,
) -> (Outcome, Stop) {
  var outcome = Outcome {}, next = 0, groups = List<Group>()
  var routine_end: Int? = none, hidden = List<Group>()
  var kept = List<List<Bool>>(), hidden_kept = List<List<Bool>>()
  for _ in 0..max_steps {
    if next == program.size { break }
    if next == routine_end {
      groups = replace(edit hidden, [])
      kept = replace(edit hidden_kept, [])
      routine_end = none
    }

    if routines.get(next) is some(end) {
      hidden = replace(edit groups, [])
      hidden_kept = replace(edit kept, [])
      routine_end = end
    }

    before = (copy @slots, copy outcome)
    at = next
    next += 1
    first = @slots.find_where(slot => slot.is_tagged)
    match program[at] {
      :search(pattern) => {
        outcome.passes.compares += 1
        for edit slot in @slots { slot.is_tagged = matches(slot, pattern) }
      }
      :narrow(pattern) => {
        outcome.passes.compares += 1
        @narrow(pattern)
      }
      :prefer(pattern) => {
        outcome.passes.compares += 1
        if @slots.any(slot => slot.is_tagged and matches(slot, pattern)) { @narrow(pattern) }
      }
      :split(pattern) => {
        outcome.passes.compares += 1
        others = @slots.map(slot => slot.is_tagged and not matches(slot, pattern))
        if others.has(true) and @slots.any(slot => slot.is_tagged and matches(slot, pattern)) {
          groups.push(Group { members: others, split_at: at })
          @narrow(pattern)
        }
      }
      :exclude(pattern) => {
        outcome.passes.compares += 1
        for edit slot in @slots {
          slot.is_tagged = slot.is_tagged and not matches(slot, pattern)
        }
      }
      :resume => if groups.pop() is some(group) { next = @resume(group) }
      :resume_within(reach) => if groups.pop() is some(group) {
        if 1 <= at - group.split_at <= reach { next = @resume(group) } else { groups.push(group) }
      }
      :write(pattern) => {
        outcome.passes.writes += 1
        for edit slot in @slots {
          if slot.is_tagged and slot.word is some(word) {
            slot.word = (word & ~pattern.mask) | (pattern.bits & pattern.mask)
          }
        }
      }
      :erase => {
        outcome.passes.writes += 1
        for edit slot in @slots {
          if slot.is_tagged { slot = Slot { word: none } }
        }
      }
      :keep_first => for index, edit slot in @slots { slot.is_tagged = index == first }
      :read_next => if first is some(index) {
        outcome.selected.push(@responders()[0])
        @slots[index].is_tagged = false
      }
      :read_all => outcome.selected.extend(@responders())
      :count => outcome.counts.push(@slots.count(slot => slot.is_tagged))
      :jump(distance) => next = at + distance
      :jump_if_any(distance) => if first is not none { next = at + distance }
      :jump_if_none(distance) => if first is none { next = at + distance }
      :keep_tags => kept.push(@slots.map(slot => slot.is_tagged))
      :recall_tags => if kept.last() is some(members) {
        for index, edit slot in @slots { slot.is_tagged = members[index] and slot.word is not none }
      }
      :invert_tags => if kept.last() is some(members) {
        for index, edit slot in @slots {
          slot.is_tagged = members[index] and slot.word is not none and not slot.is_tagged
        }
      }
      :drop_tags => _ = kept.pop()
    }

    // An instruction that took too much room is undone.
    waiting = (hidden + groups).sum(group => group.members.count(is_member => is_member))
    in_sets = (hidden_kept + kept).sum(members => max(members.count(is_member => is_member), 1))
    reported = outcome.selected.size + outcome.counts.size
    if max_held is some(limit) and reported + waiting + in_sets > limit {
      @slots = before.0
      return (before.1, :out_of_room)
    }
  }

  (outcome, if next == program.size { :ended } else { :out_of_steps })
}

// ## Conditions

fn value(field: Field, word: u64) -> u64 {
  (word <<% (64 - field.start - field.width)) >> (64 - field.width)
}

fn holds(left: u64, comparison: Comparison, right: u64) -> Bool {
  match comparison {
    :less => left < right
    :at_most => left <= right
    :equal => left == right
    :unequal => left != right
    :at_least => left >= right
    :greater => left > right
  }
}

pub fn is_true(condition: Condition, word: u64) -> Bool {
  match condition {
    :pattern(pattern) => matches(Slot { word }, pattern)
    :number(field, comparison, number) => holds(value(field, word), comparison, number)
    :range(field, low, high) => low <= value(field, word) <= high
    :fields(left, comparison, right) => holds(value(left, word), comparison, value(right, word))
    :all(parts) => parts.all(part => is_true(part, word))
    :any(parts) => parts.any(part => is_true(part, word))
    :not(inner) => not is_true(inner, word)
  }
}

fn compares_with(field: Field, number: u64) -> Int {
  if number <= value(field, u64.max_value()) { field.width } else { 0 }
}

pub fn compares(condition: Condition) -> Int {
  match condition {
    :pattern(_) => 1
    :number(field, _, number) => compares_with(field, number)
    :range(field, low, high) => compares_with(field, low) + compares_with(field, high)
    :fields(left, _, right) => if left.start == right.start {
      (left.width - right.width).abs()
    } else {
      left.width + right.width
    }
    :all(parts) | :any(parts) => parts.sum(part => compares(part))
    :not(inner) => compares(inner)
  }
}

// How deeply its lists nest.
pub fn depth(condition: Condition) -> Int {
  match condition {
    :all(parts) | :any(parts) => 1 + (parts.map(part => depth(part)).max() else 0)
    :not(inner) => depth(inner)
    else => 0
  }
}
