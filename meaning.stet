// What the machine does, said plainly, for claims to compare the bit columns with. None of this is
// compiled. The only code that it calls is Field.get, which has a claim of its own.
//
// A memory is a list of words, with none in each empty slot. A set of responders is a list of the
// slots' numbers.

import ./conditions { Comparison, Condition }
import ./instructions { Instruction }
import ./patterns { Field, Pattern }

pub spec fn word_in(words: [u64?], slot: Int) -> u64? {
  if 0 <= slot < words.size { words[slot] } else { none }
}

// An empty slot matches nothing.
pub spec fn is_match(word: u64?, pattern: Pattern) -> Bool {
  word is some(bits) and bits & pattern.mask == pattern.bits & pattern.mask
}

pub proof fn match_is_by_bits(word: u64, pattern: Pattern) {
  claim is_match(word, pattern) == every bit in 0..64 {
    not has_bit(pattern.mask, bit) or has_bit(word, bit) == has_bit(pattern.bits, bit)
  }
}

pub spec fn matches(words: [u64?], slots: [Int], pattern: Pattern) -> List<Int> {
  slots.filter(slot => is_match(word_in(words, slot), pattern))
}

pub spec fn misses(words: [u64?], slots: [Int], pattern: Pattern) -> List<Int> {
  slots.filter(slot => not is_match(word_in(words, slot), pattern))
}

// Those that match, or else all of them.
pub spec fn preferred(words: [u64?], slots: [Int], pattern: Pattern) -> List<Int> {
  if matches(words, slots, pattern).is_empty() { slots } else { matches(words, slots, pattern) }
}

// Responders that were set aside, and the position in the program to go back to with them.
pub spec data Waiting { slots: List<Int>, label: Int }

// The stack of groups after a split. It only grows if some responders match and some don't.
pub spec fn after_split(
  stack: [Waiting],
  words: [u64?],
  slots: [Int],
  pattern: Pattern,
  label: Int,
) -> List<Waiting> {
  others = misses(words, slots, pattern)
  if others.is_empty() or matches(words, slots, pattern).is_empty() { return stack }
  stack + [Waiting { slots: others, label }]
}

// The slots that aren't empty.
pub spec fn stored(words: [u64?], slots: [Int]) -> List<Int> {
  slots.filter(slot => word_in(words, slot) is not none)
}

// The slots that aren't among the others.
pub spec fn all_but(slots: [Int], others: [Int]) -> List<Int> {
  slots.filter(slot => not others.has(slot))
}

// The words in some slots, none of which is empty.
pub spec fn words_in(words: [u64?], slots: [Int]) -> List<u64> {
  slots.map(slot => word_in(words, slot) else 0)
}

// Every stored word, in storage order.
pub spec fn records_in(words: [u64?]) -> List<u64> {
  words_in(words, stored(words, range_list(0, words.size)))
}

// The slots are in storage order, and none is there twice.
pub spec fn is_ascending(slots: [Int]) -> Bool {
  every j in 0..slots.size {
    every i in 0..j { slots[i] < slots[j] }
  }
}

pub spec fn overwritten(word: u64, pattern: Pattern) -> u64 {
  (word & ~pattern.mask) | (pattern.bits & pattern.mask)
}

pub spec fn written(words: [u64?], slots: [Int], pattern: Pattern) -> List<u64?> {
  range_list(0, words.size).map(slot => {
    if slots.has(slot) and words[slot] is some(word) {
      overwritten(word, pattern)
    } else {
      words[slot]
    }
  })
}

pub spec fn erased(words: [u64?], slots: [Int]) -> List<u64?> {
  range_list(0, words.size).map(slot => if slots.has(slot) { none } else { words[slot] })
}

// How many of the slots before this one are empty. Those past the end of the list all are.
pub spec fn empty_before(words: [u64?], slot: Int) -> Int {
  claim result >= 0

  if slot <= 0 {
    0
  } else {
    empty_before(words, slot - 1) + Int(word_in(words, slot - 1) is none)
  }
}

// True if every word is where it was, the nth record is in the nth slot that was empty, and there's
// no other word. The list may have grown.
pub spec fn is_loaded(before: [u64?], after: [u64?], records: [u64]) -> Bool {
  after.size >= before.size
    and empty_before(before, after.size) >= records.size
    and every slot, word in after {
      word == (word_in(before, slot) else records.get(empty_before(before, slot)))
    }
}

// ## Running a program

// The whole machine, partway through a run. `next` is the position of the instruction to run next.
pub spec data State {
  words: List<u64?>,
  tagged: List<Int>,
  stack: List<Waiting> = [],
  kept: List<List<Int>> = [],
  next: Int = 0,
  selected: List<u64> = [],
  counts: List<Int> = [],
  compares: Int = 0,
  writes: Int = 0,
}

// README.md's table of instructions.
pub spec fn State.step(self, instruction: Instruction) -> State {
  moved = State { ..self, next: @next + 1 }
  compared = State { ..moved, compares: @compares + 1 }
  match instruction {
    :search(pattern) => State {
      ..compared,
      tagged: matches(@words, range_list(0, @words.size), pattern),
    }
    :narrow(pattern) => State { ..compared, tagged: matches(@words, @tagged, pattern) }
    :prefer(pattern) => State { ..compared, tagged: preferred(@words, @tagged, pattern) }
    :split(pattern) => State {
      ..compared,
      tagged: preferred(@words, @tagged, pattern),
      stack: after_split(@stack, @words, @tagged, pattern, @next + 1),
    }
    :exclude(pattern) => State { ..compared, tagged: misses(@words, @tagged, pattern) }
    :write(pattern) => State {
      ..moved,
      writes: @writes + 1,
      words: written(@words, @tagged, pattern),
    }
    :erase => State { ..moved, writes: @writes + 1, words: erased(@words, @tagged), tagged: [] }
    :keep_first => State { ..moved, tagged: @tagged.first_items(1) }
    :read_next => if @tagged.is_empty() {
      moved
    } else {
      State { ..moved, selected: @selected + words_in(@words, @tagged[..1]), tagged: @tagged[1..] }
    }
    :read_all => State { ..moved, selected: @selected + words_in(@words, @tagged) }
    :count => State { ..moved, counts: @counts + [@tagged.size] }
    :jump(distance) => State { ..self, next: @next + distance }
    :jump_if_any(distance) => if @tagged.is_empty() {
      moved
    } else {
      State { ..self, next: @next + distance }
    }
    :jump_if_none(distance) => if @tagged.is_empty() {
      State { ..self, next: @next + distance }
    } else {
      moved
    }
    :resume => if @stack.last() is some(top) { @resumed(top) } else { moved }
    // A group's split is just before its label.
    :resume_within(reach) => if @stack.last() is some(top)
        and @next - reach <= top.label - 1 < @next {
      @resumed(top)
    } else {
      moved
    }
    :keep_tags => State { ..moved, kept: @kept + [@tagged] }
    :recall_tags => if @kept.last() is some(top) {
      State { ..moved, tagged: stored(@words, top) }
    } else {
      moved
    }
    :invert_tags => if @kept.last() is some(top) {
      State { ..moved, tagged: all_but(stored(@words, top), @tagged) }
    } else {
      moved
    }
    :drop_tags => State { ..moved, kept: @kept[..max(@kept.size - 1, 0)] }
  }
}

spec fn State.resumed(self, top: Waiting) -> State {
  require not @stack.is_empty()

  State {
    ..self,
    tagged: stored(@words, top.slots),
    stack: @stack[..@stack.size - 1],
    next: top.label,
  }
}

// The state after some steps of a program. Once that has ended, it stays as it is.
pub spec fn State.after(self, program: [Instruction], steps: Int) -> State {
  if steps <= 0 { return self }
  state = @after(program, steps - 1)
  if program.get(state.next) is some(instruction) { state.step(instruction) } else { state }
}

pub spec fn words_waiting(stack: [Waiting]) -> Int { stack.sum(group => group.slots.size) }

// A set with no words still takes room.
pub spec fn words_kept(sets: [List<Int>]) -> Int { sets.sum(slots => max(slots.size, 1)) }

// A run holds each record that it has selected, each count that it has made, and each word of each
// group and each kept set.
pub spec fn State.held(self) -> Int {
  @selected.size + @counts.size + words_waiting(@stack) + words_kept(@kept)
}

// True if there's no limit, or the run holds no more than that at any point in these steps.
pub spec fn State.has_room(self, program: [Instruction], steps: Int, max_held: Size?) -> Bool {
  limit = max_held else return true
  every done in 0..steps + 1 { @after(program, done).held() <= limit }
}

// True if there's no limit, or the program is at most 1,000,000 bytes longer than that.
pub spec fn is_short_enough(bytes: [u8], max_held: Size?) -> Bool {
  limit = max_held else return true
  bytes.size <= limit + 1_000_000
}

// ## A routine among other instructions

// True if these instructions stand in the program from this position on.
pub spec fn stands_at(program: [Instruction], start: Int, routine: [Instruction]) -> Bool {
  0 <= start <= program.size - routine.size
    and every at, instruction in routine { program[start + at] == instruction }
}

// The start of a new run, on the same words and tags.
pub spec fn State.afresh(self) -> State { State { words: @words, tagged: @tagged } }

// This state, with all that a separate run did added to it, as if that run's program stood next.
pub spec fn State.followed_by(self, run: State) -> State {
  State {
    words: run.words,
    tagged: run.tagged,
    stack: @stack + run.stack.map(group => Waiting { ..group, label: @next + group.label }),
    kept: @kept + run.kept,
    next: @next + run.next,
    selected: @selected + run.selected,
    counts: @counts + run.counts,
    compares: @compares + run.compares,
    writes: @writes + run.writes,
  }
}

// If the routine stands next, then until its end the program does just what the routine would in a
// run of its own. It stays inside the routine, and ends it with the groups and the kept sets that
// it had before.
pub spec fn State.runs_as_if_alone(
  self,
  program: [Instruction],
  routine: [Instruction],
  steps: Int,
) -> Bool {
  if not stands_at(program, @next, routine) { return true }
  if steps > 0 and @afresh().after(routine, steps - 1).next == routine.size { return true }
  alone = @afresh().after(routine, steps)
  @after(program, steps) == @followed_by(alone)
    and 0 <= alone.next <= routine.size
    and (alone.next < routine.size or (alone.stack == [] and alone.kept == []))
}

// ## What the routines work out

pub spec fn number_in(words: [u64?], slot: Int, field: Field) -> u64 {
  field.get(word_in(words, slot) else 0)
}

// The slots that have the least number in the field.
pub spec fn least(words: [u64?], slots: [Int], field: Field) -> List<Int> {
  slots.filter(slot => every other in slots {
    number_in(words, slot, field) <= number_in(words, other, field)
  })
}

pub spec fn greatest(words: [u64?], slots: [Int], field: Field) -> List<Int> {
  slots.filter(slot => every other in slots {
    number_in(words, slot, field) >= number_in(words, other, field)
  })
}

// True if `order` has the same slots, by ascending number, with ties in storage order.
pub spec fn is_sorted_from(words: [u64?], slots: [Int], field: Field, order: [Int]) -> Bool {
  is_permutation(order, slots) and every j in 0..order.size {
    every i in 0..j { comes_before(words, order[i], order[j], field) }
  }
}

pub spec fn comes_before(words: [u64?], a: Int, b: Int, field: Field) -> Bool {
  number_in(words, a, field) < number_in(words, b, field)
    or (number_in(words, a, field) == number_in(words, b, field) and a < b)
}

// The top `depth` bits of the number in a slot.
pub spec fn prefix(words: [u64?], slot: Int, field: Field, depth: Int) -> u64 {
  opaque

  if 0 < depth <= field.width { number_in(words, slot, field) >> (field.width - depth) } else { 0 }
}

// How many different prefixes of this length the slots' numbers have.
pub spec fn prefixes_of_length(words: [u64?], slots: [Int], field: Field, length: Int) -> Int {
  last = slots.last() else return 0
  earlier = slots[..slots.size - 1]
  is_new = every other in earlier {
    prefix(words, other, field, length) != prefix(words, last, field, length)
  }

  prefixes_of_length(words, earlier, field, length) + Int(is_new)
}

// One for each distinct prefix short of the whole field, or with no responders one for each bit.
pub spec fn compares_to_sort(words: [u64?], slots: [Int], field: Field) -> Int {
  if slots.is_empty() { return field.width }
  range_list(0, field.width).sum(length => prefixes_of_length(words, slots, field, length))
}

// The addend is no wider than the total, and no bit has two jobs.
pub spec fn can_add(addend: Field, total: Field, carry: Int, among: Pattern) -> Bool {
  addend.width <= total.width and every bit in 0..64 {
    Int(is_in(addend, bit))
        + Int(is_in(total, bit))
        + Int(bit == carry)
        + Int(has_bit(among.mask, bit))
      <= 1
  }
}

pub spec fn is_in(field: Field, bit: Int) -> Bool { field.start <= bit < field.start + field.width }

// If the word matches, its total and its carry bit now hold the whole sum, and no other bit has
// changed. If it doesn't, nothing has.
pub spec fn is_added(
  before: u64,
  after: u64,
  addend: Field,
  total: Field,
  carry: Int,
  among: Pattern,
) -> Bool {
  if not is_match(before, among) { return after == before }
  carried = if has_bit(after, carry) { 1 << total.width } else { 0 }
  total.get(after) + carried == total.get(before) + addend.get(before) and every bit in 0..64 {
    is_in(total, bit) or bit == carry or has_bit(after, bit) == has_bit(before, bit)
  }
}

// The same for a whole memory, whose empty slots stay empty.
pub spec fn are_added(
  before: [u64?],
  after: [u64?],
  addend: Field,
  total: Field,
  carry: Int,
  among: Pattern,
) -> Bool {
  after.size == before.size and every slot, content in before {
    if content is some(word) {
      after[slot] is some(sum) and is_added(word, sum, addend, total, carry, among)
    } else {
      after[slot] is none
    }
  }
}

// How many compares an addition takes, and how many writes.
pub spec fn passes_to_add(addend: Field, total: Field) -> Int {
  1 + 4 * addend.width + 2 * (total.width - addend.width)
}

// True if ordinary arithmetic says that the word meets the condition.
pub spec fn meets(word: u64, condition: Condition) -> Bool {
  match condition {
    :pattern(pattern) => is_match(word, pattern)
    :number(field, comparison, number) => holds(field.get(word), comparison, number)
    :range(field, low, high) => low <= field.get(word) <= high
    :fields(left, comparison, right) => holds(left.get(word), comparison, right.get(word))
    :all(parts) => every part in parts { meets(word, part) }
    :any(parts) => any part in parts { meets(word, part) }
    :not(inner) => not meets(word, inner)
  }
}

pub spec fn holds(left: u64, comparison: Comparison, right: u64) -> Bool {
  match comparison {
    :less => left < right
    :at_most => left <= right
    :equal => left == right
    :unequal => left != right
    :at_least => left >= right
    :greater => left > right
  }
}

pub spec fn compares_to_choose(condition: Condition) -> Int {
  match condition {
    :pattern(_) => 1
    :number(field, _, number) => compares_with_number(field, number)
    :range(field, low, high) => compares_with_number(field, low) + compares_with_number(field, high)
    :fields(left, _, right) => compares_with_field(left, right)
    :all(parts) | :any(parts) => parts.sum(part => compares_to_choose(part))
    :not(inner) => compares_to_choose(inner)
  }
}

pub spec fn fits_in(field: Field, number: u64) -> Bool { number < 1 << field.width }

pub spec fn compares_with_number(field: Field, number: u64) -> Int {
  claim 0 <= result <= field.width

  if fits_in(field, number) { field.width } else { 0 }
}

pub spec fn compares_with_field(left: Field, right: Field) -> Int {
  claim 0 <= result <= 2 * max(left.width, right.width)

  if left.start == right.start {
    (left.width - right.width).abs()
  } else {
    left.width + right.width
  }
}

// How deeply `all` and `any` nest in a condition.
pub spec fn list_depth(condition: Condition) -> Int {
  claim result >= 0

  match condition {
    :all(parts) | :any(parts) => 1 + largest(parts.map(part => list_depth(part)))
    :not(inner) => list_depth(inner)
    :pattern(_) | :number(_, _, _) | :range(_, _, _) | :fields(_, _, _) => 0
  }
}

spec fn largest(numbers: [Int]) -> Int {
  claim result >= 0 and every number in numbers { number <= result }

  last = numbers.last() else return 0
  max(largest(numbers[..numbers.size - 1]), last)
}

// True if the routine's instructions are the next ones to run, and no responder's slot is empty.
pub spec fn State.is_at(self, program: [Instruction], routine: [Instruction]) -> Bool {
  stands_at(program, @next, routine) and every slot in @tagged { word_in(@words, slot) is not none }
}
