// Programs that are built out of passes. Each is a list of instructions to join with your own. None
// has any power that your programs lack.

pub module

part proofs/extremes, proofs/sorting, proofs/adding, proofs/joining, proofs/tracing, proofs/choosing

import ./associative { Comparison, Condition, Field, Instruction, Pattern, anything }
import ./meaning {
  State, is_match, matches, misses, number_in, preferred, prefix, word_in, words_in,
}

// Leaves tagged those of the responders that have the least number in the field, including ties. It
// takes one compare for each bit of the field.
pub fn minimum(field: Field) -> List<Instruction> {
  claim never panics
  claim prefers_each_bit(result, field, false)

  bits_from_top(field).map(bit => Instruction.prefer(Pattern { bits: 0, mask: bit }))
}

// The same for the greatest number.
pub fn maximum(field: Field) -> List<Instruction> {
  claim never panics
  claim prefers_each_bit(result, field, true)

  bits_from_top(field).map(bit => Instruction.prefer(Pattern { bits: bit, mask: bit }))
}

// Selects the responders in ascending order of the field. Ties keep their storage order, no word is
// moved, and those with the greatest number stay tagged.
//
// It finds the minimum, but sets aside the words that lose at each bit, so the next search can
// start from that bit and not from the top. It takes one compare for each distinct prefix of the
// numbers, from the empty one to those that lack only the last bit.
//
// It resumes only its own groups. Any that you had set aside stay there, for your own `resume`.
pub fn sort(field: Field) -> List<Instruction> {
  claim never panics
  claim result.size == field.width + 2 and is_sort_at(result, 0, field)

  splits = bits_from_top(field).map(bit => Instruction.split(Pattern { bits: 0, mask: bit }))
  splits + [:read_all, :resume_within(u32(field.width + 1))]
}

// Returns a mask for each bit of the field, most significant first.
fn bits_from_top(field: Field) -> List<u64> {
  List.filled_by(field.width, at => u64(1) << (field.start + field.width - 1 - at))
}

pub type Bit = Int where 0 <= it < 64
pub type InvalidLayout = overlap | addend_too_wide

InvalidLayout is Shown {
  fn text(self) -> Text {
    match self {
      :overlap => "the addend, the total, the carry and the condition can't share a bit"
      :addend_too_wide => "the addend is wider than the total"
    }
  }
}

// The inputs for one bit of an addition.
data Digits { carry: Bool, addend: Bool, total: Bool }

// The four rows of a full adder's table that change the word. Each flips the total's bit, and
// leaves a carry if that was set. The order matters, since a word that a row has rewritten
// mustn't match a later one.
const changing_rows = [
  Digits { carry: false, addend: true, total: true },
  Digits { carry: false, addend: true, total: false },
  Digits { carry: true, addend: false, total: false },
  Digits { carry: true, addend: false, total: true },
]

// Adds one field to another in every word that matches `among`, whatever is tagged. The total keeps
// the sum's low bits, and the carry bit ends up set just where the sum didn't fit. No other bit
// changes, but the tags do.
//
// It takes a compare and a write to clear the carry, four of each for every bit of the addend, and
// two of each for every further bit of the total.
pub fn add(addend: Field, total: Field, carry: Bit, among: Pattern = anything) -> List<Instruction>
    fails InvalidLayout {
  spec layout = Layout { addend, total, carry, among }
  claim never panics
  claim succeeds == meaning.can_add(addend, total, carry, among)
  claim if succeeds {
    are_rules(result) and result.size == 2 * meaning.passes_to_add(addend, total)
  }

  claim if succeeds {
    every word: u64 {
      meaning.is_added(word, rewritten(word, result), addend, total, carry, among)
    }
  } by {
    sum_is_whole(layout, word, rewritten(word, result))
  }

  carry_bit = u64(1) << carry
  proof masks_decide_layout(layout)
  if addend.width > total.width { fail :addend_too_wide }
  if any_overlap([addend.mask(), total.mask(), carry_bit, among.mask]) { fail :overlap }

  var program: List<Instruction> = [:search(among), :write(Pattern { bits: 0, mask: carry_bit })]
  prove every word: u64 { is_partway(layout, word, rewritten(word, program), 0) } by {
    carry_is_cleared(layout, word)
  }

  for place in 0..total.width {
    invariant are_rules(program) and program.size == 2 + 4 * (place + min(place, addend.width))
    invariant every word: u64 { is_partway(layout, word, rewritten(word, program), place) }

    spec earlier = program
    total_bit = u64(1) << (total.start + place)

    // Past its last bit, the addend is zero.
    addend_bit = if place < addend.width { u64(1) << (addend.start + place) } else { 0 }
    for done, row in changing_rows {
      invariant program.size
        == earlier.size + 2 * if place < addend.width { done } else { max(done - 2, 0) }
      invariant every word: u64 {
        rewritten(word, program) == after_rows(layout, rewritten(word, earlier), place, done)
      }

      if row.addend and addend_bit == 0 { continue }
      incoming = with_bit(with_bit(among, carry_bit, row.carry), addend_bit, row.addend)
      outgoing = with_bit(anything, carry_bit, row.total)
      program.push(:search(with_bit(incoming, total_bit, row.total)))
      program.push(:write(with_bit(outgoing, total_bit, not row.total)))
    }

    prove every word: u64 {
      is_partway(layout, word, rewritten(word, program), place + 1)
    } by {
      place_is_added(layout, word, rewritten(word, earlier), place)
    }
  }

  program
}

// The same addition, in the responders. It leaves just those words tagged, and takes the same
// passes. It keeps one set of tags until its end.
pub fn add_in_responders(addend: Field, total: Field, carry: Bit) -> List<Instruction>
    fails InvalidLayout {
  spec passes = meaning.passes_to_add(addend, total)
  claim never panics
  claim succeeds == meaning.can_add(addend, total, carry, anything)
  claim if succeeds {
    result.size <= 4 * passes + 3
      and is_traceable(result, 1)
      and outline(result, 1).compares == passes
      and outline(result, 1).writes == passes
  }

  claim if succeeds {
    every word: u64 { adds_if_tagged(result, word, addend, total, carry) }
  }

  rules = add(addend, total, carry)
  narrowed = rules.flat_map(instruction => among_kept(instruction))
  program = [:keep_tags] + narrowed + [:recall_tags, :drop_tags]
  prove every word: u64 { adds_if_tagged(program, word, addend, total, carry) } by {
    responders_follow_rules(word, true, rules)
    responders_follow_rules(word, false, rules)
  }

  program
}

// Has a search look at just the words of the top kept set.
fn among_kept(instruction: Instruction) -> List<Instruction> {
  if instruction is :search(pattern) { [:recall_tags, :narrow(pattern)] } else { [instruction] }
}

fn any_overlap(masks: [u64]) -> Bool {
  claim result == not every bit in 0..64 { uses_of(masks, bit) <= 1 }

  var used: u64 = 0
  for at, mask in masks {
    invariant every bit in 0..64 { uses_of(masks[..at], bit) == Int(has_bit(used, bit)) }

    if used & mask != 0 { return true }
    used |= mask
  }

  false
}

fn with_bit(pattern: Pattern, bit: u64, is_set: Bool) -> Pattern {
  Pattern {
    bits: if is_set { pattern.bits | bit } else { pattern.bits & ~bit },
    mask: pattern.mask | bit,
  }
}

// Leaves tagged just those responders that meet the condition. It changes no word and selects
// nothing, and its compares depend on the condition alone.
pub fn choose(condition: Condition) -> List<Instruction> {
  claim never panics
  claim terminates
  claim every start: Trace {
    if start.room >= meaning.list_depth(condition) + 2 {
      start.through(result)
        == start.tested(meaning.meets(start.word, condition), meaning.compares_to_choose(condition))
    }
  }

  // A condition may nest deeper than any stack, so what's left to do is in a list, with the next
  // job last.
  var program = List<Instruction>(), jobs: List<Job> = [:test(condition, true)]
  while jobs.pop() is some(job) {
    invariant every start: Trace {
      if start.after_job(:test(condition, true)) is some(end) {
        start.through(program).after_jobs(jobs) == end
      }
    }

    decreases work_in(jobs)

    match job {
      :test(part, wanted) => begin_test(edit program, edit jobs, part, wanted)
      :test_each(parts, wanted) => if parts.first() is some(first) {
        jobs.push(:test_each(parts[1..], wanted))
        jobs.push(:test(first, wanted))
      }
      :invert => program.extend([:invert_tags, :drop_tags])
    }
  }

  program
}

// Something that `choose` still has to append the instructions for.
type Job =
  // Leaves tagged the responders for which the condition has the wanted answer. So a `not` takes no
  // instruction and no room.
  | test(read Condition, Bool)
  | test_each([Condition], Bool)  // The same for those for which every part has it.
  | invert                        // Tags the other words of the top kept set, and drops it.

// Appends a test's first instructions, and leaves jobs for the conditions inside it.
fn begin_test(
  edit program: List<Instruction>,
  edit jobs: List<Job>,
  condition: Condition,
  wanted: Bool,
) {
  from condition
  claim never panics
  claim work_in(jobs) < work_in(old jobs) + work_to_test(condition)
  claim every start: Trace {
    if start.through(old program).after_job(:test(condition, wanted)) is some(tested) {
      start.through(program).after_jobs(jobs) == tested.after_jobs(old jobs)
    }
  }

  match condition {
    :pattern(pattern) => program.push(if wanted { :narrow(pattern) } else { :exclude(pattern) })
    :number(field, comparison, number) => {
      program.extend(against_number(field, verdicts(comparison, wanted), number))
    }
    :range(field, low, high) => program.extend(in_range(field, low, high, wanted))
    :fields(left, comparison, right) => {
      program.extend(against_field(left, verdicts(comparison, wanted), right))
    }
    :all(parts) | :any(parts) => {
      // Any of them is true just where not all of them are false.
      is_all = condition is :all(_)
      if is_all != wanted {
        program.push(:keep_tags)
        jobs.push(:invert)
      }

      jobs.push(:test_each(parts, is_all))
    }
    :not(inner) => jobs.push(:test(inner, not wanted))
  }
}

// Whether a word stays tagged, if its left side is less than its right, equal or greater.
data Verdicts { less: Bool, equal: Bool, greater: Bool }

fn verdicts(comparison: Comparison, wanted: Bool) -> Verdicts {
  Verdicts {
    less: comparison.if_less == wanted,
    equal: comparison.if_equal == wanted,
    greater: comparison.if_greater == wanted,
  }
}

// Every responder starts with the verdict for equal numbers. Then each bit, from the lowest up,
// gives a new verdict to the words that differ there, so the highest such bit has the last say.
fn against_number(field: Field, verdicts: Verdicts, number: u64) -> List<Instruction> {
  claim never panics
  claim every start: Trace {
    if start.room >= 1 {
      start.through(result) == start.tested(
        verdicts.on(field.get(start.word), number),
        meaning.compares_with_number(field, number),
      )
    }
  } by {
    width_decides_fit(field, start.word, number)
    if number.bit_width() <= field.width {
      low_places_decide(verdicts, field.get(start.word), number, field.width)
    }
  }

  if number.bit_width() > field.width { return keep_and_mark_all(verdicts.less) + [:drop_tags] }

  var program = keep_and_mark_all(verdicts.equal)
  for place in 0..field.width {
    invariant every start: Trace {
      if start.room >= 1 {
        start.through(program)
          == start.under_test(verdicts.below(field.get(start.word), number, place), place)
      }
    }

    bit = bit_at(field, place)
    program += if (number >> place) & 1 == 1 {
      mark(Pattern { bits: 0, mask: bit }, verdicts.less)
    } else {
      mark(Pattern { bits: bit, mask: bit }, verdicts.greater)
    }

    prove every start: Trace {
      if start.room >= 1 {
        start.through(program)
          == start.under_test(verdicts.below(field.get(start.word), number, place + 1), place + 1)
      }
    } by {
      place_is_matched(field, start.word, place)
    }
  }

  program + [:drop_tags]
}

// The same for two fields, which can differ at a place in either of two ways.
fn against_field(left: Field, verdicts: Verdicts, right: Field) -> List<Instruction> {
  claim never panics
  claim every start: Trace {
    if start.room >= 1 {
      start.through(result) == start.tested(
        verdicts.on(left.get(start.word), right.get(start.word)),
        meaning.compares_with_field(left, right),
      )
    }
  } by {
    low_places_decide(
      verdicts,
      left.get(start.word),
      right.get(start.word),
      max(left.width, right.width),
    )
  }

  var program = keep_and_mark_all(verdicts.equal)
  for place in 0..max(left.width, right.width) {
    invariant every start: Trace {
      if start.room >= 1 {
        start.through(program) == start.under_test(
          verdicts.below(left.get(start.word), right.get(start.word), place),
          compares_below(left, right, place),
        )
      }
    }

    left_bit = bit_at(left, place)
    right_bit = bit_at(right, place)
    proof bits_are_apart(left, right, place)

    // A bit can't differ from itself.
    if left_bit != right_bit {
      mask = left_bit | right_bit
      if right_bit != 0 {
        program += mark(Pattern { bits: right_bit, mask }, verdicts.less)
      }

      if left_bit != 0 {
        program += mark(Pattern { bits: left_bit, mask }, verdicts.greater)
      }
    }

    prove every start: Trace {
      if start.room >= 1 {
        start.through(program) == start.under_test(
          verdicts.below(left.get(start.word), right.get(start.word), place + 1),
          compares_below(left, right, place + 1),
        )
      }
    } by {
      places_are_matched(left, right, start.word, place)
    }
  }

  program + [:drop_tags]
}

// Returns the mask for one place of a field. Past its last bit, a field is zero, and so is the
// mask.
fn bit_at(field: Field, place: Size) -> u64 {
  if place < field.width { u64(1) << (field.start + place) } else { 0 }
}

fn in_range(field: Field, low: u64, high: u64, wanted: Bool) -> List<Instruction> {
  claim never panics
  claim every start: Trace {
    if start.room >= 2 {
      start.through(result) == start.tested(
        (low <= field.get(start.word) <= high) == wanted,
        meaning.compares_with_number(field, low) + meaning.compares_with_number(field, high),
      )
    }
  }

  inside = against_number(field, verdicts(:at_least, true), low)
    + against_number(field, verdicts(:at_most, true), high)
  if wanted { inside } else { [:keep_tags] + inside + [:invert_tags, :drop_tags] }
}

// Keeps the responders' tags, and then leaves all of those words tagged, or none.
fn keep_and_mark_all(is_tagged: Bool) -> List<Instruction> {
  claim every start: Trace {
    if start.room >= 1 { start.through(result) == start.under_test(is_tagged, 0) }
  }

  if is_tagged { [:keep_tags] } else { [:keep_tags, :invert_tags] }
}

// Tags or untags those words of the top kept set that match, in one compare.
fn mark(pattern: Pattern, is_tagged: Bool) -> List<Instruction> {
  claim every start: Trace {
    if start.kept.last() is some(is_kept) and (is_kept or not start.is_tagged) {
      start.through(result) == Trace {
        ..start,
        is_tagged: if is_match(start.word, pattern) {
          is_kept and is_tagged
        } else {
          start.is_tagged
        },
        compares: start.compares + 1,
      }
    }
  }

  if is_tagged { [:invert_tags, :exclude(pattern), :invert_tags] } else { [:exclude(pattern)] }
}
