// Rules that span several calls. Each function makes the package's real calls, and its claims are
// proved for every machine that a caller could have. Nothing calls them.

import ./associative {
  Condition, Field, Instruction, Machine, OutOfRoom, OutOfSteps, Outcome, Passes, Pattern, anything,
  encode,
}
import ./instructions { jumps_stay_inside }
import ./meaning { word_in }
import ./routines

// ## SPEC.md's rules
// These are worded from the spec, a bit or a slot at a time, and not from the plain machine's step,
// so that a slip in that can't hide the same slip in the code.

// A search tags the stored words that match, and nothing else. So it never tags an empty slot, even
// if the mask is zero.
pub fn search_for(edit machine: Machine, pattern: Pattern) -> Outcome {
  claim succeeds and machine.contents() == old machine.contents()
  claim every slot: Int {
    machine.tagged().has(slot)
      == (word_in(machine.contents(), slot) is some(word) and every bit in 0..64 {
        not has_bit(pattern.mask, bit) or has_bit(word, bit) == has_bit(pattern.bits, bit)
      })
  } by {
    meaning.match_is_by_bits(word_in(machine.contents(), slot) else 0, pattern)
  }

  run_to_end(edit machine, [:search(pattern)], proof_only(Steps { count: 1 }))
}

// A write changes only the masked bits of tagged words, and sets all of those.
pub fn write_to_responders(edit machine: Machine, pattern: Pattern) -> Outcome {
  spec before = old machine.contents()
  claim succeeds and machine.tagged() == old machine.tagged()
  claim machine.contents().size == before.size
  claim every slot, content in machine.contents() {
    if machine.tagged().has(slot) {
      content is some(word) and before[slot] is some(was) and every bit in 0..64 {
        has_bit(word, bit)
          == has_bit(if has_bit(pattern.mask, bit) { pattern.bits } else { was }, bit)
      }
    } else {
      content == before[slot]
    }
  }

  run_to_end(edit machine, [:write(pattern)], proof_only(Steps { count: 1 }))
}

const stepping: List<Instruction> = [:read_next, :jump_if_any(-1)]

// Stepping through the responders visits each exactly once, in the order of `tagged`. That function
// claims that this is storage order.
pub fn step_through(edit machine: Machine) -> Outcome {
  spec responders = old machine.tagged()
  claim succeeds and result.selected.size == responders.size
  claim succeeds
    and every at, slot in responders { word_in(machine.contents(), slot) == result.selected[at] }
  claim machine.tagged() == [] and machine.contents() == old machine.contents()

  proof responders_are_stepped(machine.plain(), max(responders.size, 1))
  run_to_end(edit machine, stepping, proof_only(Steps { count: 2 * max(responders.size, 1) }))
}

// ## No record is lost

// Loading overwrites no word.
pub fn load_more(edit machine: Machine, records: [u64]) {
  claim every slot, content in old machine.contents() {
    content is none or machine.contents()[slot] == content
  }

  machine.load(records)
}

// A new machine gives back what was loaded.
pub fn load_and_read(records: [u64]) -> List<u64> {
  claim result == records

  var machine = Machine.new()
  machine.load(records)
  proof first_load_is_in_order(machine.contents(), records)
  machine.records()
}

// A program that neither writes nor erases changes no word, however it ends.
pub fn run_read_only(edit machine: Machine, bytes: [u8], max_steps: Size?) -> Outcome {
  claim if associative.decode(bytes) returns code and is_read_only(code) {
    machine.contents() == old machine.contents()
  }

  proof if associative.decode(bytes) returns code and is_read_only(code) {
    prove every steps: Int {
      machine.plain().after(code, steps).words == machine.contents()
    } by {
      words_are_unchanged(machine.plain(), code, steps)
    }
  }

  machine.run(bytes, max_steps)
}

spec fn is_read_only(program: [Instruction]) -> Bool {
  every instruction in program { instruction is not :write(_) | :erase }
}

// ## Counting

// A count is the number of responders. It takes no pass, selects nothing and changes no word or
// tag.
pub fn count_responders(edit machine: Machine) -> Outcome {
  claim succeeds and result == Outcome { counts: [old machine.responder_count()] }
  claim machine.contents() == old machine.contents() and machine.tagged() == old machine.tagged()

  run_to_end(edit machine, [:count], proof_only(Steps { count: 1 }))
}

// It never promises a record that can't be read, or misses one that can.
pub fn count_and_read(edit machine: Machine) -> Outcome {
  claim succeeds and result.counts == [result.selected.size]

  run_to_end(edit machine, [:count, :read_all], proof_only(Steps { count: 2 }))
}

// Wherever a count stands, and however the run got there, it adds one count and goes on to the next
// instruction. Nothing else changes, so no group or kept set does. No other step changes the
// counts.
pub proof fn counting_is_the_same_anywhere(machine: Machine, program: [Instruction], steps: Size) {
  spec reached = machine.plain().after(program, steps)
  spec stepped = machine.plain().after(program, steps + 1)
  claim if program.get(reached.next) is some(:count) {
    stepped == meaning.State {
      ..reached,
      next: reached.next + 1,
      counts: reached.counts + [reached.tagged.size],
    }
  } else {
    stepped.counts == reached.counts
  }
}

// A program with no count reports none, whatever earlier runs did.
pub fn run_without_counting(
  edit machine: Machine,
  bytes: [u8],
  max_steps: Size?,
  max_held: Size?,
) -> Outcome {
  claim if succeeds and associative.decode(bytes) returns code and not code.has(:count) {
    result.counts == []
  }

  proof if associative.decode(bytes) returns code and not code.has(:count) {
    prove every steps: Int { machine.plain().after(code, steps).counts == [] } by {
      counts_are_unchanged(machine.plain(), code, steps)
    }
  }

  machine.run(bytes, max_steps, max_held)
}

// ## Bytes

// Decoding undoes encoding, for every program whose jumps stay inside it.
pub proof fn program_reads_back(program: [Instruction]) {
  require jumps_stay_inside(program)
  claim associative.decode(encode(program)) == program
}

// With a limit on its steps, no bytes can make a run panic or keep it going.
pub fn run_with_max_steps(edit machine: Machine, bytes: [u8], max_steps: Size) -> Outcome {
  claim never panics
  claim terminates

  machine.run(bytes, max_steps)
}

// However a run ends, it hands back no more records and counts than max_held.
pub fn run_in_little_room(
  edit machine: Machine,
  bytes: [u8],
  max_steps: Size?,
  max_held: Size,
) -> Outcome {
  claim if succeeds { result.selected.size + result.counts.size <= max_held }
  claim if fails OutOfSteps(stop) {
    stop.so_far.selected.size + stop.so_far.counts.size <= max_held
  }

  claim if fails OutOfRoom(stop) {
    stop.so_far.selected.size + stop.so_far.counts.size <= max_held
  }

  machine.run(bytes, max_steps, max_held)
}

// ## The routines

// Just the responders with the least number stay tagged, after one compare for each bit.
pub fn find_minimum(edit machine: Machine, field: Field) -> Outcome {
  claim succeeds and result == Outcome { passes: Passes { compares: field.width } }
  claim machine.contents() == old machine.contents()
  claim machine.tagged() == meaning.least(machine.contents(), old machine.tagged(), field)

  program = routines.minimum(field)
  proof routines.minimum_is_found(machine.plain(), program, field)
  run_to_end(edit machine, program, proof_only(Steps { count: field.width }))
}

pub fn find_maximum(edit machine: Machine, field: Field) -> Outcome {
  claim succeeds and result == Outcome { passes: Passes { compares: field.width } }
  claim machine.contents() == old machine.contents()
  claim machine.tagged() == meaning.greatest(machine.contents(), old machine.tagged(), field)

  program = routines.maximum(field)
  proof routines.maximum_is_found(machine.plain(), program, field)
  run_to_end(edit machine, program, proof_only(Steps { count: field.width }))
}

// Each responder is selected once, in ascending order of the field, with ties in storage order. No
// word changes, and the greatest stay tagged.
pub fn sort_responders(edit machine: Machine, field: Field) -> Outcome {
  spec words = old machine.contents()
  spec responders = old machine.tagged()
  spec order = routines.sort_order(words, responders, field, 0)
  claim meaning.is_sorted_from(words, responders, field, order)
  claim succeeds and result.selected == meaning.words_in(words, order) and result.counts == []
  claim succeeds
    and result.passes.compares == meaning.compares_to_sort(words, responders, field)
    and result.passes.writes == 0
  claim machine.contents() == words
    and machine.tagged() == meaning.greatest(words, responders, field)

  program = routines.sort(field)
  proof routines.responders_are_sorted(machine.plain(), program, field)
  run_to_end(
    edit machine,
    program,
    proof_only(Steps { count: routines.sort_steps(words, responders, field, 0) + 1 }),
  )
}

// Every word that matches gets the sum of ordinary arithmetic, and nothing else changes but tags.
pub fn add_fields(
  edit machine: Machine,
  addend: Field,
  total: Field,
  carry: routines.Bit,
  among: Pattern,
) -> Outcome {
  spec passes = meaning.passes_to_add(addend, total)
  claim succeeds == meaning.can_add(addend, total, carry, among)
  claim if succeeds {
    meaning.are_added(old machine.contents(), machine.contents(), addend, total, carry, among)
  }

  claim if succeeds {
    result.selected == []
      and result.counts == []
      and result.passes.compares == passes
      and result.passes.writes == passes
  }

  program = routines.add(addend, total, carry, among)
  proof routines.rules_are_run(machine.plain(), program, program, passes)
  run_to_end(edit machine, program, proof_only(Steps { count: program.size }))
}

// Just the responders get the sum, and just they stay tagged. It needs room for them once.
pub fn add_in_responders(
  edit machine: Machine,
  addend: Field,
  total: Field,
  carry: routines.Bit,
  max_held: Size?,
) -> Outcome {
  spec before = old machine.contents()
  spec responders = old machine.tagged()
  spec passes = meaning.passes_to_add(addend, total)
  proved require if max_held is some(limit) { limit >= max(machine.tagged().size, 1) }
  claim succeeds == meaning.can_add(addend, total, carry, anything)
  claim machine.contents().size == before.size
  claim every slot: Int { machine.tagged().has(slot) == responders.has(slot) }
  claim if succeeds {
    every slot, content in before {
      if responders.has(slot) {
        content is some(word)
          and machine.contents()[slot] is some(sum)
          and meaning.is_added(word, sum, addend, total, carry, anything)
      } else {
        machine.contents()[slot] == content
      }
    }
  }

  claim if succeeds {
    result.selected == []
      and result.counts == []
      and result.passes.compares == passes
      and result.passes.writes == passes
  }

  program = routines.add_in_responders(addend, total, carry)
  proof routines.traces_are_run(machine.plain(), program, 1)
  run_traced(edit machine, program, proof_only(Sets { count: 1 }), max_held)
}

// Just the responders that meet the condition stay tagged. No word changes, nothing is selected,
// and the passes and the room are README.md's. A large condition may be too long for max_held.
pub fn choose_responders(edit machine: Machine, condition: Condition, max_held: Size?) -> Outcome {
  spec words = old machine.contents()
  spec sets = meaning.list_depth(condition) + 2
  proved require if max_held is some(limit) { limit >= sets * max(machine.tagged().size, 1) }
  proved require if routines.choose(condition) returns choice and encode(choice) returns bytes {
    meaning.is_short_enough(bytes, max_held)
  }

  claim succeeds and machine.contents() == words
  claim every slot: Int {
    machine.tagged().has(slot)
      == ((old machine.tagged()).has(slot)
        and word_in(words, slot) is some(word)
        and meaning.meets(word, condition))
  }

  claim succeeds
    and result.selected == []
    and result.counts == []
    and result.passes.writes == 0
    and result.passes.compares == meaning.compares_to_choose(condition)

  program = routines.choose(condition)
  proof routines.traces_are_run(machine.plain(), program, sets)
  run_traced(edit machine, program, proof_only(Sets { count: sets }), max_held)
}

// Those claims are about a routine that's a whole program. These say that it does the same, step
// for step, wherever it stands in any program, and however many steps that took to reach it.
pub proof fn routines_are_the_same_anywhere(
  machine: Machine,
  program: [Instruction],
  steps_before: Int,
  field: Field,
  steps: Int,
) {
  spec reached = machine.plain().after(program, steps_before)
  claim reached.runs_as_if_alone(program, routines.minimum(field), steps)
  claim reached.runs_as_if_alone(program, routines.maximum(field), steps)
  claim reached.runs_as_if_alone(program, routines.sort(field), steps)

  routines.routine_runs_alone(
    machine.plain(),
    program,
    steps_before,
    routines.minimum(field),
    steps,
  )
  routines.routine_runs_alone(
    machine.plain(),
    program,
    steps_before,
    routines.maximum(field),
    steps,
  )
  routines.routine_runs_alone(machine.plain(), program, steps_before, routines.sort(field), steps)
}

pub proof fn addition_is_the_same_anywhere(
  machine: Machine,
  program: [Instruction],
  steps_before: Int,
  addend: Field,
  total: Field,
  carry: routines.Bit,
  among: Pattern,
  steps: Int,
) {
  spec reached = machine.plain().after(program, steps_before)
  claim if routines.add(addend, total, carry, among) returns addition {
    reached.runs_as_if_alone(program, addition, steps)
  }

  if routines.add(addend, total, carry, among) returns addition {
    routines.routine_runs_alone(machine.plain(), program, steps_before, addition, steps)
  }
}

pub proof fn addition_in_responders_is_the_same_anywhere(
  machine: Machine,
  program: [Instruction],
  steps_before: Int,
  addend: Field,
  total: Field,
  carry: routines.Bit,
  steps: Int,
) {
  spec reached = machine.plain().after(program, steps_before)
  claim if routines.add_in_responders(addend, total, carry) returns addition {
    reached.runs_as_if_alone(program, addition, steps)
  }

  if routines.add_in_responders(addend, total, carry) returns addition {
    routines.traced_routine_runs_alone(reached, program, addition, 1, steps)
  }
}

pub proof fn choice_is_the_same_anywhere(
  machine: Machine,
  program: [Instruction],
  steps_before: Int,
  condition: Condition,
  steps: Int,
) {
  spec reached = machine.plain().after(program, steps_before)
  claim if routines.choose(condition) returns choice {
    reached.runs_as_if_alone(program, choice, steps)
  }

  if routines.choose(condition) returns choice {
    routines.traced_routine_runs_alone(
      reached,
      program,
      choice,
      meaning.list_depth(condition) + 2,
      steps,
    )
  }
}

// ## What those proofs use

spec data Steps { count: Int }

// If the plain machine reaches a program's end, the real one ends in the same state.
fn run_to_end(
  edit machine: Machine,
  program: [Instruction],
  steps: ProofOnly<Steps>,
  max_held: Size? = none,
) -> Outcome {
  spec start = (old machine).plain()
  proved require jumps_stay_inside(program)
  proved require if encode(program) returns bytes { meaning.is_short_enough(bytes, max_held) }
  proved require start.after(program, steps.count).next == program.size
  proved require steps.count >= 0 and start.has_room(program, steps.count, max_held)

  claim succeeds and machine.shows(result, start.after(program, steps.count)) by {
    prove every other: Int {
      if start.after(program, other).next == program.size {
        start.after(program, other) == start.after(program, steps.count)
      }
    } by {
      end_is_final(start, program, min(other, steps.count), max(other, steps.count))
    }
  }

  proof if max_held is some(limit) {
    prove every done: Int { done < 0 or start.after(program, done + 1).held() <= limit } by {
      if done >= 0 { room_lasts(start, program, steps.count, done + 1, limit) }
    }
  }

  machine.run(encode(program), max_held: max_held)
}

spec data Sets { count: Int }

// The same for a routine that keeps at most this many sets of tags, if there's room for them.
fn run_traced(
  edit machine: Machine,
  routine: [Instruction],
  sets: ProofOnly<Sets>,
  max_held: Size?,
) -> Outcome {
  spec start = (old machine).plain()
  proved require routines.is_traceable(routine, sets.count)
  proved require if encode(routine) returns bytes { meaning.is_short_enough(bytes, max_held) }
  proved require if max_held is some(limit) { limit >= sets.count * max(start.tagged.size, 1) }
  claim succeeds and machine.shows(result, start.after(routine, routine.size))

  proof routines.traced_routine_has_no_jump(routine, sets.count)
  prove every steps: Int {
    start.after(routine, steps).held() <= sets.count * max(start.tagged.size, 1)
  } by {
    routines.room_is_enough(start, routine, sets.count, steps)
  }

  run_to_end(edit machine, routine, proof_only(Steps { count: routine.size }), max_held)
}

proof fn end_is_final(start: meaning.State, program: [Instruction], steps: Int, later: Int) {
  require steps <= later, start.after(program, steps).next == program.size
  claim start.after(program, later) == start.after(program, steps)
  decreases later - steps

  if steps < later { end_is_final(start, program, steps, later - 1) }
}

proof fn room_lasts(
  start: meaning.State,
  program: [Instruction],
  steps: Int,
  other: Int,
  limit: Size,
) {
  require steps >= 0,
    other >= 0,
    start.after(program, steps).next == program.size,
    start.has_room(program, steps, limit)
  claim start.after(program, other).held() <= limit

  // Once the run has ended, what it holds doesn't change.
  if other > steps { end_is_final(start, program, steps, other) }
}

proof fn responders_are_stepped(start: meaning.State, rounds: Int) {
  spec done = min(rounds, start.tagged.size)

  require start.next == 0, 0 <= rounds <= max(start.tagged.size, 1)

  claim start.after(stepping, 2 * rounds) == meaning.State {
    ..start,
    tagged: start.tagged[done..],
    selected: start.selected + meaning.words_in(start.words, start.tagged[..done]),
    next: if rounds == max(start.tagged.size, 1) { 2 } else { 0 },
  }

  if rounds > 0 {
    responders_are_stepped(start, rounds - 1)
    prove start.after(stepping, 2 * rounds - 1)
      == start.after(stepping, 2 * rounds - 2).step(:read_next)
  }
}

proof fn words_are_unchanged(start: meaning.State, program: [Instruction], steps: Int) {
  require is_read_only(program)
  claim start.after(program, steps).words == start.words

  if steps > 0 { words_are_unchanged(start, program, steps - 1) }
}

proof fn counts_are_unchanged(start: meaning.State, program: [Instruction], steps: Int) {
  require not program.has(:count)
  claim start.after(program, steps).counts == start.counts

  if steps > 0 { counts_are_unchanged(start, program, steps - 1) }
}

proof fn first_load_is_in_order(words: [u64?], records: [u64]) {
  require meaning.is_loaded([], words, records)
  claim meaning.records_in(words) == records

  prove every slot in 0..words.size + 1 { meaning.empty_before([], slot) == slot }
  prove every end in 0..words.size + 1 {
    meaning.stored(words, range_list(0, end)) == range_list(0, min(end, records.size))
  }
}
