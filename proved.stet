// Rules that span several calls. Each function makes the package's real calls, and its claims are
// proved for every machine that a caller could have. Nothing calls them.

import ./associative { Field, Instruction, Machine, Outcome, Passes, Pattern, encode }
import ./instructions { jumps_stay_inside }
import ./meaning
import ./routines

// Decoding undoes encoding, for every program whose jumps stay inside it.
pub proof fn program_reads_back(program: [Instruction]) {
  require jumps_stay_inside(program)
  claim associative.decode(encode(program)) == program
}

// With a limit on its steps, no bytes can crash a run or keep it going.
pub fn run_untrusted(edit machine: Machine, bytes: [u8], max_steps: Size) -> Outcome {
  claim never panics
  claim terminates

  machine.run(bytes, max_steps)
}

// Just the responders with the least number stay tagged, after one compare for each bit.
pub fn find_minimum(edit machine: Machine, field: Field) -> Outcome {
  claim succeeds and result == Outcome { passes: Passes { compares: field.width } }
  claim machine.contents() == old machine.contents()
  claim machine.tagged() == meaning.least(machine.contents(), old machine.tagged(), field)

  program = routines.minimum(field)
  proof routines.minimum_is_found(machine.plain(), program, field)
  run_to_end(edit machine, program, proof_only(Steps { count: field.width }))
}

pub fn find_maximum(edit machine: Machine, field: Field) -> Outcome {
  claim succeeds and result == Outcome { passes: Passes { compares: field.width } }
  claim machine.contents() == old machine.contents()
  claim machine.tagged() == meaning.greatest(machine.contents(), old machine.tagged(), field)

  program = routines.maximum(field)
  proof routines.maximum_is_found(machine.plain(), program, field)
  run_to_end(edit machine, program, proof_only(Steps { count: field.width }))
}

// Each responder is selected once, in ascending order of the field, with ties in storage order. No
// word changes, and the greatest stay tagged.
pub fn sort_responders(edit machine: Machine, field: Field) -> Outcome {
  spec words = old machine.contents()
  spec responders = old machine.tagged()
  spec order = routines.sort_order(words, responders, field, 0)
  claim meaning.is_sorted_from(words, responders, field, order)
  claim succeeds and result.selected == meaning.words_in(words, order)
  claim succeeds
    and result.passes.compares == meaning.compares_to_sort(words, responders, field)
    and result.passes.writes == 0
  claim machine.contents() == words
    and machine.tagged() == meaning.greatest(words, responders, field)

  program = routines.sort(field)
  proof routines.responders_are_sorted(machine.plain(), program, field)
  run_to_end(
    edit machine,
    program,
    proof_only(Steps { count: routines.sort_steps(words, responders, field, 0) + 1 }),
  )
}

// Every word that matches gets the sum of ordinary arithmetic, and nothing else changes but tags.
pub fn add_fields(
  edit machine: Machine,
  addend: Field,
  total: Field,
  carry: routines.Bit,
  among: Pattern,
) -> Outcome {
  spec passes = meaning.passes_to_add(addend, total)
  claim succeeds == meaning.can_add(addend, total, carry, among)
  claim if succeeds {
    meaning.are_added(old machine.contents(), machine.contents(), addend, total, carry, among)
  }

  claim if succeeds {
    result.selected == [] and result.passes.compares == passes and result.passes.writes == passes
  }

  program = routines.add(addend, total, carry, among)
  proof routines.rules_are_run(machine.plain(), program, program, passes)
  run_to_end(edit machine, program, proof_only(Steps { count: program.size }))
}

spec data Steps { count: Int }

// If the plain machine reaches a program's end, the real one ends in the same state.
fn run_to_end(edit machine: Machine, program: [Instruction], steps: ProofOnly<Steps>) -> Outcome {
  spec start = (old machine).plain()
  proved require jumps_stay_inside(program)
  proved require start.after(program, steps.count).next == program.size
  claim succeeds and machine.shows(result, start.after(program, steps.count)) by {
    prove every other: Int {
      if start.after(program, other).next == program.size {
        start.after(program, other) == start.after(program, steps.count)
      }
    } by {
      end_is_final(start, program, min(other, steps.count), max(other, steps.count))
    }
  }

  machine.run(encode(program))
}

proof fn end_is_final(start: meaning.State, program: [Instruction], steps: Int, later: Int) {
  require steps <= later, start.after(program, steps).next == program.size
  claim start.after(program, later) == start.after(program, steps)
  decreases later - steps

  if steps < later { end_is_final(start, program, steps, later - 1) }
}
