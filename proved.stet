// Rules that span several calls. Each function makes the package's real calls, and its claims are
// proved for every machine that a caller could have. Nothing calls them.

import ./associative { Instruction, Machine, Outcome }
import ./instructions { jumps_stay_inside }

// Decoding undoes encoding, for every program whose jumps stay inside it.
pub proof fn program_reads_back(program: [Instruction]) {
  require jumps_stay_inside(program)
  claim associative.decode(associative.encode(program)) == program
}

// With a limit on its steps, no bytes can crash a run or keep it going.
pub fn run_untrusted(edit machine: Machine, bytes: [u8], max_steps: Size) -> Outcome {
  claim never panics
  claim terminates

  machine.run(bytes, max_steps)
}
