// A processor that has no data addresses. An instruction compares a masked pattern with every
// stored word and tags those that match, which are the responders. Others rewrite all of the
// responders together, or select them for the caller.

pub module

part running

import ./conditions
import ./core/memory { Kept, Memory, SetAside }
import ./instructions
import ./meaning { State }
import ./patterns

pub type Pattern = patterns.Pattern
pub type Field = patterns.Field
pub type Comparison = conditions.Comparison
pub type Condition = conditions.Condition
pub type Instruction = instructions.Instruction
pub type InvalidProgram = instructions.InvalidProgram
pub type Problem = instructions.Problem

// Ignores every bit, so it matches every stored word.
pub const anything: Pattern = patterns.anything

// A pass counts once, however many bits are in its mask and however many words respond.
pub data Passes { compares: Int = 0, writes: Int = 0 }

// The records are in the order that the program selected them, as they were at that moment.
// There's a count of the responders for each `count` that was carried out, in that order.
pub data Outcome { selected: List<u64> = [], passes: Passes = Passes {}, counts: List<Int> = [] }

// What the program had done to the machine stays done, unless the run was all or nothing.
pub data OutOfSteps { max_steps: Size, so_far: Outcome }

OutOfSteps is Shown {
  fn text(self) -> Text {
    "the program didn't end within max_steps, which is {@max_steps}"
  }
}

// The instruction that needed more room wasn't carried out. What came before it stays done, unless
// the run was all or nothing. If the program was too long for max_held, none of it ran.
pub data OutOfRoom { max_held: Size, so_far: Outcome }

OutOfRoom is Shown {
  fn text(self) -> Text {
    "the program would hold more records than max_held, which is {@max_held}"
  }
}

// Returns a program's bytes, for Machine.run.
pub fn encode(program: [Instruction]) -> List<u8> { instructions.encode(program) }

// Returns the instructions in a program's bytes. It refuses just what Machine.run does with no
// limits, so any length is accepted.
pub fn decode(bytes: [u8]) -> List<Instruction> fails InvalidProgram {
  claim never panics
  claim terminates
  claim succeeds == (instructions.decode(bytes) returns _)
  claim if succeeds {
    encode(result) == bytes and instructions.jumps_stay_inside(result)
  }

  instructions.decode(bytes)
}

// Words and their tags last from one run to the next.
pub type Machine { memory: Memory }

// The word in each slot, or none if it's empty.
pub spec fn Machine.contents(self) -> List<u64?> { @memory.contents() }

// The numbers of the responders' slots. They're in storage order, and none is empty.
pub spec fn Machine.tagged(self) -> List<Int> {
  claim meaning.is_ascending(result)
  claim every slot in result { meaning.word_in(@contents(), slot) is not none }

  @memory.tagged()
}

// The plain machine that has the same words and tags, at the start of a run.
internal spec fn Machine.plain(self) -> State { State { words: @contents(), tagged: @tagged() } }

// True if the machine and an outcome have all that a caller can see of this state.
internal spec fn Machine.shows(self, outcome: Outcome, state: State) -> Bool {
  @contents() == state.words and @tagged() == state.tagged and outcome.reports(state)
}

internal spec fn Outcome.reports(self, state: State) -> Bool {
  @selected == state.selected
    and @counts == state.counts
    and @passes.compares == state.compares
    and @passes.writes == state.writes
}

pub fn Machine.new() -> Machine {
  claim result.contents() == [] and result.tagged() == []

  Machine { memory: Memory.new() }
}

// Puts each record in the first empty slot, untagged. Memory grows when there's none.
pub fn Machine.load(edit self, records: [u64]) {
  claim never panics
  claim terminates
  claim meaning.is_loaded(old @contents(), @contents(), records) and @tagged() == old @tagged()

  @memory.load(records)
}

// Returns every stored word, in storage order.
pub fn Machine.records(self) -> List<u64> {
  claim never panics
  claim result == meaning.records_in(@contents())

  @memory.words()
}

pub fn Machine.record_count(self) -> Size {
  claim result == meaning.records_in(@contents()).size

  Size(@memory.record_count())
}

pub fn Machine.responder_count(self) -> Int {
  claim never panics
  claim result == @tagged().size

  @memory.responder_count()
}

// Runs a program until it passes its last instruction. A program can loop forever, so if you don't
// trust it, set max_steps to the most instructions that it may run. To limit its memory, set
// max_held to the most records that it may hold, which are those that it has selected, those in
// groups that are set aside and those whose tags are kept. Each count takes the room of one.
// A program that's longer than max_held + 1,000,000 bytes is then out of room before it's decoded.
//
// With all_or_nothing, a run that stops at a limit leaves the machine as it was. That takes a copy
// of the machine, which doesn't count toward max_held.
pub fn Machine.run(
  edit self,
  program: [u8],
  max_steps: Size? = none,
  max_held: Size? = none,
  all_or_nothing: Bool = false,
) -> Outcome fails InvalidProgram | OutOfSteps | OutOfRoom {
  spec start = (old self).plain()
  spec is_too_long = not meaning.is_short_enough(program, max_held)
  claim never panics except [step_count_is_full]
  claim terminates

  // It only panics without max_steps, if the plain machine is still going after 2^63 - 1 steps.
  claim before step_count_is_full() {
    max_steps is none
      and instructions.decode(program) returns code
      and start.after(code, Int.max_value()).next != code.size
  }

  // Bytes that are too long are refused, whatever they are, and are never decoded.
  claim if is_too_long {
    fails OutOfRoom(stop)
      and max_held == stop.max_held
      and stop.so_far == Outcome {}
      and identical(self, old self)
  }

  claim if is_too_long { instructions.decode never called }

  claim fails InvalidProgram(_) == (not is_too_long and instructions.decode(program) fails _)
  claim if fails InvalidProgram(_) { identical(self, old self) }

  // However an all-or-nothing run fails, the machine is exactly as it was.
  claim if all_or_nothing and fails { identical(self, old self) }

  // It does just what the plain machine does, and stops when that ends or at a limit. It never
  // holds more than max_held.
  claim if succeeds and instructions.decode(program) returns code {
    any steps: Int {
      0 <= steps <= (max_steps else steps)
        and start.after(code, steps).next == code.size
        and start.has_room(code, steps, max_held)
        and @shows(result, start.after(code, steps))
    }
  }

  claim if fails OutOfSteps(stop) and instructions.decode(program) returns code {
    max_steps == stop.max_steps
      and start.after(code, stop.max_steps).next != code.size
      and start.has_room(code, stop.max_steps, max_held)
      and stop.so_far.reports(start.after(code, stop.max_steps))
      and (all_or_nothing or @shows(stop.so_far, start.after(code, stop.max_steps)))
  }

  // Otherwise it's only out of room if it had a step left, and that step would have held too much.
  claim if not is_too_long and fails OutOfRoom(stop) and instructions.decode(program) returns code {
    max_held == stop.max_held and any steps: Int {
      0 <= steps < (max_steps else steps + 1)
        and start.has_room(code, steps, max_held)
        and start.after(code, steps + 1).held() > stop.max_held
        and stop.so_far.reports(start.after(code, steps))
        and (all_or_nothing or @shows(stop.so_far, start.after(code, steps)))
    }
  }

  check_length(program, max_held)
  code = instructions.decode(program)
  if not all_or_nothing { return @run_code(code, max_steps, max_held) }

  backup = copy @memory
  @run_code(code, max_steps, max_held) catch stop {
    @memory = backup
    fail stop
  }
}
