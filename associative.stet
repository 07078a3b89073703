// A processor that has no data addresses. An instruction compares a masked pattern with every
// stored word and tags those that match, which are the responders. Others rewrite all of the
// responders together, or select them for the caller.

pub module

import ./core/memory { Memory, SetAside }
import ./instructions
import ./patterns

pub type Pattern = patterns.Pattern
pub type Field = patterns.Field
pub type Instruction = instructions.Instruction
pub type InvalidProgram = instructions.InvalidProgram
pub type Problem = instructions.Problem

// Ignores every bit, so it matches every stored word.
pub const anything: Pattern = patterns.anything

// A pass counts once, however many bits are in its mask and however many words respond.
pub data Passes { compares: Int = 0, writes: Int = 0 }

// The records are in the order that the program selected them, as they were at that moment.
pub data Outcome { selected: List<u64> = [], passes: Passes = Passes {} }

// What the program had done to the machine stays done.
pub data OutOfSteps { max_steps: Size, so_far: Outcome }

OutOfSteps is Shown {
  fn text(self) -> Text {
    "the program didn't end within max_steps, which is {@max_steps}"
  }
}

// Returns a program's bytes, for Machine.run.
pub fn encode(program: [Instruction]) -> List<u8> { instructions.encode(program) }

// Returns the instructions in a program's bytes. It refuses just what Machine.run does.
pub fn decode(bytes: [u8]) -> List<Instruction> fails InvalidProgram { instructions.decode(bytes) }

// Words and their tags last from one run to the next.
pub type Machine { memory: Memory }

pub fn Machine.new() -> Machine { Machine { memory: Memory.new() } }

// Puts each record in the first empty slot, untagged. Memory grows when there's none.
pub fn Machine.load(edit self, records: [u64]) { @memory.load(records) }

// Returns every stored word, in storage order.
pub fn Machine.records(self) -> List<u64> { @memory.words() }

pub fn Machine.record_count(self) -> Size { @memory.size }

pub fn Machine.responder_count(self) -> Int { @memory.responder_count() }

// Runs a program until it passes its last instruction. A program can loop forever, so if you don't
// trust it, set max_steps to the most instructions that it may run.
pub fn Machine.run(edit self, program: [u8], max_steps: Size? = none) -> Outcome
    fails InvalidProgram | OutOfSteps {
  claim if fails InvalidProgram(_) { identical(self, old self) }

  code = instructions.decode(program)
  var outcome = Outcome {}, aside = SetAside.new(), at = 0, steps = 0
  while at < code.size {
    invariant aside.fits(@memory)

    if max_steps is some(limit) and steps == limit {
      fail OutOfSteps { max_steps: limit, so_far: outcome }
    }

    at = @execute(code[at], at, edit outcome, edit aside)
    steps += 1
  }

  outcome
}

// Returns the position of the instruction to run next.
fn Machine.execute(
  edit self,
  instruction: Instruction,
  at: Int,
  edit outcome: Outcome,
  edit aside: SetAside,
) -> Int {
  proved require aside.fits(@memory)
  claim aside.fits(@memory)

  outcome.passes.count(instruction)
  match instruction {
    :search(pattern) => @memory.search(pattern)
    :narrow(pattern) => @memory.narrow(pattern)
    :prefer(pattern) => @memory.prefer(pattern)
    :split(pattern) => @memory.split(pattern, edit aside, label: at + 1)
    :write(pattern) => @memory.write(pattern)
    :erase => @memory.erase()
    :keep_first => @memory.keep_first()
    :read_next => if @memory.read_next() is some(word) { outcome.selected.push(word) }
    :read_all => @memory.read_all(edit outcome.selected)
    :jump(distance) => return at + distance
    :jump_if_any(distance) => if @memory.has_responders() { return at + distance }
    :jump_if_none(distance) => if not @memory.has_responders() { return at + distance }
    :resume => if @memory.resume(edit aside) is some(after_split) { return after_split }
  }

  at + 1
}

fn Passes.count(edit self, instruction: Instruction) {
  match instruction {
    :search(_) | :narrow(_) | :prefer(_) | :split(_) => @compares += 1
    :write(_) | :erase => @writes += 1
    :keep_first | :read_next | :read_all => {}
    :jump(_) | :jump_if_any(_) | :jump_if_none(_) | :resume => {}
  }
}
