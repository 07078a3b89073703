// A processor that has no data addresses. An instruction compares a masked pattern with every
// stored word and tags those that match, which are the responders. Others rewrite all of the
// responders together, or select them for the caller.

pub module

import ./conditions
import ./core/memory { Kept, Memory, SetAside }
import ./instructions
import ./meaning { State }
import ./patterns

pub type Pattern = patterns.Pattern
pub type Field = patterns.Field
pub type Comparison = conditions.Comparison
pub type Condition = conditions.Condition
pub type Instruction = instructions.Instruction
pub type InvalidProgram = instructions.InvalidProgram
pub type Problem = instructions.Problem

// Ignores every bit, so it matches every stored word.
pub const anything: Pattern = patterns.anything

// A program may have this many bytes more than max_held.
const program_allowance = 1_000_000

// A pass counts once, however many bits are in its mask and however many words respond.
pub data Passes { compares: Int = 0, writes: Int = 0 }

// The records are in the order that the program selected them, as they were at that moment.
// There's a count of the responders for each `count` that was carried out, in that order.
pub data Outcome { selected: List<u64> = [], passes: Passes = Passes {}, counts: List<Int> = [] }

// What the program had done to the machine stays done, unless the run was all or nothing.
pub data OutOfSteps { max_steps: Size, so_far: Outcome }

OutOfSteps is Shown {
  fn text(self) -> Text {
    "the program didn't end within max_steps, which is {@max_steps}"
  }
}

// The instruction that needed more room wasn't carried out. What came before it stays done, unless
// the run was all or nothing. If the program was too long for max_held, none of it ran.
pub data OutOfRoom { max_held: Size, so_far: Outcome }

OutOfRoom is Shown {
  fn text(self) -> Text {
    "the program would hold more records than max_held, which is {@max_held}"
  }
}

// Returns a program's bytes, for Machine.run.
pub fn encode(program: [Instruction]) -> List<u8> { instructions.encode(program) }

// Returns the instructions in a program's bytes. It refuses just what Machine.run does with no
// limits, so any length is accepted.
pub fn decode(bytes: [u8]) -> List<Instruction> fails InvalidProgram {
  claim never panics
  claim terminates
  claim succeeds == (instructions.decode(bytes) returns _)
  claim if succeeds {
    encode(result) == bytes and instructions.jumps_stay_inside(result)
  }

  instructions.decode(bytes)
}

// Words and their tags last from one run to the next.
pub type Machine { memory: Memory }

// The word in each slot, or none if it's empty.
pub spec fn Machine.contents(self) -> List<u64?> { @memory.contents() }

// The numbers of the responders' slots. They're in storage order, and none is empty.
pub spec fn Machine.tagged(self) -> List<Int> {
  claim meaning.is_ascending(result)
  claim every slot in result { meaning.word_in(@contents(), slot) is not none }

  @memory.tagged()
}

// The plain machine that has the same words and tags, at the start of a run.
internal spec fn Machine.plain(self) -> State { State { words: @contents(), tagged: @tagged() } }

// True if the machine and an outcome have all that a caller can see of this state.
internal spec fn Machine.shows(self, outcome: Outcome, state: State) -> Bool {
  @contents() == state.words and @tagged() == state.tagged and outcome.reports(state)
}

internal spec fn Outcome.reports(self, state: State) -> Bool {
  @selected == state.selected
    and @counts == state.counts
    and @passes.compares == state.compares
    and @passes.writes == state.writes
}

pub fn Machine.new() -> Machine {
  claim result.contents() == [] and result.tagged() == []

  Machine { memory: Memory.new() }
}

// Puts each record in the first empty slot, untagged. Memory grows when there's none.
pub fn Machine.load(edit self, records: [u64]) {
  claim never panics
  claim terminates
  claim meaning.is_loaded(old @contents(), @contents(), records) and @tagged() == old @tagged()

  @memory.load(records)
}

// Returns every stored word, in storage order.
pub fn Machine.records(self) -> List<u64> {
  claim never panics
  claim result == meaning.records_in(@contents())

  @memory.words()
}

pub fn Machine.record_count(self) -> Size {
  claim result == meaning.records_in(@contents()).size

  Size(@memory.record_count())
}

pub fn Machine.responder_count(self) -> Int {
  claim never panics
  claim result == @tagged().size

  @memory.responder_count()
}

// Runs a program until it passes its last instruction. A program can loop forever, so if you don't
// trust it, set max_steps to the most instructions that it may run. To limit its memory, set
// max_held to the most records that it may hold, which are those that it has selected, those in
// groups that are set aside and those whose tags are kept. Each count takes the room of one.
// A program that's longer than max_held + 1,000,000 bytes is then out of room before it's decoded.
//
// With all_or_nothing, a run that stops at a limit leaves the machine as it was. That takes a copy
// of the machine, which doesn't count toward max_held.
pub fn Machine.run(
  edit self,
  program: [u8],
  max_steps: Size? = none,
  max_held: Size? = none,
  all_or_nothing: Bool = false,
) -> Outcome fails InvalidProgram | OutOfSteps | OutOfRoom {
  spec start = (old self).plain()
  spec is_too_long = not meaning.is_short_enough(program, max_held)
  claim never panics except [step_count_is_full]
  claim terminates

  // It only panics without max_steps, if the plain machine is still going after 2^63 - 1 steps.
  claim before step_count_is_full() {
    max_steps is none
      and instructions.decode(program) returns code
      and start.after(code, Int.max_value()).next != code.size
  }

  // Bytes that are too long are refused, whatever they are, and are never decoded.
  claim if is_too_long {
    fails OutOfRoom(stop)
      and max_held == stop.max_held
      and stop.so_far == Outcome {}
      and identical(self, old self)
  }

  claim if is_too_long { instructions.decode never called }

  claim fails InvalidProgram(_) == (not is_too_long and instructions.decode(program) fails _)
  claim if fails InvalidProgram(_) { identical(self, old self) }

  // However an all-or-nothing run fails, the machine is exactly as it was.
  claim if all_or_nothing and fails { identical(self, old self) }

  // It does just what the plain machine does, and stops when that ends or at a limit. It never
  // holds more than max_held.
  claim if succeeds and instructions.decode(program) returns code {
    any steps: Int {
      0 <= steps <= (max_steps else steps)
        and start.after(code, steps).next == code.size
        and start.has_room(code, steps, max_held)
        and @shows(result, start.after(code, steps))
    }
  }

  claim if fails OutOfSteps(stop) and instructions.decode(program) returns code {
    max_steps == stop.max_steps
      and start.after(code, stop.max_steps).next != code.size
      and start.has_room(code, stop.max_steps, max_held)
      and stop.so_far.reports(start.after(code, stop.max_steps))
      and (all_or_nothing or @shows(stop.so_far, start.after(code, stop.max_steps)))
  }

  // Otherwise it's only out of room if it had a step left, and that step would have held too much.
  claim if not is_too_long and fails OutOfRoom(stop) and instructions.decode(program) returns code {
    max_held == stop.max_held and any steps: Int {
      0 <= steps < (max_steps else steps + 1)
        and start.has_room(code, steps, max_held)
        and start.after(code, steps + 1).held() > stop.max_held
        and stop.so_far.reports(start.after(code, steps))
        and (all_or_nothing or @shows(stop.so_far, start.after(code, steps)))
    }
  }

  // Decoding takes memory for every byte, so the length is checked first.
  if max_held is some(limit) and program.size > limit + program_allowance {
    fail OutOfRoom { max_held: limit, so_far: Outcome {} }
  }

  code = instructions.decode(program)
  backup: Memory? = if all_or_nothing { copy @memory } else { none }
  var outcome = Outcome {}, aside = SetAside.new(), kept = Kept.new(), at = 0, steps = 0
  var held = 0  // Keeping track takes time, so it's only done if there's a limit.
  while at < code.size {
    invariant @state(outcome, aside, kept, at) == start.after(code, steps)
    invariant aside.fits(@memory) and kept.fits(@memory)
    invariant stays_inside(@state(outcome, aside, kept, at), code)
    invariant 0 <= steps <= (max_steps else steps)
    invariant 0 <= outcome.passes.compares <= steps and 0 <= outcome.passes.writes <= steps
    invariant start.has_room(code, steps, max_held)
    invariant if max_held is some(limit) {
      held == start.after(code, steps).held() and 0 <= held <= limit
    }

    // So the lists that last from one step to the next can't keep growing.
    invariant if max_held is some(limit) {
      outcome.selected.size + outcome.counts.size + aside.entry_count() + kept.entry_count()
        <= limit
    }

    decreases (max_steps else Int.max_value()) - steps

    if max_steps is some(limit) and steps == limit {
      @restore(backup)
      fail OutOfSteps { max_steps: limit, so_far: outcome }
    }

    if max_held is some(limit) {
      change = @change_in_held(code[at], at, aside, kept)
      if change > limit - held {
        @restore(backup)
        fail OutOfRoom { max_held: limit, so_far: outcome }
      }

      held += change
    }

    steps = steps.checked_add(1) else step_count_is_full()
    at = @execute(code[at], at, edit outcome, edit aside, edit kept)
  }

  outcome
}

fn Machine.restore(edit self, take backup: Memory?) {
  if take backup is some(memory) { @memory = memory }
}

// Only a run without max_steps can get here, after 2^63 instructions, which would take centuries.
fn step_count_is_full() -> never { panic("the run has more steps than an Int can count") }

spec fn Machine.state(self, outcome: Outcome, aside: SetAside, kept: Kept, at: Int) -> State {
  State {
    ..@plain(),
    stack: aside.stack(),
    kept: kept.sets(),
    next: at,
    selected: outcome.selected,
    counts: outcome.counts,
    compares: outcome.passes.compares,
    writes: outcome.passes.writes,
  }
}

spec fn stays_inside(state: State, code: [Instruction]) -> Bool {
  0 <= state.next <= code.size and every group in state.stack { 0 <= group.label <= code.size }
}

// Returns the position of the instruction to run next.
fn Machine.execute(
  edit self,
  instruction: Instruction,
  at: Int,
  edit outcome: Outcome,
  edit aside: SetAside,
  edit kept: Kept,
) -> Int {
  proved require aside.fits(@memory) and kept.fits(@memory)
  proved require 0 <= at < 1 << 56
  proved require outcome.passes.compares < Int.max_value()
    and outcome.passes.writes < Int.max_value()
  claim never panics
  claim terminates
  claim aside.fits(@memory) and kept.fits(@memory)
  claim @state(outcome, aside, kept, result)
    == (old self).state(old outcome, old aside, old kept, at).step(instruction)

  outcome.passes.count(instruction)
  match instruction {
    :search(pattern) => @memory.search(pattern)
    :narrow(pattern) => @memory.narrow(pattern)
    :prefer(pattern) => @memory.prefer(pattern)
    :split(pattern) => @memory.split(pattern, edit aside, label: at + 1)
    :exclude(pattern) => @memory.exclude(pattern)
    :write(pattern) => @memory.write(pattern)
    :erase => @memory.erase()
    :keep_first => @memory.keep_first()
    :read_next => if @memory.read_next() is some(word) { outcome.selected.push(word) }
    :read_all => @memory.read_all(edit outcome.selected)
    :count => outcome.counts.push(@memory.responder_count())
    :jump(distance) => return at + distance
    :jump_if_any(distance) => if @memory.has_responders() { return at + distance }
    :jump_if_none(distance) => if not @memory.has_responders() { return at + distance }
    :resume => if @memory.resume(edit aside) is some(after_split) { return after_split }
    :resume_within(count) => {
      if is_split_within(aside, count, at) and @memory.resume(edit aside) is some(after_split) {
        return after_split
      }
    }
    :keep_tags => @memory.keep_tags(edit kept)
    :recall_tags => @memory.recall_tags(kept)
    :invert_tags => @memory.invert_tags(kept)
    :drop_tags => kept.drop_last()
  }

  at + 1
}

// Returns how many more records the run would hold after the instruction, without carrying it out.
fn Machine.change_in_held(
  self,
  instruction: Instruction,
  at: Size,
  aside: SetAside,
  kept: Kept,
) -> Int {
  spec before = @state(Outcome {}, aside, kept, at)
  claim never panics
  claim terminates
  claim result == before.step(instruction).held() - before.held()

  match instruction {
    :split(pattern) => @memory.split_size(pattern)
    :read_next => Int(@memory.has_responders())
    :read_all => @memory.responder_count()
    :count => 1
    :resume => -aside.last_size()
    :resume_within(count) => if is_split_within(aside, count, at) { -aside.last_size() } else { 0 }
    :keep_tags => max(@memory.responder_count(), 1)
    :drop_tags => if kept.last_size() is some(size) { -max(size, 1) } else { 0 }
    :search(_) | :narrow(_) | :prefer(_) | :exclude(_) | :write(_) | :erase | :keep_first => 0
    :jump(_) | :jump_if_any(_) | :jump_if_none(_) | :recall_tags | :invert_tags => 0
  }
}

// True if the last group was set aside by one of the `count` instructions before this position.
fn is_split_within(aside: SetAside, count: u32, at: Size) -> Bool {
  aside.last_label() is some(after_split) and at - count < after_split <= at
}

fn Passes.count(edit self, instruction: Instruction) {
  match instruction {
    :search(_) | :narrow(_) | :prefer(_) | :split(_) | :exclude(_) => @compares += 1
    :write(_) | :erase => @writes += 1
    :keep_first | :read_next | :read_all | :count => {}
    :jump(_) | :jump_if_any(_) | :jump_if_none(_) | :resume | :resume_within(_) => {}
    :keep_tags | :recall_tags | :invert_tags | :drop_tags => {}
  }
}
