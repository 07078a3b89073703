// Carrying out a program's instructions one at a time, within the limits on steps and on room.

part of associative

// A program may have this many bytes more than max_held.
const program_allowance = 1_000_000

// All that a run has besides the machine's words and tags. Only its outcome outlasts it.
type Run {
  next: Int = 0,  // The position of the instruction to run next.
  steps: Int = 0,
  held: Int = 0,  // Keeping track takes time, so it's only done if there's a limit.
  outcome: Outcome = Outcome {},
  aside: SetAside,
  kept: Kept,
}

// Decoding takes memory for every byte, so a run checks this first.
fn check_length(program: [u8], max_held: Size?) fails OutOfRoom {
  if max_held is some(limit) and program.size > limit + program_allowance {
    fail OutOfRoom { max_held: limit, so_far: Outcome {} }
  }
}

// Runs decoded instructions until they end or reach a limit, and undoes nothing.
fn Machine.run_code(edit self, code: [Instruction], max_steps: Size?, max_held: Size?) -> Outcome
    fails OutOfSteps | OutOfRoom {
  spec start = (old self).plain()
  proved require instructions.jumps_stay_inside(code)

  var run = Run { aside: SetAside.new(), kept: Kept.new() }
  while run.next < code.size {
    invariant run.state(@memory) == start.after(code, run.steps)
    invariant run.fits(@memory) and stays_inside(run.state(@memory), code)
    invariant 0 <= run.steps <= (max_steps else run.steps)
    invariant 0 <= run.outcome.passes.compares <= run.steps
      and 0 <= run.outcome.passes.writes <= run.steps
    invariant start.has_room(code, run.steps, max_held)
    invariant if max_held is some(limit) {
      run.held == start.after(code, run.steps).held() and 0 <= run.held <= limit
    }

    // So the lists that last from one step to the next can't keep growing.
    invariant if max_held is some(limit) { run.entry_count() <= limit }

    decreases (max_steps else Int.max_value()) - run.steps

    if max_steps is some(limit) and run.steps == limit {
      fail OutOfSteps { max_steps: limit, so_far: run.outcome }
    }

    if max_held is some(limit) {
      change = run.change_in_held(@memory, code[run.next])
      if change > limit - run.held { fail OutOfRoom { max_held: limit, so_far: run.outcome } }
      run.held += change
    }

    run.steps = run.steps.checked_add(1) else step_count_is_full()
    run.execute(edit @memory, code[run.next])
  }

  run.outcome
}

// Only a run without max_steps can get here, after 2^63 instructions, which would take centuries.
fn step_count_is_full() -> never { panic("the run has more steps than an Int can count") }

// Carries out the instruction at `next`, and moves on to the one that should follow it.
fn Run.execute(edit self, edit memory: Memory, instruction: Instruction) {
  proved require @fits(memory)
  proved require 0 <= @next < 1 << 56
  proved require @outcome.passes.compares < Int.max_value()
    and @outcome.passes.writes < Int.max_value()
  claim never panics
  claim terminates
  claim @fits(memory) and @steps == old @steps and @held == old @held
  claim @state(memory) == (old self).state(old memory).step(instruction)

  at = @next
  @next += 1
  @outcome.passes.tally(instruction)
  match instruction {
    :search(pattern) => memory.search(pattern)
    :narrow(pattern) => memory.narrow(pattern)
    :prefer(pattern) => memory.prefer(pattern)
    :split(pattern) => memory.split(pattern, edit @aside, label: at + 1)
    :exclude(pattern) => memory.exclude(pattern)
    :write(pattern) => memory.write(pattern)
    :erase => memory.erase()
    :keep_first => memory.keep_first()
    :read_next => if memory.read_next() is some(word) { @outcome.selected.push(word) }
    :read_all => memory.read_all(edit @outcome.selected)
    :count => @outcome.counts.push(memory.responder_count())
    :jump(distance) => @next = at + distance
    :jump_if_any(distance) => if memory.has_responders() { @next = at + distance }
    :jump_if_none(distance) => if not memory.has_responders() { @next = at + distance }
    :resume => @resume(edit memory)
    :resume_within(reach) => if is_split_within(@aside, reach, at) { @resume(edit memory) }
    :keep_tags => memory.keep_tags(edit @kept)
    :recall_tags => memory.recall_tags(@kept)
    :invert_tags => memory.invert_tags(@kept)
    :drop_tags => @kept.drop_last()
  }
}

fn Run.resume(edit self, edit memory: Memory) {
  proved require @aside.fits(memory)

  if memory.resume(edit @aside) is some(after_split) { @next = after_split }
}

// Returns how many more records the run would hold after the instruction at `next`, without
// carrying it out.
fn Run.change_in_held(self, memory: Memory, instruction: Instruction) -> Int {
  spec before = @state(memory)
  proved require 0 <= @next < 1 << 56
  claim never panics
  claim terminates
  claim result == before.step(instruction).held() - before.held()

  match instruction {
    :split(pattern) => memory.split_size(pattern)
    :read_next => Int(memory.has_responders())
    :read_all => memory.responder_count()
    :count => 1
    :resume => -@aside.last_size()
    :resume_within(reach) if is_split_within(@aside, reach, @next) => -@aside.last_size()
    :resume_within(_) => 0
    :keep_tags => max(memory.responder_count(), 1)
    :drop_tags => if @kept.last_size() is some(size) { -max(size, 1) } else { 0 }
    :search(_) | :narrow(_) | :prefer(_) | :exclude(_) | :write(_) | :erase | :keep_first => 0
    :jump(_) | :jump_if_any(_) | :jump_if_none(_) | :recall_tags | :invert_tags => 0
  }
}

// True if the last group was set aside by one of the `reach` instructions before this position.
fn is_split_within(aside: SetAside, reach: u32, at: Size) -> Bool {
  aside.last_label() is some(after_split) and at - reach < after_split <= at
}

// Adds the pass that the instruction takes, if it takes one.
fn Passes.tally(edit self, instruction: Instruction) {
  match instruction {
    :search(_) | :narrow(_) | :prefer(_) | :split(_) | :exclude(_) => @compares += 1
    :write(_) | :erase => @writes += 1
    :keep_first | :read_next | :read_all | :count => {}
    :jump(_) | :jump_if_any(_) | :jump_if_none(_) | :resume | :resume_within(_) => {}
    :keep_tags | :recall_tags | :invert_tags | :drop_tags => {}
  }
}

// ## For the claims

// The plain machine at the same point in the same run.
spec fn Run.state(self, memory: Memory) -> State {
  State {
    words: memory.contents(),
    tagged: memory.tagged(),
    stack: @aside.stack(),
    kept: @kept.sets(),
    next: @next,
    selected: @outcome.selected,
    counts: @outcome.counts,
    compares: @outcome.passes.compares,
    writes: @outcome.passes.writes,
  }
}

// True if the groups and the kept sets name only blocks that the memory has.
spec fn Run.fits(self, memory: Memory) -> Bool { @aside.fits(memory) and @kept.fits(memory) }

// The length of all the lists that last from one step to the next.
spec fn Run.entry_count(self) -> Int {
  @outcome.selected.size + @outcome.counts.size + @aside.entry_count() + @kept.entry_count()
}

spec fn stays_inside(state: State, code: [Instruction]) -> Bool {
  0 <= state.next <= code.size and every group in state.stack { 0 <= group.label <= code.size }
}
