part of routines

// The routines that keep tags run straight through, and treat each word by itself. So their proofs
// follow just one word, and the lemmas here carry that over to the machine.

// One word, partway through such a routine. `kept` says which of the routine's own sets have it,
// and `spare_sets` is how many more sets it may keep.
internal spec data Trace {
  word: u64,
  is_tagged: Bool,
  spare_sets: Int,
  kept: List<Bool> = [],
  compares: Int = 0,
  writes: Int = 0,

  // False once there has been any other kind of instruction, or a set too many or too few.
  is_sound: Bool = true,
}

spec fn Trace.step(self, instruction: Instruction) -> Trace {
  compared = Trace { ..self, compares: @compares + 1 }
  unsound = Trace { ..self, is_sound: false }
  match instruction {
    :narrow(pattern) => Trace { ..compared, is_tagged: @is_tagged and is_match(@word, pattern) }
    :exclude(pattern) => Trace {
      ..compared,
      is_tagged: @is_tagged and not is_match(@word, pattern),
    }
    :write(pattern) => Trace {
      ..self,
      word: if @is_tagged { meaning.overwritten(@word, pattern) } else { @word },
      writes: @writes + 1,
    }
    :keep_tags => if @spare_sets > 0 {
      Trace { ..self, kept: @kept + [@is_tagged], spare_sets: @spare_sets - 1 }
    } else {
      unsound
    }
    :recall_tags => if @kept.last() is some(is_kept) {
      Trace { ..self, is_tagged: is_kept }
    } else {
      unsound
    }
    :invert_tags => if @kept.last() is some(is_kept) {
      Trace { ..self, is_tagged: is_kept and not @is_tagged }
    } else {
      unsound
    }
    :drop_tags => if @kept.is_empty() {
      unsound
    } else {
      Trace { ..self, kept: @kept[..@kept.size - 1], spare_sets: @spare_sets + 1 }
    }
    else => unsound
  }
}

internal spec fn Trace.through(self, routine: [Instruction]) -> Trace {
  last = routine.last() else return self
  @through(routine[..routine.size - 1]).step(last)
}

proof fn traces_are_joined(start: Trace, first: [Instruction], second: [Instruction]) {
  about start.through(first + second)
  claim start.through(first + second) == start.through(first).through(second)

  if second.size > 0 { traces_are_joined(start, first, second[..second.size - 1]) }
}

// ## From one word to the machine

// Which word is followed makes no difference to the passes and the sets, so this stands for any.
internal spec fn outline(routine: [Instruction], max_sets: Int) -> Trace {
  Trace { word: 0, is_tagged: false, spare_sets: max_sets }.through(routine)
}

// True if the routine uses only sets of its own, at most this many at once, and drops them all.
internal spec fn is_traceable(routine: [Instruction], max_sets: Int) -> Bool {
  max_sets >= 0 and outline(routine, max_sets).is_sound and outline(routine, max_sets).kept == []
}

proof fn start_is_sound(routine: [Instruction], max_sets: Int, steps: Int) {
  require outline(routine, max_sets).is_sound, 0 <= steps <= routine.size
  claim outline(routine[..steps], max_sets).is_sound
  decreases routine.size - steps

  if steps < routine.size { start_is_sound(routine, max_sets, steps + 1) }
}

internal proof fn traced_routine_has_no_jump(routine: [Instruction], max_sets: Int) {
  require is_traceable(routine, max_sets)
  claim every at, instruction in routine {
    instruction is not :jump(_) | :jump_if_any(_) | :jump_if_none(_)
  } by {
    start_is_sound(routine, max_sets, at + 1)
  }
}

// True if the run has done what the outline has, and none of its sets has outgrown the responders.
spec fn has_outline(state: State, trace: Trace, responders: Int, max_sets: Int) -> Bool {
  state.stack == []
    and state.selected == []
    and state.counts == []
    and state.compares == trace.compares
    and state.writes == trace.writes
    and state.kept.size == trace.kept.size
    and trace.spare_sets == max_sets - trace.kept.size
    and trace.spare_sets >= 0
    and state.tagged.size <= responders
    and every slots in state.kept { slots.size <= responders }
}

proof fn outline_is_followed(start: State, routine: [Instruction], max_sets: Int, steps: Int) {
  spec state = start.after(routine, steps)

  require start == start.afresh(), is_traceable(routine, max_sets), 0 <= steps <= routine.size

  claim state.next == steps
    and has_outline(state, outline(routine[..steps], max_sets), start.tagged.size, max_sets)

  if steps == 0 { return }
  outline_is_followed(start, routine, max_sets, steps - 1)
  start_is_sound(routine, max_sets, steps)
}

// True if the trace says what's in this slot, and which of the tags and sets have it.
spec fn is_traced(state: State, slot: Int, trace: Trace) -> Bool {
  word_in(state.words, slot) == trace.word
    and state.tagged.has(slot) == trace.is_tagged
    and state.kept.size == trace.kept.size
    and every at, slots in state.kept { slots.has(slot) == trace.kept[at] }
}

proof fn step_is_traced(state: State, slot: Int, trace: Trace, instruction: Instruction) {
  require is_traced(state, slot, trace), trace.step(instruction).is_sound
  claim is_traced(state.step(instruction), slot, trace.step(instruction))
}

// What a routine makes of the word in a slot.
internal spec fn trace_of(start: State, slot: Int, routine: [Instruction], max_sets: Int) -> Trace {
  Trace {
    word: word_in(start.words, slot) else 0,
    is_tagged: start.tagged.has(slot),
    spare_sets: max_sets,
  }.through(routine)
}

proof fn slot_is_traced(
  start: State,
  slot: Int,
  routine: [Instruction],
  max_sets: Int,
  steps: Int,
) {
  spec state = start.after(routine, steps)
  spec trace = trace_of(start, slot, routine[..steps], max_sets)

  require start == start.afresh(), is_traceable(routine, max_sets), 0 <= steps <= routine.size

  claim state.words.size == start.words.size
  claim trace.is_sound
    and trace.spare_sets == outline(routine[..steps], max_sets).spare_sets
    and trace.kept.size == outline(routine[..steps], max_sets).kept.size
  claim if word_in(start.words, slot) is none {
    word_in(state.words, slot) is none
  } else {
    is_traced(state, slot, trace)
  }

  if steps == 0 { return }
  slot_is_traced(start, slot, routine, max_sets, steps - 1)
  outline_is_followed(start, routine, max_sets, steps - 1)
  start_is_sound(routine, max_sets, steps)
  if word_in(start.words, slot) is not none {
    step_is_traced(
      start.after(routine, steps - 1),
      slot,
      trace_of(start, slot, routine[..steps - 1], max_sets),
      routine[steps - 1],
    )
  }
}

// A run of the routine ends with each stored word and its tag as their trace does.
internal proof fn traces_are_run(start: State, routine: [Instruction], max_sets: Int) {
  spec end = start.after(routine, routine.size)

  require start == start.afresh(), is_traceable(routine, max_sets)

  claim end.next == routine.size
    and end.selected == []
    and end.counts == []
    and end.words.size == start.words.size
  claim end.compares == outline(routine, max_sets).compares
    and end.writes == outline(routine, max_sets).writes
  claim every slot: Int {
    if word_in(start.words, slot) is none {
      word_in(end.words, slot) is none
    } else {
      word_in(end.words, slot) == trace_of(start, slot, routine, max_sets).word
        and end.tagged.has(slot) == trace_of(start, slot, routine, max_sets).is_tagged
    }
  } by {
    slot_is_traced(start, slot, routine, max_sets, routine.size)
  }

  outline_is_followed(start, routine, max_sets, routine.size)
}

// It never holds more than its sets can, each with all of the responders.
internal proof fn room_is_enough(start: State, routine: [Instruction], max_sets: Int, steps: Int) {
  spec state = start.after(routine, steps)

  require start == start.afresh(), is_traceable(routine, max_sets)

  claim state.held() <= max_sets * max(start.tagged.size, 1)
    and state.next == min(max(steps, 0), routine.size)

  if steps > routine.size {
    room_is_enough(start, routine, max_sets, steps - 1)
    return
  }

  outline_is_followed(start, routine, max_sets, max(steps, 0))
}

// It does the same on top of any groups and sets.
internal proof fn traced_routine_runs_alone(
  reached: State,
  program: [Instruction],
  routine: [Instruction],
  max_sets: Int,
  steps: Int,
) {
  require is_traceable(routine, max_sets)
  claim reached.runs_as_if_alone(program, routine, steps)

  if steps <= 0 or not meaning.stands_at(program, reached.next, routine) { return }
  room_is_enough(reached.afresh(), routine, max_sets, steps - 1)
  if steps > routine.size { return }
  traced_routine_runs_alone(reached, program, routine, max_sets, steps - 1)
  outline_is_followed(reached.afresh(), routine, max_sets, steps - 1)
  outline_is_followed(reached.afresh(), routine, max_sets, steps)
  start_is_sound(routine, max_sets, steps)
  sound_step_is_followed(
    reached,
    reached.afresh().after(routine, steps - 1),
    outline(routine[..steps - 1], max_sets),
    routine[steps - 1],
  )
}

proof fn sound_step_is_followed(
  reached: State,
  alone: State,
  trace: Trace,
  instruction: Instruction,
) {
  require alone.kept.size == trace.kept.size, trace.step(instruction).is_sound
  claim reached.followed_by(alone).step(instruction) == reached.followed_by(alone.step(instruction))
}
