part of routines

// True if nothing in the routine can leave it. It has no jump and no plain `resume`, and if it
// splits, its last instruction resumes just the groups of those splits. It uses no kept set.
internal spec fn is_self_contained(routine: [Instruction]) -> Bool {
  every at, instruction in routine {
    match instruction {
      :jump(_) | :jump_if_any(_) | :jump_if_none(_) | :resume => false
      :resume_within(reach) => at == routine.size - 1 and reach == at
      :split(_) => routine[routine.size - 1] is :resume_within(_)
      :keep_tags | :recall_tags | :invert_tags | :drop_tags => false
      else => true
    }
  }
}

// Such a routine does what it would by itself, at any point that a run can reach.
internal proof fn routine_runs_alone(
  first: State,
  program: [Instruction],
  steps_before: Int,
  routine: [Instruction],
  steps: Int,
) {
  spec reached = first.after(program, steps_before)

  require first.stack == [], is_self_contained(routine)

  claim reached.runs_as_if_alone(program, routine, steps)

  if not meaning.stands_at(program, reached.next, routine) { return }
  if steps > 0 and reached.afresh().after(routine, steps - 1).next == routine.size { return }

  // None of the routine's groups is waiting when it's reached, or when it ends.
  own_groups_stay_on_top(first, program, steps_before, reached.next, routine)
  own_groups_stay_on_top(reached.afresh(), routine, steps, 0, routine)
  steps_are_followed(reached, program, routine, steps)
}

// ## A routine leaves none of its groups behind

// True if the group's split is in the routine that stands at `start`.
spec fn is_own(group: meaning.Waiting, start: Int, routine: [Instruction]) -> Bool {
  start < group.label < start + routine.size
}

// The routine's groups only wait while it's running, and are above all others.
spec fn are_on_top(state: State, start: Int, routine: [Instruction]) -> Bool {
  every at, group in state.stack {
    if is_own(group, start, routine) {
      start < state.next < start + routine.size
        and routine[routine.size - 1] is :resume_within(_)
        and every above in at..state.stack.size { is_own(state.stack[above], start, routine) }
    }
  }
}

proof fn own_groups_stay_on_top(
  first: State,
  program: [Instruction],
  steps: Int,
  start: Int,
  routine: [Instruction],
) {
  require first.stack == [], is_self_contained(routine), meaning.stands_at(program, start, routine)
  claim are_on_top(first.after(program, steps), start, routine)

  if steps <= 0 { return }
  own_groups_stay_on_top(first, program, steps - 1, start, routine)
}

// ## So the groups below them make no difference

spec fn is_inside(alone: State, routine: [Instruction]) -> Bool {
  0 <= alone.next <= routine.size
    and alone.kept == []
    and every group in alone.stack { is_own(group, 0, routine) }
}

proof fn steps_are_followed(
  reached: State,
  program: [Instruction],
  routine: [Instruction],
  steps: Int,
) {
  spec alone = reached.afresh().after(routine, steps)

  require is_self_contained(routine), meaning.stands_at(program, reached.next, routine)
  require every group in reached.stack { not is_own(group, reached.next, routine) }
  require steps <= 0 or reached.afresh().after(routine, steps - 1).next != routine.size

  claim reached.after(program, steps) == reached.followed_by(alone) and is_inside(alone, routine)

  if steps <= 0 { return }
  steps_are_followed(reached, program, routine, steps - 1)
  step_is_followed(reached, reached.afresh().after(routine, steps - 1), routine)
}

proof fn step_is_followed(reached: State, alone: State, routine: [Instruction]) {
  spec instruction = routine[alone.next]

  require is_self_contained(routine), is_inside(alone, routine), alone.next < routine.size
  require every group in reached.stack { not is_own(group, reached.next, routine) }

  claim reached.followed_by(alone).step(instruction) == reached.followed_by(alone.step(instruction))
  claim is_inside(alone.step(instruction), routine)
}
