// Turning a condition into instructions. comparisons.stet has those for its numbers and fields.

part of routines

// Leaves tagged just those responders that meet the condition. It changes no word and selects
// nothing, and its compares depend on the condition alone.
pub fn choose(condition: Condition) -> List<Instruction> {
  claim never panics
  claim terminates
  claim every start: Trace {
    if start.spare_sets >= meaning.list_depth(condition) + 2 {
      start.through(result)
        == start.tested(meaning.meets(start.word, condition), meaning.compares_to_choose(condition))
    }
  }

  // A condition may nest deeper than any stack, so what's left to do is in a list, with the next
  // job last.
  var program = List<Instruction>(), jobs: List<Job> = [:test(condition, true)]
  while jobs.pop() is some(job) {
    invariant every start: Trace {
      if start.after_job(:test(condition, true)) is some(end) {
        start.through(program).after_jobs(jobs) == end
      }
    }

    decreases work_in(jobs)

    match job {
      :test(part, wanted) => begin_test(edit program, edit jobs, part, wanted)
      :test_each(parts, wanted) => if parts.first() is some(first) {
        jobs.push(:test_each(parts[1..], wanted))
        jobs.push(:test(first, wanted))
      }
      :append(instructions) => program.extend(instructions)
    }
  }

  program
}

// Something that `choose` still has to append the instructions for.
type Job =
  // Leaves tagged the responders for which the condition has the wanted answer. So a `not` takes no
  // instruction and keeps no set.
  | test(read Condition, Bool)
  | test_each([Condition], Bool)  // The same for those for which every part has it.
  | append([Instruction])

// Appends a test's first instructions, and leaves jobs for the conditions inside it.
fn begin_test(
  edit program: List<Instruction>,
  edit jobs: List<Job>,
  condition: Condition,
  wanted: Bool,
) {
  from condition
  claim never panics
  claim work_in(jobs) < work_in(old jobs) + work_to_test(condition)
  claim every start: Trace {
    if start.through(old program).after_job(:test(condition, wanted)) is some(tested) {
      start.through(program).after_jobs(jobs) == tested.after_jobs(old jobs)
    }
  }

  match condition {
    :pattern(pattern) => program.push(if wanted { :narrow(pattern) } else { :exclude(pattern) })
    :number(field, comparison, number) => {
      program.extend(against_number(field, verdicts(comparison, wanted), number))
    }
    :range(field, low, high) => {
      if not wanted { invert_next_test(edit program, edit jobs) }
      program.extend(in_range(field, low, high))
    }
    :fields(left, comparison, right) => {
      program.extend(against_field(left, verdicts(comparison, wanted), right))
    }
    :all(parts) | :any(parts) => {
      // Any of them is true just where not all of them are false.
      is_all = condition is :all(_)
      if is_all != wanted { invert_next_test(edit program, edit jobs) }
      jobs.push(:test_each(parts, is_all))
    }
    :not(inner) => jobs.push(:test(inner, not wanted))
  }
}

// Has the next test leave tagged the responders that fail it, and not those that pass. That test is
// whatever is appended before the job that's pushed here comes up.
fn invert_next_test(edit program: List<Instruction>, edit jobs: List<Job>) {
  claim program == old program + [:keep_tags] and work_in(jobs) == work_in(old jobs) + 1
  claim every start: Trace {
    start.after_jobs(jobs) == start.step(:invert_tags).step(:drop_tags).after_jobs(old jobs)
  }

  program.push(:keep_tags)
  jobs.push(:append([:invert_tags, :drop_tags]))
}
