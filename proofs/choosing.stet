part of routines

// The word after a test, which leaves the kept sets as they were.
internal spec fn Trace.tested(self, passes_test: Bool, compares: Int) -> Trace {
  Trace { ..self, is_tagged: @is_tagged and passes_test, compares: @compares + compares }
}

// The same partway through one, with the tag that it began with still kept.
spec fn Trace.under_test(self, passes_test: Bool, compares: Int) -> Trace {
  Trace {
    ..@tested(passes_test, compares),
    kept: @kept + [@is_tagged],
    spare_sets: @spare_sets - 1,
  }
}

// ## The jobs that are left

// The word after all of the jobs, from the last to the first, or none if one of them needs more
// sets than are spare.
spec fn Trace.after_jobs(self, jobs: [Job]) -> Trace? {
  next = jobs.last() else return self
  (try @after_job(next)).after_jobs(jobs[..jobs.size - 1])
}

spec fn Trace.after_job(self, job: Job) -> Trace? {
  match job {
    :test(condition, wanted) => if @has_sets_for(condition) {
      @tested(meaning.meets(@word, condition) == wanted, meaning.compares_to_choose(condition))
    } else {
      none
    }
    :test_each(parts, wanted) => if every part in parts { @has_sets_for(part) } {
      @tested(all_answer(@word, parts, wanted), compares_for(parts))
    } else {
      none
    }
    :append(instructions) => @through(instructions)
  }
}

spec fn Trace.has_sets_for(self, condition: Condition) -> Bool {
  @spare_sets >= meaning.list_depth(condition) + 2
}

spec fn all_answer(word: u64, parts: [Condition], wanted: Bool) -> Bool {
  every part in parts { meaning.meets(word, part) == wanted }
}

spec fn compares_for(parts: [Condition]) -> Int {
  parts.sum(part => meaning.compares_to_choose(part))
}

// The most jobs that these can come to, with all of those that they leave.
spec fn work_in(jobs: [Job]) -> Int {
  claim result >= 0

  jobs.sum(job => match job {
    :test(condition, _) => work_to_test(condition)
    :test_each(parts, _) => 1 + parts.sum(part => 1 + work_to_test(part))
    :append(_) => 1
  })
}

spec fn work_to_test(condition: Condition) -> Int {
  claim result >= 1

  match condition {
    :all(parts) | :any(parts) => 3 + parts.sum(part => 1 + work_to_test(part))
    :not(inner) => 1 + work_to_test(inner)
    :range(_, _, _) => 2
    :pattern(_) | :number(_, _, _) | :fields(_, _, _) => 1
  }
}

// ## Comparing a bit at a time

spec fn Verdicts.on(self, left: u64, right: u64) -> Bool {
  if left < right { @less } else if left == right { @equal } else { @greater }
}

// The verdict from the highest of these low places at which the numbers differ.
spec fn Verdicts.below(self, left: u64, right: u64, places: Int) -> Bool {
  if places <= 0 { return @equal }
  if has_bit(left, places - 1) == has_bit(right, places - 1) {
    return @below(left, right, places - 1)
  }

  if has_bit(left, places - 1) { @greater } else { @less }
}

proof fn low_places_decide(verdicts: Verdicts, left: u64, right: u64, places: Int) {
  require 0 <= places <= 64, every bit in places..64 { has_bit(left, bit) == has_bit(right, bit) }
  claim verdicts.below(left, right, places) == verdicts.on(left, right)

  if places == 0 {
    prove left == right by bits
  } else if has_bit(left, places - 1) == has_bit(right, places - 1) {
    low_places_decide(verdicts, left, right, places - 1)
  } else {
    highest_difference_decides(left, right, places - 1)
  }
}

proof fn highest_difference_decides(left: u64, right: u64, place: Int) {
  require 0 <= place < 64, has_bit(left, place) != has_bit(right, place)
  require every bit in 0..64 { bit <= place or has_bit(left, bit) == has_bit(right, bit) }
  claim left != right and (left < right) == has_bit(right, place) by bits
}

proof fn width_decides_fit(field: Field, word: u64, number: u64) {
  claim (number.bit_width() <= field.width) == meaning.fits_in(field, number)
  claim if number.bit_width() <= field.width {
    every bit in 0..64 { bit < field.width or not has_bit(number, bit) }
  } else {
    field.get(word) < number
  }
}

// What the patterns for one place of a field ask of a word.
proof fn place_is_matched(field: Field, word: u64, place: Size) {
  spec bit = bit_at(field, place)

  require place < field.width

  claim is_match(word, Pattern { bits: 0, mask: bit }) == not has_bit(field.get(word), place)
  claim is_match(word, Pattern { bits: bit, mask: bit }) == has_bit(field.get(word), place)
}

proof fn places_are_matched(left: Field, right: Field, word: u64, place: Size) {
  spec left_bit = bit_at(left, place)
  spec right_bit = bit_at(right, place)
  spec in_left = has_bit(left.get(word), place)
  spec in_right = has_bit(right.get(word), place)

  require place < max(left.width, right.width)

  claim if left_bit == right_bit {
    in_left == in_right
  } else {
    (in_right and not in_left)
        == (right_bit != 0
          and is_match(word, Pattern { bits: right_bit, mask: left_bit | right_bit }))
      and (in_left and not in_right)
        == (left_bit != 0
          and is_match(word, Pattern { bits: left_bit, mask: left_bit | right_bit }))
  }

  bit_is_read(left, word, place)
  bit_is_read(right, word, place)
  if left_bit != right_bit {
    two_bits_are_matched(word, left_bit, right_bit)
    two_bits_are_matched(word, right_bit, left_bit)
  }
}

proof fn bit_is_read(field: Field, word: u64, place: Size) {
  spec bit = bit_at(field, place)

  require place < 64

  claim has_bit(field.get(word), place) == (word & bit != 0) and bit.count_ones() <= 1
}

proof fn two_bits_are_matched(word: u64, set: u64, clear: u64) {
  require set != clear, set.count_ones() <= 1, clear.count_ones() <= 1
  claim (set != 0 and word & (set | clear) == set & (set | clear))
    == (word & set != 0 and word & clear == 0) by bits
}

// How many compares two fields take at their low places.
spec fn compares_below(left: Field, right: Field, places: Int) -> Int {
  (in_left, in_right) = (min(places, left.width), min(places, right.width))
  if left.start == right.start {
    max(in_left, in_right) - min(in_left, in_right)
  } else {
    in_left + in_right
  }
}

proof fn bits_are_apart(left: Field, right: Field, place: Size) {
  require place < max(left.width, right.width)
  claim (bit_at(left, place) != 0) == (place < left.width)
    and (bit_at(right, place) != 0) == (place < right.width)
  claim (bit_at(left, place) == bit_at(right, place))
    == (left.start == right.start and place < min(left.width, right.width))
}
