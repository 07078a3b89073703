// The instructions that compare a field with a number, a range or another field, for `choose`.

part of routines

// Whether a word stays tagged, if its left side is less than its right, equal or greater.
data Verdicts { less: Bool, equal: Bool, greater: Bool }

fn verdicts(comparison: Comparison, wanted: Bool) -> Verdicts {
  Verdicts {
    less: comparison.if_less == wanted,
    equal: comparison.if_equal == wanted,
    greater: comparison.if_greater == wanted,
  }
}

// Every responder starts with the verdict for equal numbers. Then each bit, from the lowest up,
// gives a new verdict to the words that differ there, so the highest such bit has the last say.
fn against_number(field: Field, verdicts: Verdicts, number: u64) -> List<Instruction> {
  claim never panics
  claim every start: Trace {
    if start.spare_sets >= 1 {
      start.through(result) == start.tested(
        verdicts.on(field.get(start.word), number),
        meaning.compares_with_number(field, number),
      )
    }
  } by {
    width_decides_fit(field, start.word, number)
    if number.bit_width() <= field.width {
      low_places_decide(verdicts, field.get(start.word), number, field.width)
    }
  }

  if number.bit_width() > field.width { return keep_and_mark_all(verdicts.less) + [:drop_tags] }

  var program = keep_and_mark_all(verdicts.equal)
  for place in 0..field.width {
    invariant every start: Trace {
      if start.spare_sets >= 1 {
        start.through(program)
          == start.under_test(verdicts.below(field.get(start.word), number, place), place)
      }
    }

    bit = bit_at(field, place)
    program += if (number >> place) & 1 == 1 {
      mark(Pattern { bits: 0, mask: bit }, verdicts.less)
    } else {
      mark(Pattern { bits: bit, mask: bit }, verdicts.greater)
    }

    prove every start: Trace {
      if start.spare_sets >= 1 {
        start.through(program)
          == start.under_test(verdicts.below(field.get(start.word), number, place + 1), place + 1)
      }
    } by {
      place_is_matched(field, start.word, place)
    }
  }

  program + [:drop_tags]
}

fn in_range(field: Field, low: u64, high: u64) -> List<Instruction> {
  claim never panics
  claim every start: Trace {
    if start.spare_sets >= 1 {
      start.through(result) == start.tested(
        low <= field.get(start.word) <= high,
        meaning.compares_with_number(field, low) + meaning.compares_with_number(field, high),
      )
    }
  }

  against_number(field, verdicts(:at_least, true), low)
    + against_number(field, verdicts(:at_most, true), high)
}

// Like against_number, but for two fields, which can differ at a place in either of two ways.
fn against_field(left: Field, verdicts: Verdicts, right: Field) -> List<Instruction> {
  claim never panics
  claim every start: Trace {
    if start.spare_sets >= 1 {
      start.through(result) == start.tested(
        verdicts.on(left.get(start.word), right.get(start.word)),
        meaning.compares_with_field(left, right),
      )
    }
  } by {
    low_places_decide(
      verdicts,
      left.get(start.word),
      right.get(start.word),
      max(left.width, right.width),
    )
  }

  var program = keep_and_mark_all(verdicts.equal)
  for place in 0..max(left.width, right.width) {
    invariant every start: Trace {
      if start.spare_sets >= 1 {
        start.through(program) == start.under_test(
          verdicts.below(left.get(start.word), right.get(start.word), place),
          compares_below(left, right, place),
        )
      }
    }

    left_bit = bit_at(left, place)
    right_bit = bit_at(right, place)
    proof bits_are_apart(left, right, place)

    // A bit can't differ from itself.
    if left_bit != right_bit {
      mask = left_bit | right_bit
      if right_bit != 0 {
        program += mark(Pattern { bits: right_bit, mask }, verdicts.less)
      }

      if left_bit != 0 {
        program += mark(Pattern { bits: left_bit, mask }, verdicts.greater)
      }
    }

    prove every start: Trace {
      if start.spare_sets >= 1 {
        start.through(program) == start.under_test(
          verdicts.below(left.get(start.word), right.get(start.word), place + 1),
          compares_below(left, right, place + 1),
        )
      }
    } by {
      places_are_matched(left, right, start.word, place)
    }
  }

  program + [:drop_tags]
}

// Keeps the responders' tags, and then leaves all of those words tagged, or none.
fn keep_and_mark_all(is_tagged: Bool) -> List<Instruction> {
  claim every start: Trace {
    if start.spare_sets >= 1 { start.through(result) == start.under_test(is_tagged, 0) }
  }

  if is_tagged { [:keep_tags] } else { [:keep_tags, :invert_tags] }
}

// Tags or untags those words of the top kept set that match, in one compare.
fn mark(pattern: Pattern, is_tagged: Bool) -> List<Instruction> {
  claim every start: Trace {
    if start.kept.last() is some(is_kept) and (is_kept or not start.is_tagged) {
      start.through(result) == Trace {
        ..start,
        is_tagged: if is_match(start.word, pattern) {
          is_kept and is_tagged
        } else {
          start.is_tagged
        },
        compares: start.compares + 1,
      }
    }
  }

  if is_tagged { [:invert_tags, :exclude(pattern), :invert_tags] } else { [:exclude(pattern)] }
}
