// Adding one field to another, in many words at once.

part of routines

pub type Bit = Int where 0 <= it < 64
pub type InvalidLayout = overlap | addend_too_wide

InvalidLayout is Shown {
  fn text(self) -> Text {
    match self {
      :overlap => "the addend, the total, the carry and the condition can't share a bit"
      :addend_too_wide => "the addend is wider than the total"
    }
  }
}

// The inputs for one bit of an addition.
data Digits { carry: Bool, addend: Bool, total: Bool }

// The four rows of a full adder's table that change the word. Each flips the total's bit, and
// leaves a carry if that was set. The order matters, since a word that a row has rewritten
// mustn't match a later one.
const changing_rows = [
  Digits { carry: false, addend: true, total: true },
  Digits { carry: false, addend: true, total: false },
  Digits { carry: true, addend: false, total: false },
  Digits { carry: true, addend: false, total: true },
]

// Adds one field to another in every word that matches `among`, whatever is tagged. The total keeps
// the sum's low bits, and the carry bit ends up set just where the sum didn't fit. No other bit
// changes, but the tags do.
//
// It takes a compare and a write to clear the carry, four of each for every bit of the addend, and
// two of each for every further bit of the total.
pub fn add(addend: Field, total: Field, carry: Bit, among: Pattern = anything) -> List<Instruction>
    fails InvalidLayout {
  spec layout = Layout { addend, total, carry, among }
  claim never panics
  claim succeeds == meaning.can_add(addend, total, carry, among)
  claim if succeeds {
    are_rules(result) and result.size == 2 * meaning.passes_to_add(addend, total)
  }

  claim if succeeds {
    every word: u64 {
      meaning.is_added(word, rewritten(word, result), addend, total, carry, among)
    }
  } by {
    sum_is_whole(layout, word, rewritten(word, result))
  }

  carry_bit = u64(1) << carry
  proof masks_decide_layout(layout)
  if addend.width > total.width { fail :addend_too_wide }
  if any_overlap([addend.mask(), total.mask(), carry_bit, among.mask]) { fail :overlap }

  var program: List<Instruction> = [:search(among), :write(Pattern { bits: 0, mask: carry_bit })]
  for place in 0..total.width {
    invariant are_rules(program) and program.size == 2 + 4 * (place + min(place, addend.width))

    // A word that matches has the sum's bits below this place, and the carry into it.
    invariant every word: u64 { is_partway(layout, word, rewritten(word, program), place) }

    spec earlier = program
    total_bit = bit_at(total, place)
    addend_bit = bit_at(addend, place)

    // These are the masks that the proof's rows use. Without this, it takes a long search.
    prove carry_bit == only(carry)
      and total_bit == only(total.start + place)
      and addend_bit == if place < addend.width { only(addend.start + place) } else { 0 }

    for done, row in changing_rows {
      invariant program.size
        == earlier.size + 2 * if place < addend.width { done } else { max(done - 2, 0) }
      invariant every word: u64 {
        rewritten(word, program) == after_rows(layout, rewritten(word, earlier), place, done)
      }

      if row.addend and addend_bit == 0 { continue }
      incoming = with_bit(with_bit(among, carry_bit, row.carry), addend_bit, row.addend)
      outgoing = with_bit(anything, carry_bit, row.total)
      program.push(:search(with_bit(incoming, total_bit, row.total)))
      program.push(:write(with_bit(outgoing, total_bit, not row.total)))
    }

    prove every word: u64 {
      is_partway(layout, word, rewritten(word, program), place + 1)
    } by {
      place_is_added(layout, word, rewritten(word, earlier), place)
    }
  }

  program
}

fn any_overlap(masks: [u64]) -> Bool {
  claim result == not every bit in 0..64 { uses_of(masks, bit) <= 1 }

  var used: u64 = 0
  for at, mask in masks {
    invariant every bit in 0..64 { uses_of(masks[..at], bit) == Int(has_bit(used, bit)) }

    if used & mask != 0 { return true }
    used |= mask
  }

  false
}

fn with_bit(pattern: Pattern, bit: u64, is_set: Bool) -> Pattern {
  Pattern {
    bits: if is_set { pattern.bits | bit } else { pattern.bits & ~bit },
    mask: pattern.mask | bit,
  }
}

// The same addition, in the responders. It leaves just those words tagged, and takes the same
// passes. It keeps one set of tags until its end.
pub fn add_in_responders(addend: Field, total: Field, carry: Bit) -> List<Instruction>
    fails InvalidLayout {
  spec passes = meaning.passes_to_add(addend, total)
  claim never panics
  claim succeeds == meaning.can_add(addend, total, carry, anything)
  claim if succeeds {
    result.size <= 4 * passes + 3
      and is_traceable(result, 1)
      and outline(result, 1).compares == passes
      and outline(result, 1).writes == passes
  }

  claim if succeeds {
    every word: u64 { adds_if_tagged(result, word, addend, total, carry) }
  }

  rules = add(addend, total, carry)
  narrowed = rules.flat_map(instruction => among_kept(instruction))
  program = [:keep_tags] + narrowed + [:recall_tags, :drop_tags]
  prove every word: u64 { adds_if_tagged(program, word, addend, total, carry) } by {
    responders_follow_rules(word, true, rules)
    responders_follow_rules(word, false, rules)
  }

  program
}

// Has a search look at just the words of the top kept set.
fn among_kept(instruction: Instruction) -> List<Instruction> {
  if instruction is :search(pattern) { [:recall_tags, :narrow(pattern)] } else { [instruction] }
}
