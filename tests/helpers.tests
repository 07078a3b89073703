import random
import ../associative { Machine }
import ../conditions { Comparison, Condition }
import ../instructions { Instruction }
import ../patterns { Field, Pattern }

pub const odd = Pattern { bits: 1, mask: 1 }
pub const even = Pattern { bits: 0, mask: 1 }
pub const whole_word = Field { start: 0, width: 64 }
pub const high_digit = Field { start: 4, width: 4 }

// They're out of order by their high digits, and two of them are odd.
pub const four_words: List<u64> = [0x31, 0x40, 0x11, 0x20]

pub fn machine_with(records: [u64]) -> Machine {
  var machine = Machine.new()
  machine.load(records)
  machine
}

pub fn random_words(count: Size, seed: u64) -> List<u64> {
  var rng = random.new(seed)
  List.filled_by(count, _ => rng.next())
}

// Makes a valid program of generated instructions, by bringing each jump's target inside it.
pub fn with_jumps_inside(generated: [Instruction]) -> List<Instruction> {
  var program = copy generated
  for at, edit instruction in program {
    if edit instruction is :jump(distance) | :jump_if_any(distance) | :jump_if_none(distance) {
      distance = i32((at + distance).floor_mod(generated.size + 1) - at)
    }
  }

  program
}

pub fn random_condition(edit rng: random.Rng, max_depth: Int) -> Condition {
  if max_depth == 0 or rng.chance(0.2) { return random_simple_condition(edit rng) }
  if rng.chance(0.3) { return :not(random_condition(edit rng, max_depth - 1)) }
  parts = List.filled_by(rng.below(4), _ => random_condition(edit rng, max_depth - 1))
  if rng.chance(0.5) { :all(parts) } else { :any(parts) }
}

fn random_simple_condition(edit rng: random.Rng) -> Condition {
  field = random_field(edit rng)
  comparison = Comparison.all[rng.below(6)]
  match rng.below(4) {
    0 => :pattern(Pattern { bits: rng.next(), mask: u64(rng.below(4)) << rng.below(62) })
    1 => :number(field, comparison, random_number(edit rng, field))
    2 => :fields(field, comparison, random_field(edit rng))
    else => :range(field, random_number(edit rng, field), random_number(edit rng, field))
  }
}

// Most are narrow and near each other, so that ties and overlaps are common.
fn random_field(edit rng: random.Rng) -> Field {
  if rng.chance(0.7) {
    return Field { start: rng.below(4), width: 1 + rng.below(4) }
  }

  start = rng.below(64)
  Field { start, width: 1 + rng.below(64 - start) }
}

// It may be a bit too wide for the field.
fn random_number(edit rng: random.Rng, field: Field) -> u64 {
  rng.next() >> (64 - min(field.width + Int(rng.chance(0.3)), 64))
}
