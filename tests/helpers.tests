import random
import ../conditions { Condition }
import ../instructions { Instruction }
import ../patterns { Pattern }

pub fn random_words(count: Size, seed: u64) -> List<u64> {
  var rng = random.new(seed)
  List.filled_by(count, _ => rng.next())
}

// Makes a valid program of generated instructions, by bringing each jump's target inside it.
pub fn with_jumps_inside(generated: [Instruction]) -> List<Instruction> {
  var program = copy generated
  for at, edit instruction in program {
    if edit instruction is :jump(distance) | :jump_if_any(distance) | :jump_if_none(distance) {
      distance = i32((at + distance).floor_mod(generated.size + 1) - at)
    }
  }

  program
}

pub fn random_condition(edit rng: random.Rng, max_depth: Int) -> Condition {
  if max_depth == 0 or rng.chance(0.2) { return random_simple_condition(edit rng) }
  if rng.chance(0.3) { return :not(random_condition(edit rng, max_depth - 1)) }
  parts = List.filled_by(rng.below(4), _ => random_condition(edit rng, max_depth - 1))
  if rng.chance(0.5) { :all(parts) } else { :any(parts) }
}

fn random_simple_condition(edit rng: random.Rng) -> Condition {
  :pattern(Pattern { bits: rng.next(), mask: u64(rng.below(4)) << rng.below(62) })
}
