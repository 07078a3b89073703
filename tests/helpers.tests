import random
import ../instructions { Instruction }

pub fn random_words(count: Size, seed: u64) -> List<u64> {
  var rng = random.new(seed)
  List.filled_by(count, _ => rng.next())
}

// Makes a valid program of generated instructions, by bringing each jump's target inside it.
pub fn with_jumps_inside(generated: [Instruction]) -> List<Instruction> {
  var program = copy generated
  for at, edit instruction in program {
    if edit instruction is :jump(distance) | :jump_if_any(distance) | :jump_if_none(distance) {
      distance = i32((at + distance).floor_mod(generated.size + 1) - at)
    }
  }

  program
}
