expect Field { start: 4, width: 8 }.holding(0xab) == Pattern { bits: 0xab0, mask: 0xff0 }
expect Field { start: 4, width: 8 }.get(0xfabf) == 0xab

test "every field's mask has just its own bits" {
  for start in 0..64 {
    for width in 1..=64 - start {
      mask = Field { start, width }.mask()
      for bit in 0..64 {
        expect ((mask >> bit) & 1 == 1) == (start <= bit < start + width)
      }
    }
  }
}
