// The passes that compare words with a pattern, and change only the tags.

part of memory

// Tags the stored words that match, and no others.
pub simd fn Memory.search(edit self, pattern: Pattern) {
  spec words = old @contents()
  claim never panics
  claim terminates
  claim @contents() == words
  claim @tagged() == matches(words, range_list(0, words.size), pattern)

  @responders.clear()
  for block in reverse 0..@occupied.size {
    invariant every tags in @responders { tags.block >= block and is_occupied(tags, @occupied) }
    invariant slots_of(@responders)
      == matches(words, range_list(block * block_slots, words.size), pattern)

    slots = matching(@columns, block, @occupied[block], pattern)
    proof block_is_searched(@columns, @occupied, block, slots, pattern)
    if not blocks.is_empty(slots) { @responders.push(Tags { block, slots }) }
  }
}

// Untags the responders that don't match.
pub simd fn Memory.narrow(edit self, pattern: Pattern) {
  claim never panics
  claim terminates
  claim @contents() == old @contents()
  claim @tagged() == matches(@contents(), old @tagged(), pattern)

  proof columns_decide(@columns, @occupied, @responders, pattern)
  var unused = List<Tags>()
  if not keep_matches(edit @responders, @columns, pattern, edit unused) { @responders.clear() }
}

// Untags the responders that match.
pub simd fn Memory.exclude(edit self, pattern: Pattern) {
  claim never panics
  claim terminates
  claim @contents() == old @contents()
  claim @tagged() == misses(@contents(), old @tagged(), pattern)

  proof columns_decide(@columns, @occupied, @responders, pattern)
  var others = List<Tags>()
  others.reserve(@responders.size)
  _ = keep_matches(edit @responders, @columns, pattern, edit others, saves_others: true)
  @responders = others
}

// Untags the responders that don't match, unless that's all of them.
pub simd fn Memory.prefer(edit self, pattern: Pattern) {
  claim never panics
  claim terminates
  claim @contents() == old @contents()
  claim @tagged() == preferred(@contents(), old @tagged(), pattern)

  proof columns_decide(@columns, @occupied, @responders, pattern)
  var unused = List<Tags>()
  _ = keep_matches(edit @responders, @columns, pattern, edit unused)
}

// Untags the responders that don't match, and returns true. If none match, it leaves them all and
// returns false. With saves_others, it appends those that don't match to `others` either way.
inline fn keep_matches(
  edit responders: List<Tags>,
  columns: Columns,
  pattern: Pattern,
  edit others: List<Tags>,
  saves_others: Bool = false,
) -> Bool {
  spec matched = agreeing(columns, slots_of(old responders), pattern, true)
  proved require is_descending(responders)
  proved require every tags in responders { has_block(columns, tags.block) }
  claim never panics
  claim terminates
  claim result == not matched.is_empty()
  claim slots_of(responders) == if result { matched } else { slots_of(old responders) }
  claim if saves_others {
    slots_of(others[old others.size..])
      == agreeing(columns, slots_of(old responders), pattern, false)
  }

  claim is_part_of(responders, old responders)
  claim others.size >= old others.size and others[..old others.size] == old others
  claim is_part_of(others[old others.size..], old responders)

  var kept: Size = 0
  for at in 0..responders.size {
    invariant kept <= at and responders.size == old responders.size
    invariant every i in kept..responders.size { responders[i] == (old responders)[i] }
    invariant is_part_of(responders[..kept], (old responders)[..at])

    // What has been saved also comes from the blocks that are done.
    invariant is_part_of(others[old others.size..], (old responders)[..at])

    // The matches so far overwrite the start of the list, so with none it's as it was.
    invariant slots_of(responders[..kept])
      == agreeing(columns, slots_of((old responders)[..at]), pattern, true)
    invariant if saves_others {
      slots_of(others[old others.size..])
        == agreeing(columns, slots_of((old responders)[..at]), pattern, false)
    }

    block = responders[at].block
    slots = matching(columns, block, responders[at].slots, pattern)
    rest = blocks.without(responders[at].slots, slots)
    proof block_is_divided(columns, (old responders)[..at + 1], slots, rest, pattern)
    if saves_others and not blocks.is_empty(rest) { others.push(Tags { block, slots: rest }) }
    if not blocks.is_empty(slots) {
      responders[kept] = Tags { block, slots }
      kept += 1
    }
  }

  if kept > 0 { responders.truncate(kept) }
  kept > 0
}

// Returns those of a block's slots whose words match.
inline fn matching(columns: Columns, block: Size, among: Line, pattern: Pattern) -> Line {
  proved require has_block(columns, block)
  claim never panics
  claim terminates
  claim every at in 0..block_slots {
    has(result, at) == (has(among, at) and is_match(bits_in(columns, block, at), pattern))
  }

  var slots = among, bits_left = pattern.mask, compared = 0
  while bits_left != 0 {
    invariant bits_left & ~pattern.mask == 0 and 0 <= compared <= 64 - bits_left.count_ones()
    invariant every at in 0..block_slots {
      has(slots, at) == (has(among, at) and agrees(bits_in(columns, block, at), pattern, bits_left))
    }

    decreases bits_left

    bit = bits_left.trailing_zeros()
    line = columns[bit][block]
    flip = if (pattern.bits >> bit) & 1 == 1 { 0 } else { u64.max_value() }
    spec before = slots
    for lane in 0..lanes { slots[lane] &= line[lane] ^ flip }
    prove every at in 0..block_slots {
      has(slots, at)
        == (has(among, at)
          and agrees(bits_in(columns, block, at), pattern, bits_left & (bits_left - 1)))
    } by {
      column_is_compared(before, slots, line, flip, at)
      bit_is_compared(bits_in(columns, block, at), pattern, bits_left)
    }

    bits_left &= bits_left - 1
    compared += 1

    // Testing after every column would be mispredicted more often, and makes a search 60% slower.
    if compared % 4 == 0 and blocks.is_empty(slots) { break }
  }

  prove every at in 0..block_slots {
    has(slots, at) == (has(among, at) and is_match(bits_in(columns, block, at), pattern))
  } by {
    matches_agree(bits_in(columns, block, at), pattern, bits_left)
  }

  slots
}
