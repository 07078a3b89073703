// The passes that compare words with a pattern, and change only the tags.

part of memory

// Tags the stored words that match, and no others.
pub simd fn Memory.search(edit self, pattern: Pattern) {
  spec words = old @contents()
  claim never panics
  claim terminates
  claim @contents() == words
  claim @tagged() == matches(words, range_list(0, words.size), pattern)

  @responders.clear()
  for block in reverse 0..@occupied.size {
    invariant every tags in @responders { tags.block >= block and is_occupied(tags, @occupied) }
    invariant slots_of(@responders)
      == matches(words, range_list(block * block_slots, words.size), pattern)

    slots = matching(@columns, block, @occupied[block], pattern)
    proof block_is_searched(@columns, @occupied, block, slots, pattern)
    if not blocks.is_empty(slots) { @responders.push(Tags { block, slots }) }
  }
}

// Untags the responders that don't match.
pub simd fn Memory.narrow(edit self, pattern: Pattern) {
  claim never panics
  claim terminates
  claim @contents() == old @contents()
  claim @tagged() == matches(@contents(), old @tagged(), pattern)

  proof columns_decide(@columns, @occupied, @responders, pattern)
  if not filter_tags(edit @responders, @columns, pattern, wants_match: true) { @responders.clear() }
}

// Untags the responders that match.
pub simd fn Memory.exclude(edit self, pattern: Pattern) {
  claim never panics
  claim terminates
  claim @contents() == old @contents()
  claim @tagged() == misses(@contents(), old @tagged(), pattern)

  proof columns_decide(@columns, @occupied, @responders, pattern)
  if not filter_tags(edit @responders, @columns, pattern, wants_match: false) {
    @responders.clear()
  }
}

// Untags the responders that don't match, unless that's all of them.
pub simd fn Memory.prefer(edit self, pattern: Pattern) {
  claim never panics
  claim terminates
  claim @contents() == old @contents()
  claim @tagged() == preferred(@contents(), old @tagged(), pattern)

  proof columns_decide(@columns, @occupied, @responders, pattern)
  _ = filter_tags(edit @responders, @columns, pattern, wants_match: true)
}

// Leaves tagged just the responders that match, or just those that don't, and returns true. If that
// would be none, it leaves them all and returns false.
inline fn filter_tags(
  edit responders: List<Tags>,
  columns: Columns,
  pattern: Pattern,
  wants_match: Bool,
) -> Bool {
  spec wanted = agreeing(columns, slots_of(old responders), pattern, wants_match)
  proved require is_descending(responders)
  proved require every tags in responders { has_block(columns, tags.block) }
  claim never panics
  claim terminates
  claim result == not wanted.is_empty()
  claim slots_of(responders) == if result { wanted } else { slots_of(old responders) }
  claim is_part_of(responders, old responders)

  var filled: Size = 0
  for at in 0..responders.size {
    invariant filled <= at and responders.size == old responders.size
    invariant every i in filled..responders.size { responders[i] == (old responders)[i] }
    invariant is_part_of(responders[..filled], (old responders)[..at])

    // The tags that stay overwrite the start of the list, so with none it's as it was.
    invariant slots_of(responders[..filled])
      == agreeing(columns, slots_of((old responders)[..at]), pattern, wants_match)

    block = responders[at].block
    matched = matching(columns, block, responders[at].slots, pattern)
    rest = blocks.without(responders[at].slots, matched)
    proof block_is_divided(columns, (old responders)[..at + 1], matched, rest, pattern)
    slots = if wants_match { matched } else { rest }
    if not blocks.is_empty(slots) {
      responders[filled] = Tags { block, slots }
      filled += 1
    }
  }

  if filled > 0 { responders.truncate(filled) }
  filled > 0
}

// Returns those of a block's slots whose words match.
inline fn matching(columns: Columns, block: Size, among: Line, pattern: Pattern) -> Line {
  proved require has_block(columns, block)
  claim never panics
  claim terminates
  claim every at in 0..block_slots {
    has(result, at) == (has(among, at) and is_match(bits_in(columns, block, at), pattern))
  }

  var slots = among, bits_left = pattern.mask, compared = 0
  while bits_left != 0 {
    invariant bits_left & ~pattern.mask == 0 and 0 <= compared <= 64 - bits_left.count_ones()
    invariant every at in 0..block_slots {
      has(slots, at) == (has(among, at) and agrees(bits_in(columns, block, at), pattern, bits_left))
    }

    decreases bits_left

    bit = bits_left.trailing_zeros()
    line = columns[bit][block]
    flip = if (pattern.bits >> bit) & 1 == 1 { 0 } else { u64.max_value() }
    spec before = slots
    for lane in 0..lanes { slots[lane] &= line[lane] ^ flip }
    prove every at in 0..block_slots {
      has(slots, at)
        == (has(among, at)
          and agrees(bits_in(columns, block, at), pattern, bits_left & (bits_left - 1)))
    } by {
      column_is_compared(before, slots, line, flip, at)
      bit_is_compared(bits_in(columns, block, at), pattern, bits_left)
    }

    bits_left &= bits_left - 1
    compared += 1

    // Testing after every column would be mispredicted more often, and makes a search 60% slower.
    if compared % 4 == 0 and blocks.is_empty(slots) { break }
  }

  prove every at in 0..block_slots {
    has(slots, at) == (has(among, at) and is_match(bits_in(columns, block, at), pattern))
  } by {
    matches_agree(bits_in(columns, block, at), pattern, bits_left)
  }

  slots
}
