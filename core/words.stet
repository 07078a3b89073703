// Loading, rewriting, erasing and reading the words.

part of memory

// With more responders than this in a block, transposing it is faster than reading each by itself.
const few_responders = 6

// ## Loading

// Puts each record in the first empty slot, untagged.
pub fn Memory.load(edit self, records: [u64]) {
  claim never panics
  claim terminates
  claim meaning.is_loaded(old @contents(), @contents(), records)
  claim @tagged() == old @tagged() and @size == old @size + records.size

  var loaded: Size = 0
  while loaded < records.size {
    // So far it's as if just these records had been loaded.
    invariant meaning.is_loaded(old @contents(), @contents(), records[..loaded])
    decreases records.size - loaded

    spec before = @contents()
    @find_open_block()
    proof loads_are_joined(old @contents(), before, @contents(), records[..loaded], [])
    taken = @fill_block(@first_open, records[loaded..])
    loaded += taken
  }
}

// Moves first_open to the first block that has an empty slot, adding one if need be.
fn Memory.find_open_block(edit self) {
  claim never panics
  claim terminates
  claim @first_open < @occupied.size and size_of(@occupied[@first_open]) < block_slots
  claim meaning.is_loaded(old @contents(), @contents(), [])

  while @first_open < @occupied.size and blocks.count(@occupied[@first_open]) == block_slots {
    invariant is_full_before(@occupied, @first_open)

    @first_open += 1
  }

  if @first_open == @occupied.size {
    @occupied.push(no_slots)
    for edit column in @columns { column.push(no_slots) }
    proof block_is_added(old @columns, old @occupied, @columns)
  }
}

// Stores as many of the records as the block has room for, and returns how many that was.
simd fn Memory.fill_block(edit self, block: Size, records: [u64]) -> Size {
  spec occupied = (old @occupied)[block]
  proved require block == @first_open and block < @occupied.size
  claim never panics
  claim terminates
  claim result == min(records.size, block_slots - size_of(occupied)) and @size == old @size + result
  claim meaning.is_loaded(old @contents(), @contents(), records[..result])

  var words: Block = [no_slots; word_bits], filled = no_slots, taken: Size = 0
  for lane in 0..lanes {
    var empty = ~@occupied[block][lane]
    proof lane_is_begun(occupied, records, words, filled, taken, lane)
    while empty != 0 and taken < records.size {
      // Each empty slot before the next one to fill has its record.
      invariant is_placed(
        occupied,
        records,
        words,
        filled,
        taken,
        lane * 64 + empty.trailing_zeros(),
      )
      decreases empty

      spec (words_before, filled_before) = (words, filled)
      row = empty.trailing_zeros()
      words[row][lane] = records[taken]
      filled[lane] |= u64(1) << row
      proof record_is_placed(
        occupied, records, words_before, words, filled_before, filled, taken, lane, empty,
      )
      empty &= empty - 1
      taken += 1
    }

    proof gap_is_passed(
      occupied,
      records,
      words,
      filled,
      taken,
      lane * 64 + empty.trailing_zeros(),
      lane * 64 + 64,
    )
  }

  spec rows = words
  blocks.transpose(edit words)
  for bit in 0..word_bits {
    invariant every other in 0..word_bits {
      if other < bit {
        is_merged((old @columns)[other], @columns[other], block, filled, words[other])
      } else {
        @columns[other] == (old @columns)[other]
      }
    }

    @columns[bit][block] = blocks.union(blocks.without(@columns[bit][block], filled), words[bit])
  }

  @occupied[block] = blocks.union(@occupied[block], filled)
  proof {
    placed_are_counted(occupied, records, rows, filled, taken, @occupied[block])
    sum_bounds(@occupied, line => size_of(line), 0, block_slots)
    block_is_filled(
      old @columns,
      @columns,
      old @occupied,
      @occupied,
      block,
      records,
      rows,
      words,
      filled,
      taken,
    )
  }

  @size += taken
  taken
}

// ## Writing

// Sets the masked bits of every responder to the pattern's.
pub simd fn Memory.write(edit self, pattern: Pattern) {
  claim never panics
  claim terminates
  claim @tagged() == old @tagged()
  claim @contents() == meaning.written(old @contents(), @tagged(), pattern) by {
    columns_are_written(old @columns, @columns, @occupied, @responders, pattern)
  }

  blocks.each_bit(pattern.mask, bit => {
    invariant every other in 0..word_bits {
      if other < bit and has_bit(pattern.mask, other) {
        is_set_to((old @columns)[other], @columns[other], @responders, has_bit(pattern.bits, other))
      } else {
        @columns[other] == (old @columns)[other]
      }
    }

    write_column(edit @columns[bit], @responders, (pattern.bits >> bit) & 1 == 1)
  })
}

inline fn write_column(edit column: List<Line>, responders: [Tags], is_set: Bool) {
  proved require every tags in responders { tags.block < column.size }
  claim never panics
  claim is_set_to(old column, column, responders, is_set)

  if is_set {
    for tags in responders {
      column[tags.block] = blocks.union(column[tags.block], tags.slots)
    }
  } else {
    for tags in responders {
      column[tags.block] = blocks.without(column[tags.block], tags.slots)
    }
  }
}

// Empties every responder's slot.
pub simd fn Memory.erase(edit self) {
  claim never panics
  claim terminates
  claim @tagged() == []
  claim @contents() == meaning.erased(old @contents(), old @tagged()) by {
    slots_are_erased(@columns, old @occupied, @occupied, old @responders)
  }

  for at, tags in @responders {
    invariant is_set_to(old @occupied, @occupied, @responders[..at], false)
    invariant every i in at..@responders.size { is_occupied(@responders[i], @occupied) }
    invariant @size == @occupied.sum(line => size_of(line))
    invariant is_full_before(@occupied, @first_open)

    spec before = @occupied[tags.block]
    @occupied[tags.block] = blocks.without(@occupied[tags.block], tags.slots)
    proof blocks.sizes_add_up(before, tags.slots, @occupied[tags.block])
    @first_open = min(@first_open, tags.block)
    @size -= blocks.count(tags.slots)
  }

  @responders.clear()
}

// ## Reading

// Untags the first responder, and returns its word.
pub fn Memory.read_next(edit self) -> u64? {
  claim never panics
  claim terminates
  claim @contents() == old @contents()
  claim if (old @tagged()).first() is some(first) {
    result == word_in(@contents(), first) and [first] + @tagged() == old @tagged()
  } else {
    result is none and @tagged() == []
  }

  proof tagged_are_stored(@columns, @occupied, @responders)
  Tags { block, slots } = try @responders.pop()
  proof first_is_taken(block, slots)
  lane = blocks.first_lane(slots) else panic("a listed block has a responder")
  rest = blocks.without(slots, blocks.first_only(slots))
  if not blocks.is_empty(rest) { @responders.push(Tags { block, slots: rest }) }
  @word_at(block, lane, slots[lane].trailing_zeros())
}

// Appends every responder's word, in storage order.
pub fn Memory.read_all(self, edit out: List<u64>) {
  claim never panics
  claim terminates
  claim out == old out + words_in(@contents(), @tagged())

  for at, tags in reverse @responders {
    invariant out == old out + words_in(@contents(), slots_of(@responders[at..]))

    proof lists_are_joined([tags], @responders[at + 1..])
    prove @responders[at..] == [tags] + @responders[at + 1..]
    @read_block(tags.block, tags.slots, edit out)
  }
}

// Returns every stored word, in storage order.
pub fn Memory.words(self) -> List<u64> {
  claim never panics
  claim result == meaning.records_in(@contents())

  var out = List<u64>()
  out.reserve(@size)
  for block, slots in @occupied {
    invariant out == words_in(@contents(), stored(@contents(), range_list(0, block * block_slots)))

    proof block_is_stored(@columns, @occupied, block)
    @read_block(block, slots, edit out)
  }

  out
}

simd fn Memory.read_block(self, block: Size, slots: Line, edit out: List<u64>) {
  spec contents = @contents()
  proved require block < @occupied.size and blocks.is_within(slots, @occupied[block])
  claim never panics
  claim terminates
  claim out == old out + words_in(contents, slots_in(block, slots))

  if blocks.count(slots) <= few_responders {
    for lane in 0..lanes {
      invariant out == old out + words_in(contents, slots_before(block, slots, lane * 64))

      proof lane_is_read(@columns, @occupied, block, slots, lane)
      blocks.each_bit(slots[lane], row => {
        invariant out == old out + words_in(contents, slots_before(block, slots, lane * 64 + row))

        out.push(@word_at(block, lane, row))
      })
    }

    return
  }

  var words: Block = [no_slots; word_bits]
  for bit in 0..word_bits { words[bit] = @columns[bit][block] }
  blocks.transpose(edit words)
  prove every at in 0..block_slots { words[at % 64][at / 64] == bits_in(@columns, block, at) } by {
    blocks.same_bits_are_equal(words[at % 64][at / 64], bits_in(@columns, block, at))
  }

  for lane in 0..lanes {
    invariant out == old out + words_in(contents, slots_before(block, slots, lane * 64))

    proof lane_is_read(@columns, @occupied, block, slots, lane)
    blocks.each_bit(slots[lane], row => {
      invariant out == old out + words_in(contents, slots_before(block, slots, lane * 64 + row))

      prove words[row][lane] == bits_in(@columns, block, lane * 64 + row)
      out.push(words[row][lane])
    })
  }
}

inline fn Memory.word_at(self, block: Size, lane: Int, row: Int) -> u64 {
  proved require block < @occupied.size and 0 <= lane < lanes and 0 <= row < 64
  claim never panics
  claim result == bits_in(@columns, block, lane * 64 + row)

  var word: u64 = 0
  for bit in 0..word_bits {
    invariant word == low_bits_in(@columns, block, lane * 64 + row, bit)

    word |= ((@columns[bit][block][lane] >> row) & 1) << bit
  }

  word
}
