// The processor's words, stored as 64 bit columns, and their tags. A pass reads only the columns in
// its mask, and handles 512 words at a time.

part proofs/memory, proofs/loading

import ../meaning { Waiting, is_match, matches, misses, preferred, stored, word_in, words_in }
import ../patterns { Pattern }
import ./blocks { Block, Line, block_slots, has, lanes, no_slots, size_of, word_bits }

// With more responders than this in a block, transposing it is faster than reading each by itself.
const few_responders = 6

// Each column has a line for each block. An empty slot's bits mean nothing.
type Columns = [List<Line>; word_bits]

// The tagged slots of one block.
type Tags { block: Size, slots: Line }
  claim @slots != no_slots

pub type Memory {
  columns: Columns,
  occupied: List<Line>,
  first_open: Size,

  // Blocks with no responders are left out, so a pass over a few responders is quick however large
  // the memory is. They're in reverse storage order, so the first responder is cheap to remove.
  responders: List<Tags>,
  size: Int,
}
  claim every column in @columns { column.size == @occupied.size }
  claim is_full_before(@occupied, @first_open)
  claim @size == @occupied.sum(line => size_of(line))
  claim is_descending(@responders)
  // An empty slot is never tagged.
  claim every tags in @responders { is_occupied(tags, @occupied) }

// A stack of groups of slots that have been untagged for now. The groups share one list, so that
// setting one aside seldom allocates.
pub type SetAside { tags: List<Tags>, groups: List<Group> }
  claim is_stack(@tags, @groups)

// A group's tags run from its start to the next group's.
type Group { start: Size, label: Int }

// A stack of copies of the tags.
pub type Kept { lists: List<List<Tags>> }
  claim every list in @lists { is_descending(list) }

spec fn is_full_before(occupied: [Line], end: Int) -> Bool {
  end <= occupied.size and every block in 0..end { size_of(occupied[block]) == block_slots }
}

spec fn is_descending(list: [Tags]) -> Bool {
  every j in 0..list.size {
    every i in 0..j { list[i].block > list[j].block }
  }
}

spec fn is_occupied(tags: Tags, occupied: [Line]) -> Bool {
  tags.block < occupied.size and blocks.is_within(tags.slots, occupied[tags.block])
}

// Every tag belongs to a group, and each group has some, in the responders' order.
spec fn is_stack(tags: [Tags], groups: [Group]) -> Bool {
  top = groups.last() else return tags.size == 0
  top.start < tags.size
    and is_descending(tags[top.start..])
    and is_stack(tags[..top.start], groups[..groups.size - 1])
}

// True if the groups name only blocks that the memory has.
pub spec fn SetAside.fits(self, memory: Memory) -> Bool {
  every tags in @tags { tags.block < memory.occupied.size }
}

// The word in each slot, or none. Claims speak of the columns only through this.
pub spec fn Memory.contents(self) -> List<u64?> { contents_of(@columns, @occupied) }

// The numbers of the responders' slots.
pub spec fn Memory.tagged(self) -> List<Int> {
  claim meaning.is_ascending(result) by { tagged_are_ascending(@responders) }
  claim every slot in result { word_in(@contents(), slot) is not none } by {
    tagged_are_stored(@columns, @occupied, @responders)
  }

  slots_of(@responders)
}

// The groups, with the latest last.
pub spec fn SetAside.stack(self) -> List<Waiting> { stack_of(@tags, @groups) }

// The length of the longer list. Nothing takes up an entry without holding a word.
pub spec fn SetAside.entry_count(self) -> Int {
  claim result <= meaning.words_waiting(@stack()) by { entries_hold_words(@tags, @groups) }

  max(@tags.size, @groups.size)
}

pub fn SetAside.new() -> SetAside {
  claim result.stack() == []

  SetAside { tags: [], groups: [] }
}

// Returns the label of the group that was set aside last.
pub fn SetAside.last_label(self) -> Int? {
  claim result == @stack().last()?.label

  @groups.last()?.label
}

// Returns how many words that group had when it was set aside, or 0 if there's no group.
pub fn SetAside.last_size(self) -> Int {
  claim never panics
  claim result == if @stack().last() is some(top) { top.slots.size } else { 0 }

  group = @groups.last() else return 0
  count_tagged(@tags[group.start..])
}

// True if the sets name only blocks that the memory has.
pub spec fn Kept.fits(self, memory: Memory) -> Bool {
  every list in @lists {
    every tags in list { tags.block < memory.occupied.size }
  }
}

// The numbers of each set's slots, with the latest set last.
pub spec fn Kept.sets(self) -> List<List<Int>> { @lists.map(list => slots_of(list)) }

// The length of all the lists together, with one entry for an empty list.
pub spec fn Kept.entry_count(self) -> Int {
  claim result <= meaning.words_kept(@sets()) by { lists_hold_words(@lists) }

  @lists.sum(list => max(list.size, 1))
}

pub fn Kept.new() -> Kept {
  claim result.sets() == []

  Kept { lists: [] }
}

// Returns how many words the last set had when it was kept.
pub fn Kept.last_size(self) -> Int? {
  claim never panics
  claim result == @sets().last()?.size

  count_tagged(try @lists.last())
}

pub fn Kept.drop_last(edit self) { _ = @lists.pop() }

pub fn Memory.new() -> Memory {
  claim result.contents() == [] and result.tagged() == []

  Memory {
    columns: [List<Line>(); word_bits],
    occupied: [],
    first_open: 0,
    responders: [],
    size: 0,
  }
}

// Puts each record in the first empty slot, untagged.
pub fn Memory.load(edit self, records: [u64]) {
  claim never panics
  claim terminates
  claim meaning.is_loaded(old @contents(), @contents(), records)
  claim @tagged() == old @tagged() and @size == old @size + records.size

  var loaded: Size = 0
  while loaded < records.size {
    // So far it's as if just these records had been loaded.
    invariant meaning.is_loaded(old @contents(), @contents(), records[..loaded])
    decreases records.size - loaded

    spec before = @contents()
    @find_open_block()
    proof loads_are_joined(old @contents(), before, @contents(), records[..loaded], [])
    taken = @fill_block(@first_open, records[loaded..])
    loaded += taken
  }
}

// Moves first_open to the first block that has an empty slot, adding one if need be.
fn Memory.find_open_block(edit self) {
  claim never panics
  claim terminates
  claim @first_open < @occupied.size and size_of(@occupied[@first_open]) < block_slots
  claim meaning.is_loaded(old @contents(), @contents(), [])

  while @first_open < @occupied.size and blocks.count(@occupied[@first_open]) == block_slots {
    invariant is_full_before(@occupied, @first_open)

    @first_open += 1
  }

  if @first_open == @occupied.size {
    @occupied.push(no_slots)
    for edit column in @columns { column.push(no_slots) }
    proof block_is_added(old @columns, old @occupied, @columns)
  }
}

// Stores as many of the records as the block has room for, and returns how many that was.
simd fn Memory.fill_block(edit self, block: Size, records: [u64]) -> Size {
  spec occupied = (old @occupied)[block]
  proved require block == @first_open and block < @occupied.size
  claim never panics
  claim terminates
  claim result == min(records.size, block_slots - size_of(occupied)) and @size == old @size + result
  claim meaning.is_loaded(old @contents(), @contents(), records[..result])

  var words: Block = [no_slots; word_bits], filled = no_slots, taken: Size = 0
  for lane in 0..lanes {
    var empty = ~@occupied[block][lane]
    proof lane_is_begun(occupied, records, words, filled, taken, lane)
    while empty != 0 and taken < records.size {
      // Each empty slot before the next one to fill has its record.
      invariant is_placed(
        occupied,
        records,
        words,
        filled,
        taken,
        lane * 64 + empty.trailing_zeros(),
      )
      decreases empty

      spec (words_before, filled_before) = (words, filled)
      row = empty.trailing_zeros()
      words[row][lane] = records[taken]
      filled[lane] |= u64(1) << row
      proof record_is_placed(
        occupied, records, words_before, words, filled_before, filled, taken, lane, empty,
      )
      empty &= empty - 1
      taken += 1
    }

    proof gap_is_passed(
      occupied,
      records,
      words,
      filled,
      taken,
      lane * 64 + empty.trailing_zeros(),
      lane * 64 + 64,
    )
  }

  spec rows = words
  blocks.transpose(edit words)
  for bit in 0..word_bits {
    invariant every other in 0..word_bits {
      if other < bit {
        is_merged((old @columns)[other], @columns[other], block, filled, words[other])
      } else {
        @columns[other] == (old @columns)[other]
      }
    }

    @columns[bit][block] = blocks.union(blocks.without(@columns[bit][block], filled), words[bit])
  }

  @occupied[block] = blocks.union(@occupied[block], filled)
  proof {
    placed_are_counted(occupied, records, rows, filled, taken, @occupied[block])
    sum_bounds(@occupied, line => size_of(line), 0, block_slots)
    block_is_filled(
      old @columns,
      @columns,
      old @occupied,
      @occupied,
      block,
      records,
      rows,
      words,
      filled,
      taken,
    )
  }

  @size += taken
  taken
}

// Tags the stored words that match, and no others.
pub simd fn Memory.search(edit self, pattern: Pattern) {
  spec words = old @contents()
  claim never panics
  claim terminates
  claim @contents() == words
  claim @tagged() == matches(words, range_list(0, words.size), pattern)

  @responders.clear()
  for block in reverse 0..@occupied.size {
    invariant every tags in @responders { tags.block >= block and is_occupied(tags, @occupied) }
    invariant slots_of(@responders)
      == matches(words, range_list(block * block_slots, words.size), pattern)

    slots = matching(@columns, block, @occupied[block], pattern)
    proof block_is_searched(@columns, @occupied, block, slots, pattern)
    if not blocks.is_empty(slots) { @responders.push(Tags { block, slots }) }
  }
}

// Untags the responders that don't match.
pub simd fn Memory.narrow(edit self, pattern: Pattern) {
  claim never panics
  claim terminates
  claim @contents() == old @contents()
  claim @tagged() == matches(@contents(), old @tagged(), pattern)

  proof columns_decide(@columns, @occupied, @responders, pattern)
  var unused = List<Tags>()
  if not keep_matches(edit @responders, @columns, pattern, edit unused) { @responders.clear() }
}

// Untags the responders that match.
pub simd fn Memory.exclude(edit self, pattern: Pattern) {
  claim never panics
  claim terminates
  claim @contents() == old @contents()
  claim @tagged() == misses(@contents(), old @tagged(), pattern)

  proof columns_decide(@columns, @occupied, @responders, pattern)
  var others = List<Tags>()
  others.reserve(@responders.size)
  _ = keep_matches(edit @responders, @columns, pattern, edit others, saves_others: true)
  @responders = others
}

// Untags the responders that don't match, unless that's all of them.
pub simd fn Memory.prefer(edit self, pattern: Pattern) {
  claim never panics
  claim terminates
  claim @contents() == old @contents()
  claim @tagged() == preferred(@contents(), old @tagged(), pattern)

  proof columns_decide(@columns, @occupied, @responders, pattern)
  var unused = List<Tags>()
  _ = keep_matches(edit @responders, @columns, pattern, edit unused)
}

// Does what prefer does. If that untags any responders, it sets them aside under the label.
pub simd fn Memory.split(edit self, pattern: Pattern, edit aside: SetAside, label: Int) {
  proved require aside.fits(self)
  claim aside.fits(self)
  claim never panics
  claim terminates
  claim @contents() == old @contents()
  claim @tagged() == preferred(@contents(), old @tagged(), pattern)
  claim aside.stack()
    == meaning.after_split((old aside).stack(), @contents(), old @tagged(), pattern, label)

  proof columns_decide(@columns, @occupied, @responders, pattern)

  // One responder can't be split, so no column needs reading. Most of a sort's passes end here.
  if @responders.size == 1 and blocks.count(@responders[0].slots) == 1 { return }

  start = aside.tags.size
  if not keep_matches(edit @responders, @columns, pattern, edit aside.tags, saves_others: true) {
    aside.tags.truncate(start)
  } else if aside.tags.size > start {
    aside.groups.push(Group { start, label })
  }
}

// Returns how many words a split would set aside.
pub simd fn Memory.split_size(self, pattern: Pattern) -> Int {
  spec matched = matches(@contents(), @tagged(), pattern)
  claim never panics
  claim terminates
  claim result == if matched.is_empty() { 0 } else { misses(@contents(), @tagged(), pattern).size }

  proof columns_decide(@columns, @occupied, @responders, pattern)
  total = count_tagged(@responders)
  if total == 1 { return 0 }

  var kept = 0
  for at, tags in @responders {
    invariant kept == agreeing(@columns, slots_of(@responders[..at]), pattern, true).size
    invariant 0 <= kept <= at * block_slots

    slots = matching(@columns, tags.block, tags.slots, pattern)
    proof block_is_divided(
      @columns,
      @responders[..at + 1],
      slots,
      blocks.without(tags.slots, slots),
      pattern,
    )
    kept += blocks.count(slots)
  }

  proof each_matches_or_misses(@contents(), @tagged(), pattern)
  if kept == 0 { 0 } else { total - kept }
}

// Makes the group that was set aside last the responders, and returns its label.
pub simd fn Memory.resume(edit self, edit aside: SetAside) -> Int? {
  proved require aside.fits(self)
  claim aside.fits(self)
  claim never panics
  claim terminates
  claim @contents() == old @contents()
  claim if (old aside).stack().last() is some(top) {
    result == top.label
      and @tagged() == stored(@contents(), top.slots)
      and aside.stack() + [top] == (old aside).stack()
  } else {
    result is none and @tagged() == old @tagged() and aside.stack() == []
  }

  group = try aside.groups.pop()
  @responders.clear()
  spec members = aside.tags[group.start..]
  for at, tags in aside.tags[group.start..] {
    invariant is_part_of(@responders, members[..at])
    invariant slots_of(@responders)
      == stored(contents_of(@columns, @occupied), slots_of(members[..at]))

    // A later search may have tagged some of them again, and had them erased.
    slots = blocks.intersection(tags.slots, @occupied[tags.block])
    proof block_is_resumed(@columns, @occupied, members[..at + 1], slots)
    if not blocks.is_empty(slots) { @responders.push(Tags { block: tags.block, slots }) }
  }

  aside.tags.truncate(group.start)
  group.label
}

pub fn Memory.keep_tags(self, edit kept: Kept) {
  proved require kept.fits(self)
  claim kept.fits(self)
  claim never panics
  claim kept.sets() == (old kept).sets() + [@tagged()]

  kept.lists.push(copy @responders)
}

// Makes the words of the last set the responders, if there is one.
pub fn Memory.recall_tags(edit self, kept: Kept) {
  proved require kept.fits(self)
  claim never panics
  claim terminates
  claim @contents() == old @contents()
  claim @tagged()
    == if kept.sets().last() is some(top) { stored(@contents(), top) } else { old @tagged() }

  if kept.lists.is_empty() { return }
  @responders.clear()
  @invert_tags(kept)
}

// Makes those words of the last set that aren't tagged the responders, if there is one.
pub simd fn Memory.invert_tags(edit self, kept: Kept) {
  proved require kept.fits(self)
  claim never panics
  claim terminates
  claim @contents() == old @contents()
  claim @tagged()
    == if kept.sets().last() is some(top) {
      meaning.all_but(stored(@contents(), top), old @tagged())
    } else {
      old @tagged()
    }

  members = kept.lists.last() else return
  var untagged = List<Tags>(), next: Size = 0
  untagged.reserve(members.size)
  for at, tags in members {
    invariant is_part_of(untagged, members[..at])
    invariant if at < members.size { are_above(@responders[..next], members[at].block) }
    invariant slots_of(untagged) == meaning.all_but(
      stored(contents_of(@columns, @occupied), slots_of(members[..at])),
      slots_of(@responders),
    )

    // Some may have been erased since they were kept.
    var slots = blocks.intersection(tags.slots, @occupied[tags.block])

    // Both lists are in descending order of block.
    while next < @responders.size and @responders[next].block > tags.block { next += 1 }
    if next < @responders.size and @responders[next].block == tags.block {
      slots = blocks.without(slots, @responders[next].slots)
    }

    proof block_is_found(@responders, next, tags.block)
    proof block_is_inverted(@columns, @occupied, @responders, members[..at + 1], slots)
    if not blocks.is_empty(slots) { untagged.push(Tags { block: tags.block, slots }) }
  }

  @responders = untagged
}

// Untags the responders that don't match, and returns true. If none match, it leaves them all and
// returns false. With saves_others, it appends those that don't match to `others` either way.
inline fn keep_matches(
  edit responders: List<Tags>,
  columns: Columns,
  pattern: Pattern,
  edit others: List<Tags>,
  saves_others: Bool = false,
) -> Bool {
  spec matched = agreeing(columns, slots_of(old responders), pattern, true)
  proved require is_descending(responders)
  proved require every tags in responders { has_block(columns, tags.block) }
  claim never panics
  claim terminates
  claim result == not matched.is_empty()
  claim slots_of(responders) == if result { matched } else { slots_of(old responders) }
  claim if saves_others {
    slots_of(others[old others.size..])
      == agreeing(columns, slots_of(old responders), pattern, false)
  }

  claim is_part_of(responders, old responders)
  claim others.size >= old others.size and others[..old others.size] == old others
  claim is_part_of(others[old others.size..], old responders)

  var kept: Size = 0
  for at in 0..responders.size {
    invariant kept <= at and responders.size == old responders.size
    invariant every i in kept..responders.size { responders[i] == (old responders)[i] }
    invariant is_part_of(responders[..kept], (old responders)[..at])

    // What has been saved also comes from the blocks that are done.
    invariant is_part_of(others[old others.size..], (old responders)[..at])

    // The matches so far overwrite the start of the list, so with none it's as it was.
    invariant slots_of(responders[..kept])
      == agreeing(columns, slots_of((old responders)[..at]), pattern, true)
    invariant if saves_others {
      slots_of(others[old others.size..])
        == agreeing(columns, slots_of((old responders)[..at]), pattern, false)
    }

    block = responders[at].block
    slots = matching(columns, block, responders[at].slots, pattern)
    rest = blocks.without(responders[at].slots, slots)
    proof block_is_divided(columns, (old responders)[..at + 1], slots, rest, pattern)
    if saves_others and not blocks.is_empty(rest) { others.push(Tags { block, slots: rest }) }
    if not blocks.is_empty(slots) {
      responders[kept] = Tags { block, slots }
      kept += 1
    }
  }

  if kept > 0 { responders.truncate(kept) }
  kept > 0
}

// Returns those of a block's slots whose words match.
inline fn matching(columns: Columns, block: Size, among: Line, pattern: Pattern) -> Line {
  proved require has_block(columns, block)
  claim never panics
  claim terminates
  claim every at in 0..block_slots {
    has(result, at) == (has(among, at) and is_match(bits_in(columns, block, at), pattern))
  }

  var slots = among, bits_left = pattern.mask, compared = 0
  while bits_left != 0 {
    invariant bits_left & ~pattern.mask == 0 and 0 <= compared <= 64 - bits_left.count_ones()
    invariant every at in 0..block_slots {
      has(slots, at) == (has(among, at) and agrees(bits_in(columns, block, at), pattern, bits_left))
    }

    decreases bits_left

    bit = bits_left.trailing_zeros()
    line = columns[bit][block]
    flip = if (pattern.bits >> bit) & 1 == 1 { 0 } else { u64.max_value() }
    spec before = slots
    for lane in 0..lanes { slots[lane] &= line[lane] ^ flip }
    prove every at in 0..block_slots {
      has(slots, at)
        == (has(among, at)
          and agrees(bits_in(columns, block, at), pattern, bits_left & (bits_left - 1)))
    } by {
      column_is_compared(before, slots, line, flip, at)
      bit_is_compared(bits_in(columns, block, at), pattern, bits_left)
    }

    bits_left &= bits_left - 1
    compared += 1

    // Testing after every column would be mispredicted more often, and makes a search 60% slower.
    if compared % 4 == 0 and blocks.is_empty(slots) { break }
  }

  prove every at in 0..block_slots {
    has(slots, at) == (has(among, at) and is_match(bits_in(columns, block, at), pattern))
  } by {
    matches_agree(bits_in(columns, block, at), pattern, bits_left)
  }

  slots
}

// Sets the masked bits of every responder to the pattern's.
pub simd fn Memory.write(edit self, pattern: Pattern) {
  claim never panics
  claim terminates
  claim @tagged() == old @tagged()
  claim @contents() == meaning.written(old @contents(), @tagged(), pattern) by {
    columns_are_written(old @columns, @columns, @occupied, @responders, pattern)
  }

  blocks.each_bit(pattern.mask, bit => {
    invariant every other in 0..word_bits {
      if other < bit and has_bit(pattern.mask, other) {
        is_set_to((old @columns)[other], @columns[other], @responders, has_bit(pattern.bits, other))
      } else {
        @columns[other] == (old @columns)[other]
      }
    }

    write_column(edit @columns[bit], @responders, (pattern.bits >> bit) & 1 == 1)
  })
}

inline fn write_column(edit column: List<Line>, responders: [Tags], is_set: Bool) {
  proved require every tags in responders { tags.block < column.size }
  claim never panics
  claim is_set_to(old column, column, responders, is_set)

  if is_set {
    for tags in responders {
      column[tags.block] = blocks.union(column[tags.block], tags.slots)
    }
  } else {
    for tags in responders {
      column[tags.block] = blocks.without(column[tags.block], tags.slots)
    }
  }
}

// Empties every responder's slot.
pub simd fn Memory.erase(edit self) {
  claim never panics
  claim terminates
  claim @tagged() == []
  claim @contents() == meaning.erased(old @contents(), old @tagged()) by {
    slots_are_erased(@columns, old @occupied, @occupied, old @responders)
  }

  for at, tags in @responders {
    invariant is_set_to(old @occupied, @occupied, @responders[..at], false)
    invariant every i in at..@responders.size { is_occupied(@responders[i], @occupied) }
    invariant @size == @occupied.sum(line => size_of(line))
    invariant is_full_before(@occupied, @first_open)

    spec before = @occupied[tags.block]
    @occupied[tags.block] = blocks.without(@occupied[tags.block], tags.slots)
    proof blocks.sizes_add_up(before, tags.slots, @occupied[tags.block])
    @first_open = min(@first_open, tags.block)
    @size -= blocks.count(tags.slots)
  }

  @responders.clear()
}

// Untags every responder but the first.
pub fn Memory.keep_first(edit self) {
  claim never panics
  claim terminates
  claim @contents() == old @contents()
  claim @tagged() == (old @tagged()).first_items(1)

  first = @responders.pop() else return
  proof first_is_taken(first.block, first.slots)
  @responders.clear()
  @responders.push(Tags { block: first.block, slots: blocks.first_only(first.slots) })
}

// Untags the first responder, and returns its word.
pub fn Memory.read_next(edit self) -> u64? {
  claim never panics
  claim terminates
  claim @contents() == old @contents()
  claim if (old @tagged()).first() is some(first) {
    result == word_in(@contents(), first) and [first] + @tagged() == old @tagged()
  } else {
    result is none and @tagged() == []
  }

  proof tagged_are_stored(@columns, @occupied, @responders)
  Tags { block, slots } = try @responders.pop()
  proof first_is_taken(block, slots)
  lane = blocks.first_lane(slots) else panic("a listed block has a responder")
  rest = blocks.without(slots, blocks.first_only(slots))
  if not blocks.is_empty(rest) { @responders.push(Tags { block, slots: rest }) }
  @word_at(block, lane, slots[lane].trailing_zeros())
}

pub fn Memory.record_count(self) -> Int {
  claim result == meaning.records_in(@contents()).size by {
    stored_are_counted(@columns, @occupied, @occupied.size)
  }

  @size
}

pub fn Memory.has_responders(self) -> Bool {
  claim result == not @tagged().is_empty()

  not @responders.is_empty()
}

pub fn Memory.responder_count(self) -> Int {
  claim never panics
  claim result == @tagged().size

  count_tagged(@responders)
}

inline fn count_tagged(list: [Tags]) -> Int {
  claim never panics
  claim result == slots_of(list).size

  list.sum(tags => blocks.count(tags.slots))
}

// Appends every responder's word, in storage order.
pub fn Memory.read_all(self, edit out: List<u64>) {
  claim never panics
  claim terminates
  claim out == old out + words_in(@contents(), @tagged())

  for at, tags in reverse @responders {
    invariant out == old out + words_in(@contents(), slots_of(@responders[at..]))

    proof lists_are_joined([tags], @responders[at + 1..])
    prove @responders[at..] == [tags] + @responders[at + 1..]
    @read_block(tags.block, tags.slots, edit out)
  }
}

// Returns every stored word, in storage order.
pub fn Memory.words(self) -> List<u64> {
  claim never panics
  claim result == meaning.records_in(@contents())

  var out = List<u64>()
  out.reserve(@size)
  for block, slots in @occupied {
    invariant out == words_in(@contents(), stored(@contents(), range_list(0, block * block_slots)))

    proof block_is_stored(@columns, @occupied, block)
    @read_block(block, slots, edit out)
  }

  out
}

simd fn Memory.read_block(self, block: Size, slots: Line, edit out: List<u64>) {
  spec contents = @contents()
  proved require block < @occupied.size and blocks.is_within(slots, @occupied[block])
  claim never panics
  claim terminates
  claim out == old out + words_in(contents, slots_in(block, slots))

  if blocks.count(slots) <= few_responders {
    for lane in 0..lanes {
      invariant out == old out + words_in(contents, slots_before(block, slots, lane * 64))

      proof lane_is_read(@columns, @occupied, block, slots, lane)
      blocks.each_bit(slots[lane], row => {
        invariant out == old out + words_in(contents, slots_before(block, slots, lane * 64 + row))

        out.push(@word_at(block, lane, row))
      })
    }

    return
  }

  var words: Block = [no_slots; word_bits]
  for bit in 0..word_bits { words[bit] = @columns[bit][block] }
  blocks.transpose(edit words)
  prove every at in 0..block_slots { words[at % 64][at / 64] == bits_in(@columns, block, at) } by {
    blocks.same_bits_are_equal(words[at % 64][at / 64], bits_in(@columns, block, at))
  }

  for lane in 0..lanes {
    invariant out == old out + words_in(contents, slots_before(block, slots, lane * 64))

    proof lane_is_read(@columns, @occupied, block, slots, lane)
    blocks.each_bit(slots[lane], row => {
      invariant out == old out + words_in(contents, slots_before(block, slots, lane * 64 + row))

      prove words[row][lane] == bits_in(@columns, block, lane * 64 + row)
      out.push(words[row][lane])
    })
  }
}

inline fn Memory.word_at(self, block: Size, lane: Int, row: Int) -> u64 {
  proved require block < @occupied.size and 0 <= lane < lanes and 0 <= row < 64
  claim never panics
  claim result == bits_in(@columns, block, lane * 64 + row)

  var word: u64 = 0
  for bit in 0..word_bits {
    invariant word == low_bits_in(@columns, block, lane * 64 + row, bit)

    word |= ((@columns[bit][block][lane] >> row) & 1) << bit
  }

  word
}
