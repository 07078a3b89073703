// The processor's words, stored as 64 bit columns, and their tags. A pass reads only the columns in
// its mask, and handles 512 words at a time.

part words, comparing, groups, kept_sets
part proofs/memory, proofs/loading

import ../meaning { Waiting, is_match, matches, misses, preferred, stored, word_in, words_in }
import ../patterns { Pattern }
import ./blocks { Block, Line, block_slots, has, lanes, no_slots, size_of, word_bits }

// Each column has a line for each block. An empty slot's bits mean nothing.
type Columns = [List<Line>; word_bits]

// The tagged slots of one block.
type Tags { block: Size, slots: Line }
  claim @slots != no_slots

pub type Memory {
  columns: Columns,
  occupied: List<Line>,
  first_open: Size,

  // Blocks with no responders are left out, so a pass over a few responders is quick however large
  // the memory is. They're in reverse storage order, so the first responder is cheap to remove.
  responders: List<Tags>,
  size: Int,
}
  claim every column in @columns { column.size == @occupied.size }
  claim is_full_before(@occupied, @first_open)
  claim @size == @occupied.sum(line => size_of(line))
  claim is_descending(@responders)
  // An empty slot is never tagged.
  claim every tags in @responders { is_occupied(tags, @occupied) }

spec fn is_full_before(occupied: [Line], end: Int) -> Bool {
  end <= occupied.size and every block in 0..end { size_of(occupied[block]) == block_slots }
}

spec fn is_descending(list: [Tags]) -> Bool {
  every j in 0..list.size {
    every i in 0..j { list[i].block > list[j].block }
  }
}

spec fn is_occupied(tags: Tags, occupied: [Line]) -> Bool {
  tags.block < occupied.size and blocks.is_within(tags.slots, occupied[tags.block])
}

// The word in each slot, or none. Claims speak of the columns only through this.
pub spec fn Memory.contents(self) -> List<u64?> { contents_of(@columns, @occupied) }

// The numbers of the responders' slots.
pub spec fn Memory.tagged(self) -> List<Int> {
  claim meaning.is_ascending(result) by { tagged_are_ascending(@responders) }
  claim every slot in result { word_in(@contents(), slot) is not none } by {
    tagged_are_stored(@columns, @occupied, @responders)
  }

  slots_of(@responders)
}

pub fn Memory.new() -> Memory {
  claim result.contents() == [] and result.tagged() == []

  Memory {
    columns: [List<Line>(); word_bits],
    occupied: [],
    first_open: 0,
    responders: [],
    size: 0,
  }
}

pub fn Memory.record_count(self) -> Int {
  claim result == meaning.records_in(@contents()).size by {
    stored_are_counted(@columns, @occupied, @occupied.size)
  }

  @size
}

pub fn Memory.has_responders(self) -> Bool {
  claim result == not @tagged().is_empty()

  not @responders.is_empty()
}

pub fn Memory.responder_count(self) -> Int {
  claim never panics
  claim result == @tagged().size

  count_tagged(@responders)
}

inline fn count_tagged(list: [Tags]) -> Int {
  claim never panics
  claim result == slots_of(list).size

  list.sum(tags => blocks.count(tags.slots))
}

// Untags every responder but the first.
pub fn Memory.keep_first(edit self) {
  claim never panics
  claim terminates
  claim @contents() == old @contents()
  claim @tagged() == (old @tagged()).first_items(1)

  first = @responders.pop() else return
  proof first_is_taken(first.block, first.slots)
  @responders.clear()
  @responders.push(Tags { block: first.block, slots: blocks.first_only(first.slots) })
}

// Makes the words of a group or a kept set the responders.
inline fn Memory.tag_again(edit self, members: [Tags]) {
  proved require is_descending(members)
  proved require every tags in members { tags.block < @occupied.size }
  claim never panics
  claim terminates
  claim @contents() == old @contents() and @tagged() == stored(@contents(), slots_of(members))

  // The list is taken out while it's filled, since pushing to a local is faster than to a field.
  var tagged = replace(edit @responders, [])
  tagged.clear()
  for at, tags in members {
    invariant is_part_of(tagged, members[..at])
    invariant slots_of(tagged) == stored(contents_of(@columns, @occupied), slots_of(members[..at]))

    // Some may have been erased since they were set aside or kept.
    slots = blocks.intersection(tags.slots, @occupied[tags.block])
    proof block_is_resumed(@columns, @occupied, members[..at + 1], slots)
    if not blocks.is_empty(slots) { tagged.push(Tags { block: tags.block, slots }) }
  }

  @responders = tagged
}
