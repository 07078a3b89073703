// The sets of tags that `keep_tags` keeps, for `recall_tags` and `invert_tags` to use.

part of memory

// A stack of copies of the tags.
pub type Kept { lists: List<List<Tags>> }
  claim every list in @lists { is_descending(list) }

// True if the sets name only blocks that the memory has.
pub spec fn Kept.fits(self, memory: Memory) -> Bool {
  every list in @lists {
    every tags in list { tags.block < memory.occupied.size }
  }
}

// The numbers of each set's slots, with the latest set last.
pub spec fn Kept.sets(self) -> List<List<Int>> { @lists.map(list => slots_of(list)) }

// The length of all the lists together, with one entry for an empty list.
pub spec fn Kept.entry_count(self) -> Int {
  claim result <= meaning.words_kept(@sets()) by { lists_hold_words(@lists) }

  @lists.sum(list => max(list.size, 1))
}

pub fn Kept.new() -> Kept {
  claim result.sets() == []

  Kept { lists: [] }
}

// Returns how many words the last set had when it was kept.
pub fn Kept.last_size(self) -> Int? {
  claim never panics
  claim result == @sets().last()?.size

  count_tagged(try @lists.last())
}

pub fn Kept.drop_last(edit self) { _ = @lists.pop() }

pub fn Memory.keep_tags(self, edit kept: Kept) {
  proved require kept.fits(self)
  claim kept.fits(self)
  claim never panics
  claim kept.sets() == (old kept).sets() + [@tagged()]

  kept.lists.push(copy @responders)
}

// Makes the words of the last set the responders, if there is one.
pub simd fn Memory.recall_tags(edit self, kept: Kept) {
  proved require kept.fits(self)
  claim never panics
  claim terminates
  claim @contents() == old @contents()
  claim @tagged()
    == if kept.sets().last() is some(top) { stored(@contents(), top) } else { old @tagged() }

  if kept.lists.last() is some(members) { @tag_again(members) }
}

// Makes those words of the last set that aren't tagged the responders, if there is one.
pub simd fn Memory.invert_tags(edit self, kept: Kept) {
  proved require kept.fits(self)
  claim never panics
  claim terminates
  claim @contents() == old @contents()
  claim @tagged()
    == if kept.sets().last() is some(top) {
      meaning.all_but(stored(@contents(), top), old @tagged())
    } else {
      old @tagged()
    }

  members = kept.lists.last() else return
  var untagged = List<Tags>(), next: Size = 0
  untagged.reserve(members.size)
  for at, tags in members {
    invariant is_part_of(untagged, members[..at])
    invariant if at < members.size { are_above(@responders[..next], members[at].block) }
    invariant slots_of(untagged) == meaning.all_but(
      stored(contents_of(@columns, @occupied), slots_of(members[..at])),
      slots_of(@responders),
    )

    // Some may have been erased since they were kept.
    var slots = blocks.intersection(tags.slots, @occupied[tags.block])

    // Both lists are in descending order of block.
    while next < @responders.size and @responders[next].block > tags.block { next += 1 }
    if next < @responders.size and @responders[next].block == tags.block {
      slots = blocks.without(slots, @responders[next].slots)
    }

    proof block_is_found(@responders, next, tags.block)
    proof block_is_inverted(@columns, @occupied, @responders, members[..at + 1], slots)
    if not blocks.is_empty(slots) { untagged.push(Tags { block: tags.block, slots }) }
  }

  @responders = untagged
}
