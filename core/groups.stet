// The groups of responders that `split` sets aside, and `resume` brings back.

part of memory

// A stack of groups of slots that have been untagged for now. The groups share one list, so that
// setting one aside seldom allocates.
pub type SetAside { tags: List<Tags>, groups: List<Group> }
  claim is_stack(@tags, @groups)

// A group's tags run from its start to the next group's.
type Group { start: Size, label: Int }

// Every tag belongs to a group, and each group has some, in the responders' order.
spec fn is_stack(tags: [Tags], groups: [Group]) -> Bool {
  top = groups.last() else return tags.size == 0
  top.start < tags.size
    and is_descending(tags[top.start..])
    and is_stack(tags[..top.start], groups[..groups.size - 1])
}

// True if the groups name only blocks that the memory has.
pub spec fn SetAside.fits(self, memory: Memory) -> Bool {
  every tags in @tags { tags.block < memory.occupied.size }
}

// The groups, with the latest last.
pub spec fn SetAside.stack(self) -> List<Waiting> { stack_of(@tags, @groups) }

// The length of the longer list. Nothing takes up an entry without holding a word.
pub spec fn SetAside.entry_count(self) -> Int {
  claim result <= meaning.words_waiting(@stack()) by { entries_hold_words(@tags, @groups) }

  max(@tags.size, @groups.size)
}

pub fn SetAside.new() -> SetAside {
  claim result.stack() == []

  SetAside { tags: [], groups: [] }
}

// Returns the label of the group that was set aside last.
pub fn SetAside.last_label(self) -> Int? {
  claim result == @stack().last()?.label

  @groups.last()?.label
}

// Returns how many words that group had when it was set aside, or 0 if there's no group.
pub fn SetAside.last_size(self) -> Int {
  claim never panics
  claim result == if @stack().last() is some(top) { top.slots.size } else { 0 }

  group = @groups.last() else return 0
  count_tagged(@tags[group.start..])
}

// Does what prefer does. If that untags any responders, it sets them aside under the label.
pub simd fn Memory.split(edit self, pattern: Pattern, edit aside: SetAside, label: Int) {
  proved require aside.fits(self)
  claim aside.fits(self)
  claim never panics
  claim terminates
  claim @contents() == old @contents()
  claim @tagged() == preferred(@contents(), old @tagged(), pattern)
  claim aside.stack()
    == meaning.after_split((old aside).stack(), @contents(), old @tagged(), pattern, label)

  proof columns_decide(@columns, @occupied, @responders, pattern)

  // One responder can't be split, so no column needs reading. Most of a sort's passes end here.
  if @responders.size == 1 and blocks.count(@responders[0].slots) == 1 { return }

  start = aside.tags.size
  if not divide_tags(edit @responders, @columns, pattern, edit aside.tags) {
    aside.tags.truncate(start)
  } else if aside.tags.size > start {
    aside.groups.push(Group { start, label })
  }
}

// Untags the responders that don't match, and returns true. If none match, it leaves them all and
// returns false. Either way it appends those that don't match to `others`, in the same pass, so
// that a split reads its columns only once.
inline fn divide_tags(
  edit responders: List<Tags>,
  columns: Columns,
  pattern: Pattern,
  edit others: List<Tags>,
) -> Bool {
  spec matched = agreeing(columns, slots_of(old responders), pattern, true)
  proved require is_descending(responders)
  proved require every tags in responders { has_block(columns, tags.block) }
  claim never panics
  claim terminates
  claim result == not matched.is_empty()
  claim slots_of(responders) == if result { matched } else { slots_of(old responders) }
  claim slots_of(others[old others.size..])
    == agreeing(columns, slots_of(old responders), pattern, false)
  claim is_part_of(responders, old responders)
  claim others.size >= old others.size and others[..old others.size] == old others
  claim is_part_of(others[old others.size..], old responders)

  var filled: Size = 0
  for at in 0..responders.size {
    invariant filled <= at and responders.size == old responders.size
    invariant every i in filled..responders.size { responders[i] == (old responders)[i] }
    invariant is_part_of(responders[..filled], (old responders)[..at])

    // What has been saved also comes from the blocks that are done.
    invariant is_part_of(others[old others.size..], (old responders)[..at])

    // The matches so far overwrite the start of the list, so with none it's as it was.
    invariant slots_of(responders[..filled])
      == agreeing(columns, slots_of((old responders)[..at]), pattern, true)

    // The rest of those blocks' responders have been saved.
    invariant slots_of(others[old others.size..])
      == agreeing(columns, slots_of((old responders)[..at]), pattern, false)

    block = responders[at].block
    slots = matching(columns, block, responders[at].slots, pattern)
    rest = blocks.without(responders[at].slots, slots)
    proof block_is_divided(columns, (old responders)[..at + 1], slots, rest, pattern)
    if not blocks.is_empty(rest) { others.push(Tags { block, slots: rest }) }
    if not blocks.is_empty(slots) {
      responders[filled] = Tags { block, slots }
      filled += 1
    }
  }

  if filled > 0 { responders.truncate(filled) }
  filled > 0
}

// Returns how many words a split would set aside.
pub simd fn Memory.split_size(self, pattern: Pattern) -> Int {
  spec matched = matches(@contents(), @tagged(), pattern)
  claim never panics
  claim terminates
  claim result == if matched.is_empty() { 0 } else { misses(@contents(), @tagged(), pattern).size }

  proof columns_decide(@columns, @occupied, @responders, pattern)
  total = count_tagged(@responders)
  if total == 1 { return 0 }

  var staying = 0
  for at, tags in @responders {
    invariant staying == agreeing(@columns, slots_of(@responders[..at]), pattern, true).size
    invariant 0 <= staying <= at * block_slots

    slots = matching(@columns, tags.block, tags.slots, pattern)
    proof block_is_divided(
      @columns,
      @responders[..at + 1],
      slots,
      blocks.without(tags.slots, slots),
      pattern,
    )
    staying += blocks.count(slots)
  }

  proof each_matches_or_misses(@contents(), @tagged(), pattern)
  if staying == 0 { 0 } else { total - staying }
}

// Makes the group that was set aside last the responders, and returns its label.
pub simd fn Memory.resume(edit self, edit aside: SetAside) -> Int? {
  proved require aside.fits(self)
  claim aside.fits(self)
  claim never panics
  claim terminates
  claim @contents() == old @contents()
  claim if (old aside).stack().last() is some(top) {
    result == top.label
      and @tagged() == stored(@contents(), top.slots)
      and aside.stack() + [top] == (old aside).stack()
  } else {
    result is none and @tagged() == old @tagged() and aside.stack() == []
  }

  group = try aside.groups.pop()
  @tag_again(aside.tags[group.start..])
  aside.tags.truncate(group.start)
  group.label
}
