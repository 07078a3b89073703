part of memory

// True if the list is in order, and has no slot that the whole lacks.
spec fn is_part_of(part: [Tags], whole: [Tags]) -> Bool {
  is_descending(part) and every tags in part {
    any source in whole {
      tags.block == source.block and blocks.is_within(tags.slots, source.slots)
    }
  }
}
