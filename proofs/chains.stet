// What Chains keep true.
part of chains

// What a slot stands for.
pub spec data Entry { branch: Int, link: Link, children_size: Int, last_offset: Int }

pub spec fn Chains.entry(self, slot: Int) -> Entry {
  kept = @slots.get(slot)
    else return Entry { branch: 0, link: :unlinked, children_size: 0, last_offset: 0 }
  Entry {
    branch: kept.branch,
    link: kept.link,
    children_size: kept.extent.children_size,
    last_offset: kept.extent.last_offset,
  }.handed(@blocks.get(slot / block_size)?.growth else 0)
}

pub spec fn Entry.has(self, extent: Extent) -> Bool {
  @children_size == extent.children_size and @last_offset == extent.last_offset
}

pub spec fn Entry.grown(self, growth: Int, is_last: Bool) -> Entry {
  Entry {
    ..self,
    children_size: @children_size + growth,
    last_offset: @last_offset + if is_last { 0 } else { growth },
  }
}

// The entry after growth has come to it from the one before.
pub spec fn Entry.handed(self, growth: Int) -> Entry { @grown(growth, @link == :last_child) }

// Whether it can be handed this growth, and keep its widths.
pub spec fn Entry.takes(self, growth: Int) -> Bool {
  @link != :unlinked
    and varint(@handed(growth).children_size).size == varint(@children_size).size
    and digit_count(@handed(growth).last_offset) == digit_count(@last_offset)
}

spec fn is_length_margin(n: Int, margin: Int) -> Bool {
  every near in n - margin..n + margin + 1 { varint(near).size == varint(n).size }
}

spec fn is_table_margin(n: Int, margin: Int) -> Bool {
  every near in n - margin..n + margin + 1 { digit_count(near) == digit_count(n) }
}

spec fn Entry.has_margin(self, margin: Int) -> Bool {
  margin < 0
    or (@link != :unlinked
      and is_length_margin(@children_size, margin)
      and (@link == :last_child or is_table_margin(@last_offset, margin)))
}

pub spec fn Chains.is_right(self) -> Bool {
  @blocks.size == (@slots.size + block_size - 1) / block_size
    and (@slots.size % block_size == 0 or @blocks[@blocks.size - 1].growth == 0)
    and every slot in 0..@slots.size { @entry(slot).has_margin(@blocks[slot / block_size].margin) }
}

// Whether the slots between `start` and `end`, and no others, have taken this growth.
pub spec fn Chains.has_carried(self, before: Chains, start: Int, end: Int, growth: Int) -> Bool {
  @size() == before.size() and every slot in 0..@size() {
    was = before.entry(slot)
    if start < slot < end {
      was.takes(growth) and @entry(slot) == was.handed(growth)
    } else {
      @entry(slot) == was
    }
  }
}
