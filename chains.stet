// A list of branches' extents, in which a branch is often followed by an ancestor. It hands growth
// along such a chain, for as long as no number is near enough to another width.
//
// A deep tree can have a chain of hundreds of thousands. So the list is kept in blocks, and a block
// whose numbers are all far from another width takes the growth in one go.
part proofs/chains

import ./sizes { Extent }
import ./subtree { digit_count, varint }

const block_size = 256

// Which of a branch's children leads to the branch before it in the list, if any does.
pub type Link = unlinked | early_child | last_child

// The extent leaves out the growth that the slot's block has taken.
type Slot { branch: u32, link: Link, extent: Extent }

// None of a block's slots has a smaller margin than it has.
type Block { growth: Int = 0, margin: Int = Int.max_value() }

pub type Chains { slots: List<Slot> = [], blocks: List<Block> = [] }

pub fn Chains.new() -> Chains {
  claim result.is_right(), result.size() == 0

  Chains {}
}

pub fn Chains.size(self) -> Size { @slots.size }

pub fn Chains.branch(self, slot: Int) -> u32 {
  claim result == @entry(slot).branch

  @slots[slot].branch
}

pub inline fn Chains.extent(self, slot: Int) -> Extent {
  claim @entry(slot).has(result)

  var extent = @slots[slot].extent
  extent.grow(@blocks[slot / block_size].growth, @slots[slot].link == :last_child)
  extent
}

// Adds a slot at the end. Only a full block takes growth, so there's none to leave out.
internal fn Chains.push(edit self, branch: u32, link: Link, extent: Extent) {
  spec added = (old self).size()
  proved require @is_right()
  claim @is_right(), @size() == added + 1
  claim @entry(added).branch == branch, @entry(added).link == link, @entry(added).has(extent)
  claim every slot in 0..added { @entry(slot) == (old self).entry(slot) }

  if @slots.size % block_size == 0 { @blocks.push(Block {}) }
  @slots.push(Slot { branch, link, extent })
  @narrow(@slots.size - 1)
}

// Accounts for a child that has grown, whatever that does to the widths.
internal fn Chains.grow(edit self, slot: Int, growth: Int, is_last: Bool) {
  proved require @is_right()
  claim @is_right(), @size() == (old self).size()
  claim @entry(slot) == (old self).entry(slot).grown(growth, is_last)
  claim every other in 0..@size() { other == slot or @entry(other) == (old self).entry(other) }

  @slots[slot].extent.grow(growth, is_last)
  @narrow(slot)
}

// Returns a later slot that growth from this one reaches without changing a width, or else this
// one.
internal fn Chains.reach(self, start: Int, growth: Int) -> Int {
  proved require @is_right(), 0 <= start < @size()
  claim start <= result < @size(),
    every slot in start + 1..result + 1 { @entry(slot).takes(growth) }

  var next = start + 1
  while next < @slots.size {
    if @block_takes(next, growth) {
      next += block_size
    } else if growth.abs() <= @margin(next) {
      next += 1
    } else {
      break
    }
  }

  next - 1
}

// Hands growth from this slot to those that it reaches, and returns the last of them.
internal fn Chains.carry(edit self, start: Int, growth: Int) -> Int {
  spec before = old self
  proved require @is_right(), 0 <= start < @size()
  claim @is_right(), start <= result < @size(), @has_carried(before, start, result + 1, growth)

  var next = start + 1
  while next < @slots.size {
    // Whether it came by the block or by the slot, each slot before `next` has taken the growth.
    invariant @is_right(), @has_carried(before, start, next, growth)

    if @block_takes(next, growth) {
      @grow_block(next / block_size, growth)
      next += block_size
    } else if growth.abs() <= @margin(next) {
      @grow(next, growth, @slots[next].link == :last_child)
      next += 1

      // Nothing else raises a block's margin, and this costs no more than the walk through it did.
      if next % block_size == 0 and next - block_size > start { @measure(next / block_size - 1) }
    } else {
      break
    }
  }

  next - 1
}

// Whether a full block starts at this slot, and has the margin for this growth.
inline fn Chains.block_takes(self, slot: Int, growth: Int) -> Bool {
  slot % block_size == 0
    and slot + block_size <= @slots.size
    and growth.abs() <= @blocks[slot / block_size].margin
}

inline fn Chains.grow_block(edit self, block: Int, growth: Int) {
  @blocks[block].growth += growth
  @blocks[block].margin -= growth.abs()
}

// How much growth, up or down, a slot can be handed without changing a width. It's -1 for one that
// can't be handed any.
inline fn Chains.margin(self, slot: Int) -> Int {
  claim @entry(slot).has_margin(result)

  extent = @extent(slot)
  match @slots[slot].link {
    :unlinked => -1
    :early_child => min(length_margin(extent), table_margin(extent))
    :last_child => length_margin(extent)
  }
}

inline fn length_margin(extent: Extent) -> Int {
  claim is_length_margin(extent.children_size, result)

  margin_of(extent.children_size, 7, extent.widths().length)
}

inline fn table_margin(extent: Extent) -> Int {
  claim is_table_margin(extent.last_offset, result)

  margin_of(extent.last_offset, 8, extent.widths().table)
}

// How far a number is from those that have more or fewer digits of this many bits.
inline fn margin_of(n: Int, bits: Int, digits: Int) -> Int {
  if n == 0 { return 0 }
  least = 1 << (bits * (digits - 1))
  min(n - least, (least << bits) - 1 - n)
}

// Lowers a block's margin to that of one of its slots.
inline fn Chains.narrow(edit self, slot: Int) {
  margin = @margin(slot)
  edit block = @blocks[slot / block_size]
  block.margin = min(block.margin, margin)
}

fn Chains.measure(edit self, block: Int) {
  proved require @is_right(), 0 <= block
  claim @is_right(), @size() == (old self).size()
  claim every slot in 0..@size() { @entry(slot) == (old self).entry(slot) }

  var least = Int.max_value()
  for slot in block * block_size..(block + 1) * block_size {
    invariant every done in block * block_size..slot { @entry(done).has_margin(least) }

    least = min(least, @margin(slot))
  }

  @blocks[block].margin = least
}
