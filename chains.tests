import random

// Hands growth on through a plain list, and returns the last slot that took it.
fn carry_plainly(edit slots: [Slot], start: Int, growth: Int) -> Int {
  for next in start + 1..slots.size {
    var grown = slots[next].extent
    grown.grow(growth, slots[next].link == :last_child)
    if slots[next].link == :unlinked or grown.widths() != slots[next].extent.widths() {
      return next - 1
    }

    slots[next].extent = grown
  }

  slots.size - 1
}

test "a margin ends at the nearest number of another width" {
  expect length_margin(Extent { children_size: each(129, 16_382, 16_385) }) == 1
  expect length_margin(Extent { children_size: each(0, 127, 128, 16_383, 16_384) }) == 0
  expect table_margin(Extent { last_offset: each(2, 254, 257, 65_534, 65_537) }) == 1
  expect table_margin(Extent { last_offset: each(0, 1, 255, 256, 65_535, 65_536) }) == 0
}

// The numbers rise along each chain, as a tree's do, and pass a point where they need another byte.
test "growth is handed on as it would be in a plain list" (seed: u32) {
  var rng = random.new(seed), chains = Chains(), plain = List<Slot>()
  var size = [16_384, 65_536][rng.below(2)] - rng.below(4000)
  for branch in 0..rng.between(1, 5 * block_size) {
    size += rng.between(2, 9)
    link: Link = if rng.chance(0.002) {
      :unlinked
    } else if rng.chance(0.5) {
      :early_child
    } else {
      :last_child
    }

    extent = Extent {
      children_size: size,
      last_offset: if link == :last_child { 255 } else { size - 1 },
    }

    chains.push(u32(branch), link, extent)
    plain.push(Slot { branch: u32(branch), link, extent })
  }

  for _ in 0..60 {
    (start, growth) = (rng.below(plain.size), rng.between(-20, 60))
    chains.grow(start, growth, is_last: true)
    plain[start].extent.grow(growth, is_last: true)
    reached = chains.reach(start, growth)
    expect chains.carry(start, growth) == reached
    expect carry_plainly(edit plain[..reached + 1], start, growth) == reached
    for slot, kept in plain { expect chains.extent(slot) == kept.extent }

    // It only stops short of a slot that's unlinked, or this near another width.
    next = plain.get(reached + 1) else continue
    expect next.link == :unlinked or [growth, -growth].any(change => {
      var grown = copy next.extent
      grown.grow(change, next.link == :last_child)
      grown.widths() != next.extent.widths()
    })
  }
}

test "a block takes growth in one go again, once its numbers have moved away from a narrower width" {
  var chains = Chains()
  for slot in 0..2 * block_size {
    chains.push(u32(slot), :last_child, Extent { children_size: 16_384 + slot - block_size })
  }

  start = block_size - 1
  expect not chains.block_takes(block_size, 1)
  chains.grow(block_size, 100, is_last: true)
  expect chains.carry(start, 1) == 2 * block_size - 1
  expect chains.block_takes(block_size, 2)
}
