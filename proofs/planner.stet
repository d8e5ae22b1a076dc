// What a Planner keeps true, and why a purchase costs no more than its price.
part of planner

// Whether the bytes and steps are counted exactly.
internal spec fn Planner.counts_exactly(self) -> Bool {
  @ledger.is_right()
    and @traffic.is_right(@ledger.shortcuts)
    and @ledger.growth().branches == @traffic.demand.outline.branches
}

// Whether some lookup uses each shortcut.
spec fn Planner.uses_all(self) -> Bool {
  every b, own in @ledger.shortcuts { @traffic.uses(b, own) }
}

spec fn Planner.is_right(self, budget: Int) -> Bool {
  @counts_exactly() and @uses_all() and @ledger.added_bytes <= budget
}

// Whether it counts exactly, and is still working on the same problem.
internal spec fn Planner.follows(self, before: Planner) -> Bool {
  @counts_exactly()
    and @traffic.demand == before.traffic.demand
    and @ledger.plain_extents == before.ledger.plain_extents
}

// Whether all that has changed is that some shortcuts which no lookup used are gone.
internal spec fn Planner.has_dropped_some(self, before: Planner) -> Bool {
  @follows(before)
    and identical(@traffic, before.traffic)
    and @ledger.shortcuts.size == before.ledger.shortcuts.size
    and every b, own in @ledger.shortcuts { own.is_within(before.ledger.shortcuts[b]) }
}

internal spec fn Planner.would_save(self, at: Int, kind: ShortcutKind) -> Bool {
  @ledger.shortcuts.get(at) is some(own) and @traffic.would_save(at, own, kind)
}

// The shortcuts with one more, before any are taken back.
internal spec fn Planner.shortcuts_with(self, offer: Offer) -> List<Shortcuts> {
  own = @ledger.shortcuts.get(offer.at) else return @ledger.shortcuts
  @ledger.shortcuts.with_item_at(offer.at, own.including(offer.kind))
}

// The bytes that the shortcuts would add, with an offer at its full price.
internal spec fn Planner.bytes_with(self, offer: Offer) -> Int {
  @ledger.purchase(offer.at, offer.kind).after().of(0, 1)
}

internal spec fn Planner.may_buy(self, offer: Offer, budget: Int) -> Bool {
  @would_save(offer.at, offer.kind) and @bytes_with(offer) <= budget
}

// Whether these are some of a branch's shortcuts, and include all that a lookup uses.
internal spec fn Planner.may_keep_only(self, at: Int, kept: Shortcuts) -> Bool {
  @ledger.shortcuts.get(at) is some(own)
    and kept.is_within(own)
    and @traffic.used(at, own).is_within(kept)
}

// Whether none of the children that a table on this branch jumps over has a length.
internal spec fn Planner.has_no_length_under_table(self, at: Int) -> Bool {
  every b, own in @ledger.shortcuts {
    not (own.has_length and is_jumped_over(@ledger.growth().branches, at, b))
  }
}

proof fn Planner.scans_none_under_table(self, at: Int) {
  require @counts_exactly(), @ledger.shortcuts.get(at) is some(own) and own.has_table

  claim every b in 0..@ledger.shortcuts.size {
    if is_jumped_over(@ledger.growth().branches, at, b) { @traffic.scans(b) == 0 }
  } by {
    @traffic.is_jumped_over(@ledger.shortcuts, b)
  }
}

// A table's price counts on taking back the lengths that it jumps over, so those have to be gone.
internal proof fn Planner.pays_no_more(self, before: Planner, offer: Offer) {
  bought = before.shortcuts_with(offer)

  require before.counts_exactly(), before.would_save(offer.at, offer.kind), @follows(before)
  require every b, own in @ledger.shortcuts { bought.get(b) is some(most) and own.is_within(most) }
  require offer.kind == :length or @has_no_length_under_table(offer.at)

  claim @ledger.added_bytes <= before.bytes_with(offer)

  priced = before.ledger.purchase(offer.at, offer.kind).after()
  @ledger.growth().is_no_more(priced, 0, 1)
}
