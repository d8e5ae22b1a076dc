// What a Ledger keeps true.
part of ledger

pub spec fn Ledger.growth(self) -> Growth {
  Growth { branches: @branches, extents: @plain_extents, shortcuts: @shortcuts }
}

spec fn with_everything(branches: [Branch], extents: [Extent]) -> Growth {
  opaque

  claim result.branches == branches,
    result.extents == extents,
    result.shortcuts.size == branches.size
  claim every own in result.shortcuts { own.has_length and own.has_table }

  Growth {
    branches,
    extents,
    shortcuts: branches.map(_ => Shortcuts { has_length: true, has_table: true }),
  }
}

spec fn has_widths(growth: Growth, widths: Widths, b: Int) -> Bool {
  widths.length == varint(growth.children_size(b)).size
    and widths.table == digit_count(growth.last_offset(b))
}

spec fn is_settled(branches: [Branch], extents: [Extent], b: Int) -> Bool {
  opaque

  plain = extents.get(b) else return false
  most = with_everything(branches, extents)
  varint(plain.children_size).size == varint(most.children_size(b)).size
    and digit_count(plain.last_offset) == digit_count(most.last_offset(b))
}

proof fn stays_settled(growth: Growth, b: Int) {
  require growth.is_valid(),
    0 <= b < growth.branches.size,
    is_settled(growth.branches, growth.extents, b)

  claim varint(growth.children_size(b)).size == varint(growth.extents[b].children_size).size
  claim digit_count(growth.last_offset(b)) == digit_count(growth.extents[b].last_offset)

  (most, branch) = (with_everything(growth.branches, growth.extents), growth.branches[b])
  growth.is_no_more(most, branch.first_branch, branch.branches_end)
  growth.is_no_more(most, branch.first_branch, early_end(growth.branches, b))
  varint_rises(growth.extents[b].children_size, growth.children_size(b))
  varint_rises(growth.children_size(b), most.children_size(b))
  digit_count_rises(growth.extents[b].last_offset, growth.last_offset(b))
  digit_count_rises(growth.last_offset(b), most.last_offset(b))
}

// Whether this is a fair link from the branch in the slot before this one, to branch `b`.
spec fn is_link(
  branches: [Branch],
  accounts: [Account],
  chains: Chains,
  slot: Int,
  b: Int,
  link: Link,
) -> Bool {
  if link == :unlinked { return true }
  stop = accounts.get(chains.entry(slot - 1).branch)?.next_stop else 0
  child = branches.get(stop) else return false
  parent = branches.get(b) else return false
  slot > 1
    and stop > 0
    and child.parent == b
    and (link == :last_child) == (child.node + 1 == parent.children_end())
}

// Whether the accounts and the slots point at each other.
spec fn has_slots(branches: [Branch], accounts: [Account], chains: Chains) -> Bool {
  chains.size() > 0
    and (every b, account in accounts {
      account.slot < chains.size()
        and (account.slot == 0
          or (not account.is_settled and chains.entry(account.slot).branch == b))
    })
    and every slot in 1..chains.size() {
      entry = chains.entry(slot)
      accounts.get(entry.branch) is some(account)
        and account.slot == slot
        and is_link(branches, accounts, chains, slot, entry.branch, entry.link)
    }
}

// Whether some accounts have been given slots that hold their extents, and nothing else has
// changed.
spec fn is_placing(
  branches: [Branch],
  extents: [Extent],
  unplaced: [Account],
  accounts: [Account],
  chains: Chains,
) -> Bool {
  accounts.size == unplaced.size == extents.size
    and chains.is_right()
    and has_slots(branches, accounts, chains)
    and every b, account in accounts {
      account == Account { ..unplaced[b], slot: account.slot }
        and (account.slot == 0 or chains.entry(account.slot).has(extents[b]))
    }
}

spec fn has_stop(branches: [Branch], accounts: [Account], b: Int) -> Bool {
  account = accounts.get(b) else return false
  parent = accounts.get(branches.get(b)?.parent else 0) else return false
  account.next_stop
    == if b == 0 { 0 } else if parent.is_settled { Int(parent.next_stop) } else { b }
}

// What no change of shortcuts changes.
spec fn Ledger.is_laid_out(self) -> Bool {
  opaque

  claim if result {
    @growth().is_valid() and @accounts.size == @branches.size and @branches[0].child_count > 0
  }

  @growth().is_valid()
    and @branches[0].child_count > 0
    and @accounts.size == @branches.size
    and has_slots(@branches, @accounts, @unsettled)
    and (every b, account in @accounts {
      account.child_count == @branches[b].child_count
        and (account.slot != 0 or (account.is_settled and is_settled(@branches, @plain_extents, b)))
    })
    and every b in 0..@accounts.size { has_stop(@branches, @accounts, b) }
}

spec fn Ledger.has_layout_of(self, before: Ledger) -> Bool {
  @branches == before.branches
    and @plain_extents == before.plain_extents
    and @shortcuts.size == before.shortcuts.size
    and @unsettled.size() == before.unsettled.size()
    and (every slot in 0..@unsettled.size() {
      @unsettled.entry(slot).branch == before.unsettled.entry(slot).branch
        and @unsettled.entry(slot).link == before.unsettled.entry(slot).link
    })
    and @accounts.size == before.accounts.size
    and every b, account in @accounts {
      was = before.accounts[b]
      account.child_count == was.child_count
        and account.is_settled == was.is_settled
        and account.slot == was.slot
        and account.next_stop == was.next_stop
    }
}

proof fn Ledger.keeps_layout(self, before: Ledger) {
  require before.is_laid_out(), @has_layout_of(before)

  claim @is_laid_out()
}

// Whether a branch's account has the numbers that it would with these shortcuts.
spec fn Ledger.is_current(self, growth: Growth, b: Int) -> Bool {
  account = @accounts.get(b) else return false
  entry = @unsettled.entry(account.slot)
  has_widths(growth, account.widths, b)
    and (account.slot == 0
      or (entry.children_size == growth.children_size(b)
        and entry.last_offset == growth.last_offset(b)))
}

spec fn Ledger.has_flags(self) -> Bool {
  every c, own in @shortcuts {
    not own.has_length
      or (@accounts.get(@branches.get(c)?.parent else 0)?.had_lengths_below else false)
  }
}

pub spec fn Ledger.is_right(self) -> Bool {
  opaque

  claim if result { @growth().is_valid() and @added_bytes == @growth().of(0, 1) }

  @is_laid_out()
    and @unsettled.is_right()
    and @has_flags()
    and @added_bytes == @growth().of(0, 1)
    and every b in 0..@accounts.size { @is_current(@growth(), b) }
}

proof fn Ledger.account_is(self, b: Int) {
  require @is_laid_out(), 0 <= b < @accounts.size

  account = @accounts[b]
  claim account.child_count == @branches[b].child_count > 0, account.slot < @unsettled.size()
  claim account.is_settled == (account.slot == 0)
  claim account.slot == 0 or @unsettled.entry(account.slot).branch == b
  claim account.slot != 0 or is_settled(@branches, @plain_extents, b),
    has_stop(@branches, @accounts, b)
  claim every c, other in @accounts {
    other.slot < @unsettled.size() and (c == b or account.slot == 0 or other.slot != account.slot)
  }
}

proof fn Ledger.slot_is(self, slot: Int) {
  require @is_laid_out(), 0 < slot < @unsettled.size()

  entry = @unsettled.entry(slot)
  claim 0 <= entry.branch < @accounts.size and @accounts[entry.branch].slot == slot
  claim is_link(@branches, @accounts, @unsettled, slot, entry.branch, entry.link)
}

// Whether a change below a branch moves an extent that the ledger keeps.
spec fn Ledger.is_moved(self, change: Change, b: Int) -> Bool {
  change.reaches(b) and b != change.at and (@accounts.get(b)?.slot else 0) != 0
}

spec fn Ledger.is_for(self, change: Change) -> Bool {
  @is_laid_out()
    and change.is_valid()
    and change.before.branches == @branches
    and change.before.extents == @plain_extents
}

// Whether growth from the change stops at this branch, to see to its parent.
spec fn Ledger.is_stop(self, change: Change, c: Int) -> Bool {
  0 <= c and change.reaches(c) and (c == 0 or @is_moved(change, change.parent(c)))
}

// Growth passes over the settled branches unchanged.
proof fn Ledger.passes_over(self, change: Change, c: Int) {
  require @is_for(change), 0 <= c < @accounts.size, change.reaches(c)
  decreases c

  stop = Int(@accounts[c].next_stop)
  claim stop <= c, @is_stop(change, stop), change.rise(stop, stop + 1) == change.rise(c, c + 1)
  claim every b in stop..c { not @is_moved(change, b) }

  @account_is(c)
  if c > 0 {
    change.goes_up(c)
    parent = change.parent(c)
    @account_is(parent)
    if @accounts[parent].slot == 0 {
      stays_settled(change.before, parent)
      stays_settled(change.after(), parent)
      @passes_over(change, parent)
    }
  }
}

// Growth from branch `c` passes unchanged along the slots that take it, and those are all the
// unsettled branches before its next stop.
proof fn Ledger.passes_along(self, change: Change, c: Int, last: Int) {
  require @is_for(change), 0 <= c < @accounts.size, change.reaches(c)

  (first, gain) = (Int(@accounts[c].slot), change.rise(c, c + 1))

  require 0 < first <= last < @unsettled.size()
  require every slot in first + 1..last + 1 { @unsettled.entry(slot).takes(gain) }
  require every b in 0..c { not @is_moved(change, b) or @is_current(change.before, b) }
  decreases last

  top = @unsettled.entry(last).branch
  stop = Int(@accounts.get(top)?.next_stop else 0)
  claim 0 <= stop <= top <= c, @is_stop(change, stop), change.rise(stop, stop + 1) == gain
  claim every b, account in @accounts {
    (first < account.slot <= last) == (stop <= b < c and @is_moved(change, b))
  }

  claim every b, account in @accounts {
    handed = @unsettled.entry(account.slot).handed(gain)
    if first < account.slot <= last {
      handed.children_size == change.after().children_size(b)
        and handed.last_offset == change.after().last_offset(b)
        and has_widths(change.after(), account.widths, b)
    }
  }

  @slot_is(last)
  @account_is(top)
  if first < last {
    @passes_along(change, c, last - 1)
    child = Int(@accounts[@unsettled.entry(last - 1).branch].next_stop)
    change.goes_up(child)
    prove @is_current(change.before, top), @unsettled.entry(last).takes(gain)
    prove change.rise(top, top + 1) == gain
  }

  @passes_over(change, top)
}

// So carrying it brings those up to date.
proof fn Ledger.has_carried(
  self,
  stepped: Ledger,
  before: Ledger,
  change: Change,
  c: Int,
  last: Int,
) {
  require before.is_for(change), stepped.has_layout_of(before)
  require 0 <= c < stepped.accounts.size, change.reaches(c)

  (first, gain) = (Int(stepped.accounts[c].slot), change.rise(c, c + 1))

  require 0 < first <= last < @unsettled.size()
  require self == Ledger { ..stepped, unsettled: @unsettled }
  require @unsettled.has_carried(stepped.unsettled, first, last + 1, gain)
  require stepped.is_current_from(before, change, c)

  stop = Int(@accounts.get(@unsettled.entry(last).branch)?.next_stop else 0)
  claim @has_layout_of(before), before.is_stop(change, stop), change.rise(stop, stop + 1) == gain
  claim @is_current_from(before, change, stop)

  stepped.keeps_layout(before)
  stepped.passes_along(change, c, last)
  prove every b in 0..@accounts.size {
    @is_current(
      if b < stop and before.is_moved(change, b) { change.before } else { change.after() },
      b,
    )
  }
}

// Whether the change has been accounted for at every branch from this one on.
spec fn Ledger.is_current_from(self, before: Ledger, change: Change, start: Int) -> Bool {
  every b in 0..@accounts.size {
    @is_current(
      if b < start and before.is_moved(change, b) { change.before } else { change.after() },
      b,
    )
  }
}

proof fn Ledger.is_unmoved(self, change: Change, b: Int) {
  require @is_for(change), 0 <= b < @accounts.size, @is_current(change.before, b)
  require every c in 0..@accounts.size { c == change.at or change.keeps(c) }

  claim @is_moved(change, b) or @is_current(change.after(), b)

  if @accounts[b].slot == 0 {
    stays_settled(change.before, b)
    stays_settled(change.after(), b)
  } else if not @is_moved(change, b) {
    change.keeps_extent(b)
  }
}

// Buying a table also takes back the lengths of the children before the last.
pub spec fn Ledger.purchase(self, at: Int, kind: ShortcutKind) -> Change {
  opaque

  claim result.before == @growth(), result.at == at, result.shortcuts.size == @shortcuts.size
  claim every b, own in result.shortcuts { own == @after_purchase(at, kind, b) }

  Change {
    before: @growth(),
    at,
    shortcuts: range_list(0, @shortcuts.size).map(b => @after_purchase(at, kind, b)),
  }
}

spec fn Ledger.after_purchase(self, at: Int, kind: ShortcutKind, b: Int) -> Shortcuts {
  own = @shortcuts.get(b) else Shortcuts {}
  if b == at {
    return Shortcuts {
      has_length: own.has_length or kind == :length,
      has_table: own.has_table or kind == :table,
    }
  }

  if kind == :table and is_jumped_over(@branches, at, b) { own.excluding(:length) } else { own }
}

pub spec fn is_jumped_over(branches: [Branch], at: Int, c: Int) -> Bool {
  c > 0
    and branches.get(c) is some(child)
    and child.parent == at
    and branches.get(at) is some(parent)
    and child.node + 1 != parent.children_end()
}

pub proof fn Ledger.purchase_is_valid(self, at: Int, kind: ShortcutKind) {
  require @is_right(), 0 <= at < @shortcuts.size

  claim @purchase(at, kind).is_valid()
}
