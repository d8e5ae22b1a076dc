// What a Ledger keeps true.
part of ledger

pub spec fn Ledger.growth(self) -> Growth {
  Growth { branches: @branches, extents: @plain_extents, shortcuts: @shortcuts }
}

spec fn with_everything(branches: [Branch], extents: [Extent]) -> Growth {
  opaque

  claim result.branches == branches,
    result.extents == extents,
    result.shortcuts.size == branches.size
  claim every own in result.shortcuts { own.has_length and own.has_table }

  Growth {
    branches,
    extents,
    shortcuts: branches.map(_ => Shortcuts { has_length: true, has_table: true }),
  }
}

spec fn has_widths(growth: Growth, widths: Widths, b: Int) -> Bool {
  widths.length == varint(growth.children_size(b)).size
    and widths.table == digit_count(growth.last_offset(b))
}

spec fn is_settled(branches: [Branch], extents: [Extent], b: Int) -> Bool {
  opaque

  plain = extents.get(b) else return false
  most = with_everything(branches, extents)
  varint(plain.children_size).size == varint(most.children_size(b)).size
    and digit_count(plain.last_offset) == digit_count(most.last_offset(b))
}

proof fn stays_settled(growth: Growth, b: Int) {
  require growth.is_valid(),
    0 <= b < growth.branches.size,
    is_settled(growth.branches, growth.extents, b)

  claim varint(growth.children_size(b)).size == varint(growth.extents[b].children_size).size
  claim digit_count(growth.last_offset(b)) == digit_count(growth.extents[b].last_offset)

  (most, branch) = (with_everything(growth.branches, growth.extents), growth.branches[b])
  growth.is_no_more(most, branch.first_branch, branch.branches_end)
  growth.is_no_more(most, branch.first_branch, early_end(growth.branches, b))
  varint_rises(growth.extents[b].children_size, growth.children_size(b))
  varint_rises(growth.children_size(b), most.children_size(b))
  digit_count_rises(growth.extents[b].last_offset, growth.last_offset(b))
  digit_count_rises(growth.last_offset(b), most.last_offset(b))
}

// Whether each account has its child count, and is settled or has an extent of its own.
spec fn has_places(
  branches: [Branch],
  extents: [Extent],
  accounts: [Account],
  start: Int,
  unsettled_count: Int,
) -> Bool {
  accounts.size == branches.size
    and 0 <= start
    and unsettled_count > 0
    and (every b, account in accounts { account.child_count == branches[b].child_count })
    and (every b in start..accounts.size {
      accounts[b].extent < unsettled_count
        and (accounts[b].extent != 0 or is_settled(branches, extents, b))
    })
    and every b in start..accounts.size {
      every c in b + 1..accounts.size {
        accounts[b].extent == 0 or accounts[b].extent != accounts[c].extent
      }
    }
}

spec fn has_stop(branches: [Branch], accounts: [Account], b: Int) -> Bool {
  account = accounts.get(b) else return false
  parent = accounts.get(branches.get(b)?.parent else 0) else return false
  account.next_stop
    == if b == 0 { 0 } else if parent.extent == 0 { Int(parent.next_stop) } else { b }
}

// What no change of shortcuts changes.
spec fn Ledger.is_laid_out(self) -> Bool {
  opaque

  claim if result {
    @growth().is_valid() and @accounts.size == @branches.size and @branches[0].child_count > 0
  }

  @growth().is_valid()
    and @branches[0].child_count > 0
    and has_places(@branches, @plain_extents, @accounts, 0, @unsettled.size)
    and every b in 0..@accounts.size { has_stop(@branches, @accounts, b) }
}

spec fn Ledger.has_layout_of(self, before: Ledger) -> Bool {
  @branches == before.branches
    and @plain_extents == before.plain_extents
    and @shortcuts.size == before.shortcuts.size
    and @unsettled.size == before.unsettled.size
    and @accounts.size == before.accounts.size
    and every b, account in @accounts {
      was = before.accounts[b]
      account.child_count == was.child_count
        and account.extent == was.extent
        and account.next_stop == was.next_stop
    }
}

proof fn Ledger.keeps_layout(self, before: Ledger) {
  require before.is_laid_out(), @has_layout_of(before)

  claim @is_laid_out()
}

// Whether a branch's account has the numbers that it would with these shortcuts.
spec fn Ledger.is_current(self, growth: Growth, b: Int) -> Bool {
  account = @accounts.get(b) else return false
  has_widths(growth, account.widths, b)
    and (account.extent == 0
      or (@unsettled.get(account.extent) is some(extent) and growth.is_extent(extent, b)))
}

spec fn Ledger.has_flags(self) -> Bool {
  every c, own in @shortcuts {
    not own.has_length
      or (@accounts.get(@branches.get(c)?.parent else 0)?.had_lengths_below else false)
  }
}

pub spec fn Ledger.is_right(self) -> Bool {
  opaque

  claim if result { @growth().is_valid() and @added_bytes == @growth().of(0, 1) }

  @is_laid_out()
    and @has_flags()
    and @added_bytes == @growth().of(0, 1)
    and every b in 0..@accounts.size { @is_current(@growth(), b) }
}

proof fn Ledger.account_is(self, b: Int) {
  require @is_laid_out(), 0 <= b < @accounts.size

  account = @accounts[b]
  claim account.child_count == @branches[b].child_count > 0, account.extent < @unsettled.size
  claim account.extent != 0 or is_settled(@branches, @plain_extents, b),
    has_stop(@branches, @accounts, b)
  claim every c, other in @accounts {
    c == b or account.extent == 0 or other.extent != account.extent
  }
}

// Whether a change below a branch moves an extent that the ledger keeps.
spec fn Ledger.is_moved(self, change: Change, b: Int) -> Bool {
  change.reaches(b) and b != change.at and (@accounts.get(b)?.extent else 0) != 0
}

spec fn Ledger.is_for(self, change: Change) -> Bool {
  @is_laid_out()
    and change.is_valid()
    and change.before.branches == @branches
    and change.before.extents == @plain_extents
}

// Whether growth from the change stops at this branch, to see to its parent.
spec fn Ledger.is_stop(self, change: Change, c: Int) -> Bool {
  0 <= c and change.reaches(c) and (c == 0 or @is_moved(change, change.parent(c)))
}

// Growth passes over the settled branches unchanged.
proof fn Ledger.passes_over(self, change: Change, c: Int) {
  require @is_for(change), 0 <= c < @accounts.size, change.reaches(c)
  decreases c

  stop = Int(@accounts[c].next_stop)
  claim stop <= c, @is_stop(change, stop), change.rise(stop, stop + 1) == change.rise(c, c + 1)
  claim every b in stop..c { not @is_moved(change, b) }

  @account_is(c)
  if c > 0 {
    change.goes_up(c)
    parent = change.parent(c)
    if @accounts[parent].extent == 0 {
      stays_settled(change.before, parent)
      stays_settled(change.after(), parent)
      @passes_over(change, parent)
    }
  }
}

proof fn Ledger.is_unmoved(self, change: Change, b: Int) {
  require @is_for(change), 0 <= b < @accounts.size, @is_current(change.before, b)
  require every c in 0..@accounts.size { c == change.at or change.keeps(c) }

  claim @is_moved(change, b) or @is_current(change.after(), b)

  if @accounts[b].extent == 0 {
    stays_settled(change.before, b)
    stays_settled(change.after(), b)
  } else if not @is_moved(change, b) {
    change.keeps_extent(b)
  }
}

// Buying a table also takes back the lengths of the children before the last.
pub spec fn Ledger.purchase(self, at: Int, kind: ShortcutKind) -> Change {
  opaque

  claim result.before == @growth(), result.at == at, result.shortcuts.size == @shortcuts.size
  claim every b, own in result.shortcuts { own == @after_purchase(at, kind, b) }

  Change {
    before: @growth(),
    at,
    shortcuts: range_list(0, @shortcuts.size).map(b => @after_purchase(at, kind, b)),
  }
}

spec fn Ledger.after_purchase(self, at: Int, kind: ShortcutKind, b: Int) -> Shortcuts {
  own = @shortcuts.get(b) else Shortcuts {}
  if b == at {
    return Shortcuts {
      has_length: own.has_length or kind == :length,
      has_table: own.has_table or kind == :table,
    }
  }

  if kind == :table and is_jumped_over(@branches, at, b) { own.excluding(:length) } else { own }
}

pub spec fn is_jumped_over(branches: [Branch], at: Int, c: Int) -> Bool {
  c > 0
    and branches.get(c) is some(child)
    and child.parent == at
    and branches.get(at) is some(parent)
    and child.node + 1 != parent.children_end()
}

pub proof fn Ledger.purchase_is_valid(self, at: Int, kind: ShortcutKind) {
  require @is_right(), 0 <= at < @shortcuts.size

  claim @purchase(at, kind).is_valid()
}
