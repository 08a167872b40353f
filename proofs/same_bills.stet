// Why neither accepting a gift nor asking for a statement changes a bill: the collector is given
// the same input before and after.
part of tenantheap

// The heaps may differ in whether a reference to a gift is an offer or a root, and in who has asked
// for a statement.
proof fn bills_are_the_same(a: TenantHeap, b: TenantHeap) {
  require a.has_same_objects_and_roots_as(b), a.gifts.entries.size == b.gifts.entries.size
  require a.gifts.in_use == b.gifts.in_use, a.gifts.numbers == b.gifts.numbers
  require every at, entry in a.gifts.entries {
    payer_of(entry, a.accounts) == payer_of(b.gifts.entries[at], b.accounts)
  }

  require every slot: Slot {
    (is_on_offer(a.gifts, a.accounts, slot) or is_gift_root(a.accounts, slot))
      == (is_on_offer(b.gifts, b.accounts, slot) or is_gift_root(b.accounts, slot))
  }

  claim if a.next_bills() returns first and b.next_bills() returns second {
    identical(first, second)
  }

  prove identical(roots_in(a.accounts), roots_in(b.accounts))
  prove identical(a.accounts.keys(), b.accounts.keys())

  same_members_sorted(
    gift_roots_in(a.gifts, a.accounts),
    gift_roots_in(b.gifts, b.accounts),
    (x, y) => rank_of(x) < rank_of(y),
  )
  prove identical(payers_of(a.gifts, a.accounts), payers_of(b.gifts, b.accounts))
  unfold TenantHeap.next_bills
  unfold TenantHeap.collect
  unfold TenantHeap.mark_and_sweep
}
