// Why accepting a gift changes no bill: the collector is given the same input before and after.
part of tenantheap

// Turning an offer into a root changes no bill.
proof fn bills_are_the_same(a: TenantHeap, b: TenantHeap) {
  require a.differs_only_in_gifts_from(b), a.gifts.entries.size == b.gifts.entries.size
  require a.gifts.in_use == b.gifts.in_use, a.gifts.numbers == b.gifts.numbers
  require every at, entry in a.gifts.entries {
    payer_of(entry, a.accounts) == payer_of(b.gifts.entries[at], b.accounts)
  }

  require every slot: Slot {
    (is_on_offer(a.gifts, a.accounts, slot) or is_gift_root(a.accounts, slot))
      == (is_on_offer(b.gifts, b.accounts, slot) or is_gift_root(b.accounts, slot))
  }

  claim if a.next_bills() returns first and b.next_bills() returns second {
    identical(first, second)
  }

  prove identical(roots_in(a.accounts), roots_in(b.accounts))
  prove identical(a.accounts.keys(), b.accounts.keys())

  same_members_sorted(
    gift_roots_in(a.gifts, a.accounts),
    gift_roots_in(b.gifts, b.accounts),
    (x, y) => rank_of(x) < rank_of(y),
  )
  prove identical(payers_of(a.gifts, a.accounts), payers_of(b.gifts, b.accounts))
  unfold TenantHeap.next_bills
  unfold TenantHeap.collect
  unfold TenantHeap.mark_and_sweep
}
