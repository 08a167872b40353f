// What gifts can't do to the bills. Both proofs show that the collector, or the part of it that
// bills the holders, is given the same input for two heaps.
part of tenantheap

// Gifts never move a tenant's private or shared bytes, whatever is done with their references.
pub proof fn gifts_move_no_held_bytes(a: TenantHeap, b: TenantHeap) {
  require a.differs_only_in_gifts_from(b)
  claim if a.next_bills() returns first and b.next_bills() returns second {
    every tenant, bill in first {
      second.get(tenant) is some(other)
        and bill.private_bytes == other.private_bytes
        and bill.share_bytes == other.share_bytes
    }
  }

  prove identical(roots_in(a.accounts), roots_in(b.accounts))
  prove identical(a.accounts.keys(), b.accounts.keys())

  unfold TenantHeap.next_bills
  unfold TenantHeap.collect
  unfold TenantHeap.mark_and_sweep
  unfold Collector.collect
}

// Turning an offer into a root changes no bill.
proof fn bills_are_the_same(a: TenantHeap, b: TenantHeap) {
  require a.differs_only_in_gifts_from(b), a.gifts.entries.size == b.gifts.entries.size
  require every at, entry in a.gifts.entries {
    entry.id == b.gifts.entries[at].id
      and payer_of(entry, a.accounts) == payer_of(b.gifts.entries[at], b.accounts)
  }

  require every slot: Slot {
    (is_on_offer(a.gifts, a.accounts, slot) or is_gift_root(a.accounts, slot))
      == (is_on_offer(b.gifts, b.accounts, slot) or is_gift_root(b.accounts, slot))
  }

  claim if a.next_bills() returns first and b.next_bills() returns second {
    identical(first, second)
  }

  prove identical(roots_in(a.accounts), roots_in(b.accounts))
  prove identical(a.accounts.keys(), b.accounts.keys())

  same_members_sorted(
    gift_roots_in(a.gifts, a.accounts),
    gift_roots_in(b.gifts, b.accounts),
    (x, y) => rank_of(x) < rank_of(y),
  )
  prove identical(a.gifts.entries.map(entry => entry.id), b.gifts.entries.map(entry => entry.id))
  prove identical(payers_of(a.gifts, a.accounts), payers_of(b.gifts, b.accounts))
  unfold TenantHeap.next_bills
  unfold TenantHeap.collect
  unfold TenantHeap.mark_and_sweep
}
