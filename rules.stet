// The words that TenantHeap's claims use.
part of tenantheap

// A handle is stale if it could have been given out by now, and can't be used any longer.

spec fn TenantHeap.is_stale_tenant(self, tenant: Tenant) -> Bool {
  tenant.id <= @last_id and not @accounts.has(tenant)
}

spec fn TenantHeap.is_stale_root(self, root: Root) -> Bool {
  root.id <= @last_id and @slot_in(root) is none
}

spec fn TenantHeap.is_stale_gift(self, gift: Gift) -> Bool {
  entry = @gifts.entries.get(gift.index) else return false
  entry.generation > gift.generation
    or (entry.generation == gift.generation and entry.id != 0 and not @is_in_force(gift))
}

spec fn TenantHeap.is_stale_ref(self, ref: Ref) -> Bool {
  @store.generation(ref.index) > ref.generation or (ref.is_gift() and @is_stale_gift(ref.gift))
}

// What a root holds, unless it has been released or its tenant has gone.
spec fn TenantHeap.slot_in(self, root: Root) -> Slot? {
  account = @accounts.get(root.tenant) else return none
  (if root.is_gift { account.gift_roots } else { account.roots }).get(root.place, root.id)
}

spec fn TenantHeap.has_new_root(self, before: TenantHeap, root: Root) -> Bool {
  @slot_in(root) is not none and before.slot_in(root) is none
}

// This is what `is_valid` returns.
spec fn TenantHeap.can_use(self, ref: Ref) -> Bool {
  @store.is_live(ref.index)
    and @store.generation(ref.index) == ref.generation
    and (not ref.is_gift() or @is_in_force(ref.gift))
}

// The tenant holds every object on the path. One of its ordinary roots refers to the first, and
// each has an ordinary reference to the next.
spec fn TenantHeap.holds(self, tenant: Tenant, path: [u32]) -> Bool {
  @accounts.get(tenant) is some(account)
    and path.size > 0
    and account.roots.holds(Slot { target: path[0] })
    and every at in 1..path.size { @store.refers(path[at - 1], path[at]) }
}

// Whether the entry at this index is that of a gift in force.
spec fn TenantHeap.has_gift_at(self, index: u32) -> Bool {
  @gifts.entries.get(index) is some(entry)
    and entry.stage is not :revoked
    and @accounts.has(Tenant { id: entry.giver })
}

// If the gift was in force and still is, it's at the same stage.
spec fn TenantHeap.keeps_stage(self, before: TenantHeap, gift: Gift) -> Bool {
  not (before.is_in_force(gift) and @is_in_force(gift))
    or @gifts.entries.get(gift.index)?.stage == before.gifts.entries.get(gift.index)?.stage
}

spec fn TenantHeap.is_giver(self, tenant: Tenant) -> Bool {
  any entry in @gifts.entries { entry.giver == tenant.id and entry.stage is not :revoked }
}

spec fn is_on_offer(gifts: GiftTable, accounts: Map<Tenant, Account>, slot: Slot) -> Bool {
  gifts.entries.get(slot.gift) is some(entry)
    and entry.stage == :offered(slot.target)
    and accounts.has(Tenant { id: entry.giver })
}

spec fn is_gift_root(accounts: Map<Tenant, Account>, slot: Slot) -> Bool {
  any number in 0..accounts.size { accounts.value_at(number).gift_roots.holds(slot) }
}

// A root, an offer or a slot of an object refers in this way by a gift.
spec fn TenantHeap.has_gift_slot(self, slot: Slot) -> Bool {
  is_on_offer(@gifts, @accounts, slot)
    or is_gift_root(@accounts, slot)
    or any _, stored in @store.gift_slots { stored == slot }
}

// A tenant has this reference to a gift in a root, or in an object that it holds.
spec fn TenantHeap.is_received(self, slot: Slot) -> Bool {
  is_gift_root(@accounts, slot) or any place, stored in @store.gift_slots {
    stored == slot and any tenant: Tenant {
      any path: List<u32> { @holds(tenant, path) and path.has(place.object) }
    }
  }
}

// The slot's gift still has its entry, and if it's in force, the slot's target is live.
spec fn TenantHeap.backs(self, slot: Slot) -> Bool {
  @gifts.entries.get(slot.gift) is some(entry)
    and entry.id != 0
    and (@store.is_live(slot.target) or not @has_gift_at(slot.gift))
}

spec fn Account.has_grace(self, grace: Int, margin: Int) -> Bool {
  @grace == grace and @margin == margin
}

spec fn Account.is_stopped_by(self, bill: Bill) -> Bool {
  amount_due(bill) > @quota
    and (amount_due(bill) > @quota + @margin or @warnings_in_a_row >= @grace)
}

spec fn Account.is_right_verdict(self, bill: Bill, verdict: Verdict) -> Bool {
  (verdict is :within_quota) == (amount_due(bill) <= @quota)
    and (verdict is :stopped) == @is_stopped_by(bill)
}

// There's a warning exactly if the bill is over quota and doesn't stop the tenant.
spec fn Account.is_right_warning(self, bill: Bill, warning: Warning?) -> Bool {
  if amount_due(bill) <= @quota or @is_stopped_by(bill) { return warning is none }
  warning is some(given) and @has_right_amounts(bill, given)
}

spec fn Account.has_right_amounts(self, bill: Bill, warning: Warning) -> Bool {
  warning.bytes_over == amount_due(bill) - @quota
    and warning.warnings_left == @grace - (@warnings_in_a_row + 1)
}

// What a collection leaves of an account. A bill within quota ends its run of warnings.
spec fn Account.is_carried_on_from(self, before: Account, bill: Bill) -> Bool {
  identical(self, Account {
    ..before,
    warnings_in_a_row: @warnings_in_a_row,
    wants_statement: false,
  })
    and (before.is_stopped_by(bill)
      or @warnings_in_a_row
        == if amount_due(bill) > @quota { before.warnings_in_a_row + 1 } else { 0 })
}

spec fn TenantHeap.is_asked_about(self, tenant: Tenant) -> Bool {
  @accounts.get(tenant)?.wants_statement == true
}

// One of the tenant's ordinary roots, or of its own gifts in force.
spec fn TenantHeap.is_source_of(self, tenant: Tenant, source: Source) -> Bool {
  match source {
    :root(root) => root.tenant == tenant and not root.is_gift and @slot_in(root) is not none
    :gift(gift) => @is_in_force(gift) and @gifts.entries.get(gift.index)?.giver == tenant.id
  }
}

spec fn Statement.names(self, source: Source) -> Bool {
  any line in @lines { line.source == source }
}

spec fn Statement.adds_up_to(self, bill: Bill) -> Bool {
  @lines.sum(line => line.bytes) + @overlap_bytes == amount_due(bill)
}

spec fn Statement.is_largest_first(self) -> Bool {
  every at in 1..@lines.size { @lines[at - 1].bytes >= @lines[at].bytes }
}

// The bills that a collection would give now. Only claims use this.
fn TenantHeap.next_bills(take self) -> Map<Tenant, Bill> { @collect().bills }

// They have the same objects, tenants and ordinary roots. Their gifts and gift roots may differ,
// and so may the rest of an account, such as a request for a statement.
spec fn TenantHeap.has_same_objects_and_roots_as(self, other: TenantHeap) -> Bool {
  identical(@store, other.store)
    and identical(@collector, other.collector)
    and @accounts.size == other.accounts.size
    and every n in 0..@accounts.size {
      @accounts.key_at(n) == other.accounts.key_at(n)
        and identical(@accounts.value_at(n).roots, other.accounts.value_at(n).roots)
    }
}
