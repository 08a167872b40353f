// Gives the collector its view of the heap, and turns its totals into bills.
part of tenantheap

// Frees the garbage and the entries of the gifts that nothing refers to. The totals know each
// tenant by its position among the accounts.
fn TenantHeap.mark_and_sweep(edit self) -> Totals {
  claim @store.is_swept_from(old @store, @collector.marks.marked)
  claim result.live_bytes == @store.bytes and result.freed_bytes == old @store.bytes - @store.bytes
  claim every number in 0..@accounts.size {
    (result.gift_bytes.get(number) else 0) == 0 or (old self).is_giver(@accounts.key_at(number))
  }

  claim @collector.marks.fit(@collector.summaries, @store)
  claim every tenant: Tenant {
    every path: List<u32> {
      if (old self).holds(tenant, path) {
        every object in path { @store.is_live(object) }
      }
    }
  }

  claim every slot: Slot {
    if @has_gift_slot(slot) or is_on_offer(old @gifts, old @accounts, slot) {
      @gifts.entries.get(slot.gift) == (old @gifts).entries.get(slot.gift)
    }
  }

  claim every tenant: Tenant {
    every source: Source {
      if @is_source_of(tenant, source) { (old self).is_source_of(tenant, source) }
    }
  }

  totals = @collector.collect(edit @store, roots_in(@accounts), gift_view(@gifts, @accounts))
  prove every tenant: Tenant {
    every path: List<u32> {
      if (old self).holds(tenant, path) {
        every object in path { @collector.marks.marked.contains(object) }
      }
    }
  } by {
    path_stays_inside(old @store, @collector.marks.marked, path)
  }

  @gifts.free_all_but(totals.is_referred_to)
  totals
}

spec fn is_bill_of(bill: Bill, totals: Totals, number: Int) -> Bool {
  totals.private_bytes.get(number) == bill.private_bytes
    and totals.share_bytes.get(number) == bill.share_bytes
    and totals.gift_bytes.get(number) == bill.gift_bytes
}

fn bills_for(tenants: [Tenant], totals: Totals) -> Map<Tenant, Bill> {
  proved require every j in 0..tenants.size {
    every i in 0..j { tenants[i] != tenants[j] }
  }

  claim result.size == tenants.size
  claim result.values().sum(bill => bill.private_bytes + bill.share_bytes + bill.gift_bytes)
    == totals.live_bytes
  claim every number, tenant in tenants {
    result.key_at(number) == tenant and is_bill_of(result.value_at(number), totals, number)
  }

  var bills = Map<Tenant, Bill>()
  bills.reserve(tenants.size)
  for number, tenant in tenants {
    invariant bills.size == number
    invariant every earlier in 0..number {
      bills.key_at(earlier) == tenants[earlier]
        and is_bill_of(bills.value_at(earlier), totals, earlier)
    }

    bills[tenant] = Bill {
      private_bytes: totals.private_bytes[number],
      share_bytes: totals.share_bytes[number],
      gift_bytes: totals.gift_bytes[number],
    }
  }

  // Only a bug could cause this, and nobody should be stopped on the strength of a wrong bill.
  if bills.values().sum(bill => bill.private_bytes + bill.share_bytes + bill.gift_bytes)
      != totals.live_bytes {
    panic("the bills don't add up to the live bytes")
  }

  bills
}

fn roots_in(accounts: Map<Tenant, Account>) -> List<read Roots> {
  List.filled_by(accounts.size, number => accounts.value_at(number).roots)
}

fn gift_view(gifts: GiftTable, accounts: Map<Tenant, Account>) -> GiftView {
  from gifts

  GiftView {
    slots: gift_roots_in(gifts, accounts),
    numbers: gifts.numbers,
    payers: payers_of(gifts, accounts),
  }
}

fn payers_of(gifts: GiftTable, accounts: Map<Tenant, Account>) -> List<Int?> {
  gifts.in_use.map(index => payer_of(gifts.entries[index], accounts))
}

fn payer_of(entry: Entry, accounts: Map<Tenant, Account>) -> Int? {
  if entry.stage is :revoked { none } else { accounts.position(Tenant { id: entry.giver }) }
}

// A different number for each slot.
inline fn rank_of(slot: Slot) -> Int { (Int(slot.gift) - (1 << 31)) * (1 << 32) + slot.target }

// Sorting the slots hides which were offers and which were roots.
fn gift_roots_in(gifts: GiftTable, accounts: Map<Tenant, Account>) -> List<Slot> {
  claim every slot: Slot {
    result.has(slot) == (is_on_offer(gifts, accounts, slot) or is_gift_root(accounts, slot))
  }

  claim every j in 0..result.size {
    every i in 0..j { rank_of(result[i]) < rank_of(result[j]) }
  }

  var slots = List<Slot>()
  for number, index in gifts.in_use {
    invariant every slot: Slot {
      slots.has(slot) == (is_on_offer(gifts, accounts, slot) and gifts.numbers[slot.gift] < number)
    }

    entry = gifts.entries[index]
    if entry.stage is :offered(target) and accounts.has(Tenant { id: entry.giver }) {
      slots.push(Slot { target, gift: index })
    }
  }

  for number in 0..accounts.size {
    invariant every slot: Slot {
      slots.has(slot)
        == (is_on_offer(gifts, accounts, slot)
          or any n in 0..number { accounts.value_at(n).gift_roots.holds(slot) })
    }

    accounts.value_at(number).gift_roots.add_slots_to(edit slots)
  }

  slots.sort_by_int(rank_of)
  slots.dedup()
  slots
}

proof fn path_stays_inside(store: Store, objects: Bits, path: [u32]) {
  claim if store.is_closed(objects)
      and path.size > 0
      and objects.contains(path[0])
      and every at in 1..path.size { store.refers(path[at - 1], path[at]) } {
    every at in 0..path.size { objects.contains(path[at]) }
  }
}
