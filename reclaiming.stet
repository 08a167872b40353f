// Frees what only the stopped tenants kept, by marking again from all that the others keep.
part of tenantheap

// Returns the total size of what it frees. This has to come after the sweep, so that only live
// slots are left.
fn TenantHeap.stop_and_reclaim(edit self, stopped: [Tenant]) -> Int {
  claim result == old @store.bytes - @store.bytes and (result == 0 or not stopped.is_empty())
  claim identical(@gifts, old @gifts) and @last_id == old @last_id
  claim if stopped.is_empty() {
    identical(self, old self)
  } else {
    @store.is_swept_from(old @store, @collector.marks.marked)
      and @collector.marks.fit(@collector.summaries, @store)
      and @collector.summaries.cover_no_more_than(old @collector.summaries)
  }

  claim every tenant: Tenant {
    if stopped.has(tenant) {
      not @accounts.has(tenant)
    } else {
      identical(@accounts.get(tenant), (old @accounts).get(tenant))
    }
  }

  claim every tenant: Tenant {
    every path: List<u32> {
      if (old self).holds(tenant, path) and not stopped.has(tenant) {
        every object in path { @store.is_live(object) }
      }
    }
  } by {
    path_stays_inside(old @store, @collector.marks.marked, path)
  }

  claim every slot: Slot {
    if (old self).has_gift_slot(slot) { @backs(slot) } else { not @has_gift_slot(slot) }
  }

  if stopped.is_empty() { return 0 }

  // The tenants keep the numbers that their objects are labeled with, or only one core could mark.
  tenants = @accounts.keys()

  // A running giver keeps all that it was billed for, so the view still has the stopped tenants'
  // gift roots. It only loses their own gifts.
  var view = gift_view(@gifts, @accounts)
  stop(edit @accounts, stopped)
  view.payers = payers_left(view.payers, tenants.map(tenant => @accounts.has(tenant)))

  no_roots = Roots.new()
  @collector.reclaim(edit @store, roots_left(tenants, @accounts, no_roots), view)
}

fn payers_left(payers: [Int?], is_running: [Bool]) -> List<Int?> {
  payers.map(payer => if payer is some(number) and is_running[number] { payer } else { none })
}

fn roots_left(
  tenants: [Tenant],
  accounts: Map<Tenant, Account>,
  no_roots: Roots,
) -> List<read Roots> {
  tenants.map(tenant => {
    if accounts.get(tenant) is some(account) { account.roots } else { no_roots }
  })
}
