// Frees what only the stopped tenants kept, by marking again from all that the others keep.
part of tenantheap

// Returns the total size of what it frees. This has to come after the sweep, so that only live
// slots are left.
fn TenantHeap.stop_and_reclaim(edit self, stopped: [Tenant]) -> Int {
  if stopped.is_empty() { return 0 }

  // The tenants keep the numbers that their objects are labeled with, or only one core could mark.
  tenants = @accounts.keys()
  payers = payers_of(@gifts, @accounts)

  // A running giver keeps all that it was billed for, so a reference to its gift still counts if
  // it's in a stopped tenant's root or object.
  slots = gift_roots_in(@gifts, @accounts)
  stop(edit @accounts, stopped)
  view = GiftView {
    slots,
    numbers: @gifts.numbers,
    payers: payers_left(payers, tenants.map(tenant => @accounts.has(tenant))),
    counts_every_slot: true,
  }

  no_roots = Roots.new()
  @collector.reclaim(edit @store, roots_left(tenants, @accounts, no_roots), view)
}

fn payers_left(payers: [Int?], is_running: [Bool]) -> List<Int?> {
  payers.map(payer => if payer is some(number) and is_running[number] { payer } else { none })
}

fn roots_left(
  tenants: [Tenant],
  accounts: Map<Tenant, Account>,
  no_roots: Roots,
) -> List<read Roots> {
  tenants.map(tenant => {
    if accounts.get(tenant) is some(account) { account.roots } else { no_roots }
  })
}
