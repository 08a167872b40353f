// Runs the phases of a collection.
import ./bits { Bits }
import ./commons { Commons }
import ./components
import ./gift_trace { GiftView, Given, is_live_slot }
import ./marking { Marks, Pass }
import ./objects { Slot, Store, by_gift }
import ./regions
import ./roots { Roots }
import ./shares { Ledger }
import ./sharing { Search, Shared }
import ./splits { LoneSplit, Split }
import ./summaries { Summaries }
import ./summarizing
import ./tenant_trace

// The lists of bytes have an item for each tenant.
pub data Totals {
  private_bytes: List<Int>,
  share_bytes: List<Int>,
  gift_bytes: List<Int>,
  shared_bytes: Int,
  live_bytes: Int,
  freed_bytes: Int,
  // For each gift's entry that's in use, whether anything that's live still names it.
  is_referred_to: List<Bool>,
  commons: Commons,
}

pub type Collector { pub readonly marks: Marks, pub readonly summaries: Summaries }
  claim @summaries.agree_with(@marks.labels)

pub fn Collector.new() -> Collector {
  claim result.summaries.all.is_empty()

  Collector { marks: Marks {}, summaries: Summaries.new() }
}

// This has to be called whenever one of an object's slots is written.
pub inline fn Collector.note_write(edit self, object: u32) {
  @summaries.note_write(@marks.labels, object)
}

// The running tenants are numbered from 0. `roots` has their ordinary roots.
pub fn Collector.collect(
  edit self,
  edit store: Store,
  roots: [read Roots],
  gifts: GiftView,
) -> Totals {
  proved require @summaries.are_sealed(store) and gifts.has_payers_below(roots.size)
  claim @marks.fit(@summaries, store)

  claim every tenant, amount in result.gift_bytes { amount == 0 or gifts.payers.has(some(tenant)) }

  // Just the marked objects are left.
  claim store.is_swept_from(old store, @marks.marked)
    and result.live_bytes == store.bytes
    and result.freed_bytes == old store.bytes - store.bytes

  claim is_enough(@marks.marked, old store, roots, gifts, :billing)
  claim every slot: Slot {
    if is_live_slot(slot, old store, gifts, @marks.marked, :billing) {
      gifts.is_among(slot.gift, result.is_referred_to)
    }
  }

  tenant_count = roots.size
  Traced { held_bytes, given, shared } =
    mark(store, edit @marks, edit @summaries, roots, gifts, :billing)
  (ledger, commons) = bill_keepers(store, edit @marks, edit @summaries, shared, tenant_count)
  freed_bytes = store.sweep(@marks.marked)
  Totals {
    private_bytes: List.filled_by(tenant_count, n => held_bytes[n] + ledger.sole_bytes[n]),
    share_bytes: ledger.share_bytes(),
    shared_bytes: ledger.shared_bytes,
    gift_bytes: bill_givers(gifts.payers, given.bytes, ledger),
    live_bytes: store.bytes,
    freed_bytes,
    is_referred_to: given.is_referred_to,
    commons,
  }
}

// Marks and sweeps again after `collect`, and returns the total size of what it frees.
pub fn Collector.reclaim(
  edit self,
  edit store: Store,
  roots: [read Roots],
  gifts: GiftView,
) -> Int {
  proved require @summaries.are_sealed(store) and gifts.has_payers_below(roots.size)
  claim @marks.fit(@summaries, store) and @summaries.cover_no_more_than(old @summaries)
  claim store.is_swept_from(old store, @marks.marked) and result == old store.bytes - store.bytes
  claim is_enough(@marks.marked, old store, roots, gifts, :reclaiming)

  _ = mark(store, edit @marks, edit @summaries, roots, gifts, :reclaiming)
  store.sweep(@marks.marked)
}

// The marked objects include all that the roots, the gifts in force and they themselves refer to.
pub spec fn is_enough(
  marked: Bits,
  store: Store,
  roots: [read Roots],
  gifts: GiftView,
  pass: Pass,
) -> Bool {
  store.is_closed(marked)
    and (every tenant in roots {
      every object: u32 {
        if object > by_gift and tenant.holds(Slot { target: object }) { marked.contains(object) }
      }
    })
    and every slot: Slot {
      if is_live_slot(slot, store, gifts, marked, pass) {
        marked.contains(slot.target) or not gifts.is_in_force(slot.gift)
      }
    }
}

// Each tenant's bytes, as a holder and as a giver, leave out what's in `shared`.
type Traced { held_bytes: List<Int>, given: Given, shared: Shared }

// Marks the live objects.
fn mark(
  store: Store,
  edit marks: Marks,
  edit summaries: Summaries,
  roots: [read Roots],
  gifts: GiftView,
  pass: Pass,
) -> Traced {
  proved require summaries.agree_with(marks.labels) and summaries.are_sealed(store)
  proved require gifts.has_payers_below(roots.size)
  claim marks.fit(summaries, store) and is_enough(marks.marked, store, roots, gifts, pass)
  claim pass is :billing or summaries.cover_no_more_than(old summaries)
  claim every object in result.shared.nodes.objects { marks.marked.contains(object) }
  claim every slot: Slot {
    if is_live_slot(slot, store, gifts, marks.marked, pass) {
      gifts.is_among(slot.gift, result.given.is_referred_to)
    }
  }

  summaries.drop_stale(store)
  marks.reset(store, summaries)
  var findings = tenant_trace.trace(store, edit marks, edit summaries, roots, pass)
  var search = Search.new(store, edit marks, edit summaries, edit findings)
  var given =
    gift_trace.trace(store, edit marks, edit summaries, edit search, gifts, roots.size, pass)
  search.refund(edit findings.claimed_bytes, edit given.bytes)
  shared = search.finish(store, edit marks, edit summaries)
  Traced { held_bytes: findings.claimed_bytes, given, shared }
}

// Splits the shared objects among their keepers, and summarizes them.
fn bill_keepers(
  store: Store,
  edit marks: Marks,
  edit summaries: Summaries,
  take shared: Shared,
  tenant_count: Size,
) -> (Ledger, Commons) {
  proved require marks.fit(summaries, store)
    and every object in shared.nodes.objects { marks.marked.contains(object) }
  claim marks.fit(summaries, store) and marks.marked == (old marks).marked

  var ledger = Ledger.new(tenant_count)
  lone = LoneSplit.new(summaries.all.map(summary => summary.bytes), take shared.lone_entrances)
  ledger.charge_lone(lone)
  summarizing.drop_private(edit summaries, lone.keeper_counts)

  var found = components.find(take shared.graph)
  for edit approach in shared.approaches { approach.node = found.of_node[approach.node] }
  (merged, entrances) = regions.for_tenants(take found.graph, take shared.approaches, tenant_count)
  split = Split.new(merged, entrances, tenant_count)
  ledger.charge(split)

  var summary_counts = copy lone.keeper_counts
  summarizing.update(
    store,
    edit marks,
    edit summaries,
    shared.nodes,
    found.of_node,
    split,
    edit summary_counts,
  )
  summaries.pack(store, edit marks.labels, edit summary_counts)
  commons = Commons {
    split,
    lone,
    objects: shared.nodes.objects,
    component_of: found.of_node,
    summary_counts,
  }

  (ledger, commons)
}

// Adds up what each giver keeps alone and doesn't hold.
fn bill_givers(payers: [Int?], claimed_bytes: [Int], ledger: Ledger) -> List<Int> {
  claim result.size == claimed_bytes.size
  claim every tenant, amount in result { amount == 0 or payers.has(some(tenant)) }

  var gift_bytes = List.filled(claimed_bytes.size, 0)
  for payer in payers {
    if payer is some(tenant) {
      gift_bytes[tenant] = claimed_bytes[tenant] + ledger.given_bytes[tenant]
    }
  }

  gift_bytes
}
