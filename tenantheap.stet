// A simulated heap that many tenants share, with a collector that bills each of them for the bytes
// that it keeps reachable.
//
// The host, which runs the tenants' scripts, makes every call. Handles are small values that can be
// copied freely. One that has gone stale is refused, but nothing ties a handle to one heap, so use
// it only with the heap that it came from.

pub module

part collecting, quotas, statements, reclaiming, rules, proofs/same_bills

import ./heap/bits { Bits }
import ./heap/census { Census }
import ./heap/collector { Collector, Totals }
import ./heap/commons { Commons }
import ./heap/gift_trace { GiftView }
import ./heap/gifts { Entry, GiftTable }
import ./heap/inheriting { Verdict, inherited_bytes }
import ./heap/itemizing { Request }
import ./heap/lines { Arrival }
import ./heap/objects { Slot, Store, empty_slot, null, ordinary }
import ./heap/roots { Roots }

pub type Tenant { id: Int }

// Refers to an object. A Ref doesn't keep its object alive until it's put in a root, or in a slot
// of an object that's reachable.
pub type Ref { index: u32, generation: u32, gift: Gift }

// Whether this Ref came by way of a gift, and so is read-only and may be revoked.
pub fn Ref.is_gift(self) -> Bool { @gift.index != ordinary }

// A reference that a tenant holds directly, such as a global variable.
pub type Root { tenant: Tenant, is_gift: Bool, place: Int, id: Int }

pub type Gift { index: u32, generation: u32 }
  claim @index != ordinary or @generation == 0

// What an ordinary Ref has for its gift. An optional would make every Ref larger.
const no_gift = Gift { index: ordinary, generation: 0 }

Tenant is Equal
Gift is Equal
Ref is Equal
Root is Equal

// Why a call was refused. A call that's refused changes nothing.
pub table Refusal  | message: Str {
  tenant_gone      | "the tenant has been stopped or removed"
  freed            | "the object has been freed"
  released         | "the root has been released"
  no_such_slot     | "the object has no such slot"
  gift_ended       | "the gift has been revoked, or has lapsed"
  already_accepted | "the gift has already been accepted"
  read_only        | "a gift can't be changed, or offered as the receiver's own"
  too_large        | "an object has to be smaller than 4 GiB"
  full             | "the heap has no room for more objects, slots or gifts"
}

Refusal is Shown {
  fn text(self) -> Text { @message }
}

// A tenant keeps the objects that it holds, and those that its gifts in force reach.
pub data Bill {
  // The objects that the tenant holds, and that no other keeps.
  private_bytes: Int,
  // The tenant's part of the objects that it keeps with others. Each is split equally.
  share_bytes: Int,
  // The objects that the tenant keeps only through its gifts, and that no other keeps.
  gift_bytes: Int,
}

pub fn Bill.total(self) -> Int { @private_bytes + @share_bytes + @gift_bytes }

// The claims use this in place of `total`, so that a slip in that can't change them too.
spec fn amount_due(bill: Bill) -> Int { bill.private_bytes + bill.share_bytes + bill.gift_bytes }

// The tenant is over its quota, and is still running.
pub data Warning {
  bytes_over: Int,
  // How much its bill rises because this collection has stopped its neighbors, to the nearest byte.
  // To get within its quota, it has to save this as well as the bytes over.
  inherited_bytes: Int = 0,
  // How many more it can have in a row. With none left, its next bill has to be within its quota.
  warnings_left: Int,
}

// What a tenant can drop, by `release` or `revoke`.
pub type Source = root(Root) | gift(Gift)

// The bytes are the tenant's part of the objects that it keeps through this source and no other.
pub data Line { source: Source, bytes: Int }

// Each amount is less than a byte from exact, and they add up to the bill's total.
pub data Statement {
  // There's one for each of the tenant's ordinary roots and its own gifts in force, largest first.
  lines: List<Line>,
  // The tenant's part of the objects that two or more of its lines reach.
  overlap_bytes: Int,
}

// What a collection found. It describes the heap as it was billed, before anyone was stopped.
pub data Report {
  live_bytes: Int,
  // The garbage, which nobody kept.
  freed_bytes: Int,
  // The part of live_bytes that only the stopped tenants kept, which has been freed as well.
  reclaimed_bytes: Int,
  // The part of live_bytes that two or more tenants keep.
  shared_bytes: Int,
  // Every tenant that was running has a bill, even if it has now been stopped.
  bills: Map<Tenant, Bill>,
  warnings: Map<Tenant, Warning>,
  // For those that were warned, and those that the host asked about, even if they've been stopped.
  statements: Map<Tenant, Statement>,
  // These were over quota, and past their margins or out of warnings. The heap has dropped their
  // roots, ended their gifts and reclaimed their memory, and the host should end their scripts.
  stopped: List<Tenant>,
}

type Account {
  quota: Size,
  grace: Size = 0,
  margin: Size = 0,
  warnings_in_a_row: Size = 0,
  wants_statement: Bool = false,
  roots: Roots,
  // The roots that refer by way of gifts are kept apart, so the tenants' trace never sees them.
  gift_roots: Roots,
}

pub type TenantHeap {
  store: Store,
  accounts: Map<Tenant, Account>,
  gifts: GiftTable,
  collector: Collector,
  // Ids are never reused, so a stale handle can't find something newer.
  last_id: Int,
}
  // The claims that a caller relies on come first. rules.stet defines their words.
  // A call that's refused changes nothing.
  claim every pub method {
    if fails { identical(self, old self) }
  }

  // Objects

  // Whoever else is stopped or removed, a running tenant goes on holding all that it did, and
  // that's just as it was.
  claim every pub method except [set, release] {
    every tenant: Tenant {
      every path: List<u32> {
        if (old self).holds(tenant, path) and @is_running(tenant) {
          (every object in path {
            @store.is_live(object) and @store.has_same(old @store, object)
          }) and @holds(tenant, path)
        }
      }
    }
  }
  // Only a collection frees an object, even if no tenant holds it.
  claim every pub method except [collect] {
    every object: u32 {
      if (old @store).is_live(object) { @store.has_same_shape(old @store, object) }
    }
  }
  // Only `set` changes one.
  claim every pub method except [set] {
    every object: u32 {
      if (old @store).is_live(object) and @store.is_live(object) {
        @store.has_same(old @store, object)
      }
    }
  }

  // Tenants

  // Only these calls stop a tenant.
  claim every pub method except [remove_tenant, collect] {
    every tenant, _ in old @accounts { @accounts.has(tenant) }
  }
  // Only this one changes a quota.
  claim every pub method except [set_quota] {
    every tenant, account in old @accounts {
      if @accounts.get(tenant) is some(now) { now.quota == account.quota }
    }
  }
  // Only this one changes a grace or a margin.
  claim every pub method except [set_grace] {
    every tenant, account in old @accounts {
      if @accounts.get(tenant) is some(now) { now.has_grace(account.grace, account.margin) }
    }
  }
  // Only a collection adds to a run of warnings, or ends one.
  claim every pub method except [collect] {
    every tenant, account in old @accounts {
      if @accounts.get(tenant) is some(now) { now.warnings_in_a_row == account.warnings_in_a_row }
    }
  }
  // A request for a statement lasts until the next collection, and nothing else makes one.
  claim every pub method except [request_statement, collect] {
    every tenant: Tenant {
      @is_asked_about(tenant) == ((old self).is_asked_about(tenant) and @is_running(tenant))
    }
  }

  // Roots

  // A running tenant keeps each root until it's released, even one that refers by way of a gift.
  claim every pub method except [release] {
    every root: Root {
      if (old self).slot_in(root) is some(slot) and @is_running(root.tenant) {
        @slot_in(root) == slot
      }
    }
  }
  // Only these calls make a root, so nobody comes to pay for one that they didn't ask for.
  claim every pub method except [hold, accept] {
    every root: Root { not @has_new_root(old self, root) }
  }
  // If a root can be read after a call, and isn't new, it could be read before and gave the same
  // Ref. So it always gives what `hold` or `accept` put in it.
  claim every pub method {
    every root: Root {
      if @read_root(root) returns now and not @has_new_root(old self, root) {
        (old self).read_root(root) returns before and now == before
      }
    }
  }

  // Gifts

  // A gift that something still refers to ends only if it's revoked, or its giver goes.
  claim every pub method except [revoke] {
    every slot: Slot {
      if (old self).has_gift_at(slot.gift)
          and (is_on_offer(old @gifts, old @accounts, slot) or @has_gift_slot(slot)) {
        @has_gift_at(slot.gift)
          or not @is_running(Tenant { id: (old @gifts).entries[slot.gift].giver })
      }
    }
  }
  // An offer stays an offer of the same object until it's accepted, and is never on offer again.
  claim every pub method except [accept] {
    every gift: Gift { @keeps_stage(old self, gift) }
  }

  // Handles

  // A Ref goes on meaning the same object until it's stale, and then it's stale for good.
  claim every pub method {
    every ref: Ref {
      if (old self).can_use(ref) and not @is_stale_ref(ref) {
        @can_use(ref) and @store.has_same_shape(old @store, ref.index)
      } else {
        not (old self).is_stale_ref(ref) or @is_stale_ref(ref)
      }
    }
  }
  // So does a Root, with what it holds.
  claim every pub method {
    every root: Root {
      if (old self).slot_in(root) is not none or (old self).is_stale_root(root) {
        @is_stale_root(root)
          or (@slot_in(root) is not none and @slot_in(root) == (old self).slot_in(root))
      }
    }
  }
  // So does a Gift, with its giver.
  claim every pub method {
    every gift: Gift {
      if (old self).is_in_force(gift) and not @is_stale_gift(gift) {
        @is_in_force(gift)
          and @gifts.entries[gift.index].giver == (old @gifts).entries[gift.index].giver
      } else {
        not (old self).is_stale_gift(gift) or @is_stale_gift(gift)
      }
    }
  }
  // A Tenant that has gone never runs again.
  claim every pub method {
    every tenant: Tenant {
      if (old self).is_stale_tenant(tenant) { @is_stale_tenant(tenant) }
    }
  }

  // The rest are internal, and the proofs of those above rest on them.

  // References

  // No ordinary reference dangles, in an object or in a root.
  claim every from: u32 {
    every to: u32 {
      if @store.refers(from, to) { @store.is_live(to) }
    }
  }
  claim every _, account in @accounts {
    every slot: Slot {
      if account.roots.holds(slot) { slot.gift == ordinary and @store.is_live(slot.target) }
    }
  }
  // A reference by way of a gift dangles only if that has ended. Even then its entry isn't reused.
  claim every slot: Slot {
    if @has_gift_slot(slot) { @backs(slot) }
  }
  claim every pub method {
    every slot: Slot {
      if (old self).has_gift_slot(slot) and @has_gift_slot(slot) {
        @gifts.entries[slot.gift].generation == (old @gifts).entries[slot.gift].generation
      }
    }
  }
  claim every _, slot in @store.gift_slots { slot.target != null }

  // Ids

  // No id is in use before it's given out.
  claim @last_id >= 0 and every entry in @gifts.entries { entry.giver <= @last_id }
  claim every tenant, account in @accounts {
    tenant.id <= @last_id
      and account.roots.has_no_id_above(@last_id)
      and account.gift_roots.has_no_id_above(@last_id)
  }

  // Summaries

  // What the collector remembers of a shared region leaves out none of its references.
  claim @collector.summaries.are_sealed(@store)
  // Its objects don't change unless that makes it stale, and only a collection can undo that.
  claim every pub method {
    every object: u32 {
      if (old @store).is_live(object) and @collector.summaries.rely_on(object) {
        @store.has_same(old @store, object)
      }
    }
  }
  claim every pub method except [collect] {
    @collector.summaries.are_no_fresher_than(old @collector.summaries)
  }

pub fn TenantHeap.new() -> TenantHeap {
  TenantHeap {
    store: Store.new(),
    accounts: Map(),
    gifts: GiftTable.new(),
    collector: Collector.new(),
    last_id: 0,
  }
}

fn TenantHeap.new_id(edit self) -> Int {
  @last_id += 1
  @last_id
}

// Tenants

// The quota is the largest bill, in bytes, that the tenant can have without being warned or
// stopped.
pub fn TenantHeap.add_tenant(edit self, quota: Size) -> Tenant {
  claim not (old self).is_running(result) and not (old self).is_stale_tenant(result)
  claim @accounts.get(result)?.quota == quota
  claim @accounts.get(result) is some(added)
    and added.has_grace(0, 0)
    and added.warnings_in_a_row == 0

  tenant = Tenant { id: @new_id() }
  @accounts[tenant] = Account { quota, roots: Roots.new(), gift_roots: Roots.new() }
  tenant
}

// The new quota applies from the next collection.
pub fn TenantHeap.set_quota(edit self, tenant: Tenant, quota: Size) fails Refusal {
  claim never panics
  claim fails == not (old self).is_running(tenant)
  claim if succeeds { @accounts.get(tenant)?.quota == quota }
  claim every other, account in old @accounts {
    other == tenant or @accounts.get(other)?.quota == account.quota
  }

  edit account = @accounts.get(tenant) else fail :tenant_gone
  account.quota = quota
}

// From the next collection, the tenant is warned and not stopped if it's over its quota by no more
// than `margin` bytes, up to `grace` times in a row. The warnings that it has had still count.
pub fn TenantHeap.set_grace(edit self, tenant: Tenant, grace: Size, margin: Size) fails Refusal {
  claim never panics
  claim fails == not (old self).is_running(tenant)
  claim if succeeds {
    @accounts.get(tenant) is some(now) and now.has_grace(grace, margin)
  }

  claim every other, account in old @accounts {
    other == tenant
      or (@accounts.get(other) is some(now) and now.has_grace(account.grace, account.margin))
  }

  edit account = @accounts.get(tenant) else fail :tenant_gone
  account.grace = grace
  account.margin = margin
}

// The next report will have the tenant's statement, unless it has been removed by then.
pub fn TenantHeap.request_statement(edit self, tenant: Tenant) fails Refusal {
  claim never panics
  claim fails == not (old self).is_running(tenant)
  claim every other: Tenant {
    @is_asked_about(other) == ((old self).is_asked_about(other) or (succeeds and other == tenant))
  }

  // Asking for a statement changes nobody's bill.
  claim if (old self).next_bills() returns unasked and @next_bills() returns asked {
    identical(asked, unasked)
  }

  spec before = self

  if not @is_running(tenant) { fail :tenant_gone }
  @accounts[tenant].wants_statement = true
  proof bills_are_the_same(before, self)
}

// Drops the roots of a tenant that's leaving, and ends its gifts.
pub fn TenantHeap.remove_tenant(edit self, tenant: Tenant) fails Refusal {
  claim never panics
  claim fails == not (old self).is_running(tenant)
  claim every other: Tenant {
    @is_running(other) == (other != tenant and (old self).is_running(other))
  }

  _ = @accounts.swap_remove(tenant) else fail :tenant_gone
}

pub fn TenantHeap.is_running(self, tenant: Tenant) -> Bool { @accounts.has(tenant) }

// Objects

// Makes an object with empty slots. `bytes` is the whole size that's billed for it, so include
// whatever its header and its slots should cost. It doesn't matter which tenant asked.
pub inline fn TenantHeap.allocate(edit self, bytes: Size, slots: Size = 0) -> Ref fails Refusal {
  claim if bytes >= 1 << 32 {
    fails :too_large
  } else {
    succeeds or (fails :full and not (old @store).has_room_for(slots))
  }

  // The object is new, and nothing of an earlier one shows through.
  claim if succeeds {
    @can_use(result)
      and not (old self).can_use(result)
      and not result.is_gift()
      and @store.size(result.index) == bytes
      and @store.slot_count(result.index) == slots
      and every slot in 0..slots { @store.target(result.index, slot) == null }
  }

  size = u32.of(bytes) else fail :too_large
  index = @store.allocate(size, slots) else fail :full
  @ref_to(index, no_gift)
}

// The total size of the objects that haven't been freed, including any garbage. A host can use this
// to decide when to collect.
pub fn TenantHeap.allocated_bytes(self) -> Int {
  claim result == @store.cells.total_size()

  @store.bytes
}

// Whether a Ref can still be used.
pub fn TenantHeap.is_valid(self, ref: Ref) -> Bool {
  claim never panics
  claim result == @can_use(ref)
  claim if @is_stale_ref(ref) { not result }

  @refusal(ref) is none
}

pub inline fn TenantHeap.size_of(self, object: Ref) -> Int fails Refusal {
  claim never panics
  claim if @can_use(object) { succeeds and result == @store.size(object.index) } else { fails }

  @check(object)
  @store.size_of(object.index)
}

pub inline fn TenantHeap.slot_count(self, object: Ref) -> Int fails Refusal {
  claim never panics
  claim if @can_use(object) {
    succeeds and result == @store.slot_count(object.index)
  } else {
    fails
  }

  @check(object)
  @store.targets_of(object.index).size
}

// Reads a slot, or returns none if it's empty. What's read from a gift is part of the same gift, so
// a receiver can't come to pay for a piece of one, or keep a piece after it's revoked.
pub inline fn TenantHeap.get(self, object: Ref, slot: Int) -> Ref? fails Refusal {
  claim succeeds
    == (@can_use(object)
      and 0 <= slot < @store.slot_count(object.index)
      and (if @store.gift_in(object.index, slot) is some(stored) {
        @has_gift_at(stored.gift)
      } else {
        true
      }))

  claim if succeeds {
    (result is none) == (@store.target(object.index, slot) == null)
  }

  claim if succeeds and result is some(found) { @can_use(found) }

  // It's part of the object's gift, unless what was stored in the slot was itself part of one. So
  // nothing that's read from a gift is an ordinary reference.
  claim if succeeds and result is some(found) {
    stored = @store.slot(object.index, slot)
    found.index == stored.target
      and if stored.gift == ordinary {
        found.gift == object.gift
      } else {
        found.gift.index == stored.gift and @is_in_force(found.gift)
      }
  }

  if not 0 <= slot < @slot_count(object) { fail :no_such_slot }
  found = @store.slot(object.index, slot)
  if found.target == null { none } else { @read_slot(found, object.gift) }
}

// Writes a slot, or empties it if the value is none.
pub inline fn TenantHeap.set(edit self, object: Ref, slot: Int, value: Ref?) fails Refusal {
  // A receiver can't run up the giver's bill by writing to a gift.
  claim succeeds
    == (not object.is_gift()
      and (old self).can_use(object)
      and 0 <= slot < (old @store).slot_count(object.index)
      and (if value is some(ref) { (old self).can_use(ref) } else { true }))

  // It's read back as it was, so a piece of a gift is still part of that gift.
  claim if succeeds { @get(object, slot) == value }

  // It touches no other slot, and no root.
  claim every index: u32 {
    every at: Int {
      (index == object.index and at == slot) or @store.has_same_slot(old @store, index, at)
    }
  }

  claim identical(@accounts, old @accounts)

  if not 0 <= slot < @slot_count(object) { fail :no_such_slot }
  if object.is_gift() { fail :read_only }
  stored = if value is some(ref) { @slot_for(ref) } else { empty_slot }
  @store.set_slot(object.index, slot, stored)
  @collector.note_write(object.index)
}

inline fn TenantHeap.refusal(self, ref: Ref) -> Refusal? {
  if ref.is_gift() and not @is_in_force(ref.gift) { return :gift_ended }
  if @store.has(ref.index, ref.generation) { none } else { :freed }
}

inline fn TenantHeap.check(self, ref: Ref) fails Refusal {
  if @refusal(ref) is some(reason) { fail reason }
}

fn TenantHeap.ref_to(self, index: u32, gift: Gift) -> Ref {
  Ref { index, generation: @store.generation_of(index), gift }
}

// outer_gift is the gift that the slot's object was reached by, if any.
fn TenantHeap.read_slot(self, slot: Slot, outer_gift: Gift) -> Ref fails Refusal {
  if slot.gift == ordinary { return @ref_to(slot.target, outer_gift) }

  // Once a gift has ended, its slots' targets may have been freed and reused.
  gift = @gift_at(slot.gift)
  if not @is_in_force(gift) { fail :gift_ended }
  @ref_to(slot.target, gift)
}

fn TenantHeap.gift_at(self, index: u32) -> Gift {
  Gift { index, generation: @gifts.entries[index].generation }
}

fn TenantHeap.slot_for(self, ref: Ref) -> Slot fails Refusal {
  @check(ref)
  Slot { target: ref.index, gift: ref.gift.index }
}

// Roots

// Gives a tenant a root, which keeps the object and all that it reaches alive.
pub fn TenantHeap.hold(edit self, tenant: Tenant, object: Ref) -> Root fails Refusal {
  claim succeeds == ((old self).is_running(tenant) and (old self).can_use(object))

  // It's read back as it was, so a piece of a gift is still part of that gift.
  claim if succeeds { @read_root(result) == object }

  // It's this tenant that holds the object, and no other root is made.
  claim if succeeds and not object.is_gift() { @holds(tenant, [object.index]) }
  claim if succeeds {
    result.tenant == tenant
      and every root: Root { @has_new_root(old self, root) == (root == result) }
  }

  if not @is_running(tenant) { fail :tenant_gone }
  slot = @slot_for(object)
  id = @new_id()
  edit account = @accounts[tenant]
  edit roots = if object.is_gift() { account.gift_roots } else { account.roots }
  Root { tenant, is_gift: object.is_gift(), place: roots.add(id, slot), id }
}

pub fn TenantHeap.read_root(self, root: Root) -> Ref fails Refusal {
  claim never panics
  claim if succeeds { @can_use(result) }
  claim if succeeds {
    @slot_in(root) == Slot { target: result.index, gift: result.gift.index }
  }

  claim succeeds
    == (@slot_in(root) is some(slot) and (slot.gift == ordinary or @has_gift_at(slot.gift)))

  account = @accounts.get(root.tenant) else fail :tenant_gone
  roots = if root.is_gift { account.gift_roots } else { account.roots }
  slot = roots.get(root.place, root.id) else fail :released
  @read_slot(slot, no_gift)
}

pub fn TenantHeap.release(edit self, root: Root) fails Refusal {
  claim never panics
  claim succeeds == ((old self).slot_in(root) is not none)
  claim @slot_in(root) is none
  claim @read_root(root) fails _

  // It touches no other root, and no object.
  claim every other: Root {
    other == root or @slot_in(other) == (old self).slot_in(other)
  }

  claim identical(@store, old @store)

  edit account = @accounts.get(root.tenant) else fail :tenant_gone
  edit roots = if root.is_gift { account.gift_roots } else { account.roots }
  if not roots.remove(root.place, root.id) { fail :released }
}

// Gifts

// Offers an object, and all that it reaches, for another tenant to use at the giver's expense. The
// giver pays as if it held it, whether or not it does. The gift ends when it's revoked or the giver
// is stopped or removed. Once it's accepted, it also lapses if a collection finds that nothing
// refers to it.
pub fn TenantHeap.offer(edit self, giver: Tenant, object: Ref) -> Gift fails Refusal {
  claim if (old self).is_running(giver) and (old self).can_use(object) and not object.is_gift() {
    succeeds or (fails :full and @gifts.entries.size >= 1 << 32)
  } else {
    fails
  }

  claim if succeeds {
    entry = @gifts.entries[result.index]
    @is_in_force(result)
      and not (old self).is_in_force(result)
      and entry.giver == giver.id
      and entry.stage == :offered(object.index)
  }

  if not @is_running(giver) { fail :tenant_gone }
  @check(object)
  if object.is_gift() { fail :read_only }
  index = @gifts.add(@last_id + 1, giver.id, object.index) else fail :full
  @last_id += 1
  @gift_at(index)
}

// Gives the receiver a root that refers to the gift, and costs it nothing. The Ref that it reads
// from the root can be stored and passed on like any other, and remains the giver's gift.
pub fn TenantHeap.accept(edit self, receiver: Tenant, gift: Gift) -> Root fails Refusal {
  claim succeeds
    == ((old self).is_running(receiver)
      and (old self).is_in_force(gift)
      and (old @gifts).entries[gift.index].stage is :offered(_))

  claim if succeeds {
    @read_root(result).gift == gift and @read_root(result).is_gift()
  }

  // The receiver gets what was offered, and only this offer is used up.
  claim if succeeds {
    (old @gifts).entries[gift.index].stage == :offered(@read_root(result).index)
      and @gifts.entries[gift.index].stage is :accepted
  }

  claim every other: Gift { other == gift or @keeps_stage(old self, other) }

  claim if succeeds {
    result.tenant == receiver
      and every root: Root { @has_new_root(old self, root) == (root == result) }
  }

  // Accepting a gift changes nobody's bill.
  claim if (old self).next_bills() returns unaccepted and @next_bills() returns accepted {
    identical(accepted, unaccepted)
  }

  spec before = self

  if not @is_running(receiver) { fail :tenant_gone }
  if not @is_in_force(gift) { fail :gift_ended }
  :offered(object) = @gifts.entries[gift.index].stage else fail :already_accepted
  root = @hold(receiver, @ref_to(object, gift))
  @gifts.set_stage(gift.index, :accepted)
  spec slot = Slot { target: object, gift: gift.index }
  prove @accounts.position(receiver) is some(n) and @accounts.value_at(n).gift_roots.holds(slot)

  // Every other offer is as it was.
  prove every other: Slot {
    other == slot
      or is_on_offer(@gifts, @accounts, other) == is_on_offer(before.gifts, before.accounts, other)
  }

  // So is every other gift root.
  prove every other: Slot {
    other == slot or is_gift_root(@accounts, other) == is_gift_root(before.accounts, other)
  }

  proof bills_are_the_same(before, self)
  root
}

// Breaks every reference that came by way of the gift, at once. It does nothing to one that has
// already ended, since a giver can't tell when a gift will lapse.
pub fn TenantHeap.revoke(edit self, gift: Gift) {
  claim never panics
  claim every ref: Ref {
    @can_use(ref) == ((old self).can_use(ref) and not (ref.is_gift() and ref.gift == gift))
  }

  if @is_in_force(gift) { @gifts.set_stage(gift.index, :revoked) }
}

pub fn TenantHeap.is_in_force(self, gift: Gift) -> Bool {
  claim never panics
  claim result
    == (@has_gift_at(gift.index) and @gifts.entries[gift.index].generation == gift.generation)

  entry = @gifts.entries.get(gift.index) else return false
  entry.generation == gift.generation
    and entry.stage is not :revoked
    and @is_running(Tenant { id: entry.giver })
}

// Collection

// Frees every object that no tenant can reach, bills the tenants for the rest, and warns or stops
// those whose bills are over their quotas. Then it frees what only the stopped ones kept.
pub fn TenantHeap.collect(edit self) -> Report {
  claim result.bills.values().sum(bill => bill.private_bytes + bill.share_bytes + bill.gift_bytes)
    == result.live_bytes

  // Those are the sizes of the objects that are left or were reclaimed, and the rest were freed.
  claim @allocated_bytes() == result.live_bytes - result.reclaimed_bytes
  claim result.freed_bytes == (old @store).cells.total_size() - result.live_bytes
  claim if result.stopped.is_empty() { result.reclaimed_bytes == 0 }

  // Only the giver of a gift that's in force pays for gifts.
  claim every tenant, bill in result.bills { bill.gift_bytes == 0 or (old self).is_giver(tenant) }

  // No bytes are put down to a tenant that had already gone.
  claim every tenant, _ in result.bills { (old self).is_running(tenant) }
  claim every tenant in result.stopped { (old self).is_running(tenant) }
  claim every tenant, _ in result.warnings { (old self).is_running(tenant) }

  // A tenant that's over its quota is stopped exactly if it's past its margin or out of warnings,
  // and is otherwise warned. Those that aren't stopped keep every root.
  claim every tenant, account in old @accounts {
    result.bills.get(tenant) is some(bill)
      and account.is_right_warning(bill, result.warnings.get(tenant))
      and if account.is_stopped_by(bill) {
        result.stopped.has(tenant) and not @is_running(tenant)
      } else {
        not result.stopped.has(tenant)
          and @accounts.get(tenant) is some(now)
          and now.is_carried_on_from(account, bill)
      }
  }

  // Nothing is inherited unless somebody is stopped.
  claim every _, warning in result.warnings {
    warning.inherited_bytes == 0 or not result.stopped.is_empty()
  }

  // Nobody is stopped within their quota, or by the collection that warns them. Nobody runs on over
  // their quota without being told, or by more than the host allowed.
  claim every tenant, account in old @accounts {
    result.bills.get(tenant) is some(bill)
      and @is_running(tenant) == (amount_due(bill) <= account.quota or result.warnings.has(tenant))
      and (amount_due(bill) <= account.quota + account.margin or not @is_running(tenant))
  }

  // It uses up at most one of a tenant's warnings, and none without saying so.
  claim every tenant, account in old @accounts {
    if @accounts.get(tenant) is some(now) {
      now.warnings_in_a_row <= account.warnings_in_a_row + Int(result.warnings.has(tenant))
    }
  }

  // There's a statement for each tenant that's warned or was asked about, and for no other.
  claim every tenant: Tenant {
    result.statements.has(tenant)
      == (result.warnings.has(tenant) or (old self).is_asked_about(tenant))
  }

  claim every tenant, statement in result.statements {
    result.bills.get(tenant) is some(bill)
      and statement.adds_up_to(bill)
      and statement.is_largest_first()
  }

  // A statement names only its tenant's own roots and gifts. If that's still running, it names
  // just those that it has now.
  claim every tenant, statement in result.statements {
    every source: Source {
      (not statement.names(source) or (old self).is_source_of(tenant, source))
        and (not @is_running(tenant) or statement.names(source) == @is_source_of(tenant, source))
    }
  }

  // No gift outlasts a giver who could pay for it.
  claim every gift: Gift {
    if @is_in_force(gift) {
      not result.stopped.has(Tenant { id: @gifts.entries[gift.index].giver })
    }
  }

  // A running giver's gift is still in force and can still be read, even if its receiver is
  // stopped.
  claim every slot: Slot {
    if (old self).has_gift_at(slot.gift)
        and (old self).is_received(slot)
        and @is_running(Tenant { id: (old @gifts).entries[slot.gift].giver }) {
      @is_in_force((old self).gift_at(slot.gift)) and @store.is_live(slot.target)
    }
  }

  totals = @mark_and_sweep()
  bills = bills_for(@accounts.keys(), totals)
  verdicts = judge(@accounts, bills)
  warnings = warnings_for(@accounts, bills, verdicts, totals.commons)
  owed = owed_statements(@accounts, verdicts)
  stopped = tenants_to_stop(@accounts, verdicts)
  record_verdicts(edit @accounts, verdicts)
  prove every tenant: Tenant {
    every source: Source {
      if @is_source_of(tenant, source) { (old self).is_source_of(tenant, source) }
    }
  }

  statements = @statements_for(owed, bills, take totals.commons)
  reclaimed_bytes = @stop_and_reclaim(stopped)

  // What's left has come through both sweeps unchanged.
  prove every object: u32 {
    if @store.is_live(object) { @store.has_same(old @store, object) }
  }

  Report {
    live_bytes: totals.live_bytes,
    freed_bytes: totals.freed_bytes,
    reclaimed_bytes,
    shared_bytes: totals.shared_bytes,
    bills,
    warnings,
    statements,
    stopped,
  }
}
