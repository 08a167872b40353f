// The part of a collection that marks what lives only because of gifts.
//
// It comes after the tenants' trace, and leaves the objects that they hold alone, which is why a
// gift can't add to anyone's private or shared bytes. Here a holder is a gift's index.
import parallel
import ./bits { Bits }
import ./frontier { Frontier, Visit }
import ./marking { Claims, Job, Marks, Run }
import ./objects { Place, Slot, Store, by_gift }

// All that a collection is told about the gifts. It can't tell an offer from the root that
// accepting it would make, which is why that can't change a bill.
pub data GiftView {
  // The offers, and the roots that refer by way of gifts.
  slots: List<Slot> = [],
  // For each entry in the table of gifts, its id, and its giver's number if it's in force.
  ids: List<Int> = [],
  payers: List<Int?> = [],
}

// These lists have an item for each entry in the table of gifts.
pub data Given {
  // What each gift's giver has to pay for it.
  bytes: List<Int>,
  // Whether a root, an offer or a live object names the entry, even if its gift has ended.
  is_referred_to: List<Bool>,
}

pub spec fn GiftView.is_in_force(self, gift: u32) -> Bool { @payers.get(gift) is some(some(_)) }

// The slot's gift keeps its entry, and its target too if it's in force.
pub spec fn Given.keeps(self, slot: Slot, gifts: GiftView, marked: Bits) -> Bool {
  @is_referred_to.get(slot.gift) == true
    and (marked.contains(slot.target) or not gifts.is_in_force(slot.gift))
}

// One of the view's slots, or of a marked object's.
pub spec fn is_live_slot(slot: Slot, store: Store, gifts: GiftView, marked: Bits) -> Bool {
  gifts.slots.has(slot) or any place: Place {
    marked.contains(place.object) and store.gift_slots.get(place) == slot
  }
}

spec fn lead_to(visits: [Visit], object: u32) -> Bool {
  any visit in visits { visit.object == object }
}

// All that the newly marked objects refer to is marked, or is among the visits.
spec fn is_closed_but_for(visits: [Visit], store: Store, marked: Bits, before: Bits) -> Bool {
  every from: u32 {
    every to: u32 {
      if store.refers(from, to) and marked.contains(from) and not before.contains(from) {
        marked.contains(to) or lead_to(visits, to)
      }
    }
  }
}

pub fn trace(store: Store, edit marks: Marks, gifts: GiftView) -> Given {
  proved require store.is_closed(marks.marked)
  claim marks.extends(old marks) and store.is_closed(marks.marked)
  claim every slot: Slot {
    if is_live_slot(slot, store, gifts, marks.marked) { result.keeps(slot, gifts, marks.marked) }
  }

  var slots = copy gifts.slots
  held = copy marks.marked
  var given = Given {
    bytes: List.filled(gifts.ids.size, 0),
    is_referred_to: List.filled(gifts.ids.size, false),
  }

  inner = InnerSlots.set_aside(store, held, edit slots)
  var roots = List<Visit>()
  given.follow(slots.take(), gifts, edit roots)
  roots = trace_on_cores(store, edit marks, roots, edit given.bytes)
  inner.add_marked(marks.marked, edit slots)

  // One gift can hold others, so a round may find slots for the next.
  var frontier = Frontier.new(), claimed = List<Visit>()
  while not (roots.is_empty() and slots.is_empty()) {
    invariant is_closed_but_for(roots, store, marks.marked, held)
    invariant every slot: Slot {
      if is_live_slot(slot, store, gifts, marks.marked) {
        slots.has(slot)
          or given.keeps(slot, gifts, marks.marked)
          or (given.is_referred_to.get(slot.gift) == true and lead_to(roots, slot.target))
      }
    }

    invariant every visit: Visit {
      if frontier.foreign.has(visit) { marks.marked.contains(visit.object) }
    }

    given.follow(slots.take(), gifts, edit roots)
    claimed.clear()
    spec before = marks.marked
    prove every slot: Slot {
      if is_live_slot(slot, store, gifts, before) {
        given.keeps(slot, gifts, before)
          or (given.is_referred_to.get(slot.gift) == true and lead_to(roots, slot.target))
      }
    }

    marks.claim_all(
      store,
      edit frontier,
      roots.take(),
      edit given.bytes,
      edit claimed,
      lists_claims: not inner.slots.is_empty(),
    )
    inner.add_claimed(claimed, edit slots)
    prove every place, slot in store.gift_slots {
      if marks.marked.contains(place.object) and not before.contains(place.object) {
        slots.has(slot)
      }
    } by {
      if marks.marked.contains(place.object) and not before.contains(place.object) {
        prove inner.slots.has((place.object, slot))
        prove claimed.has(Visit { object: place.object, holder: marks.labels[place.object] })
      }
    }
  }

  overlaps = frontier.foreign.all().filter(meeting => not held.has(meeting.object))
  settle(store, edit marks.labels, held, gifts.ids, overlaps, edit given.bytes)
  given
}

// Has each gift claim what still has its label, and returns the references that are left to follow.
fn trace_on_cores(
  store: Store,
  edit marks: Marks,
  roots: [Visit],
  edit bytes: [Int],
) -> List<Visit> {
  claim marks.extends(old marks)
    and is_closed_but_for(result, store, marks.marked, (old marks).marked)
  claim every root in roots {
    root.holder >= bytes.size or marks.marked.contains(root.object) or lead_to(result, root.object)
  }

  gift_count = bytes.size
  runs = marks.runs(gift_count, 1)
  shares = parallel.map(runs, run => trace_run(store, marks, roots, run, gift_count))
  spec all_shares = shares
  prove every at, share in shares { share.is_complete(store, marks.marked, roots, runs[at]) }
  var unclaimed = List<Visit>()
  for at, share in take shares {
    invariant every object: u32 {
      marks.marked.contains(object)
        == ((old marks).marked.contains(object)
          or any i in 0..at { all_shares[i].claims.marked.contains(object) })
    }

    invariant every i in 0..at {
      every visit in all_shares[i].unclaimed { unclaimed.has(visit) }
    }

    marks.add(share.claims, edit bytes)
    unclaimed.append(share.unclaimed)
  }

  unclaimed
}

// What one core found.
type Share { claims: Claims, unclaimed: List<Visit> }

spec fn Share.is_complete(self, store: Store, before: Bits, roots: [Visit], run: Run) -> Bool {
  is_closed_but_for(@unclaimed, store, @claims.marked, before) and every root in roots {
    if run.first <= root.holder < run.end {
      @claims.marked.contains(root.object) or lead_to(@unclaimed, root.object)
    }
  }
}

fn trace_run(store: Store, marks: Marks, roots: [Visit], run: Run, gift_count: Size) -> Share {
  claim result.is_complete(store, marks.marked, roots, run)

  var job = Job.new(marks, gift_count)
  job.claim_own(store, marks.labels, roots.filter(root => run.first <= root.holder < run.end))
  unclaimed = job.frontier.foreign.all().filter(visit => not marks.marked.has(visit.object))
  Share { claims: job.finish(run), unclaimed }
}

// Notes that the slots are live, and adds where those of the gifts in force lead to `visits`.
fn Given.follow(edit self, slots: [Slot], gifts: GiftView, edit visits: List<Visit>) {
  claim @is_referred_to.size == old @is_referred_to.size
    and @bytes == old @bytes
    and (old visits).is_prefix_of(visits)
  claim every gift, was_referred_to in old @is_referred_to {
    @is_referred_to[gift] or not was_referred_to
  }

  claim every slot in slots {
    @is_referred_to.get(slot.gift) == true
      and (not gifts.is_in_force(slot.gift)
        or visits.has(Visit { object: slot.target, holder: slot.gift }))
  }

  for slot in slots {
    @is_referred_to[slot.gift] = true
    if gifts.payers[slot.gift] is not none {
      visits.push(Visit { object: slot.target, holder: slot.gift })
    }
  }
}

// Where gifts overlap, the oldest pays, so a new gift can't move bytes onto an earlier giver.
// Taking the oldest first means that no object changes hands twice.
fn settle(
  store: Store,
  edit labels: [u32],
  held: Bits,
  ids: [Int],
  take overlaps: List<Visit>,
  edit bytes: [Int],
) {
  proved require every overlap in overlaps { not held.contains(overlap.object) }
  claim every object: u32 {
    if held.contains(object) { labels.get(object) == (old labels).get(object) }
  }

  overlaps.sort_by_int(overlap => ids[overlap.holder])
  var waiting = List<u32>()
  for overlap in overlaps {
    waiting.push(overlap.object)
    while waiting.pop() is some(object) {
      invariant every other in waiting { not held.contains(other) }

      if ids[labels[object]] <= ids[overlap.holder] { continue }
      bytes[labels[object]] -= store.size_of(object)
      bytes[overlap.holder] += store.size_of(object)
      labels[object] = overlap.holder
      for target in store.targets_of(object) {
        if target > by_gift and not held.has(target) { waiting.push(target) }
      }
    }
  }
}

// The slots that refer by way of gifts, in the objects that no tenant holds. They count only if
// another gift keeps their object alive.
type InnerSlots { objects: Bits, slots: List<(u32, Slot)> }
  claim every (object, _) in @slots { @objects.contains(object) }
  claim every j in 0..@slots.size {
    every i in 0..j { @slots[i].0 <= @slots[j].0 }
  }

// Adds the held objects' slots to `live`, and returns the rest.
fn InnerSlots.set_aside(store: Store, held: Bits, edit live: List<Slot>) -> InnerSlots {
  claim (old live).is_prefix_of(live)
  claim every place, slot in store.gift_slots {
    if held.contains(place.object) {
      live.has(slot)
    } else {
      result.slots.has((place.object, slot))
    }
  }

  var objects = Bits.new(store.index_count()), slots = List<(u32, Slot)>()
  for place, slot in store.gift_slots {
    invariant every done, its in store.gift_slots {
      _rest.has(done)
        or if held.contains(done.object) { live.has(its) } else { slots.has((done.object, its)) }
    }

    if held.has(place.object) {
      live.push(slot)
    } else {
      objects.add(place.object)
      slots.push((place.object, slot))
    }
  }

  slots.sort_by_int(((object, _)) => object)
  InnerSlots { objects, slots }
}

fn InnerSlots.add_marked(self, marked: Bits, edit live: List<Slot>) {
  claim every (owner, slot) in @slots {
    if marked.contains(owner) { live.has(slot) }
  }

  for (owner, slot) in @slots {
    if marked.has(owner) { live.push(slot) }
  }
}

fn InnerSlots.add_claimed(self, claimed: [Visit], edit live: List<Slot>) {
  claim every visit in claimed {
    every (owner, slot) in @slots { owner != visit.object or live.has(slot) }
  }

  for visit in claimed {
    if @objects.has(visit.object) { @add_slots_of(visit.object, edit live) }
  }
}

fn InnerSlots.add_slots_of(self, object: u32, edit live: List<Slot>) {
  claim (old live).is_prefix_of(live)
  claim every (owner, slot) in @slots { owner != object or live.has(slot) }

  for at in @slots.partition_point(((owner, _)) => owner < object)..@slots.size {
    (owner, slot) = @slots[at]
    if owner != object { break }
    live.push(slot)
  }
}
