// The part of a collection that marks what lives only because of gifts.
//
// It comes after the tenants' trace, and leaves the objects that they hold alone, which is why a
// gift can't add to anyone's private or shared bytes. Here a holder is a gift's index.
import parallel
import ./bits { Bits }
import ./frontier { Frontier, Visit }
import ./marking { Claims, Job, Marks, Run }
import ./objects { Slot, Store, by_gift }

// All that a collection is told about the gifts. It can't tell an offer from the root that
// accepting it would make, which is why that can't change a bill.
pub data GiftView {
  // The offers, and the roots that refer by way of gifts.
  slots: List<Slot> = [],
  // For each entry in the table of gifts, its id, and its giver's number if it's in force.
  ids: List<Int> = [],
  payers: List<Int?> = [],
}

// These lists have an item for each entry in the table of gifts.
pub data Given {
  // What each gift's giver has to pay for it.
  bytes: List<Int>,
  // Whether a root, an offer or a live object names the entry, even if its gift has ended.
  is_referred_to: List<Bool>,
}

pub fn trace(store: Store, edit marks: Marks, gifts: GiftView) -> Given {
  claim marks.extends(old marks)

  is_in_force = gifts.payers.map(payer => payer is not none)
  var slots = copy gifts.slots
  held = copy marks.marked
  var given = Given {
    bytes: List.filled(gifts.ids.size, 0),
    is_referred_to: List.filled(gifts.ids.size, false),
  }

  inner = InnerSlots.set_aside(store, held, edit slots)
  var frontier = Frontier.new(), roots = given.follow(slots.take(), is_in_force)
  roots = trace_on_cores(store, edit marks, roots, edit given.bytes)
  inner.add_marked(marks.marked, edit slots)

  // One gift can hold others, so a round may find slots for the next.
  var claimed = List<Visit>()
  while not (roots.is_empty() and slots.is_empty()) {
    invariant marks.extends(old marks) and frontier.is_done()

    roots.append(given.follow(slots.take(), is_in_force))
    claimed.clear()
    marks.claim_all(
      store,
      edit frontier,
      roots.take(),
      edit given.bytes,
      edit claimed,
      lists_claims: not inner.slots.is_empty(),
    )
    for visit in claimed {
      if inner.objects.has(visit.object) { inner.add_slots_of(visit.object, edit slots) }
    }
  }

  overlaps = frontier.foreign.all().filter(meeting => not held.has(meeting.object))
  settle(store, edit marks.labels, held, gifts.ids, overlaps, edit given.bytes)
  given
}

// Has each gift claim what still has its label, and returns the references that are left to follow.
fn trace_on_cores(
  store: Store,
  edit marks: Marks,
  roots: [Visit],
  edit bytes: [Int],
) -> List<Visit> {
  claim marks.extends(old marks)

  gift_count = bytes.size
  shares =
    parallel.map(marks.runs(gift_count, 1), run => trace_run(store, marks, roots, run, gift_count))
  var unclaimed = List<Visit>()
  for share in take shares {
    invariant marks.extends(old marks)

    marks.add(share.claims, edit bytes)
    unclaimed.append(share.unclaimed)
  }

  unclaimed
}

// What one core found.
type Share { claims: Claims, unclaimed: List<Visit> }

fn trace_run(store: Store, marks: Marks, roots: [Visit], run: Run, gift_count: Size) -> Share {
  var job = Job.new(marks, gift_count)
  job.claim_own(store, marks.labels, roots.filter(root => run.first <= root.holder < run.end))
  unclaimed = job.frontier.foreign.all().filter(visit => not marks.marked.has(visit.object))
  Share { claims: job.finish(run), unclaimed }
}

// Notes that the slots are live, and returns where those of the gifts in force lead.
fn Given.follow(edit self, slots: [Slot], is_in_force: [Bool]) -> List<Visit> {
  var visits = List<Visit>()
  for slot in slots {
    @is_referred_to[slot.gift] = true
    if is_in_force[slot.gift] {
      visits.push(Visit { object: slot.target, holder: slot.gift })
    }
  }

  visits
}

// Where gifts overlap, the oldest pays, so a new gift can't move bytes onto an earlier giver.
// Taking the oldest first means that no object changes hands twice.
fn settle(
  store: Store,
  edit labels: [u32],
  held: Bits,
  ids: [Int],
  take overlaps: List<Visit>,
  edit bytes: [Int],
) {
  proved require every overlap in overlaps { not held.contains(overlap.object) }
  claim every object: u32 {
    if held.contains(object) { labels.get(object) == (old labels).get(object) }
  }

  overlaps.sort_by_int(overlap => ids[overlap.holder])
  var waiting = List<u32>()
  for overlap in overlaps {
    invariant waiting.is_empty()
    invariant every object: u32 {
      if held.contains(object) { labels.get(object) == (old labels).get(object) }
    }

    waiting.push(overlap.object)
    while waiting.pop() is some(object) {
      invariant every other in waiting { not held.contains(other) }
      invariant every other: u32 {
        if held.contains(other) { labels.get(other) == (old labels).get(other) }
      }

      if ids[labels[object]] <= ids[overlap.holder] { continue }
      bytes[labels[object]] -= store.size_of(object)
      bytes[overlap.holder] += store.size_of(object)
      labels[object] = overlap.holder
      for target in store.targets_of(object) {
        if target > by_gift and not held.has(target) { waiting.push(target) }
      }
    }
  }
}

// The slots that refer by way of gifts, in the objects that no tenant holds. They count only if
// another gift keeps their object alive.
type InnerSlots { objects: Bits, slots: List<(u32, Slot)> }

// Adds the held objects' slots to `live`, and returns the rest.
fn InnerSlots.set_aside(store: Store, held: Bits, edit live: List<Slot>) -> InnerSlots {
  var inner = InnerSlots { objects: Bits.new(store.index_count()), slots: [] }
  for place, slot in store.gift_slots {
    if held.has(place.object) {
      live.push(slot)
    } else {
      inner.objects.add(place.object)
      inner.slots.push((place.object, slot))
    }
  }

  inner.slots.sort_by_int(((object, _)) => object)
  inner
}

fn InnerSlots.add_marked(self, marked: Bits, edit live: List<Slot>) {
  for (owner, slot) in @slots {
    if marked.has(owner) { live.push(slot) }
  }
}

fn InnerSlots.add_slots_of(self, object: u32, edit live: List<Slot>) {
  for (owner, slot) in @slots[@slots.partition_point(((owner, _)) => owner < object)..] {
    if owner != object { break }
    live.push(slot)
  }
}
