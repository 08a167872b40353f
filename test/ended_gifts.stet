// Checks that gifts which have ended add next to nothing to later collections.
import tenantheap { Bill, Gift, Ref, Root, TenantHeap }
import ../support/checks { check }
import ../support/heaps { ample, box_of, link_tree }
import ../support/timing { collection_time, quickest_of }

// What each gift is of. A chain is given by two tenants, and so gets a summary.
type Contents = one_object | small_objects | wide_objects | shared_chains

// What refers to each gift.
type Place = offer | root | slot

type Ending = revoked | lapsed | giver_removed | giver_stopped

const gift_count = 200_000

// Five million ended gifts may add a millisecond to a collection, and this is about the same rate.
const most_added = 50us

// A heap's time is that of its quickest collection, so that an interruption doesn't count.
const timed_collections = 20

fn main() {
  for contents in Contents.all {
    for place in Place.all {
      for ending in Ending.all {
        if place is not :offer or ending is not :lapsed { check_burst(contents, place, ending) }
      }
    }
  }

  check_departed_giver()
}

// The collection frees a box that has this Ref.
fn time_with_garbage(edit heap: TenantHeap, ref: Ref?) -> Duration {
  _ = box_of(edit heap, ref, bytes: 8)
  collection_time(edit heap)
}

// Returns an object for each gift.
fn allocate(edit heap: TenantHeap, contents: Contents) -> List<Ref> {
  match contents {
    :one_object => List.filled(gift_count, heap.allocate(8))
    :small_objects => List.filled_by(gift_count, _ => heap.allocate(8))
    :wide_objects => List.filled_by(gift_count, _ => heap.allocate(8, slots: 20))
    :shared_chains => {
      chains = List.filled_by(gift_count / 2, _ => allocate_chain(edit heap))
      List.filled_by(gift_count, at => chains[at / 2])
    }
  }
}

fn allocate_chain(edit heap: TenantHeap) -> Ref {
  links = List.filled_by(3, _ => heap.allocate(8, slots: 1))
  link_tree(edit heap, links, width: 1)
  links[0]
}

// Times a heap as it was before a burst of gifts, and after they've all ended. An older and a newer
// gift stay in force, and the receiver stays too.
fn check_burst(contents: Contents, place: Place, ending: Ending) {
  var heap = TenantHeap.new()
  receiver = heap.add_tenant(ample)
  friend = heap.add_tenant(ample)
  givers = [heap.add_tenant(ample), heap.add_tenant(ample)]
  older = heap.read_root(heap.accept(receiver, heap.offer(friend, allocate_chain(edit heap))))
  _ = heap.hold(receiver, box_of(edit heap, older, bytes: 8))

  // A collection has a bit for each object at the heap's peak, whether or not any was a gift.
  for _ in 0..gift_count * 3 / 2 { _ = heap.allocate(8) }
  _ = heap.collect()
  var earlier_heap = copy heap

  shelf = heap.allocate(8, slots: gift_count)
  var roots: List<Root> = [heap.hold(receiver, shelf)], gifts = List<Gift>()
  for at, object in allocate(edit heap, contents) {
    gifts.push(heap.offer(givers[at % 2], object))
    if place is :offer { continue }
    root = heap.accept(receiver, gifts[at])
    if place is :root {
      roots.push(root)
    } else {
      heap.set(shelf, at, heap.read_root(root))
      heap.release(root)
    }
  }

  _ = heap.collect()
  newer = allocate_chain(edit heap)
  for giver in [friend, receiver] { _ = heap.accept(receiver, heap.offer(giver, newer)) }
  _ = heap.collect()

  match ending {
    :revoked => for gift in gifts { heap.revoke(gift) }
    :lapsed => {}
    :giver_removed => for giver in givers { heap.remove_tenant(giver) }
    :giver_stopped => {
      for giver in givers { heap.set_quota(giver, 0) }
      _ = heap.collect()
    }
  }

  for root in roots { heap.release(root) }
  _ = heap.collect()
  burst = "{contents.name}, {place.name}, {ending.name}"
  check(not gifts.any(gift => heap.is_in_force(gift)), "{burst}: still in force")

  // A shared machine has spells of running several times slower. The heaps take turns, so that a
  // spell slows them both.
  var before = 1h, after = 1h
  for _ in 0..timed_collections {
    before = min(before, time_with_garbage(edit earlier_heap, older))
    after = min(after, time_with_garbage(edit heap, older))
  }

  check(after <= before * 3 + most_added, "{burst}: a collection went from {before} to {after}")
}

// Ann makes five million offers between two of Bo's, and goes.
fn check_departed_giver() {
  var heap = TenantHeap.new()
  ann = heap.add_tenant(ample)
  bo = heap.add_tenant(ample)
  first = heap.offer(bo, heap.allocate(100))
  object = heap.allocate(8)
  anns = List.filled_by(5_000_000, _ => heap.offer(ann, object))
  second = heap.offer(bo, heap.allocate(50))
  _ = heap.collect()
  heap.remove_tenant(ann)
  _ = heap.collect()
  for _ in 0..6 {
    bill = heap.collect().bills[bo]
    check(
      bill == Bill { private_bytes: 0, share_bytes: 0, gift_bytes: 150 },
      "Bo was billed {bill}",
    )
  }

  time = quickest_of(timed_collections, () => time_with_garbage(edit heap, none))
  check(time <= 1ms, "a collection took {time} after Ann had gone")

  gift = heap.allocate(1)
  later = List.filled_by(1000, _ => heap.offer(bo, gift))
  check(not anns.any(each => heap.is_in_force(each)), "a gift of Ann's is in force")
  receiver = heap.add_tenant(0)
  for each in later + [first, second] { _ = heap.accept(receiver, each) }
}
