import ./census { Census }
import ./fixtures { borrow_each, nth, roots_of, store_of }

// Objects 1 to 4 are a chain. Two tenants that held its head have been billed for it once.
data Scene { store: Store, collector: Collector = Collector.new() }

fn scene() -> Scene {
  var scene = Scene { store: store_of([[2], [3], [4], [], [], []]) }
  _ = scene.collect([[1], [1], [5, 6]])
  scene
}

fn Scene.collect(edit self, roots: [List<u32>]) -> Totals {
  tenants = roots.map(objects => roots_of(objects))
  @collector.collect(edit @store, borrow_each(tenants), GiftView {})
}

fn Scene.link(edit self, from: u32, position: Size, to: u32) {
  @store.set_slot(nth(from), position, Slot { target: nth(to) })
  @collector.note_write(nth(from))
}

fn Scene.summary_sizes(self) -> List<Int> {
  @collector.summaries.all.map(summary => summary.objects.size).filter(size => size > 0)
}

test "a summary is billed to whoever holds it now" {
  var scene = scene()
  expect scene.summary_sizes() == [4]
  expect scene.collect([[], [1, 3], [4, 1]]).share_bytes == [0, 2, 2]
  expect scene.summary_sizes() == [4]
}

test "a write to a summarized object is noticed" {
  var scene = scene()
  scene.link(2, 0, 5)
  totals = scene.collect([[1], [1]])
  expect totals.shared_bytes == 3 and totals.freed_bytes == 3
}

test "a tenant that only enters a summary's inside pays only for what it reaches" {
  var scene = scene()
  expect scene.collect([[1], [3]]).share_bytes == [1, 1]
  expect scene.summary_sizes().is_empty()
}

test "what's left of a summary whose head has gone is freed" {
  var scene = scene()
  totals = scene.collect([[3]])
  expect totals.private_bytes == [2] and totals.freed_bytes == 4
}

test "a summary that's left with one holder is private" {
  var scene = scene()
  totals = scene.collect([[], [1]])
  expect totals.private_bytes == [0, 4] and totals.shared_bytes == 0
  expect scene.summary_sizes().is_empty()
}

test "a summary is merged into the only region that leads to it" {
  var scene = scene()
  scene.link(5, 0, 1)
  expect scene.collect([[5], [5]]).shared_bytes == 5 and scene.summary_sizes() == [5]

  // Its old head is on the inside now.
  expect scene.collect([[5], [1]]).private_bytes == [1, 0]
}

test "a summary that a new shared object leads to is held by that one's holders too" {
  var scene = scene()
  scene.link(5, 0, 1)
  expect scene.collect([[5], [5], [1], [1]]).share_bytes == [2, 1, 1, 1]
}

test "a wrong guess about a new summary doesn't change the bills" {
  var scene = Scene { store: store_of([[2], [3], [4], [], [3]]) }
  totals = scene.collect([[1], [1], [5], [5]])
  expect totals.share_bytes == [2, 1, 1, 1] and totals.private_bytes == [0, 0, 0, 0]
}

test "a guessed summary leads on to what a tenant has already claimed" {
  var scene = Scene { store: store_of([[2], [3], [4], []]) }
  _ = scene.collect([[1], [], [4]])
  expect scene.collect([[], [1], [1], [4]]).shared_bytes == 4
}

// No bill depends on this, so only the time would show if it stopped.
test "what's too light for a summary is labeled with a tenant that enters it" {
  var scene = scene()
  _ = scene.collect([[], [4], [4]])
  expect scene.collector.marks.labels[nth(4)] is 1 | 2
}

test "a region that keeps changing doesn't use up summaries" {
  var scene = scene()
  for _ in 0..20 {
    scene.link(1, 0, 2)
    _ = scene.collect([[1], [1]])
  }

  expect scene.summary_sizes() == [4] and scene.collector.summaries.all.size == 1
}

// Like `collect`, but each tenant also has a list of objects that it gives.
fn Scene.collect_with_gifts(edit self, roots: [List<u32>], given: [List<u32>]) -> Totals {
  numbers = List.filled_by(given.sum(objects => objects.size), n => u32(n))
  var gifts = GiftView { numbers }
  for giver, objects in given {
    for object in objects {
      gifts.slots.push(Slot { target: nth(object), gift: u32(gifts.payers.size) })
      gifts.payers.push(giver)
    }
  }

  tenants = roots.map(objects => roots_of(objects))
  @collector.collect(edit @store, borrow_each(tenants), gifts)
}

test "a summary that's only given lasts until it has one giver left" {
  var scene = scene()
  expect scene.collect_with_gifts([[], []], [[3, 1], [1]]).share_bytes == [2, 2]
  expect scene.summary_sizes() == [4]
  expect scene.collect_with_gifts([[], []], [[], [1]]).gift_bytes == [0, 4]
  expect scene.summary_sizes().is_empty()
}

test "a summary's last keeper has private bytes for just the part that it holds" {
  var scene = scene()
  totals = scene.collect_with_gifts([[4]], [[1]])
  expect totals.private_bytes == [1] and totals.gift_bytes == [3]
}

// Otherwise every collection would break the summary up, before it had seen the gift.
test "what a giver holds isn't summarized with what it only gives" {
  var scene = Scene { store: store_of([[2], [3], [4], [5], [6], []]) }
  expect scene.collect_with_gifts([[1], [4]], [[], [1]]).share_bytes == [3, 3]
  expect scene.summary_sizes() == [3, 3]
}

// Collects, and returns how many tenants keep each of the six objects.
fn Scene.keeper_counts(edit self, roots: [List<u32>]) -> List<u32> {
  totals = @collect(roots)
  found = Census.new(totals.commons, @collector.summaries, @collector.marks.labels)
  List.filled_by(6, at => found.keeper_count(nth(u32(at + 1))))
}

test "keepers are counted whether a summary is alone, led to, merged, broken up or left private" {
  var scene = scene()
  expect scene.keeper_counts([[1], [1], [1, 5, 6], [6]]) == [3, 3, 3, 3, 1, 2]
  scene.link(5, 0, 1)
  expect scene.keeper_counts([[5], [5], [1], [1, 6]]) == [4, 4, 4, 4, 2, 1]
  expect scene.keeper_counts([[5], [5, 6]]) == [2, 2, 2, 2, 2, 1] and scene.summary_sizes() == [5]
  expect scene.keeper_counts([[5], [5, 6], [3]]) == [2, 2, 3, 3, 2, 1]
  expect scene.keeper_counts([[5, 6]]) == [1, 1, 1, 1, 1, 1]
}

fn Scene.reclaim(edit self, roots: [List<u32>]) -> Int {
  tenants = roots.map(objects => roots_of(objects))
  @collector.reclaim(edit @store, borrow_each(tenants), GiftView {})
}

test "reclaiming keeps a summary until its last holder has gone" {
  var scene = scene()
  expect scene.reclaim([[], [1], []]) == 2 and scene.summary_sizes() == [4]
  expect scene.reclaim([[], [], []]) == 4 and scene.summary_sizes().is_empty()
}

test "a summary that reclaiming leaves with one holder is billed as private" {
  var scene = scene()
  expect scene.reclaim([[], [1], [5, 6]]) == 0
  totals = scene.collect([[5, 6], [1]])
  expect totals.private_bytes == [2, 4] and totals.freed_bytes == 0
}
