// Checks what the collector remembers against the objects themselves, after every call. A wrong
// summary may not change a bill until many calls later, if a run gets that far.
import random
import ./heap/labels { is_head }
import ./heap/objects { by_gift }
import ./heap/summaries { Summary }

// The summary's objects that can be reached from this one, without leaving the summary.
fn reach_within(summary: Summary, store: Store, start: u32) -> Set<u32> {
  members = Set.of(summary.objects)
  var found = Set<u32>(), waiting: List<u32> = [start]
  while waiting.pop() is some(object) {
    if found.has(object) or not members.has(object) { continue }
    found.add(object)
    waiting.extend(store.targets_of(object))
  }

  found
}

// Returns how many summaries it checked.
fn TenantHeap.expect_true_summaries(self) -> Int {
  summaries = @collector.summaries.all.filter(
    summary => not summary.is_stale and not summary.objects.is_empty()
  )
  for summary in summaries {
    objects = summary.objects
    expect objects.all(object => @store.generation_of(object) % 2 == 1)
    expect summary.bytes == objects.sum(object => Int(@store.size_of(object)))

    targets = objects.flat_map(object => @store.targets_of(object))
    expect Set.of(summary.exits)
      == Set.of(targets.filter(target => target > by_gift and not objects.has(target)))

    heads = objects.filter(object => is_head(@collector.marks.labels[object]))
    expect heads.has(objects[0])
    for head in heads {
      expect reach_within(summary, @store, head).size == objects.size
    }
  }

  summaries.size
}

data Host {
  rng: random.Rng,
  heap: TenantHeap = TenantHeap.new(),
  tenants: List<Tenant> = [],
  objects: List<Ref> = [],
  roots: List<Root> = [],
}

fn Host.any_object(edit self) -> Ref { @objects[@rng.below(@objects.size)] }

fn Host.hold(edit self, object: Ref) {
  @roots.push(@heap.hold(@tenants[@rng.below(@tenants.size)], object))
}

// A chain that a few tenants hold. It may lead on to something older, or back into itself.
fn Host.add_library(edit self) {
  chain = List.filled_by(2 + @rng.below(5), _ => @heap.allocate(1 + @rng.below(100), slots: 2))
  for at in 1..chain.size { @heap.set(chain[at - 1], 0, chain[at]) }
  @objects.extend(chain)
  target = if @rng.below(2) == 0 { @any_object() } else { chain[@rng.below(chain.size)] }
  @heap.set(chain[@rng.below(chain.size)], 1, target)
  for _ in 0..2 + @rng.below(2) { @hold(chain[0]) }
}

fn Host.step(edit self) {
  if @roots.is_empty() or @objects.is_empty() { return @add_library() }
  object = @any_object()
  match @rng.below(12) {
    0 => @add_library()
    1 => @heap.set(object, @rng.below(2), @any_object())
    2 => @heap.set(object, @rng.below(2), none)
    3..=4 => @hold(object)
    5..=7 => @heap.release(@roots.swap_remove(@rng.below(@roots.size)))
    else => {
      _ = @heap.collect()
      @objects.retain(each => @heap.is_valid(each))
    }
  }
}

test "every summary that isn't stale is true, after every call" (seed: u32) {
  set_time_limit(120s)
  var host = Host { rng: random.new(seed) }
  for _ in 0..6 { host.tenants.push(host.heap.add_tenant(1 << 40)) }
  var checked = 0
  for _ in 0..20 { host.add_library() }
  _ = host.heap.collect()
  for _ in 0..150 {
    checked += host.heap.expect_true_summaries()
    host.step()
  }

  expect checked > 0
}

test "the summaries that are left are still true once they've been packed" (seed: u32) {
  set_time_limit(120s)
  var host = Host { rng: random.new(seed) }
  for _ in 0..6 { host.tenants.push(host.heap.add_tenant(1 << 40)) }
  visitors = List.filled_by(4, _ => host.heap.add_tenant(1 << 40))
  for _ in 0..1100 {
    object = host.heap.allocate(1)
    for visitor in visitors { _ = host.heap.offer(visitor, object) }
  }

  _ = host.heap.collect()
  for _ in 0..20 { host.add_library() }
  for tenant in host.tenants { host.heap.request_statement(tenant) }
  before = host.heap.collect()
  expect host.heap.collector.summaries.all.size > 1100

  for visitor in visitors { host.heap.remove_tenant(visitor) }
  for tenant in host.tenants { host.heap.request_statement(tenant) }
  expect host.heap.collect().statements == before.statements
  expect 0 < host.heap.expect_true_summaries() == host.heap.collector.summaries.all.size
  for tenant, bill in host.heap.collect().bills { expect bill == before.bills[tenant] }
}
