// Makes random calls on a small World.
part of world

// Mostly picks something that can still be used, and now and then something stale.
pub fn World.pick(edit self) -> Known {
  for _ in 0..4 {
    known = @known[@rng.below(@known.size)]
    if @model.is_valid(known.link) { return known }
  }

  @known[@known.size - 1]
}

fn World.pick_gift(edit self) -> Int { @gifts.size - 1 - @rng.below(min(@gifts.size, 4)) }

// The next collection will stop some tenants and warn others, if they have anything to pay.
pub fn World.put_some_over_quota(edit self) {
  for tenant in 0..@tenants.size {
    if @rng.below(3) == 0 {
      @set_limits(tenant, 0, grace: @rng.below(3), margin: 100_000)
    }
  }
}

pub fn World.allocate(edit self) -> Known {
  @allocate_with(1 + @rng.below(if @rng.below(10) == 0 { 20 } else { 3 }))
}

pub fn World.allocate_with(edit self, slots: Size) -> Known { @add_object(@rng.below(100), slots) }

fn World.pick_slot(edit self, object: Known) -> Int {
  @rng.below(@model.objects[object.link.object].slots.size)
}

pub fn World.set(edit self, object: Known, value: Known?) {
  @set_slot(object, @pick_slot(object), value)
}

fn World.get(edit self, object: Known) { @get_slot(object, @pick_slot(object)) }

// This also checks that accepting changes no bill, which takes two collections.
fn World.accept_for_free(edit self, receiver: Int, gift: Int) {
  if not @can_accept(receiver, gift) { return @accept(receiver, gift) }
  var before = copy @heap
  @accept(receiver, gift)
  var after = copy @heap
  check(after.collect().bills == before.collect().bills, "accepting gift {gift} changed a bill")
}

// Asks about none, some or all of the tenants, and returns those.
pub fn World.request_some_statements(edit self) -> List<Int> {
  percent = [0, 0, 30, 100][@rng.below(4)]
  @request_statements(List.filled_by(@tenants.size, n => n).filter(_ => @rng.below(100) < percent))
}

pub fn World.collect(edit self) {
  asked = @request_some_statements()
  @collect_and_compare(asked)
}

pub fn World.step(edit self) {
  tenant = @tenants.size - 1 - @rng.below(min(@tenants.size, 5))
  object = @pick()
  match @rng.below(40) {
    0..=7 => {
      fresh = @allocate()
      @set(object, fresh)
    }
    8..=12 => {
      value = @pick()
      @set(object, value)
    }
    13 => @set(object, none)
    14..=18 => @get(object)
    19..=20 => @hold(tenant, object)
    21 => {
      fresh = @allocate()
      @hold(tenant, fresh)
    }
    22..=26 => if not @roots.is_empty() {
      @release(@roots.size - 1 - @rng.below(min(@roots.size, 6)))
    }
    27 => @offer(tenant, object)
    28..=30 => {
      fresh = @allocate()
      @set(fresh, object)
      @offer(tenant, fresh)
    }
    31..=34 => if not @gifts.is_empty() { @accept_for_free(tenant, @pick_gift()) }
    35 => if not @gifts.is_empty() { @revoke(@pick_gift()) }
    36 => {
      @add_tenant(@rng.below(500))
      if @rng.below(3) == 0 { @remove_tenant(tenant) }
    }
    else => @collect()
  }
}

// Returns the head of a new group of objects. Most can be reached from it, and a few refer back or
// to something older.
pub fn World.build_library(edit self) -> Known {
  objects = List.filled_by(3 + @rng.below(8), _ => @allocate())
  for at in 1..objects.size { @set_slot(objects[at - 1], 0, objects[at]) }
  for _ in 0..@rng.below(4) {
    value = if @rng.below(3) == 0 { @pick() } else { objects[@rng.below(objects.size)] }
    @set(objects[@rng.below(objects.size)], value)
  }

  objects[0]
}

// Offers an object. Its receiver, if any, keeps it in a root or moves it to some object's slot.
fn World.give(edit self, object: Known) {
  if not @model.is_valid(object.link) or object.link.gift is not none { return }
  @offer(@running_tenant(), object)
  if @rng.below(4) == 0 { return }
  @accept_for_free(@running_tenant(), @gifts.size - 1)
  if @rng.below(2) == 0 { return }
  received = @known[@known.size - 1]
  @set(@pick(), received)
  @release(@roots.size - 1)
}

pub fn World.running_tenant(edit self) -> Int {
  tenant = @rng.below(@tenants.size)
  if @model.tenants[tenant].is_running { return tenant }
  @add_tenant(100_000)
  @tenants.size - 1
}

// Changes a little in a heap of libraries that are given as well as held, often inside each other.
pub fn World.trade_libraries(edit self) {
  if @gifts.is_empty() or @rng.below(3) == 0 {
    head = @build_library()
    for _ in 0..@rng.below(3) { @hold(@running_tenant(), head) }
    for _ in 0..1 + @rng.below(3) { @give(head) }
  }

  if @rng.below(4) == 0 { @give(@pick()) }
  if @rng.below(3) == 0 { @revoke(@rng.below(@gifts.size)) }
  if @rng.below(2) == 0 and not @roots.is_empty() { @release(@rng.below(@roots.size)) }
  for _ in 0..@rng.below(3) { @step() }
}

// A world whose tenants have been holding and giving libraries for a few collections.
pub fn traders(seed: u32) -> World {
  var world = World { rng: random.new(seed) }
  for _ in 0..[3, 6, 70][world.rng.below(3)] { world.add_tenant(100_000) }
  for round in 0..8 {
    world.trade_libraries()
    if round % 2 == 0 { world.collect() }
  }

  world
}
