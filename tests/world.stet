// A heap beside the plain version. Each call is made on both, or else the heap has to refuse it.
// Tenants, objects, roots and gifts are known by their numbers in the plain version.
part comparing, stepping

import random
import tenantheap { Gift, Ref, Refusal, Report, Root, Source, Statement, Tenant, TenantHeap }
import ../support/checks { Fault, check, is_within_a_byte }
import ../support/heaps { ample }
import ./model { Link, Model }

// A reference that the host has been given, which may have gone stale since.
pub data Known { ref: Ref, link: Link }

// The handles are in the same order as the model's lists.
pub data World {
  rng: random.Rng,
  heap: TenantHeap = TenantHeap.new(),
  model: Model = Model {},
  tenants: List<Tenant> = [],
  roots: List<Root> = [],
  gifts: List<Gift> = [],
  objects: List<Ref> = [],
  known: List<Known> = [],
}

// Why the call was refused, or none if it wasn't.
fn refusal_of(call: fn() fails Refusal) -> Refusal? {
  call() catch refusal { return refusal }
  none
}

fn check_refused(name: Str, call: fn() fails Refusal) {
  check(refusal_of(call) is not none, "{name} wasn't refused")
}

fn check_refused_as(reason: Refusal, name: Str, call: fn() fails Refusal) {
  check(refusal_of(call) == reason, "{name} wasn't refused with {reason.name}")
}

pub fn World.add_tenant(edit self, quota: Size) {
  @tenants.push(@heap.add_tenant(quota))
  @model.tenants.push(model.Tenant { quota })
}

pub fn World.remove_tenant(edit self, tenant: Int) {
  if not @model.tenants[tenant].is_running { return }
  @heap.remove_tenant(@tenants[tenant])
  @model.tenants[tenant].is_running = false
}

pub fn World.set_limits(edit self, number: Int, quota: Size, grace: Size, margin: Size) {
  edit tenant = @model.tenants[number]
  if tenant.is_running {
    @heap.set_quota(@tenants[number], quota)
    @heap.set_grace(@tenants[number], grace, margin)
    tenant = model.Tenant { ..tenant, quota, grace, margin }
  } else {
    check_refused_as(
      :tenant_gone,
      "set_grace",
      () => @heap.set_grace(@tenants[number], grace, margin),
    )
  }
}

// Returns those of the tenants that are running.
pub fn World.request_statements(edit self, numbers: [Int]) -> List<Int> {
  var asked = List<Int>()
  for number in numbers {
    if @model.tenants[number].is_running {
      @heap.request_statement(@tenants[number])
      asked.push(number)
    } else {
      check_refused_as(
        :tenant_gone,
        "request_statement",
        () => @heap.request_statement(@tenants[number]),
      )
    }
  }

  asked
}

pub fn World.add_object(edit self, bytes: Size, slots: Size) -> Known {
  known = Known { ref: @heap.allocate(bytes, slots), link: Link { object: @objects.size } }
  @model.objects.push(model.Object { bytes, slots: List<Link?>.filled(slots, none) })
  @objects.push(known.ref)
  @known.push(known)
  known
}

// The ordinary reference to an object.
pub fn World.object(self, number: Int) -> Known {
  Known { ref: @objects[number], link: Link { object: number } }
}

pub fn World.set_slot(edit self, object: Known, slot: Int, value: Known?) {
  is_value_valid = if value is some(known) { @model.is_valid(known.link) } else { true }
  if @model.is_valid(object.link) and object.link.gift is none and is_value_valid {
    @heap.set(object.ref, slot, value?.ref)
    @model.objects[object.link.object].slots[slot] = value?.link
  } else {
    check_refused("set", () => @heap.set(object.ref, slot, value?.ref))
  }
}

pub fn World.get_slot(edit self, object: Known, slot: Int) {
  stored = @model.objects[object.link.object].slots[slot]
  if not @model.is_valid(object.link) {
    check_refused("get", () => { _ = @heap.get(object.ref, slot) })
  } else if stored is some(inner) {
    link = Link { object: inner.object, gift: inner.gift else object.link.gift }
    if @model.is_valid(link) {
      @learn(@heap.get(object.ref, slot) else fail Fault { what: "a filled slot is empty" }, link)
    } else {
      check_refused_as(:gift_ended, "get", () => { _ = @heap.get(object.ref, slot) })
    }
  } else {
    check(@heap.get(object.ref, slot) is none, "an empty slot is filled")
  }
}

fn World.learn(edit self, ref: Ref, link: Link) {
  check(@ref_agrees(ref, link), "a Ref that was read isn't {link}")
  @known.push(Known { ref, link })
}

pub fn World.hold(edit self, tenant: Int, object: Known) {
  if @model.tenants[tenant].is_running and @model.is_valid(object.link) {
    @roots.push(@heap.hold(@tenants[tenant], object.ref))
    @model.roots.push(model.Root { tenant, link: object.link })
  } else {
    check_refused("hold", () => { _ = @heap.hold(@tenants[tenant], object.ref) })
  }
}

pub fn World.release(edit self, number: Int) {
  root = @model.roots[number]
  if @model.tenants[root.tenant].is_running and not root.is_released {
    @heap.release(@roots[number])
    @model.roots[number].is_released = true
  } else {
    check_refused("release", () => @heap.release(@roots[number]))
  }
}

pub fn World.offer(edit self, giver: Int, object: Known) {
  if @model.tenants[giver].is_running
      and @model.is_valid(object.link)
      and object.link.gift is none {
    @gifts.push(@heap.offer(@tenants[giver], object.ref))
    @model.gifts.push(model.Gift { giver, object: object.link.object })
  } else {
    check_refused("offer", () => { _ = @heap.offer(@tenants[giver], object.ref) })
  }
}

fn World.can_accept(self, receiver: Int, gift: Int) -> Bool {
  not @model.gifts[gift].is_accepted
    and @model.is_in_force(gift)
    and @model.tenants[receiver].is_running
}

pub fn World.accept(edit self, receiver: Int, number: Int) {
  if not @can_accept(receiver, number) {
    return check_refused("accept", () => { _ = @heap.accept(@tenants[receiver], @gifts[number]) })
  }

  root = @heap.accept(@tenants[receiver], @gifts[number])
  link = Link { object: @model.gifts[number].object, gift: number }
  @roots.push(root)
  @model.roots.push(model.Root { tenant: receiver, link })
  @model.gifts[number].is_accepted = true
  @learn(@heap.read_root(root), link)
}

pub fn World.revoke(edit self, number: Int) {
  @heap.revoke(@gifts[number])
  @model.gifts[number].has_ended = true
}
