// The part of a collection that follows the gifts. Here a tracer is a giver's number.
//
// It comes after all that the tenants hold has been found, so what a giver claims lives only
// through gifts. Where a giver meets another tenant or a summary, the search for shared objects
// takes over, as it does for a holder. What it had already claimed as a holder has its label, and
// is passed over.
import parallel
import ./bits { Bits }
import ./frontier { Frontier, Visit }
import ./labels { tag }
import ./marking { Claims, Job, Marks, Pass, Run, is_reached }
import ./objects { Place, Slot, Store }
import ./sharing { Search, lead_to }
import ./sieve { Heads }
import ./summaries { Summaries }

// All that a collection is told about the gifts. It can't tell an offer from the root that
// accepting it would make, which is why that can't change a bill.
pub data GiftView {
  // The offers, and the roots that refer by way of gifts.
  slots: List<Slot> = [],
  // For each entry in the table of gifts, its number among those in use.
  numbers: [u32] = [],
  // For each entry in use, its giver's number if it's in force.
  payers: List<Int?> = [],
}

pub data Given {
  // The total size of the objects that each tenant claimed as a giver.
  bytes: List<Int>,
  // For each entry in use, whether a root, an offer or a live object names it, even if its gift has
  // ended.
  is_referred_to: List<Bool>,
}

spec fn GiftView.payer_of(self, gift: u32) -> Int? {
  number = @numbers.get(gift) else return none
  @payers.get(number) else none
}

pub spec fn GiftView.is_in_force(self, gift: u32) -> Bool { @payer_of(gift) is not none }

pub spec fn GiftView.has_payers_below(self, tenant_count: Int) -> Bool {
  every payer in @payers {
    if payer is some(tenant) { tenant < tenant_count }
  }
}

// Whether a list with an item for each entry in use has true for this gift's.
pub spec fn GiftView.is_among(self, gift: u32, entries: [Bool]) -> Bool {
  @numbers.get(gift) is some(number) and entries.get(number) == true
}

// One of the view's slots, or of an object's whose slots count in this pass.
pub spec fn is_live_slot(
  slot: Slot,
  store: Store,
  gifts: GiftView,
  marked: Bits,
  pass: Pass,
) -> Bool {
  gifts.slots.has(slot) or any place: Place {
    (pass is :reclaiming or marked.contains(place.object)) and store.gift_slots.get(place) == slot
  }
}

// Like `is_live_slot`, while the search is still going on.
spec fn is_kept_slot(
  slot: Slot,
  store: Store,
  gifts: GiftView,
  search: Search,
  marks: Marks,
  summaries: Summaries,
  pass: Pass,
) -> Bool {
  gifts.slots.has(slot) or any place: Place {
    (pass is :reclaiming or search.keeps(place.object, marks, summaries))
      and store.gift_slots.get(place) == slot
  }
}

pub fn trace(
  store: Store,
  edit marks: Marks,
  edit summaries: Summaries,
  edit search: Search,
  gifts: GiftView,
  tenant_count: Size,
  pass: Pass,
) -> Given {
  require tenant_count <= tag
  proved require gifts.has_payers_below(tenant_count) and search.keeps_just_held(marks, summaries)
  proved require search.is_at_rest(store, marks, summaries)
    and search.is_closed_but_for([], store, marks, summaries)
  claim search.is_at_rest(store, marks, summaries)
    and search.is_closed_but_for([], store, marks, summaries)
  claim summaries.cover_no_more_than(old summaries)
  claim every object: u32 {
    if (old search).held.contains(object) { search.keeps(object, marks, summaries) }
  }

  claim every slot: Slot {
    if is_kept_slot(slot, store, gifts, search, marks, summaries, pass) {
      gifts.is_among(slot.gift, result.is_referred_to)
        and (search.keeps(slot.target, marks, summaries) or not gifts.is_in_force(slot.gift))
    }
  }

  var slots = copy gifts.slots
  var given = Given {
    bytes: List.filled(tenant_count, 0),
    is_referred_to: List.filled(gifts.payers.size, false),
  }

  inner = InnerSlots.set_aside(store, search.held, pass, edit slots)
  var roots = List<Visit>()
  given.follow(slots.take(), gifts, edit roots)
  roots = trace_on_cores(store, edit marks, summaries, search, roots, edit given.bytes)
  inner.add_reached(marks.marked, summaries, edit slots)

  // One gift can hold others, so a round may find slots for the next.
  var round = Round {}
  while not (roots.is_empty() and slots.is_empty()) {
    invariant search.is_at_rest(store, marks, summaries)
      and round.frontier.is_done()
      and given.bytes.size == tenant_count
    invariant search.is_closed_but_for(roots, store, marks, summaries)
    invariant every object: u32 {
      if (old search).held.contains(object) { search.keeps(object, marks, summaries) }
    }

    invariant every slot: Slot {
      if is_kept_slot(slot, store, gifts, search, marks, summaries, pass) and not slots.has(slot) {
        gifts.is_among(slot.gift, given.is_referred_to)
          and (search.keeps(slot.target, marks, summaries)
            or lead_to(roots, slot.target)
            or not gifts.is_in_force(slot.gift))
      }
    }

    given.follow(slots.take(), gifts, edit roots)
    round.trace(
      store,
      edit marks,
      edit summaries,
      edit search,
      roots.take(),
      edit given.bytes,
      inner,
    )
    inner.add_found(round.found, edit slots)
  }

  given
}

// Traces on one core. Its lists are used again for each round, as there may be millions of those.
type Round { frontier: Frontier = Frontier.new(), claimed: List<Visit> = [], found: List<u32> = [] }

// Keeps all that the roots reach. If there are inner slots to look for, `found` then has all that
// wasn't kept before.
inline fn Round.trace(
  edit self,
  store: Store,
  edit marks: Marks,
  edit summaries: Summaries,
  edit search: Search,
  roots: [Visit],
  edit bytes: [Int],
  inner: InnerSlots,
) {
  proved require @frontier.is_done() and bytes.size <= tag
  proved require search.is_at_rest(store, marks, summaries)
    and search.is_closed_but_for(roots, store, marks, summaries)
  claim @frontier.is_done() and summaries.cover_no_more_than(old summaries)
  claim search.is_at_rest(store, marks, summaries)
    and search.is_closed_but_for([], store, marks, summaries)
  claim every object: u32 {
    if (old search).keeps(object, old marks, old summaries) or lead_to(roots, object) {
      search.keeps(object, marks, summaries)
    }
  }

  claim every object: u32 {
    if not inner.slots.is_empty() and search.keeps(object, marks, summaries) {
      (old search).keeps(object, old marks, old summaries) or @found.has(object)
    }
  }

  @claimed.clear()
  @found.clear()
  if inner.slots.is_empty() {
    marks.claim_all(store, edit @frontier, roots, edit bytes)
  } else {
    marks.claim_and_list(store, edit @frontier, roots, edit bytes, edit @claimed)
    prove every object: u32 {
      if marks.marked.contains(object) and not (old marks).marked.contains(object) {
        @claimed.has(Visit { object, tracer: marks.labels[object] })
      }
    }
  }

  search.add_givers(store, edit marks, edit summaries, @frontier.foreign.all(), edit @found)
  @frontier.foreign.clear()
  for visit in @claimed { @found.push(visit.object) }
}

// Has each giver claim what still has its label, and returns the references that are left to
// follow.
fn trace_on_cores(
  store: Store,
  edit marks: Marks,
  summaries: Summaries,
  search: Search,
  roots: [Visit],
  edit bytes: [Int],
) -> List<Visit> {
  proved require summaries.agree_with(marks.labels) and bytes.size <= tag
  proved require search.keeps_just_held(marks, summaries)
  claim marks.extends(old marks)
  claim every root in roots {
    root.tracer >= bytes.size
      or search.keeps(root.object, marks, summaries)
      or lead_to(result, root.object)
  }

  claim every from: u32 {
    every to: u32 {
      if store.refers(from, to)
          and marks.marked.contains(from)
          and not (old marks).marked.contains(from) {
        search.keeps(to, marks, summaries) or lead_to(result, to)
      }
    }
  }

  if roots.is_empty() { return [] }
  tenant_count = bytes.size
  runs = marks.runs(tenant_count, 1)
  start = Start { marks, summaries, search, roots, tenant_count }
  outcomes = parallel.map(runs, run => trace_run(store, start, run))
  spec all_outcomes = outcomes
  prove every at, outcome in outcomes { outcome.is_complete(store, start, runs[at]) }
  var unclaimed = List<Visit>()
  for at, outcome in take outcomes {
    invariant every object: u32 {
      marks.marked.contains(object)
        == ((old marks).marked.contains(object)
          or any i in 0..at { all_outcomes[i].claims.marked.contains(object) })
    }

    invariant every i in 0..at {
      every visit in all_outcomes[i].unclaimed { unclaimed.has(visit) }
    }

    marks.add(outcome.claims, edit bytes)
    unclaimed.append(outcome.unclaimed)
  }

  unclaimed
}

// What every core starts from.
type Start {
  marks: read Marks,
  summaries: read Summaries,
  search: read Search,
  roots: [Visit],
  tenant_count: Size,
}
  claim @summaries.agree_with(@marks.labels) and @tenant_count <= tag

// What one core found.
type Outcome { claims: Claims, unclaimed: List<Visit> }

spec fn Outcome.keeps(self, start: Start, object: u32) -> Bool {
  start.search.held.contains(object)
    or is_reached(object, @claims.marked, start.summaries)
    or lead_to(@unclaimed, object)
}

spec fn Outcome.is_complete(self, store: Store, start: Start, run: Run) -> Bool {
  (every root in start.roots {
    if run.first <= root.tracer < run.end { @keeps(start, root.object) }
  })
    and every from: u32 {
      every to: u32 {
        if store.refers(from, to)
            and @claims.marked.contains(from)
            and not start.marks.marked.contains(from) {
          @keeps(start, to)
        }
      }
    }
}

fn trace_run(store: Store, start: Start, run: Run) -> Outcome {
  require run.end <= start.tenant_count
  claim result.is_complete(store, start, run)

  var job = Job.new(start.marks, start.tenant_count)
  job.claim_own(
    store,
    start.marks.labels,
    start.roots.filter(root => run.first <= root.tracer < run.end),
  )
  unclaimed = start.sift(job.frontier.foreign.all(), run)
  Outcome { claims: job.finish(run), unclaimed }
}

// Most of a gift's references to other objects lead into libraries that its giver holds anyway.
// Returns the rest.
fn Start.sift(self, visits: [Visit], run: Run) -> List<Visit> {
  claim every visit in visits { result.has(visit) or @search.held.contains(visit.object) }

  var heads = Heads.new(@search.heads.by_holders.filter(head => run.first <= head.tenant < run.end))
  var rest = List<Visit>()
  for visit in visits {
    if not (@search.held.has(visit.object)
        and heads.account_for(visit, @summaries, @marks.labels)) {
      rest.push(visit)
    }
  }

  rest
}

// Notes that the slots are live, and adds where those of the gifts in force lead to `visits`.
fn Given.follow(edit self, slots: [Slot], gifts: GiftView, edit visits: List<Visit>) {
  claim @is_referred_to.size == old @is_referred_to.size
    and @bytes == old @bytes
    and (old visits).is_prefix_of(visits)
  claim every gift, was_referred_to in old @is_referred_to {
    @is_referred_to[gift] or not was_referred_to
  }

  claim every slot in slots {
    gifts.is_among(slot.gift, @is_referred_to)
      and if gifts.payer_of(slot.gift) is some(giver) {
        any visit in visits { visit.object == slot.target and visit.tracer == giver }
      } else {
        true
      }
  }

  for slot in slots {
    number = gifts.numbers[slot.gift]
    @is_referred_to[number] = true
    if gifts.payers[number] is some(giver) {
      visits.push(Visit { object: slot.target, tracer: u32(giver) })
    }
  }
}

// The slots that refer by way of gifts, in the objects that no tenant holds. They count only if
// another gift keeps their object alive.
type InnerSlots { objects: Bits, slots: List<(u32, Slot)> }
  claim every (object, _) in @slots { @objects.contains(object) }
  claim every j in 0..@slots.size {
    every i in 0..j { @slots[i].0 <= @slots[j].0 }
  }

// Adds the held objects' slots to `live`, or when reclaiming every object's, and returns the rest.
fn InnerSlots.set_aside(store: Store, held: Bits, pass: Pass, edit live: List<Slot>) -> InnerSlots {
  claim (old live).is_prefix_of(live)
  claim every place, slot in store.gift_slots {
    if pass is :reclaiming or held.contains(place.object) {
      live.has(slot)
    } else {
      result.slots.has((place.object, slot))
    }
  }

  var objects = Bits.new(store.index_count()), slots = List<(u32, Slot)>()
  for place, slot in store.gift_slots {
    invariant every done, its in store.gift_slots {
      _rest.has(done)
        or if pass is :reclaiming or held.contains(done.object) {
          live.has(its)
        } else {
          slots.has((done.object, its))
        }
    }

    if pass is :reclaiming or held.has(place.object) {
      live.push(slot)
    } else {
      objects.add(place.object)
      slots.push((place.object, slot))
    }
  }

  slots.sort_by_int(((object, _)) => object)
  InnerSlots { objects, slots }
}

fn InnerSlots.add_reached(self, marked: Bits, summaries: Summaries, edit live: List<Slot>) {
  claim every (owner, slot) in @slots {
    if is_reached(owner, marked, summaries) { live.has(slot) }
  }

  for (owner, slot) in @slots {
    if marked.has(owner) and not summaries.covered.has(owner) { live.push(slot) }
  }
}

fn InnerSlots.add_found(self, found: [u32], edit live: List<Slot>) {
  claim every object in found {
    every (owner, slot) in @slots { owner != object or live.has(slot) }
  }

  for object in found {
    if @objects.has(object) { @add_slots_of(object, edit live) }
  }
}

fn InnerSlots.add_slots_of(self, object: u32, edit live: List<Slot>) {
  claim (old live).is_prefix_of(live)
  claim every (owner, slot) in @slots { owner != object or live.has(slot) }

  for at in @slots.partition_point(((owner, _)) => owner < object)..@slots.size {
    (owner, slot) = @slots[at]
    if owner != object { break }
    live.push(slot)
  }
}
