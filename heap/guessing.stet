// Makes summaries before they're known to be needed, which is much quicker than finding regions.
//
// If several tenants refer to an object that's still unclaimed, it's probably the head of a new
// library or message. So it gets a summary of the unclaimed objects that it reaches. That's a true
// summary even if the guess is wrong, and then the search for shared objects breaks it up again.
import ./bits { Bits }
import ./frontier { Frontier, Visit }
import ./graph { Rows }
import ./marking { Marks }
import ./objects { Store }
import ./summaries { Summaries, tag }

// Anything smaller is left to be traced.
const least_objects = 3

// `unclaimed` has the references that the tenants have yet to follow.
pub fn summarize(
  store: Store,
  edit marks: Marks,
  edit summaries: Summaries,
  unclaimed: [Visit],
  tenant_count: Size,
) {
  // Each head claims as a holder of its own, whose number can't be another marked object's label.
  heads = find_heads(store, edit marks, unclaimed).first_items(tag - tenant_count).list()
  roots =
    List.filled_by(heads.size, at => Visit { object: heads[at], holder: u32(tenant_count + at) })
  var frontier = Frontier.new(), bytes = List.filled(tenant_count + heads.size, 0)
  var claims = List<Visit>()
  marks.claim_all(store, edit frontier, roots, edit bytes, edit claims, lists_claims: true)
  members = by_head(claims, tenant_count, heads.size)
  exits = by_head(frontier.foreign.all(), tenant_count, heads.size)
  for head in 0..heads.size {
    objects = members.row(head)
    if objects.size >= least_objects
        and summaries.add(edit marks.labels, objects, 1, bytes[tenant_count + head])
          is some(number) {
      summaries.set_exits(number, copy exits.row(head))
    } else {
      for object in objects { marks.marked.remove(object) }
    }
  }
}

// Returns the unmarked objects that more than one tenant refers to.
fn find_heads(store: Store, edit marks: Marks, visits: [Visit]) -> List<u32> {
  var seen = Bits.new(store.index_count()), chosen = Bits.new(store.index_count())
  var heads = List<u32>()
  for visit in visits {
    object = visit.object
    if marks.marked.has(object) or chosen.has(object) { continue }
    if replace(edit marks.labels[object], visit.holder) != visit.holder and seen.has(object) {
      chosen.add(object)
      heads.push(object)
    }

    seen.add(object)
  }

  heads
}

// The visits' objects, with a row for each head.
fn by_head(visits: [Visit], first_holder: Size, head_count: Size) -> Rows {
  Rows.group(
    visits.size,
    head_count,
    n => u32(visits[n].holder - first_holder),
    n => visits[n].object,
  )
}
