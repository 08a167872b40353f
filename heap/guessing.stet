// Makes summaries before they're known to be needed, which is much quicker than finding regions.
//
// If several tenants refer to an object that's still unclaimed, it's probably the head of a new
// library or message. So it gets a summary of the unclaimed objects that it reaches. That's a true
// summary even if the guess is wrong, and then the search for shared objects breaks it up again.
import ./bits { Bits }
import ./frontier { Frontier, Visit, is_claimed }
import ./graph { Rows }
import ./labels { tag }
import ./marking { Marks, are_labeled_below, is_reached }
import ./objects { Store }
import ./summaries { Summaries }

// Anything smaller is left to be traced.
const least_objects = 3

// `unclaimed` has the references that the tenants have yet to follow.
pub fn summarize(
  store: Store,
  edit marks: Marks,
  edit summaries: Summaries,
  unclaimed: [Visit],
  tenant_count: Size,
) {
  proved require marks.fit(summaries, store) and tenant_count <= tag
  proved require are_labeled_below(tenant_count, marks.labels, marks.marked, summaries)
  claim marks.fit(summaries, store)
  claim every object: u32 {
    is_reached(object, marks.marked, summaries)
      == is_reached(object, (old marks).marked, old summaries)
  }

  claim every number: u32 {
    every object: u32 {
      if (old summaries).has(number, object) { summaries.has(number, object) }
    }
  }

  // Each head claims as a tracer of its own, whose number can't be another marked object's label.
  heads = find_heads(store, edit marks, unclaimed).first_items(tag - tenant_count).list()
  guesses = trace_heads(store, edit marks, heads, tenant_count)
  spec traced = marks
  for head in 0..heads.size {
    invariant marks.fit(summaries, store)

    invariant every object: u32 {
      if traced.marked.contains(object)
          and not (old marks).marked.contains(object)
          and traced.labels[object] - tenant_count < head {
        not is_reached(object, marks.marked, summaries)
      } else {
        marks.marked.contains(object) == traced.marked.contains(object)
          and summaries.covered.contains(object) == (old summaries).covered.contains(object)
      }
    }

    objects = guesses.members.row(head)
    if objects.size >= least_objects
        and summaries.add(edit marks.labels, objects, 1, guesses.bytes[tenant_count + head])
          is some(number) {
      summaries.set_exits(number, copy guesses.exits.row(head))
    } else {
      marks.marked.remove_each(objects)
    }
  }
}

// `members` and `exits` have a row for each head, and `bytes` has an item for each tracer.
type Guesses { members: Rows, exits: Rows, bytes: List<Int> }

fn trace_heads(store: Store, edit marks: Marks, heads: [u32], first_tracer: Size) -> Guesses {
  proved require first_tracer + heads.size <= tag
  proved require every object: u32 {
    if marks.marked.contains(object) {
      marks.labels.get(object) is some(label) and not first_tracer <= label < tag
    }
  }

  claim marks.extends(old marks)
  claim every object: u32 {
    if marks.marked.contains(object) and not (old marks).marked.contains(object) {
      object < marks.labels.size
        and first_tracer <= marks.labels[object] < first_tracer + heads.size
    }
  }

  claim every head in 0..heads.size {
    every object: u32 {
      result.members.has(head, object) == is_claimed(
        Visit { object, tracer: u32(first_tracer + head) },
        marks.labels,
        marks.marked,
        (old marks).marked,
      )
    }
  }

  claim every head in 0..heads.size {
    every from: u32 {
      every to: u32 {
        if result.members.has(head, from) and store.refers(from, to) {
          result.members.has(head, to) or result.exits.has(head, to)
        }
      }
    }
  }

  roots =
    List.filled_by(heads.size, at => Visit { object: heads[at], tracer: u32(first_tracer + at) })
  var frontier = Frontier.new(), bytes = List.filled(first_tracer + heads.size, 0)
  var claims = List<Visit>()
  marks.claim_and_list(store, edit frontier, roots, edit bytes, edit claims)
  Guesses {
    members: by_head(claims, first_tracer, heads.size),
    exits: by_head(frontier.foreign.all(), first_tracer, heads.size),
    bytes,
  }
}

// Returns the unmarked objects that more than one tenant refers to.
fn find_heads(store: Store, edit marks: Marks, visits: [Visit]) -> List<u32> {
  claim marks.marked == (old marks).marked and marks.extends(old marks)

  var seen = Bits.new(store.index_count()), chosen = Bits.new(store.index_count())
  var heads = List<u32>()
  for visit in visits {
    object = visit.object
    if marks.marked.has(object) or chosen.has(object) { continue }
    if replace(edit marks.labels[object], visit.tracer) != visit.tracer and seen.has(object) {
      chosen.add(object)
      heads.push(object)
    }

    seen.add(object)
  }

  heads
}

// The visits' objects, with a row for each head.
fn by_head(visits: [Visit], first_tracer: Size, head_count: Size) -> Rows {
  claim every visit in visits {
    visit.tracer >= first_tracer
      and (visit.tracer - first_tracer >= head_count
        or result.has(visit.tracer - first_tracer, visit.object))
  }

  claim every head in 0..head_count {
    every object: u32 {
      if result.has(head, object) {
        any visit in visits {
          visit.object == object and visit.tracer == first_tracer + head
        }
      }
    }
  }

  Rows.group(
    visits.size,
    head_count,
    n => u32(visits[n].tracer - first_tracer),
    n => visits[n].object,
  )
}
