// Marks objects for tracers, which are known by number. A tracer is a tenant that's following its
// roots or its gifts, or else a guess at a new summary.
//
// Each object is scanned once, by the first tracer to reach it, which is said to claim it. Another
// that gets there only records the meeting. An object is shared exactly if it can be reached from a
// meeting, so private objects cost no more than they would in a collector that didn't bill.
//
// Most objects have the same tracer from one collection to the next. So a trace starts on several
// cores, where each tracer claims only what still has its label, and no two can claim one object.
// What they leave is claimed afterward on one core. A label that's out of date only costs time.
import ./bits { Bits }
import ./frontier { Frontier, Visit, Visits, is_claimed, is_followed }
import ./labels { no_tracer }
import ./objects { Store }
import ./summaries { Summaries }

// Each job needs a bit for every object, so a small heap gets fewer.
const most_jobs = 8
const objects_per_job = 1 << 14

// A collection marks once to bill the tenants. If it stops any, it marks again to reclaim what only
// they kept. That second pass differs in two ways:
//
// - It guesses at no summaries, since the first has just made all that are worth it.
// - A slot that refers by way of a gift counts even if its own object is to be freed, so that a
//   running giver keeps all that it was billed for.
pub type Pass = billing | reclaiming

pub data Marks {
  marked: Bits = Bits {},
  // For each object, a tracer, a summary or a node, as labels.stet describes.
  labels: List<u32> = [],
}

// Whatever was marked before still is, and has the same label.
pub spec fn Marks.extends(self, before: Marks) -> Bool {
  every object: u32 {
    if before.marked.contains(object) {
      @marked.contains(object) and @labels.get(object) == before.labels.get(object)
    }
  }
}

// The summaries are up to date, and their objects are marked and labeled.
pub spec fn Marks.fit(self, summaries: Summaries, store: Store) -> Bool {
  summaries.agree_with(@labels) and summaries.are_fresh(store) and every object: u32 {
    if summaries.covered.contains(object) { @marked.contains(object) }
  }
}

// The object is marked because a trace reached it, and not because it's in a summary.
pub spec fn is_reached(object: u32, marked: Bits, summaries: Summaries) -> Bool {
  marked.contains(object) and not summaries.covered.contains(object)
}

// Each object that's been reached has the label of one of this many tracers.
pub spec fn are_labeled_below(
  tracer_count: Int,
  labels: [u32],
  marked: Bits,
  summaries: Summaries,
) -> Bool {
  every object: u32 {
    if is_reached(object, marked, summaries) {
      object < labels.size and labels[object] < tracer_count
    }
  }
}

// Starts a collection. Summarized objects count as marked, so that a trace stops at them.
pub fn Marks.reset(edit self, store: Store, summaries: Summaries) {
  claim @marked == summaries.covered and (old @labels).is_prefix_of(@labels)

  @labels.grow_to(store.index_count(), no_tracer)
  @marked = summaries.covered
}

// The tracers that one core traces for.
pub data Run { first: Size, end: Size }

// Divides the tracers into runs that start at multiples of `step`.
pub fn Marks.runs(self, tracer_count: Size, step: Size) -> List<Run> {
  claim every tracer in 0..tracer_count {
    any run in result { run.first <= tracer < run.end }
  }

  steps = tracer_count.ceil_div(step)
  job_count = min(min(steps, most_jobs), @labels.size.ceil_div(objects_per_job))
  var runs = List<Run>(), first: Size = 0
  while first < tracer_count {
    end = min(steps * (runs.size + 1) / job_count * step, tracer_count)
    runs.push(Run { first, end })
    first = end
  }

  runs
}

// One core's trace, which marks its own copy of the marks.
pub data Job { marked: Bits, bytes: List<Int>, frontier: Frontier = Frontier.new() }

pub fn Job.new(marks: Marks, tracer_count: Size) -> Job {
  Job { marked: marks.marked, bytes: List.filled(tracer_count, 0) }
}

// What a job has marked, and the size of what each of its tracers claimed.
pub data Claims { marked: Bits, first: Size, bytes: List<Int> }

pub fn Job.finish(take self, run: Run) -> Claims {
  Claims { first: run.first, bytes: copy @bytes[run.first..run.end], marked: @marked }
}

// `bytes` has an item for each tracer.
pub fn Marks.add(edit self, claims: Claims, edit bytes: [Int]) {
  claim @labels == old @labels
  claim every object: u32 {
    @marked.contains(object) == ((old @marked).contains(object) or claims.marked.contains(object))
  }

  @marked.add_all(claims.marked)
  for at, amount in claims.bytes { bytes[claims.first + at] += amount }
}

// What a trace has done, since the marks were `before`: it has followed its roots, and every
// reference of every object that it has claimed.
pub spec fn is_traced(
  store: Store,
  roots: [Visit],
  foreign: Visits,
  labels: [u32],
  marked: Bits,
  before: Bits,
  tracer_count: Int,
) -> Bool {
  (every root in roots { is_followed(root, foreign, labels, marked) })
    and (every object: u32 {
      if before.contains(object) { marked.contains(object) }
    })
    and (every object: u32 {
      if marked.contains(object) and not before.contains(object) {
        object < labels.size and labels[object] < tracer_count
      }
    })
    and every from: u32 {
      every to: u32 {
        if store.refers(from, to) and marked.contains(from) and not before.contains(from) {
          is_followed(Visit { object: to, tracer: labels[from] }, foreign, labels, marked)
        }
      }
    }
}

// The same, partway through. What isn't done yet is in the frontier.
spec fn is_underway(
  store: Store,
  roots: [Visit],
  frontier: Frontier,
  labels: [u32],
  marked: Bits,
  before: Bits,
  tracer_count: Int,
) -> Bool {
  (every root in roots {
    frontier.edges.has(root) or is_followed(root, frontier.foreign, labels, marked)
  })
    and (every object: u32 {
      if before.contains(object) { marked.contains(object) }
    })
    and (every object: u32 {
      if marked.contains(object) and not before.contains(object) {
        object < labels.size
          and (labels[object] < tracer_count
            or frontier.waiting.has(Visit { object, tracer: labels[object] }))
      }
    })
    and every from: u32 {
      every to: u32 {
        if store.refers(from, to) and marked.contains(from) and not before.contains(from) {
          edge = Visit { object: to, tracer: labels[from] }
          frontier.waiting.has(Visit { object: from, tracer: labels[from] })
            or frontier.edges.has(edge)
            or is_followed(edge, frontier.foreign, labels, marked)
        }
      }
    }
}

// Claims what the roots reach through objects that have their tracer's label. It leaves the
// references to other objects in the frontier's `foreign` list.
pub fn Job.claim_own(edit self, store: Store, labels: [u32], roots: [Visit]) {
  claim is_traced(store, roots, @frontier.foreign, labels, @marked, old @marked, @bytes.size)
  claim @bytes.size == old @bytes.size

  @frontier.add_roots(roots)
  while not @frontier.is_done() {
    invariant is_underway(store, roots, @frontier, labels, @marked, old @marked, @bytes.size)

    @frontier.judge_own(labels, edit @marked)
    @frontier.scan_batch(store, labels, edit @bytes)
  }
}

// Claims all that the roots reach and that isn't marked yet, and adds its size to the tracers'
// bytes. It leaves the meetings in the frontier's `foreign` list.
pub fn Marks.claim_all(
  edit self,
  store: Store,
  edit frontier: Frontier,
  roots: [Visit],
  edit bytes: [Int],
) {
  proved require frontier.is_done()
  claim frontier.is_done()
  claim is_traced(store, roots, frontier.foreign, @labels, @marked, old @marked, bytes.size)
  claim @extends(old self)
  claim every visit: Visit {
    if frontier.foreign.has(visit) {
      (old frontier).foreign.has(visit) or @marked.contains(visit.object)
    }
  }

  frontier.add_roots(roots)
  while not frontier.is_done() {
    invariant is_underway(store, roots, frontier, @labels, @marked, old @marked, bytes.size)

    frontier.judge_any(edit @labels, edit @marked)
    frontier.scan_batch(store, @labels, edit bytes)
  }
}

// Like `claim_all`, and also adds what it claims to `claimed`.
pub fn Marks.claim_and_list(
  edit self,
  store: Store,
  edit frontier: Frontier,
  roots: [Visit],
  edit bytes: [Int],
  edit claimed: List<Visit>,
) {
  proved require frontier.is_done()
  claim frontier.is_done()
  claim is_traced(store, roots, frontier.foreign, @labels, @marked, old @marked, bytes.size)
  claim @extends(old self)
  claim every visit: Visit {
    if frontier.foreign.has(visit) {
      (old frontier).foreign.has(visit) or @marked.contains(visit.object)
    }
  }

  claim every visit: Visit {
    claimed.has(visit)
      == ((old claimed).has(visit) or is_claimed(visit, @labels, @marked, old @marked))
  }

  frontier.add_roots(roots)
  while not frontier.is_done() {
    invariant is_underway(store, roots, frontier, @labels, @marked, old @marked, bytes.size)

    invariant every visit: Visit {
      (claimed.has(visit) or frontier.waiting.has(visit))
        == ((old claimed).has(visit) or is_claimed(visit, @labels, @marked, old @marked))
    }

    frontier.judge_any(edit @labels, edit @marked)
    claimed.extend(frontier.batch())
    frontier.scan_batch(store, @labels, edit bytes)
  }
}
