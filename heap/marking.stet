// Marks objects for their holders, which are tenants or gifts.
//
// Each object is scanned once, by the first holder to reach it, which is said to claim it. Another
// that gets there only records the meeting. An object is shared exactly if it can be reached from a
// meeting, so private objects cost no more than they would in a collector that didn't bill.
//
// Most objects have the same holder from one collection to the next. So a trace starts on several
// cores, where each holder claims only what still has its label, and no two can claim one object.
// What they leave is claimed afterward on one core. A label that's out of date only costs time.
import parallel
import ./bits { Bits }
import ./frontier { Frontier, Verdict, Visit }
import ./objects { Store }
import ./summaries { Summaries }

pub const no_holder: u32 = 0xffff_ffff

// Each job needs a bit for every object, so a small heap gets fewer.
const most_jobs = 8
const objects_per_job = 1 << 14

pub data Marks {
  marked: Bits = Bits {},
  // A marked object's label is the holder that claimed it, unless it's in a summary.
  labels: List<u32> = [],
}

// Starts a collection. Summarized objects count as marked, so that a trace stops at them.
pub fn Marks.reset(edit self, store: Store, summaries: Summaries) {
  @labels.grow_to(store.index_count(), no_holder)
  @marked = summaries.covered
}

// What one core's holders have claimed.
pub data Job { marked: Bits, bytes: List<Int>, frontier: Frontier = Frontier.new() }

// Divides the holders into runs that start at multiples of `step`, and calls `work` for each run's
// first and end, on several cores. It adds the size of what they claim to `bytes`, which has an
// item for each holder.
pub inline fn Marks.run_jobs<T: Owned>(
  edit self,
  edit bytes: [Int],
  step: Size,
  work: pure fn(edit Job, [u32], Int, Int) -> T,
) -> List<T> {
  holder_count = bytes.size
  steps = holder_count.ceil_div(step)
  job_count = min(min(steps, most_jobs), @labels.size.ceil_div(objects_per_job))
  outcomes = parallel.filled_by(job_count, number => {
    var job = Job { marked: @marked, bytes: List.filled(holder_count, 0) }
    first = steps * number / job_count * step
    end = min(steps * (number + 1) / job_count * step, holder_count)
    answer = work(edit job, @labels, first, end)
    (job.marked, first, job.bytes[first..end].list(), answer)
  })

  var answers = List<T>()
  for (marked, first, claimed, answer) in take outcomes {
    @marked.add_all(marked)
    for at, amount in claimed { bytes[first + at] += amount }
    answers.push(answer)
  }

  answers
}

// Claims what the roots reach through objects that have their holder's label. It leaves the
// references to other objects in the frontier's `foreign` list.
pub fn Job.claim_own(edit self, store: Store, labels: [u32], roots: [Visit]) {
  @frontier.add_roots(roots)
  while not @frontier.is_done() {
    judge_own(edit @frontier, labels, edit @marked)
    @frontier.scan_batch(store, labels, edit @bytes)
  }
}

simd fn judge_own(edit frontier: Frontier, labels: [u32], edit marked: Bits) {
  frontier.judge_edges(edge => {
    is_own = labels[edge.object] == edge.holder
    is_new = is_own & (not marked.has(edge.object))
    marked.add_if(edge.object, is_own)
    Verdict { is_new, is_foreign: not is_own }
  })
}

// Claims all that the roots reach and that isn't marked yet, and adds its size to the holders'
// bytes. It leaves the meetings in the frontier's `foreign` list.
pub inline fn Marks.claim_all(
  edit self,
  store: Store,
  edit frontier: Frontier,
  roots: [Visit],
  edit bytes: [Int],
  on_claimed: fn([Visit]),
) {
  frontier.add_roots(roots)
  while not frontier.is_done() {
    judge_any(edit frontier, edit @labels, edit @marked)
    on_claimed(frontier.batch())
    frontier.scan_batch(store, @labels, edit bytes)
  }
}

simd fn judge_any(edit frontier: Frontier, edit labels: [u32], edit marked: Bits) {
  frontier.judge_edges(edge => {
    is_new = not marked.has(edge.object)
    marked.add(edge.object)

    // An `if` here would be a branch that's hard to predict.
    label = [labels[edge.object], edge.holder][Int(is_new)]
    labels[edge.object] = label
    Verdict { is_new, is_foreign: label != edge.holder }
  })
}
