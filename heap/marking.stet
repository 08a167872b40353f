// The mark phase of a collection.
//
// Each object is scanned once, by the first holder to reach it, which is said to claim it. Another
// that gets there only records the meeting. An object is shared exactly if it can be reached from a
// meeting, so private objects cost no more than they would in a collector that didn't bill.
import ./bits { Bits }
import ./frontier { Frontier, Verdict, Visit }
import ./graph { Entrance }
import ./objects { Slot, Store, null, ordinary }
import ./roots { Roots }
import ./sieve { Sieve, group_size }
import ./summaries { Summaries }

pub const no_holder: u32 = 0xffff_ffff

pub data Marks {
  marked: Bits = Bits {},
  // A marked object's label is the holder that claimed it, unless it's in a summary.
  labels: List<u32> = [],
}

// Starts a collection. Summarized objects count as marked, so that a trace stops at them.
pub fn Marks.reset(edit self, store: Store, summaries: Summaries) {
  @labels.grow_to(store.index_count(), no_holder)
  @marked = summaries.covered
}

// Claims all that the roots reach and that isn't marked yet, and adds its size to the holders'
// bytes. It leaves the meetings in the frontier's `foreign` list.
pub inline fn Marks.claim_all(
  edit self,
  store: Store,
  edit frontier: Frontier,
  roots: [Visit],
  edit bytes: [Int],
  on_claimed: fn([Visit]),
) {
  frontier.add_roots(roots)
  while not frontier.is_done() {
    @claim_edges(edit frontier)
    on_claimed(frontier.batch())
    frontier.scan_batch(store, @labels, edit bytes)
  }
}

simd fn Marks.claim_edges(edit self, edit frontier: Frontier) {
  edit labels = @labels[..]
  frontier.judge_edges(edge => {
    is_new = not @marked.has(edge.object)
    @marked.add(edge.object)

    // An `if` here would be a branch that's hard to predict.
    label = [labels[edge.object], edge.holder][Int(is_new)]
    labels[edge.object] = label
    Verdict { is_new, is_foreign: label != edge.holder }
  })
}

// What the tenants' trace found.
pub data Findings {
  // The total size of the objects that each tenant claimed.
  claimed_bytes: List<Int>,
  // The summaries whose heads each tenant entered.
  heads: List<Entrance> = [],
  // Where a tenant reached an object that another had claimed, or the inside of some other summary.
  meetings: List<Visit> = [],
  // The roots that refer by way of gifts, which this trace doesn't follow.
  gift_roots: List<Slot> = [],
}

pub fn trace_tenants(
  store: Store,
  edit marks: Marks,
  summaries: Summaries,
  tenants: [read Roots],
) -> Findings {
  tenant_count = tenants.size
  var sieve = Sieve.new(summaries), meetings = List<Visit>()
  var findings = Findings { claimed_bytes: List.filled(tenant_count, 0) }
  var frontier = Frontier.new(), roots = List<Visit>(), recent = Recent {}
  for first in 0..tenant_count by group_size {
    roots.clear()
    for tenant in first..min(first + group_size, tenant_count) {
      tenants[tenant].each_slot(root => {
        if root.gift == ordinary {
          roots.push(Visit { object: root.target, holder: u32(tenant) })
        } else {
          findings.gift_roots.push(root)
        }
      })
    }

    marks.claim_all(store, edit frontier, roots, edit findings.claimed_bytes, _ => {})
    first_head = findings.heads.size
    meetings.clear()
    sieve.sift(summaries, marks.labels, frontier.foreign.all(), edit findings.heads, edit meetings)
    sieve.forget(findings.heads[first_head..])
    for meeting in meetings {
      if recent.add(meeting) { findings.meetings.push(meeting) }
    }

    frontier.foreign.clear()
  }

  findings
}

// Remembers some of the latest meetings, so that a thousand references to one shared prototype
// needn't be a thousand meetings.
type Recent { meetings: [Visit; 1024] = [Visit { object: null, holder: 0 }; 1024] }

// Returns false if the meeting is known to be a repeat.
inline fn Recent.add(edit self, meeting: Visit) -> Bool {
  place = ((meeting.holder *% 0x9e37_79b1) +% meeting.object) % 1024
  replace(edit @meetings[place], meeting) != meeting
}
