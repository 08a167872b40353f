// The part of a collection that marks what the tenants hold. Here a holder is a tenant's number.
import ./frontier { Frontier, Visit }
import ./graph { Entrance }
import ./guessing
import ./marking { Job, Marks }
import ./objects { Slot, Store, null }
import ./roots { Roots }
import ./sieve { Sieve, group_size }
import ./summaries { Summaries, tag }

pub data Findings {
  // The total size of the objects that each tenant claimed.
  claimed_bytes: List<Int>,
  // The summaries whose heads each tenant entered.
  heads: List<Entrance> = [],
  // Where a tenant reached an object that another had claimed, or the inside of some other summary.
  meetings: List<Visit> = [],
}

// What a group of tenants found among their own objects.
type Group { heads: List<Entrance> = [], unclaimed: List<Visit> = [] }

pub fn trace(
  store: Store,
  edit marks: Marks,
  edit summaries: Summaries,
  tenants: [read Roots],
) -> Findings {
  require tenants.size <= tag

  var findings = Findings { claimed_bytes: List.filled(tenants.size, 0) }
  jobs = marks.run_jobs(edit findings.claimed_bytes, group_size, (edit job, labels, first, end) => {
    var sieve = Sieve.new(summaries), groups = List<Group>()
    for start in first..end by group_size {
      job.claim_own(store, labels, visits_of(tenants, start, min(start + group_size, end)))
      var group = Group {}
      sieve.sift(
        summaries,
        labels,
        job.frontier.foreign.all(),
        edit group.heads,
        edit group.unclaimed,
      )
      sieve.forget(group.heads)
      job.frontier.foreign.clear()
      groups.push(group)
    }

    groups
  })

  var all_groups = List<Group>()
  for groups in take jobs { all_groups.append(groups) }
  unclaimed = all_groups.flat_map(group => group.unclaimed)
  guessing.summarize(store, edit marks, edit summaries, unclaimed, tenants.size)

  var frontier = Frontier.new(), sieve = Sieve.new(summaries), meetings = List<Visit>()
  var recent = Recent {}, unlisted = List<Visit>()
  for edit group in all_groups {
    marks.claim_all(
      store,
      edit frontier,
      group.unclaimed,
      edit findings.claimed_bytes,
      edit unlisted,
      lists_claims: false,
    )
    sieve.recall(group.heads)
    sieve.sift(summaries, marks.labels, frontier.foreign.all(), edit group.heads, edit meetings)
    sieve.forget(group.heads)
    for meeting in meetings {
      if recent.add(meeting) { findings.meetings.push(meeting) }
    }

    findings.heads.extend(group.heads)
    frontier.foreign.clear()
    meetings.clear()
    group = Group {}
  }

  findings
}

// The roots of the tenants from `first` up to `end`.
fn visits_of(tenants: [read Roots], first: Size, end: Size) -> List<Visit> {
  var visits = List<Visit>(), slots = List<Slot>()
  for tenant in first..end {
    slots.clear()
    tenants[tenant].add_slots_to(edit slots)
    for slot in slots {
      visits.push(Visit { object: slot.target, holder: u32(tenant) })
    }
  }

  visits
}

// Remembers some of the latest meetings, so that a thousand references to one shared prototype
// needn't be a thousand meetings.
type Recent { meetings: [Visit; 1024] = [Visit { object: null, holder: 0 }; 1024] }

// Returns false if the meeting is known to be a repeat.
inline fn Recent.add(edit self, meeting: Visit) -> Bool {
  place = ((meeting.holder *% 0x9e37_79b1) +% meeting.object) % 1024
  replace(edit @meetings[place], meeting) != meeting
}
