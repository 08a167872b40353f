// Sorts out the references that a group of tenants have into summarized regions. Most lead to the
// inside of a library whose head the same tenant also enters, and so say nothing new.
import ./frontier { Visit }
import ./graph { Entrance }
import ./labels { is_head, summary_in }
import ./summaries { Summaries }

// Tenants are numbered from 0 for one collection, and are traced in groups of this many.
pub const group_size = 64

// For each summary, a bit for each of the group's tenants that's known to enter its head.
pub type Sieve { entered: List<u64> }

pub fn Sieve.new(summaries: Summaries) -> Sieve {
  claim result.is_backed_by([])

  Sieve { entered: List.filled(summaries.all.size, u64(0)) }
}

// One of these entrances is to the head of the object's summary.
pub spec fn enter(heads: [Entrance], summaries: Summaries, object: u32) -> Bool {
  any head in heads { summaries.has(head.node, object) }
}

// Each summary that the sieve takes to have been entered is among these.
pub spec fn Sieve.is_backed_by(self, heads: [Entrance]) -> Bool {
  every number, tenants in @entered {
    tenants == 0 or any head in heads { head.node == number }
  }
}

inline fn bit_of(tenant: u32) -> u64 { u64(1) << (tenant % group_size) }

// Adds the first visit by each tenant to each summary's head to `heads`, with the summary's number
// as its node. Returns the visits that those don't account for.
pub fn Sieve.sift(
  edit self,
  summaries: Summaries,
  labels: [u32],
  visits: [Visit],
  edit heads: List<Entrance>,
) -> List<Visit> {
  proved require summaries.agree_with(labels) and @is_backed_by(heads)
  claim @is_backed_by(heads) and (old heads).is_prefix_of(heads)
  claim every visit in visits { result.has(visit) or enter(heads, summaries, visit.object) }

  var rest = List<Visit>()
  for at, visit in visits {
    invariant @is_backed_by(heads) and (old heads).is_prefix_of(heads)
    invariant every earlier in visits[..at] {
      rest.has(earlier) or enter(heads, summaries, earlier.object)
    }

    if not summaries.covered.has(visit.object) {
      rest.push(visit)
      continue
    }

    label = labels[visit.object]
    edit entered = @entered[summary_in(label)]
    if entered & bit_of(visit.tracer) != 0 { continue }
    if is_head(label) {
      entered |= bit_of(visit.tracer)
      heads.push(Entrance { tenant: visit.tracer, node: summary_in(label) })
    } else {
      rest.push(visit)
    }
  }

  // A visit to the inside may have come before the one to the head.
  rest.retain(visit => {
    not summaries.covered.has(visit.object)
      or @entered[summary_in(labels[visit.object])] & bit_of(visit.tracer) == 0
  })

  rest
}

// Goes back to a group, given the heads that it has entered so far.
pub fn Sieve.recall(edit self, heads: [Entrance]) {
  proved require @is_backed_by([])
  claim @is_backed_by(heads)

  for head in heads { @entered[head.node] |= bit_of(head.tenant) }
}

// Makes the sieve ready for another group, given all the heads that this one entered.
pub fn Sieve.forget(edit self, heads: [Entrance]) {
  proved require @is_backed_by(heads)
  claim @is_backed_by([])

  for head in heads { @entered[head.node] = 0 }
}

// The entrances to the summaries' heads, with at most one by each tenant to each. Gifts are found
// in no order of tenant, so their references are sorted out by this and not by a Sieve. Its index
// is only built when a gift leads to a summary.
pub type Heads {
  pub by_holders: List<Entrance>,
  pub readonly by_givers: List<Entrance> = [],
  index: Set<Entrance> = Set(),
  has_indexed_holders: Bool = false,
}

pub fn Heads.new(take by_holders: List<Entrance>) -> Heads { Heads { by_holders } }

pub inline fn Heads.add_giver(edit self, entrance: Entrance) {
  @by_givers.push(entrance)
  @index.add(entrance)
}

// Whether the tenant enters this summary's head, as a holder or as a giver.
inline fn Heads.has(edit self, tenant: u32, number: u32) -> Bool {
  if not @has_indexed_holders { @index_holders() }
  @index.has(Entrance { tenant, node: number })
}

// Whether the visit is to a summary whose head its tenant enters, and so says nothing new.
pub inline fn Heads.account_for(
  edit self,
  visit: Visit,
  summaries: Summaries,
  labels: [u32],
) -> Bool {
  summaries.covered.has(visit.object) and @has(visit.tracer, summary_in(labels[visit.object]))
}

fn Heads.index_holders(edit self) {
  @index.reserve(@by_holders.size)
  @index.extend(@by_holders)
  @has_indexed_holders = true
}
