// Finds which regions each of a tenant's lines reaches, usually without visiting most of them.
//
// Regions are numbered depth first, so what one reaches tends to be a few spans of numbers. Then a
// library costs each of its users little, even if their references cut it into many regions. Any
// other numbering in which edges lead upward would only be slower.
import ./graph { Graph, Rows }
import ./lines { Arrival, Walker }

// The regions from `first` up to `end`.
pub data Span { first: u32, end: u32 }

type LineSpan { line: u32, span: Span }

// A region reaches its spans, and whatever its leads do. Its first span starts with itself. The
// rows are built from the last region back.
pub type Reach {
  pub readonly region_count: Size,
  firsts: Rows = Rows.new(),
  ends: Rows = Rows.new(),
  leads: Rows = Rows.new(),
}

// Every edge has to lead to a region with a higher number. A region copies a target's spans and
// leads only if it has at most most_copied, which keeps memory linear.
pub fn Reach.of(graph: Graph, most_copied: Size = 8) -> Reach {
  var reach = Reach { region_count: graph.node_count() }
  var furthest = List.filled_by(graph.node_count(), region => u32(region))
  var spans = List<Span>(), leads = List<u32>()
  for region in reverse 0..graph.node_count() {
    spans.push(Span { first: u32(region), end: u32(region + 1) })
    for target in graph.targets_of(region) {
      furthest[region] = max(furthest[region], furthest[target])
      reach.describe(target, most_copied, edit spans, edit leads)
    }

    join(edit spans)
    leads.retain(lead => furthest[lead] >= spans[0].end)
    leads.sort()
    leads.dedup()
    reach.add_row(spans, leads)
    spans.clear()
    leads.clear()
  }

  reach
}

inline fn Reach.row_of(self, region: u32) -> Size { @region_count - 1 - region }

// Adds spans and leads that stand for all that the region reaches.
fn Reach.describe(
  self,
  region: u32,
  most_copied: Size,
  edit spans: List<Span>,
  edit leads: List<u32>,
) {
  row = @row_of(region)
  ends = @ends.row(row)
  if ends.size + @leads.row(row).size <= most_copied {
    for at, first in @firsts.row(row) { spans.push(Span { first, end: ends[at] }) }
    leads.extend(@leads.row(row))
  } else {
    spans.push(Span { first: region, end: ends[0] })
    leads.push(region)
  }
}

// Sorts the spans, and makes one of any that touch.
fn join(edit spans: List<Span>) {
  spans.sort_by_int(span => span.first)
  var last: Size = 0
  for at in 1..spans.size {
    if spans[at].first <= spans[last].end {
      spans[last].end = max(spans[last].end, spans[at].end)
    } else {
      last += 1
      spans[last] = spans[at]
    }
  }

  spans.truncate(last + 1)
}

fn Reach.add_row(edit self, spans: [Span], leads: [u32]) {
  for span in spans {
    @firsts.push(span.first)
    @ends.push(span.end)
  }

  @leads.items.extend(leads)
  @firsts.end_row()
  @ends.end_row()
  @leads.end_row()
}

// Divides the regions that a tenant reaches into spans, and gives each to `charge` with the only
// line that reaches it, or else `overlap`. If that would take more than most_steps spans and leads,
// it charges nothing and returns false.
pub fn Reach.divide(
  self,
  edit walker: Walker,
  starts: [Arrival],
  overlap: u32,
  most_steps: Int,
  charge: fn(u32, Span),
) -> Bool {
  var steps = 0
  arrivals = walker.walk(starts, overlap, region => {
    leads = @leads.row(@row_of(region))
    steps += leads.size + @ends.row(@row_of(region)).size
    if steps > most_steps { [] } else { leads }
  })

  if steps > most_steps { return false }
  var found = List<LineSpan>()
  for arrival in arrivals {
    row = @row_of(arrival.node)
    ends = @ends.row(row)
    for at, first in @firsts.row(row) {
      found.push(LineSpan { line: arrival.line, span: Span { first, end: ends[at] } })
    }
  }

  separate(found, overlap, charge)
  true
}

// Cuts the spans up so that no region is in two.
inline fn separate(take found: List<LineSpan>, overlap: u32, charge: fn(u32, Span)) {
  found.sort_by_int(each => each.span.first)

  // Of the spans so far, `line` has the one that ends last, at `end`. Another line's go as far as
  // `overlap_end`.
  var line = overlap, end: u32 = 0, overlap_end: u32 = 0
  for at, next in found {
    if next.line != line { overlap_end = max(overlap_end, min(end, next.span.end)) }
    if next.span.end > end {
      line = next.line
      end = next.span.end
    }

    first = next.span.first
    stop = if found.get(at + 1) is some(later) { min(end, later.span.first) } else { end }
    middle = overlap_end.clamp(first, stop)
    if first < middle { charge(overlap, Span { first, end: middle }) }
    if middle < stop { charge(line, Span { first: middle, end: stop }) }
  }
}
