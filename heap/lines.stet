// Follows one tenant's lines through a graph, of objects or of regions. Its lines are numbered from
// 0, and its overlap is treated as one more.

const no_line: u32 = 0xffff_ffff

// A line has reached a node.
pub data Arrival { line: u32, node: u32 }

// Between walks no node has a line, so a walk only takes time for the nodes that it reaches.
pub type Walker { line_at: List<u32> }

pub fn Walker.new(node_count: Size) -> Walker {
  Walker { line_at: List.filled(node_count, no_line) }
}

// Returns each node that the starts lead to, with the only line that reaches it, or else `overlap`.
// A node's line changes at most twice, however many lines there are.
pub inline fn Walker.walk(
  edit self,
  starts: [Arrival],
  overlap: u32,
  targets_of: fn(u32) -> [u32],
) -> List<Arrival> {
  var arrivals = copy starts, changed = List<u32>(), reached = List<u32>()
  while not arrivals.is_empty() {
    for arrival in arrivals {
      edit line = @line_at[arrival.node]
      if line == arrival.line or line == overlap { continue }
      if line == no_line { reached.push(arrival.node) }
      line = if line == no_line { arrival.line } else { overlap }
      changed.push(arrival.node)
    }

    arrivals.clear()
    for node in changed {
      for target in targets_of(node) {
        arrivals.push(Arrival { line: @line_at[node], node: target })
      }
    }

    changed.clear()
  }

  reached.map(node => Arrival { line: replace(edit @line_at[node], no_line), node })
}
