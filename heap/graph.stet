// Many short lists of numbers, end to end in one list. As a graph, row n has node n's edges.

pub type Rows {
  // Row n is items[bounds[n]..bounds[n + 1]].
  bounds: List<u32> = [0],
  pub readonly items: List<u32> = [],
}

pub fn Rows.new() -> Rows { Rows {} }

// Puts each of xs in the row that it chooses, and keeps their order.
pub inline fn Rows.group<T: Any>(
  xs: [T],
  count: Size,
  row_of: fn(T) -> u32,
  item_of: fn(T) -> u32,
) -> Rows {
  var bounds = List.filled(count + 1, u32(0)), items = List.filled(xs.size, u32(0))
  for x in xs { bounds[row_of(x)] += 1 }
  for row in 0..count { bounds[row + 1] += bounds[row] }
  for x in reverse xs {
    edit bound = bounds[row_of(x)]
    bound -= 1
    items[bound] = item_of(x)
  }

  Rows { bounds, items }
}

// Adds an item to the row that's being built.
pub inline fn Rows.push(edit self, item: u32) { @items.push(item) }

pub inline fn Rows.end_row(edit self) { @bounds.push(u32(@items.size)) }

pub inline fn Rows.row(self, number: Size) -> [u32] { @items[@bounds[number]..@bounds[number + 1]] }

// A directed graph whose nodes stand for groups of objects.
pub data Graph {
  // The total size of each node's objects.
  bytes: List<Int> = [],
  edges: Rows = Rows.new(),
}

pub inline fn Graph.node_count(self) -> Size { @bytes.size }

// Adds a node, whose edges are those that have been pushed since the last.
pub inline fn Graph.end_node(edit self, bytes: Int) {
  @bytes.push(bytes)
  @edges.end_row()
}

pub inline fn Graph.prefetch(self, node: Size) { @edges.bounds.prefetch(node) }

pub inline fn Graph.targets_of(self, node: Size) -> [u32] { @edges.row(node) }

// A tenant holds a node exactly if one of its entrances leads there.
pub data Entrance { tenant: u32, node: u32 }
