// Many short lists of numbers, end to end in one list. As a graph, row n has node n's edges.

pub type Rows {
  // Row n is items[bounds[n]..bounds[n + 1]].
  bounds: List<u32> = [0],
  pub items: List<u32> = [],
}

pub fn Rows.new() -> Rows { Rows {} }

// Puts item_of(n) in row row_of(n), for each n below item_count in order.
pub inline fn Rows.group(
  item_count: Size,
  row_count: Size,
  row_of: fn(Int) -> u32,
  item_of: fn(Int) -> u32,
) -> Rows {
  var bounds = List.filled(row_count + 1, u32(0)), items = List.filled(item_count, u32(0))
  for n in 0..item_count { bounds[row_of(n)] += 1 }
  for row in 0..row_count { bounds[row + 1] += bounds[row] }
  for n in reverse 0..item_count {
    edit bound = bounds[row_of(n)]
    bound -= 1
    items[bound] = item_of(n)
  }

  Rows { bounds, items }
}

// Adds an item to the row that's being built.
pub inline fn Rows.push(edit self, item: u32) { @items.push(item) }

pub inline fn Rows.end_row(edit self) { @bounds.push(u32(@items.size)) }

pub inline fn Rows.row(self, number: Size) -> [u32] { @items[@bounds[number]..@bounds[number + 1]] }

// A directed graph whose nodes stand for groups of objects.
pub data Graph {
  // The total size of each node's objects.
  bytes: List<Int> = [],
  edges: Rows = Rows.new(),
}

pub inline fn Graph.node_count(self) -> Size { @bytes.size }

// Adds a node, whose edges are those that have been pushed since the last.
pub inline fn Graph.end_node(edit self, bytes: Int) {
  @bytes.push(bytes)
  @edges.end_row()
}

pub inline fn Graph.prefetch(self, node: Size) { @edges.bounds.prefetch(node) }

pub inline fn Graph.targets_of(self, node: Size) -> [u32] { @edges.row(node) }

// A tenant holds a node exactly if one of its entrances leads there.
pub data Entrance { tenant: u32, node: u32 }
