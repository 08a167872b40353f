// Many short lists of numbers, end to end in one list. As a graph, row n has node n's edges.

pub type Rows {
  // Row n is items[bounds[n]..bounds[n + 1]].
  bounds: List<u32> = [0],
  pub items: List<u32> = [],
}

pub fn Rows.new() -> Rows { Rows {} }

pub spec fn Rows.has(self, row: Int, item: u32) -> Bool {
  opaque

  0 <= row < @bounds.size - 1
    and any at in Int(@bounds[row])..@bounds[row + 1] { @items.get(at) == item }
}

// Puts item_of(n) in row row_of(n), for each n below item_count in order.
pub inline fn Rows.group(
  item_count: Size,
  row_count: Size,
  row_of: fn(Int) -> u32,
  item_of: fn(Int) -> u32,
) -> Rows {
  claim every n in 0..item_count {
    if row_of(n) < row_count { result.has(row_of(n), item_of(n)) }
  }

  claim every row in 0..row_count {
    every item: u32 {
      if result.has(row, item) {
        any n in 0..item_count { row_of(n) == row and item_of(n) == item }
      }
    }
  }

  var bounds = List.filled(row_count + 1, u32(0)), items = List.filled(item_count, u32(0))
  spec var rows: List<u32> = []
  for n in 0..item_count {
    invariant rows.size == n and every i in 0..n { rows[i] == row_of(i) and rows[i] <= row_count }
    invariant every row in 0..row_count + 1 { bounds[row] == rows.count(each => each == row) }

    its_row = row_of(n)
    bounds[its_row] += 1
    spec rows = rows + [its_row]
  }

  add_up(edit bounds)
  spec ends = bounds
  for n in reverse 0..item_count {
    invariant every row in 0..row_count + 1 {
      bounds[row]
          == (if row == 0 { 0 } else { Int(ends[row - 1]) }) + rows[..n].count(each => each == row)
        and bounds[row] <= ends[row]
    }

    invariant every i in n..item_count {
      any at in Int(bounds[rows[i]])..ends[rows[i]] { items.get(at) == item_of(i) }
    }

    invariant every row in 0..row_count + 1 {
      every at in Int(bounds[row])..ends[row] {
        any i in n..item_count { rows[i] == row and items.get(at) == item_of(i) }
      }
    }

    edit bound = bounds[row_of(n)]
    bound -= 1
    items[bound] = item_of(n)
  }

  Rows { bounds, items }
}

// Replaces each count with the total up to it.
fn add_up(edit counts: [u32]) {
  claim every at, total in counts {
    total == (old counts)[at] + if at == 0 { 0 } else { Int(counts[at - 1]) }
  }

  claim every j in 0..counts.size {
    every i in 0..j { counts[i] <= counts[j] }
  }

  for at in 1..counts.size { counts[at] += counts[at - 1] }
}

// Adds an item to the row that's being built.
pub inline fn Rows.push(edit self, item: u32) { @items.push(item) }

pub inline fn Rows.end_row(edit self) { @bounds.push(u32(@items.size)) }

pub inline fn Rows.row(self, number: Size) -> [u32] {
  claim every item: u32 { result.has(item) == @has(number, item) }

  @items[@bounds[number]..@bounds[number + 1]]
}

// A directed graph whose nodes stand for groups of objects.
pub data Graph {
  // The total size of each node's objects.
  bytes: List<Int> = [],
  edges: Rows = Rows.new(),
}

pub inline fn Graph.node_count(self) -> Size { @bytes.size }

// Adds a node, whose edges are those that have been pushed since the last.
pub inline fn Graph.end_node(edit self, bytes: Int) {
  @bytes.push(bytes)
  @edges.end_row()
}

pub inline fn Graph.prefetch(self, node: Size) { @edges.bounds.prefetch(node) }

pub inline fn Graph.targets_of(self, node: Size) -> [u32] { @edges.row(node) }

// A tenant keeps a node exactly if one of its entrances leads there.
pub data Entrance { tenant: u32, node: u32 }
