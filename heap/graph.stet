// A directed graph whose nodes stand for groups of objects. Nodes are numbered as they're added.

pub type Graph {
  // The total size of each node's objects.
  pub readonly bytes: List<Int> = [],
  // Node n's edges are targets[bounds[n]..bounds[n + 1]].
  bounds: List<u32> = [0],
  targets: List<u32> = [],
}

pub fn Graph.new() -> Graph { Graph {} }

pub fn Graph.node_count(self) -> Size { @bytes.size }

pub fn Graph.add_node(edit self, bytes: Int, targets: [u32]) {
  @bytes.push(bytes)
  for target in targets { @targets.push(target) }
  @bounds.push(u32(@targets.size))
}

pub fn Graph.targets_of(self, node: Size) -> [u32] { @targets[@bounds[node]..@bounds[node + 1]] }
