// Finds a graph's strongly connected components, by Kosaraju's algorithm. The searches in the
// `graph` library aren't proved never to panic, so this package can't call them.

// Leads from one node to another.
pub type Edge = (Int, Int)

// Gives two nodes the same label just if each can be reached from the other.
internal fn components_of(node_count: Size, edges: [Edge]) -> List<Int?> {
  proved require are_edges(edges, node_count)
  claim result.size == node_count

  forward = search(node_count, edges, List.filled_by(node_count, node => node))
  search(node_count, edges.map(((from, to)) => (to, from)), forward.finished).origins
}

// The nodes in the order that a search left them, and the start that each was reached from.
data Search { finished: List<Int>, origins: List<Int?> }

data Step { node: Int, origin: Int, is_leaving: Bool = false }

// Searches depth first from each start in turn, beginning with the last.
fn search(node_count: Size, edges: [Edge], starts: [Int]) -> Search {
  proved require are_edges(edges, node_count) and are_nodes(starts, node_count)
  claim result.origins.size == node_count and are_nodes(result.finished, node_count)

  var successors = List.filled(node_count, List<Int>())
  for (from, to) in edges {
    invariant every nodes in successors { are_nodes(nodes, node_count) }

    successors[from].push(to)
  }

  var finished = List<Int>(), origins = List<Int?>.filled(node_count, none)
  var pending = starts.map(node => Step { node, origin: node })

  // There's a step for each start and each edge, and one to leave each node.
  for _ in 0..starts.size + edges.size + node_count {
    invariant every step in pending { 0 <= step.node < node_count }

    Step { node, origin, is_leaving } = pending.pop() else break
    if is_leaving {
      finished.push(node)
    } else if origins[node] is none {
      origins[node] = origin
      pending.push(Step { node, origin, is_leaving: true })
      for next in successors[node] { pending.push(Step { node: next, origin }) }
    }
  }

  Search { finished, origins }
}

// The claims above are written in terms of these definitions, which are never compiled.

pub spec fn are_edges(edges: [Edge], node_count: Int) -> Bool {
  every edge in edges { 0 <= edge.0 < node_count and 0 <= edge.1 < node_count }
}

spec fn are_nodes(nodes: [Int], node_count: Int) -> Bool {
  every node in nodes { 0 <= node < node_count }
}
