import graph { Graph }
import ./helpers { subsequences }

fn check_components(node_count: Size, edges: [Edge]) {
  whole = Graph.from_edges(node_count, edges) else panic("the nodes are in range")
  expected = whole.strongly_connected_components().labels
  found = components_of(node_count, edges)
  for a in 0..node_count {
    for b in 0..node_count {
      expect (found[a] == found[b]) == (expected[a] == expected[b])
    }
  }
}

test "it agrees with the library on every graph of four nodes" {
  pairs = List.filled_by(16, index => (index / 4, index % 4))
  for edges in subsequences(pairs) { check_components(4, edges) }
}

test "it agrees with the library on larger graphs" (pairs: List<(u8, u8)>) {
  check_components(12, pairs.map(((from, to)) => (Int(from) % 12, Int(to) % 12)))
}
