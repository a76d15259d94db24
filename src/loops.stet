// Finds the cycles in a graph, where `reads[n]` lists the nodes that n reads.
import graph
import ./network { NodeId }

// Returns one shortest loop for each group of nodes that all read each other. A loop begins and
// ends with its group's lowest node.
pub fn find_loops(reads: [List<NodeId>]) -> List<List<Int>> {
  whole = graph_of(reads)
  groups = whole.strongly_connected_components().labels
  within_groups = whole.filter_edges((from, edge) => groups[from] == groups[edge.target])
  var loops = List<List<Int>>(), seen = Set<u32>()
  for node in 0..reads.size {
    // Groups are numbered after those that they read, so only a loop can break this order.
    if reads[node].all(other => groups[other] < groups[node]) or seen.has(groups[node]) { continue }
    seen.add(groups[node])
    path = within_groups.shortest_path(node, other => other == node)
    loops.push(path else panic("a node that reads its own group is on a loop"))
  }

  loops
}

pub fn graph_of(reads: [List<NodeId>]) -> graph.Graph {
  graph.Graph.of(reads, (edges, others) => for other in others { edges.add(other) })
}
