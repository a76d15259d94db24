// Finds the cycles in a graph, where `reads[n]` lists the nodes that n reads.
import graph
import ./network { NodeId }

// Each node of a walk reads the next.
pub spec fn is_walk(reads: [List<NodeId>], walk: [NodeId]) -> Bool {
  every at in 1..walk.size {
    walk[at - 1] < reads.size and reads[walk[at - 1]].has(walk[at])
  }
}

pub spec fn is_loop(reads: [List<NodeId>], walk: [NodeId]) -> Bool {
  walk.size > 1 and walk[0] == walk[walk.size - 1] and is_walk(reads, walk)
}

spec fn reads_lower(reads: [List<NodeId>], ranks: [u32], node: Int) -> Bool {
  0 <= node < reads.size
    and node < ranks.size
    and every other in reads[node] { other < ranks.size and ranks[other] < ranks[node] }
}

pub spec fn is_ranked(reads: [List<NodeId>], ranks: [u32]) -> Bool {
  every node in 0..reads.size { reads_lower(reads, ranks, node) }
}

// If every node reads lower ranks, a walk can't get back to where it began. That holds for any
// ranks, so the proof doesn't rely on the library's components being right.
proof fn walks_descend(reads: [List<NodeId>], ranks: [u32], walk: [NodeId]) {
  require is_ranked(reads, ranks)
  require walk.size > 1 and is_walk(reads, walk)
  claim walk[0] < ranks.size and walk[walk.size - 1] < ranks.size
  claim ranks[walk[walk.size - 1]] < ranks[walk[0]]

  if walk.size > 2 { walks_descend(reads, ranks, walk[..walk.size - 1]) }
}

// Returns one shortest loop for each group of nodes that all read each other. A loop begins and
// ends with its group's lowest node.
pub fn find_loops(reads: [List<NodeId>]) -> List<List<Int>> {
  claim if result.is_empty() {
    every walk: List<NodeId> { not is_loop(reads, walk) }
  }

  claim if result.is_empty() {
    any ranks: List<u32> { is_ranked(reads, ranks) }
  }

  whole = graph.Graph.of(reads, (edges, others) => for other in others { edges.add(other) })
  groups = whole.strongly_connected_components().labels
  within_groups = whole.filter_edges((from, edge) => groups[from] == groups[edge.target])
  var loops = List<List<Int>>(), seen = Set<u32>()
  for node in 0..reads.size {
    invariant if loops.is_empty() {
      seen.is_empty() and every done in 0..node { reads_lower(reads, groups, done) }
    }

    // Groups are numbered after those that they read, so only a loop can break this order.
    if reads[node].all(other => groups[other] < groups[node]) or seen.has(groups[node]) { continue }
    seen.add(groups[node])
    path = within_groups.shortest_path(node, other => other == node)
    loops.push(path else panic("a node that reads its own group is on a loop"))
  }

  prove if loops.is_empty() { is_ranked(reads, groups) }
  prove if loops.is_empty() {
    every walk: List<NodeId> { not is_loop(reads, walk) }
  } by {
    prove every walk: List<NodeId> { not is_loop(reads, walk) } by {
      // A loop would end on a lower rank than its own start.
      if is_loop(reads, walk) { walks_descend(reads, groups, walk) }
    }
  }

  loops
}

spec fn reads_among(reads: [List<NodeId>], nodes: [NodeId], node: NodeId) -> Bool {
  node < reads.size and every other in reads[node] { nodes.has(other) }
}

// Whether the nodes only read each other.
pub spec fn is_closed(reads: [List<NodeId>], nodes: [NodeId]) -> Bool {
  every node in nodes { reads_among(reads, nodes, node) }
}

// Returns `start`, and each node that it reads, however indirectly.
pub fn reached_from(reads: [List<NodeId>], start: NodeId) -> List<NodeId> {
  claim result.has(start) and is_closed(reads, result)

  var is_marked = List.filled(reads.size, false), reached: List<NodeId> = [start], done: Size = 0
  is_marked[start] = true
  while done < reached.size {
    invariant every node in 0..is_marked.size {
      if is_marked[node] { reached.has(node) }
    }

    // The nodes from `done` on are the queue.
    invariant every at in 0..done { reads_among(reads, reached, reached[at]) }

    reader = reached[done]
    for other in reads[reader] {
      if not is_marked[other] {
        is_marked[other] = true
        reached.push(other)
      }
    }

    done += 1
  }

  reached
}
