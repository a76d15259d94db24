// Proposes a clock for each node, by unification.
import graph
import ./clock_rules { Demand }
import ./network { Block, Clock, NodeId }

// `origin` is the node whose demand brought the clock in.
data Binding { clock: Clock, origin: NodeId }

type Solver {
  // The nodes of a class have one clock, and `bindings` has it at the root, once it's known.
  classes: graph.UnionFind,
  bindings: List<Binding?>,
  // A family is a class and all that's sampled from it, however many times. So a class whose clock
  // is still open heads its family, and giving it a clock from that family would make a cycle.
  families: graph.UnionFind,
}

fn Solver.binding(edit self, node: NodeId) -> Binding? { @bindings[@classes.find(node)] }

fn Solver.bind(edit self, node: NodeId, take binding: Binding) {
  if @binding(node) is not none { return }
  if binding.clock is :when(condition) and not @families.union(node, condition.signal) { return }
  @bindings[@classes.find(node)] = binding
}

fn Solver.join(edit self, a: NodeId, b: NodeId) {
  of_a = @binding(a)
  of_b = @binding(b)
  if of_a is not none and of_b is not none { return }
  if not @families.union(a, b) { return }
  _ = @classes.union(a, b)
  @bindings[@classes.find(a)] = of_a else of_b
}

pub data Solution { clocks: List<Clock>, origins: List<NodeId?> }

// Meets each demand that the earlier ones allow, and passes over the others. A clock that's left
// open is that of its body. No clock depends on itself, even if there are conflicts.
pub fn solve(block: Block, demands: [Demand]) -> Solution {
  var solver = Solver {
    classes: graph.UnionFind.new(),
    bindings: List.filled(block.nodes.size, none),
    families: graph.UnionFind.new(),
  }

  for demand in demands {
    match demand.term {
      :like(other) => solver.join(demand.node, other)
      :exactly(clock) => solver.bind(demand.node, Binding { clock, origin: demand.owner })
    }
  }

  // Each class that's still open has a signal in it, and lies within one body.
  for id, signal in block.signals {
    if signal.body > 0 {
      solver.bind(id, Binding { clock: block.body_clock(id), origin: id })
    }
  }

  var solution = Solution { clocks: [], origins: [] }
  for node in 0..block.nodes.size {
    binding = solver.binding(node)
    solution.clocks.push(binding?.clock else :always)
    solution.origins.push(binding?.origin)
  }

  solution
}
