// Infers a block's clocks. The solver proposes them, and the proved checks here decide.
import ./clock_rules { Demand }
import ./clock_solver { Solver }
import ./clock_tree { ClockTree, Known }
import ./loops
import ./network { Block, CalleeClocks, Clock, NodeId, Program }
import ./presence { fits_its_arm, is_clock_cycle, is_well_clocked, ports_mention_only_ports }

// A callee's port that's a condition, and that the call doesn't join to a signal.
pub data Unnamed { call: NodeId, port: NodeId }

// Why a block has no clocks, with all that clock_problems.stet needs to explain that.
pub type Refusal =
  | unnamed_conditions(List<Unnamed>)
  | mismatch(all_demands: List<Demand>)
  | ports_on_locals(List<NodeId>, Solver)

pub spec fn has_a_cause(refusal: Refusal) -> Bool {
  refusal is not :unnamed_conditions([]) | :ports_on_locals([], _)
}

pub type Verdict = agreed(node_clocks: List<Clock>) | refused(Refusal)

// The clocks have to meet every demand.
fn arms_can_read(tree: ClockTree) -> Bool {
  claim if result {
    every id in 0..tree.block.nodes.size { fits_its_arm(tree.block, tree.clocks, id) }
  }

  for id, node in tree.block.nodes {
    if node.op is :view(outside) and not tree.exists(Known { node: id }, outside) { return false }
    if node.op is :switch(_, switch)
        and switch.possible is some(cases)
        and not tree.says(Known { node: switch.signal }, switch.signal, cases) {
      panic("an inner switch only runs in the cases that are still possible")
    }
  }

  true
}

// A clock names its condition, so a caller has to have a name for each one in a signature.
fn unnamed_conditions(program: Program, block: Block, callees: CalleeClocks) -> List<Unnamed> {
  var unnamed = List<Unnamed>()
  for id, node in block.nodes {
    :call(call) = node.op else continue
    var conditions = Set<NodeId>()
    for clock in callees[call.block][..program.blocks[call.block].ports.size] {
      if clock is :when(condition) { conditions.add(condition.signal) }
    }

    for port in conditions {
      if call.signals[port] is none { unnamed.push(Unnamed { call: id, port }) }
    }
  }

  unnamed
}

// A caller can't see a local, so it couldn't tell when an input or output that's sampled on one
// exists.
fn ports_on_locals(block: Block, clocks: [Clock]) -> List<NodeId> {
  claim result.is_empty() == ports_mention_only_ports(block, clocks)

  var ports = List<NodeId>()
  for port in 0..block.ports.size {
    if clocks[port] is :when(condition) and condition.signal >= block.ports.size {
      ports.push(port)
    }
  }

  ports
}

// Only a signal can be a condition, so the search for a cycle leaves out the other nodes.
fn is_tree(clocks: [Clock], signal_count: Size) -> Bool {
  claim if result {
    every walk: List<NodeId> { not is_clock_cycle(clocks, walk) }
  }

  if clocks.any(clock => clock is :when(condition) and condition.signal >= signal_count) {
    return false
  }

  conditions = List<List<NodeId>>.filled_by(signal_count, signal => {
    if clocks[signal] is :when(condition) { [condition.signal] } else { [] }
  })

  loops.find_loops(conditions).is_empty()
}

// The block's types have to be right, and `callees` has to have each block that it calls.
pub fn infer(program: Program, block: Block, callees: CalleeClocks) -> Verdict {
  claim if result is :agreed(clocks) { is_well_clocked(block, callees, clocks) }
  claim if result is :refused(refusal) { has_a_cause(refusal) }

  unnamed = unnamed_conditions(program, block, callees)
  if not unnamed.is_empty() { return :refused(:unnamed_conditions(unnamed)) }

  demands = clock_rules.demands_in(block, callees)
  solver = clock_solver.solve(block, demands)
  clocks = solver.clocks()
  if not is_tree(clocks, block.signals.size) { panic("the solver never makes a cycle") }
  agree = demands.all(demand => demand.is_met(clocks)) and arms_can_read(ClockTree(block, clocks))
  if not agree { return :refused(:mismatch(demands)) }

  ports = ports_on_locals(block, clocks)
  if not ports.is_empty() { return :refused(:ports_on_locals(ports, solver)) }
  :agreed(clocks)
}
