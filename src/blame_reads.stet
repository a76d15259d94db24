// Finds the signals that arms can't read, and excuses those that may only follow from another
// mistake. In the examples, `w` exists `when c`, and an arm of a switch on `e` reads it.
part of blame

// The views of signals that their arms can't read, and those of them that have no excuse.
data AbsentReads { all: List<NodeId> = [], blamed: List<NodeId> = [] }

fn Trial.absent_reads(edit self) -> AbsentReads {
  clocks = @solver.clocks()
  tree = ClockTree(@block, clocks)
  var reads = AbsentReads {}
  for view, node in @block.nodes {
    if node.op is :view(_) and not can_read(tree, view) { reads.all.push(view) }
  }

  if not reads.all.is_empty() { reads.blamed = @without_excuse(tree, reads.all) }
  reads
}

fn can_read(tree: ClockTree, view: NodeId) -> Bool {
  tree.exists(Known { node: view }, tree.block.outside_of(view))
}

// `tree` has the trial's clocks.
fn Trial.without_excuse(edit self, tree: ClockTree, views: [NodeId]) -> List<NodeId> {
  mark = @solver.mark()
  sides = @leave_out_only_mismatches()
  mended_clocks = @solver.clocks()
  mended = ClockTree(@block, mended_clocks)
  var blamed = List<NodeId>()
  for view in views {
    if not @has_excuse(view, tree, mended, sides) { blamed.push(view) }
    @doubts[view] = :own  // An inner switch may test it.
  }

  @solver.undo(mark)
  blamed
}

// The solver has to have the clocks of `mended`.
fn Trial.has_excuse(self, view: NodeId, tree: ClockTree, mended: ClockTree, sides: Sides) -> Bool {
  outside = @block.outside_of(view)

  // The signal's clock may be what's wrong, as when it's declared `when c`, but `w = x` always.
  if @is_in_doubt(outside) { return true }

  // A sound part of an equation that was set aside gives the arm the clock that it needs. In
  // `a = ((d when c) and d) == (w > 0 when e)`, the right side says that `e` exists `when c`.
  if can_read(mended, view) { return true }

  // The arm's clock may be what's wrong, as when an arm around this switch can't read `e`.
  tested = tree.conditions(Known { node: view }).map(condition => condition.signal)
  if tested.any(signal => @is_in_doubt(signal)) { return true }

  // The arm's clock is up to a mismatch. After `a = (d when c) and d; b = a and e`, one way to mend
  // `a` has `e` exist `when c`.
  tested.any(signal => sides.could_give(@solver, signal, tree.clocks[outside]))
}

// The two sides of every mismatch. Once those are mended, any of these classes of nodes could have
// any of these clocks.
data Sides { classes: Set<NodeId>, clocks: Set<Clock> }

fn Sides.could_give(self, solver: Solver, node: NodeId, clock: Clock) -> Bool {
  @classes.has(solver.class_of(node)) and @clocks.has(clock) and solver.can_bind(node, clock)
}

// Gives the solver every demand but those of the very nodes that have a mismatch, which is as near
// as it can get to the mended block.
fn Trial.leave_out_only_mismatches(edit self) -> Sides {
  var mismatched = Set<NodeId>(), nodes = List<NodeId>(), clocks = Set<Clock>()
  @for_each_mismatch((solver, demand) => {
    mismatched.add(demand.owner)
    nodes.extend([demand.owner, demand.node])
    if demand.term is :like(other) { nodes.push(other) }
    clocks.extend([solver.clock(demand.node), solver.wanted(demand.term)])
  })

  for demand in @demands {
    if not mismatched.has(demand.owner) { _ = @solver.meet(demand) }
  }

  Sides { classes: Set.of(nodes.map(node => @solver.class_of(node))), clocks }
}
