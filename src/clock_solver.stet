// Proposes a clock for each node, by unification. Demands that were met can be taken back.
import ./clock_rules { Demand, Term }
import ./network { Block, Clock, NodeId }

// A union-find that never shortens a path, so that `merged` is enough to undo it.
type Forest { parents: List<NodeId>, sizes: List<Size>, merged: List<NodeId> = [] }

fn Forest.new(size: Size) -> Forest {
  Forest { parents: List.filled_by(size, node => node), sizes: List.filled(size, 1) }
}

fn Forest.find(self, node: NodeId) -> NodeId {
  var root = node
  while @parents[root] != root { root = @parents[root] }
  root
}

// Returns false if the two were already together.
fn Forest.union(edit self, a: NodeId, b: NodeId) -> Bool {
  var root = @find(a), child = @find(b)
  if root == child { return false }
  if @sizes[root] < @sizes[child] { swap(edit root, edit child) }
  @parents[child] = root
  @sizes[root] += @sizes[child]
  @merged.push(child)
  true
}

// Keeps just the first `count` unions.
fn Forest.undo(edit self, count: Size) {
  while @merged.size > count and @merged.pop() is some(child) {
    @sizes[@parents[child]] -= @sizes[child]
    @parents[child] = child
  }
}

// A class that's still open keeps its first node, which is a signal if it has any. `origin` is the
// node whose demand brought a clock in.
type State = open(first: NodeId) | bound(clock: Clock, origin: NodeId)

pub type Solver {
  block: read Block,
  // The nodes of a class have one clock, and `states` has what's known of it at the root.
  classes: Forest,
  states: List<State>,
  replaced: List<(NodeId, State)> = [],
  // A family is a class and all that's sampled from it, however many times. So a class whose clock
  // is still open heads its family, and giving it a clock from that family would make a cycle.
  families: Forest,
}

pub fn Solver.new(block: Block) -> Solver {
  size = block.nodes.size
  states = List<State>.filled_by(size, node => :open(node))
  Solver { block, classes: Forest(size), states, families: Forest(size) }
}

fn Solver.state(self, node: NodeId) -> read State { @states[@classes.find(node)] }

fn Solver.set_state(edit self, node: NodeId, take state: State) {
  root = @classes.find(node)
  @replaced.push((root, replace(edit @states[root], state)))
}

// Whether a node's clock is still open, and could be this one.
pub fn Solver.can_bind(self, node: NodeId, clock: Clock) -> Bool {
  @state(node) is :open(_)
    and (clock is not :when(condition) or @families.find(node) != @families.find(condition.signal))
}

fn Solver.bind(edit self, node: NodeId, clock: Clock, origin: NodeId) -> Bool {
  if @state(node) is :bound(own, _) { return own == clock }
  if clock is :when(condition) and not @families.union(node, condition.signal) { return false }
  @set_state(node, :bound(clock, origin))
  true
}

fn Solver.join(edit self, a: NodeId, b: NodeId) -> Bool {
  state: State = match (@state(a), @state(b)) {
    (:bound(of_a, _), :bound(of_b, _)) => return of_a == of_b
    (:open(of_a), :open(of_b)) => :open(min(of_a, of_b))
    (:open(_), bound) | (bound, :open(_)) => bound
  }

  if not @families.union(a, b) { return @class_of(a) == @class_of(b) }
  _ = @classes.union(a, b)
  @set_state(a, state)
  true
}

// Returns false, and changes nothing, if the earlier demands don't allow this one. So no clock ever
// depends on itself.
pub fn Solver.meet(edit self, demand: Demand) -> Bool {
  match demand.term {
    :like(other) => @join(demand.node, other)
    :exactly(clock) => @bind(demand.node, clock, demand.owner)
  }
}

// A point to go back to.
pub type Mark { classes: Size, states: Size, families: Size }

pub fn Solver.mark(self) -> Mark {
  Mark { classes: @classes.merged.size, states: @replaced.size, families: @families.merged.size }
}

pub fn Solver.undo(edit self, mark: Mark) {
  @classes.undo(mark.classes)
  @families.undo(mark.families)
  while @replaced.size > mark.states and @replaced.pop() is some((root, state)) {
    @states[root] = state
  }
}

// Frees what it would take to go back. The marks so far are then of no use.
pub fn Solver.keep(edit self) {
  @classes.merged.clear()
  @families.merged.clear()
  @replaced.clear()
}

pub fn Solver.class_of(self, node: NodeId) -> NodeId { @classes.find(node) }

// A clock that's left open is that of its body, since each class lies within one.
pub fn Solver.clock(self, node: NodeId) -> Clock {
  match @state(node) {
    :bound(clock, _) => clock
    :open(first) => if first < @block.signals.size { @block.body_clock(first) } else { :always }
  }
}

pub fn Solver.origin(self, node: NodeId) -> NodeId? {
  match @state(node) {
    :bound(_, origin) => origin
    :open(first) => if @clock(node) is :always { none } else { first }
  }
}

pub fn Solver.wanted(self, term: Term) -> Clock {
  match term {
    :like(node) => @clock(node)
    :exactly(clock) => clock
  }
}

pub fn Solver.clocks(self) -> List<Clock> { List.filled_by(@states.size, node => @clock(node)) }

// Meets each demand that the earlier ones allow, and passes over the others.
pub fn solve(block: Block, demands: [Demand]) -> Solver {
  from block

  var solver = Solver(block)
  for demand in demands {
    _ = solver.meet(demand)
    solver.keep()
  }

  solver
}
