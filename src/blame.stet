// Chooses what to report of a block whose clocks don't agree. It infers them again, an equation at
// a time, and sets aside each one that doesn't fit. Such an equation decides no clock at all, so it
// can't get another one blamed.
import graph
import ./clock_rules { Demand }
import ./clock_solver { Solver }
import ./clock_tree { ClockTree, Known }
import ./network { Block, Clock, NodeId }
import ./problems { Problem }

// An `absent_read` is a view of a signal that doesn't exist on every tick of its arm.
pub type Mistake = unmet(Demand) | absent_read(view: NodeId)

// The block has to have a mistake. `explain` is given each one that's chosen, and the clocks that
// it's up against.
pub fn choose(
  block: Block,
  demands: [Demand],
  explain: fn(Solver, Mistake) -> Problem,
) -> List<Problem> {
  claim not result.is_empty()

  var trial = Trial(block, demands, absent: []), found = List<Problem>()
  reads = trial.absent_reads()
  if not reads.all.is_empty() {
    // It takes a second trial to see what's wrong apart from those reads.
    var second = Trial(block, demands, reads.all)
    second.for_each_mismatch((solver, demand) => found.push(explain(solver, :unmet(demand))))
    for view in reads.blamed { found.push(explain(trial.solver, :absent_read(view))) }

    // Around a cycle, a read and an equation can each put the other in doubt, and leave nothing.
    if not found.is_empty() { return found }
  }

  trial.for_each_mismatch((solver, demand) => found.push(explain(solver, :unmet(demand))))
  if found.is_empty() { panic("nothing is in doubt until something is to blame") }
  found
}

// The demands of one equation, join or declaration, with operands first.
type Equation = List<Demand>

// The operands that are in the same expression as a node.
fn parts_of(block: Block, node: NodeId) -> List<NodeId> {
  op = block.nodes[node].op
  if op is :join(_, _, _) { [] } else { op.operands().filter(part => part >= block.signals.size) }
}

// Each comes after those that it reads, wherever a cycle allows.
fn equations_in(block: Block, demands: [Demand]) -> List<Equation> {
  var together = graph.UnionFind.new()
  for node in 0..block.nodes.size {
    for part in parts_of(block, node) { _ = together.union(node, part) }
  }

  var equations = List<Equation>(), grouped = Map<NodeId, Equation>(), order = Set<NodeId>()
  for demand in demands {
    op = block.nodes[demand.owner].op
    if demand.reason is :declaration or op is :view(_) {
      equations.push([demand])
      continue
    }

    key = together.find(demand.owner)
    grouped.get_or_insert(key, []).push(demand)
    if op is :defined(_) | :switch(_, _) { order.add(key) }
  }

  for key in order {
    equations.push(grouped[key].sorted_by(demand => (demand.reason is :equation, demand.owner)))
  }

  equations
}

type Trial {
  block: read Block,
  demands: [Demand],
  solver: Solver,
  set_aside: List<Equation> = [],
  // The signals that those define, and the views that may have nothing to read. They fit any clock
  // wherever they're used.
  doubted: Set<NodeId> = Set(),
  // Those, and all the nodes that take their clocks from them.
  unsure: Set<NodeId> = Set(),
}

fn Trial.new(block: Block, demands: [Demand], absent: [NodeId]) -> Trial {
  var trial = Trial { block, demands, solver: Solver(block) }
  for view in absent { trial.doubt(view) }
  for equation in equations_in(block, demands) { trial.add(equation) }
  trial
}

fn Trial.doubt(edit self, signal: NodeId) {
  @doubted.add(signal)
  @unsure.add(signal)
}

fn involves(demand: Demand, nodes: Set<NodeId>) -> Bool {
  nodes.has(demand.node) or (demand.term is :like(other) and nodes.has(other))
}

fn Trial.add(edit self, equation: Equation) {
  for demand in equation {
    :like(view) = demand.term else continue
    if @block.nodes[view].op is :view(outside) and @unsure.has(outside) { @doubt(view) }
  }

  // It has to fit with one clock for each signal, though it leaves those of doubted signals open.
  trusted = equation.filter(demand => not involves(demand, @doubted))
  mark = @solver.mark()
  var fits = true
  for demand in equation { fits = fits and @solver.meet(demand) }
  @solver.undo(mark)

  for demand in equation {
    if not fits and demand.owner < @block.signals.size { @doubt(demand.owner) }
    if demand.reason is not :arm | :sampling and involves(demand, @unsure) {
      @unsure.add(demand.owner)
    }
  }

  if not fits { return @set_aside.push(trusted) }
  for demand in trusted { _ = @solver.meet(demand) }
  @solver.keep()
}

// Tries an equation against all that fit. Each mismatch takes back all that it has decided so far,
// so an expression is only blamed after that for what's inside it.
fn retry(block: Block, edit solver: Solver, equation: Equation, report: fn(Solver, Demand)) {
  mark = solver.mark()
  var wrong = Set<NodeId>(), done: Size = 0, taken_back: Size = 0
  var ranges = Map<NodeId, (Size, Size)>()  // of the demands within each expression
  for own in equation.chunks_by(demand => demand.owner) {
    owner = own[0].owner
    var start = done
    for part in parts_of(block, owner) {
      (from, to) = ranges.get(part) else continue
      start = min(start, from)
      if to > taken_back or wrong.has(part) { continue }
      for demand in equation[from..to] { _ = solver.meet(demand) }
    }

    for demand in own {
      if involves(demand, wrong) {
        wrong.add(owner)
      } else if not solver.meet(demand) {
        report(solver, demand)
        wrong.add(owner)
      }
    }

    done += own.size
    ranges[owner] = (start, done)
    if wrong.has(owner) {
      solver.undo(mark)
      taken_back = done
    }
  }

  solver.undo(mark)
}

// `report` is given each demand that can't be met, and the clocks that it's up against.
fn Trial.for_each_mismatch(edit self, report: fn(Solver, Demand)) {
  for equation in @set_aside { retry(@block, edit @solver, equation, report) }
}

// What's up to the mismatches: once they're mended, any of these classes of nodes could have any of
// these clocks.
data Undecided { classes: Set<NodeId>, clocks: Set<Clock> }

// Puts back every demand but those of the very nodes that have a mismatch.
fn Trial.put_back(edit self) -> Undecided {
  var wrong = Set<NodeId>(), nodes = List<NodeId>(), clocks = Set<Clock>()
  @for_each_mismatch((solver, demand) => {
    wrong.add(demand.owner)
    nodes.extend([demand.owner, demand.node])
    if demand.term is :like(other) { nodes.push(other) }
    clocks.extend([solver.clock(demand.node), solver.wanted(demand.term)])
  })

  for demand in @demands {
    if not wrong.has(demand.owner) { _ = @solver.meet(demand) }
  }

  Undecided { classes: Set.of(nodes.map(node => @solver.class_of(node))), clocks }
}

fn Undecided.allows(self, solver: Solver, node: NodeId, clock: Clock) -> Bool {
  @classes.has(solver.class_of(node)) and @clocks.has(clock) and solver.can_bind(node, clock)
}

// The views of signals that their arms can't read. One isn't `blamed` if that may follow from
// another mistake.
data AbsentReads { all: List<NodeId> = [], blamed: List<NodeId> = [] }

fn Trial.absent_reads(edit self) -> AbsentReads {
  clocks = @solver.clocks()
  mark = @solver.mark()
  undecided = @put_back()
  fuller_clocks = @solver.clocks()
  tree = ClockTree(@block, clocks)
  fuller_tree = ClockTree(@block, fuller_clocks)
  var reads = AbsentReads {}
  for view, node in @block.nodes {
    :view(outside) = node.op else continue
    if tree.exists(Known { node: view }, outside) { continue }
    is_in_doubt = @unsure.has(outside)
      or fuller_tree.exists(Known { node: view }, outside)
      or tree.tested(view).any(tested => {
        @unsure.has(tested) or undecided.allows(@solver, tested, clocks[outside])
      })

    if not is_in_doubt { reads.blamed.push(view) }
    reads.all.push(view)
    @unsure.add(view)
  }

  @solver.undo(mark)
  reads
}
