// Chooses what to report of a block whose clocks don't agree, so that one mistake gets one report.
//
// A trial infers the clocks again, an equation at a time, and sets aside each one that doesn't fit.
// Such an equation decides no clock at all, so it can't get another one blamed:
//
//   a = (x when c) + x;  // This is set aside, or else `a` would exist `when c`,
//   y = a + u;           // and so would `u`,
//   z = u + x;           // and this would be blamed too.
//
// Each equation that was set aside is then searched for its mismatches, and each arm for signals
// that it can't read. A clock is in doubt if it may change once a mistake is mended, and no arm is
// blamed for such a clock.
part blame_equations, blame_reads

import graph
import ./clock_rules { Demand }
import ./clock_solver { Solver }
import ./clock_tree { ClockTree, Known }
import ./network { Block, Clock, NodeId }
import ./problems { Problem }

// An `absent_read` is a view of a signal that doesn't exist on every tick of its arm.
pub type Mistake = unmet(Demand) | absent_read(view: NodeId)

// The block has to have a mistake. `explain` is given each one that's chosen, and the clocks that
// it's up against.
pub fn choose(
  block: Block,
  demands: [Demand],
  explain: fn(Solver, Mistake) -> Problem,
) -> List<Problem> {
  claim not result.is_empty()

  var trial = Trial(block, demands, absent_reads: [])
  reads = trial.absent_reads()
  if not reads.all.is_empty() {
    // A read's view has its arm's clock, which may be all that an equation was set aside for. So
    // it takes a second trial to see what's wrong apart from the reads.
    var second = Trial(block, demands, reads.all)
    found = second.mismatches(explain)
      + reads.blamed.map(view => explain(trial.solver, :absent_read(view)))

    // Around a cycle, a read and an equation can each put the other in doubt, and leave nothing.
    if not found.is_empty() { return found }
  }

  found = trial.mismatches(explain)
  if found.is_empty() { panic("nothing is in doubt until something is to blame") }
  found
}

type Doubt =
  // A signal whose equation was set aside, like `a` above, or a view that may have nothing to read.
  // It fits any clock wherever it's used.
  | own
  // A node that takes its clock from one in doubt, like `y` above. It still has just one clock.
  | inherited

type Trial {
  block: read Block,
  demands: [Demand],
  solver: Solver,
  doubts: List<Doubt?>,  // for each node
  set_aside: List<Equation> = [],
}

fn Trial.new(block: Block, demands: [Demand], absent_reads: [NodeId]) -> Trial {
  doubts = List<Doubt?>.filled(block.nodes.size, none)
  var trial = Trial { block, demands, solver: Solver(block), doubts }
  for view in absent_reads { trial.doubts[view] = :own }
  for equation in equations_in(block, demands) { trial.add(equation) }
  trial
}

fn Trial.is_in_doubt(self, node: NodeId) -> Bool { @doubts[node] is not none }

fn involves(demand: Demand, test: fn(NodeId) -> Bool) -> Bool {
  test(demand.node) or (demand.term is :like(other) and test(other))
}

// Within one equation, even a signal in doubt has to have one clock.
fn Trial.fits(edit self, equation: Equation) -> Bool {
  mark = @solver.mark()
  var fits = true
  for demand in equation { fits = fits and @solver.meet(demand) }
  @solver.undo(mark)
  fits
}

fn Trial.add(edit self, equation: Equation) {
  for demand in equation {
    :like(view) = demand.term else continue
    if @block.nodes[view].op is :view(outside) and @is_in_doubt(outside) { @doubts[view] = :own }
  }

  binding = equation.filter(demand => not involves(demand, node => @doubts[node] is some(:own)))
  fits = @fits(equation)
  for demand in equation {
    if not fits and demand.owner < @block.signals.size { @doubts[demand.owner] = :own }

    // A merge and a sampling take their clocks from their conditions, and not from their values.
    inherits =
      demand.reason is not :arm | :sampling and involves(demand, node => @is_in_doubt(node))
    if inherits and not @is_in_doubt(demand.owner) { @doubts[demand.owner] = :inherited }
  }

  if not fits { return @set_aside.push(binding) }
  for demand in binding { _ = @solver.meet(demand) }
  @solver.keep()
}

// Searches an equation from its operands up, against the clocks of all the equations that fit. A
// mismatch takes back all that the equation has decided so far, so what comes after it is only
// blamed for its own demands. In `((x when c) + u + x) * (u + x)`, the left side puts `u` on
// `when c` before it fails, and that mustn't get the right side blamed.
fn find_mismatches(
  block: Block,
  edit solver: Solver,
  equation: Equation,
  report: fn(Solver, Demand),
) {
  mark = solver.mark()
  var mismatched = Set<NodeId>(), latest_mismatch = -1
  expressions = expressions_in(block, equation)
  for at, expression in expressions {
    // An operand that was only taken back for another's mismatch is needed again now.
    for part in expression.parts {
      if part > latest_mismatch or mismatched.has(expressions[part].node) { continue }
      for demand in expressions[part].all { _ = solver.meet(demand) }
    }

    for demand in expression.own {
      only_follows = involves(demand, node => mismatched.has(node))
      if not only_follows and solver.meet(demand) { continue }
      if not only_follows { report(solver, demand) }
      mismatched.add(expression.node)
      latest_mismatch = at
    }

    if latest_mismatch == at { solver.undo(mark) }
  }

  solver.undo(mark)
}

// `report` is given each demand that can't be met, and the clocks that it's up against.
fn Trial.for_each_mismatch(edit self, report: fn(Solver, Demand)) {
  for equation in @set_aside { find_mismatches(@block, edit @solver, equation, report) }
}

fn Trial.mismatches(edit self, explain: fn(Solver, Mistake) -> Problem) -> List<Problem> {
  var found = List<Problem>()
  @for_each_mismatch((solver, demand) => found.push(explain(solver, :unmet(demand))))
  found
}
