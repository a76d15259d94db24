// Groups a block's demands as its source does: into equations, and the expressions in each.
part of blame

// The demands of one equation, join or declaration, with operands first.
type Equation = List<Demand>

// The operands that are in the same expression as a node.
fn parts_of(block: Block, node: NodeId) -> List<NodeId> {
  op = block.nodes[node].op
  if op is :join(_, _, _) { [] } else { op.operands().filter(part => part >= block.signals.size) }
}

// Each comes after those that it reads, wherever a cycle allows.
fn equations_in(block: Block, demands: [Demand]) -> List<Equation> {
  var together = graph.UnionFind.new()
  for node in 0..block.nodes.size {
    for part in parts_of(block, node) { _ = together.union(node, part) }
  }

  var equations = List<Equation>(), grouped = Map<NodeId, Equation>(), order = Set<NodeId>()
  for demand in demands {
    op = block.nodes[demand.owner].op
    if demand.reason is :declaration or op is :view(_) {
      equations.push([demand])
      continue
    }

    key = together.find(demand.owner)
    grouped.get_or_insert(key, []).push(demand)
    if op is :defined(_) | :switch(_, _) { order.add(key) }
  }

  for key in order {
    equations.push(grouped[key].sorted_by(demand => (demand.reason is :equation, demand.owner)))
  }

  equations
}

// An expression of an equation. Its `own` demands are the last of `all` those within it, and
// `parts` are its operands' positions among the equation's expressions.
data Expression { node: NodeId, own: [Demand], all: [Demand], parts: List<Size> }

// The expressions that make demands, each after its operands.
fn expressions_in(block: Block, equation: [Demand]) -> List<Expression> {
  from equation

  var expressions = List<Expression>(), positions = Map<NodeId, Size>(), starts = List<Size>()
  var end: Size = 0
  for own in equation.chunks_by(demand => demand.owner) {
    node = own[0].owner
    parts = parts_of(block, node).filter_map(part => positions.get(part))
    var start = end
    for part in parts { start = min(start, starts[part]) }
    end += own.size
    positions[node] = expressions.size
    starts.push(start)
    expressions.push(Expression { node, own, all: equation[start..end], parts })
  }

  expressions
}
