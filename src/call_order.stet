// A block is checked once, after the blocks that it calls, so none may call itself.
import graph
import ./network { Block, Program }
import ./problems { Problem, Span }

pub data Use { callee: Size, span: Span }

pub fn calls_in(block: Block) -> List<Use> {
  block.nodes.filter_map(node => {
    :call(call) = node.op else return none
    Use { callee: call.block, span: node.span }
  })
}

// Returns every block, after its callees. Those that are recursive are reported, and come after
// all their other callees.
pub fn callees_first(program: Program, edit found: List<Problem>) -> List<Size> {
  calls = program.blocks.map(block => calls_in(block))
  components = graph.Graph
    .of(calls, (edges, uses) => edges.add_all(uses.map(use => Int(use.callee))))
    .strongly_connected_components()
  for caller, uses in calls {
    use = uses.first_where(each => components.labels[each.callee] == components.labels[caller])
      else continue
    var message = "`{program.blocks[caller].name.text}` calls itself"
    if use.callee != caller {
      message.add(" through `{program.blocks[use.callee].name.text}`")
    }

    help = "a block needs a fixed amount of memory, so use `pre` to repeat something"
    found.push(Problem { kind: :recursion, span: use.span, message, help })
  }

  components.order.map(block => Size(block))
}
