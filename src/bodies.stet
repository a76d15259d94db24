// How a block's bodies nest: its own, and those of its switches' arms.
import ./syntax { BodyId, Form, Name }

// `switch` is the one that the body is an arm of, which stands in `parent`.
pub data Nesting { switch: Size, parent: BodyId }

// Has an item for each body, which is none for the block's own.
pub type Tree = List<Nesting?>

pub fn tree_of(block: syntax.Block) -> Tree {
  var tree: Tree = List.filled(1 + block.switches.sum(switch => switch.arms.size), none)
  for at, switch in block.switches {
    for arm in switch.arms { tree[arm.body] = Nesting { switch: at, parent: switch.body } }
  }

  tree
}

pub fn for_each_form(block: syntax.Block, visit: fn(Form, BodyId)) {
  var start: Size = 0
  for equation in block.equations {
    for expression in block.expressions[start..equation.value + 1] {
      visit(expression.form, equation.body)
    }

    start = equation.value + 1
  }
}

// Visits each name that's tested or read, which needn't be a signal's. The switches come first.
// Being recalled by a `last` isn't a use.
pub fn for_each_use(block: syntax.Block, visit: fn(Name, BodyId)) {
  for switch in block.switches { visit(switch.signal, switch.body) }

  for_each_form(block, (form, body) => match form {
    :named(name) | :merge(name, _) => visit(name, body)
    :sample(_, condition) => visit(condition.signal, body)
    else => {}
  })

  for port in block.inputs + block.outputs {
    if port.clock is some(:when(condition)) { visit(condition.signal, 0) }
  }
}
