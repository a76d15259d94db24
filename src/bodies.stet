// How a block's bodies nest: its own, and those of its switches' arms.
import ./syntax { BodyId }

// `switch` is the one that the body is an arm of, which stands in `parent`.
pub data Nesting { switch: Size, parent: BodyId }

// Has an item for each body, which is none for the block's own.
pub type Tree = List<Nesting?>

pub fn tree_of(block: syntax.Block) -> Tree {
  var tree: Tree = List.filled(1 + block.switches.sum(switch => switch.arms.size), none)
  for at, switch in block.switches {
    for arm in switch.arms { tree[arm.body] = Nesting { switch: at, parent: switch.body } }
  }

  tree
}
