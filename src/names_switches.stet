// Builds the nodes for a block's switches.
part of names

// Returns the clock of an arm. A case that it repeats is left for the check of the switch's cases.
fn Builder.arm_clock(self, signal: Name, cases: syntax.Cases, edit listed: List<Listed>) -> Clock {
  var distinct = Map<Text, Name>()
  for name in cases.names {
    (enumeration, case) = @globals.case(name)
    listed.push(Listed { enumeration, case, span: name.span })
    distinct[name.text] = name
  }

  :when(@condition(signal, syntax.Cases { ..cases, names: distinct.values() }, false))
}

// The cases of the nearest arm on `signal` that a body is in.
fn Builder.possible_cases(self, tree: Tree, body: BodyId, signal: NodeId) -> Frozen<List<Size>>? {
  var around = body
  while tree[around] is some(nesting) {
    if @body_clocks[around] is :when(condition) and condition.signal == signal {
      return condition.cases
    }

    around = nesting.parent
  }

  none
}

// The switches around this one have to be built first.
fn Builder.switch(
  edit self,
  tree: Tree,
  written: syntax.Switch,
  edit found: List<Problem>,
) -> NodeId {
  signal = @signal(written.signal)
  var listed = List<Listed>()
  for arm in written.arms {
    @body_clocks[arm.body] = @arm_clock(written.signal, arm.cases, edit listed) catch problem {
      found.push(problem)
      continue
    }
  }

  switch = Switch { signal, listed, possible: @possible_cases(tree, written.body, signal) }
  test = @mention(written.signal)
  @add(:switch(test, switch), written.span)
}
