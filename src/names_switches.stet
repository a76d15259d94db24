// Builds the nodes for a block's switches.
part of names

fn Builder.declare_copy(edit self, name: Name, original: NodeId, body: BodyId, take op: Op) {
  proved require op is :input | :view(_)

  signal = @add(op, name.span)
  @copies[(body, original)] = signal
  @signals.push(Signal { name: name.text, original, body })
}

// Gives an arm a view of a signal that it uses, unless it already has that signal. It sees the
// definition of the nearest body around it that has one.
fn Builder.declare_view(edit self, tree: Tree, name: Name, body: BodyId) {
  if body == 0 { return }
  signal = @find(name, body) else return
  if @signals[signal].body == body { return }
  var around = body, outside = signal
  while outside == signal and around != @signals[signal].body and tree[around] is some(nesting) {
    around = nesting.parent
    if @copies.get((around, signal)) is some(nearer) and @nodes[nearer].op is not :view(_) {
      outside = nearer
    }
  }

  @declare_copy(name, signal, body, :view(outside))
}

// Returns the clock of an arm. A case that it repeats is left for the check of the switch's cases.
fn Builder.arm_clock(
  self,
  switch: syntax.Switch,
  cases: syntax.Cases,
  edit listed: List<Listed>,
) -> Clock {
  var distinct = Map<Text, Name>()
  for name in cases.names {
    (enumeration, case) = @globals.case(name)
    listed.push(Listed { enumeration, case, span: name.span })
    distinct[name.text] = name
  }

  once_each = syntax.Cases { ..cases, names: distinct.values() }
  :when(@condition(switch.signal, switch.body, once_each, false))
}

// The cases of the nearest arm on `signal` that a body is in.
fn Builder.possible_cases(self, tree: Tree, body: BodyId, signal: NodeId) -> Frozen<List<Size>>? {
  var around = body
  while tree[around] is some(nesting) {
    if @body_clocks[around] is :when(condition)
        and @signals[condition.signal].original == @signals[signal].original {
      return condition.cases
    }

    around = nesting.parent
  }

  none
}

// The switches around this one have to be built first.
fn Builder.switch(
  edit self,
  tree: Tree,
  written: syntax.Switch,
  edit found: List<Problem>,
) -> NodeId {
  signal = @signal(written.signal, written.body)
  var listed = List<Listed>()
  for arm in written.arms {
    @body_clocks[arm.body] = @arm_clock(written, arm.cases, edit listed) catch problem {
      found.push(problem)
      continue
    }
  }

  switch = Switch { signal, listed, possible: @possible_cases(tree, written.body, signal) }
  test = @mention(written.signal, written.body)
  @add(:switch(test, switch), written.span)
}

fn Builder.join_arm(self, name: Name, body: BodyId) -> Arm {
  :when(condition) = @body_clocks[body] else panic("an arm has a condition")
  value = @target(name, body)
  Arm { condition, value, span: @nodes[value].span }
}

fn any_of(arms: [Arm]) -> Condition {
  var cases = Set<Size>()
  for arm in arms { cases.extend(arm.condition.cases) }
  Condition { ..arms[0].condition, cases: Frozen.of(cases.keys().sorted()) }
}

// Builds each switch, and a join for each signal that one defines in the body where it stands.
fn Builder.switches(
  edit self,
  block: syntax.Block,
  tree: Tree,
  definitions: Definitions,
  edit found: List<Problem>,
) {
  found_before = found.size
  var built = List<NodeId>()
  for switch in block.switches {
    built.push(@switch(tree, switch, edit found)) catch problem { found.push(problem) }
  }

  if found.size > found_before { return }

  // Signals that the same arms define share their condition's cases.
  var conditions = Map<List<BodyId>, Condition>()
  for _, definition in definitions {
    switch = definition.switch else continue
    arms = definition.arms.map(body => @join_arm(definition.name, body))
    var only: Condition? = none
    if arms.size < block.switches[switch].arms.size {
      only = conditions.get_or_insert_by(definition.arms, () => any_of(arms))
    }

    join = @add(:join(built[switch], arms, only), block.switches[switch].span)
    @define(@target(definition.name, definition.body), join)
  }
}
