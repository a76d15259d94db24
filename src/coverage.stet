// A merge has to cover each case exactly once, and a switch each case that's still possible.
import ./network { Arm, Block, Enumeration, Op, Program, Switch, Type }
import ./problems { Label, Problem, Span }

// The cases that no arm covers, and those that several do.
pub data Coverage { missing: List<Size>, repeated: List<Size> }

pub spec fn arms_for(arms: [Arm], case: Int) -> Int {
  arms.count(arm => arm.condition.cases.any(listed => listed == case))
}

pub fn coverage_of(arms: [Arm], case_count: Size) -> Coverage {
  claim every case in 0..case_count { result.missing.has(case) == (arms_for(arms, case) == 0) }
  claim every case in 0..case_count { result.repeated.has(case) == (arms_for(arms, case) > 1) }
  claim every case in result.missing + result.repeated { case < case_count }

  var coverage = Coverage { missing: [], repeated: [] }
  for case in 0..case_count {
    count = arms.count(arm => arm.condition.cases.has(case))
    if count == 0 { coverage.missing.push(case) }
    if count > 1 { coverage.repeated.push(case) }
  }

  coverage
}

fn check_merge(arms: [Arm], enumeration: Enumeration, span: Span, edit found: List<Problem>) {
  claim found.size >= old found.size
  claim (found.size == old found.size)
    == every case in 0..enumeration.cases.size { arms_for(arms, case) == 1 }

  coverage = coverage_of(arms, enumeration.cases.size)
  if not coverage.missing.is_empty() {
    missing = coverage.missing.map(case => "`{enumeration.cases[case]}`").join(", ")
    found.push(Problem { kind: :merge, span, message: "no arm covers {missing}" })
  }

  for case in coverage.repeated {
    labels = arms.filter(arm => arm.condition.cases.has(case)).map(arm => Label { span: arm.span })
    message = "`{enumeration.cases[case]}` is covered by {labels.size} arms"
    found.push(Problem { kind: :merge, span: labels[1].span, message, labels })
  }
}

pub spec fn covers_each_case_once(program: Program, op: Op) -> Bool {
  :merge(_, arms) = op else return true
  arms.size > 0
    and program.enumerations.get(arms[0].condition.enumeration) is some(enumeration)
    and every case in 0..enumeration.cases.size { arms_for(arms, case) == 1 }
}

// The block's types have to be right, so that all the arms of a merge have cases of one type.
pub fn check_merges(program: Program, block: Block, edit found: List<Problem>) {
  claim found.size >= old found.size
  claim (found.size == old found.size)
    == every node in block.nodes { covers_each_case_once(program, node.op) }

  for node in block.nodes {
    :merge(_, arms) = node.op else continue
    check_merge(arms, program.enumerations[arms[0].condition.enumeration], node.span, edit found)
  }
}

fn bad_switch(span: Span, take message: Text) -> Problem {
  Problem { kind: :switch, span, message }
}

pub spec fn is_still_possible(switch: Switch, case: Size) -> Bool {
  switch.possible is not some(cases) or cases.has(case)
}

spec fn is_listed_rightly(switch: Switch, case: Size) -> Bool {
  switch.listed.count(listed => listed.case == case)
    == if is_still_possible(switch, case) { 1 } else { 0 }
}

fn check_switch(switch: Switch, enumeration: Enumeration, span: Span, edit found: List<Problem>) {
  claim found.size >= old found.size
  claim (found.size == old found.size)
    == every case in 0..enumeration.cases.size { is_listed_rightly(switch, case) }

  var missing = List<Text>()
  for case, name in enumeration.cases {
    invariant (found.size == old found.size and missing.is_empty())
      == every done in 0..case { is_listed_rightly(switch, done) }

    places = switch.listed.filter(listed => listed.case == case)
    if switch.possible is some(possible) and not possible.has(case) {
      place = places.first() else continue
      found.push(bad_switch(place.span, "an arm around this switch has ruled out `{name}`"))
    } else if places.is_empty() {
      missing.push("`{name}`")
    } else if places.size > 1 {
      found.push(Problem {
        ..bad_switch(places[1].span, "`{name}` is listed {places.size} times"),
        labels: places.map(place => Label { span: place.span }),
      })
    }
  }

  if not missing.is_empty() {
    found.push(bad_switch(span, "no arm covers {missing.join(", ")}"))
  }
}

pub spec fn lists_each_case_once(program: Program, types: [Type?], op: Op) -> Bool {
  :switch(_, switch) = op else return true
  types.get(switch.signal) is some(some(:enumeration(id)))
    and program.enumerations.get(id) is some(enumeration)
    and every case in 0..enumeration.cases.size { is_listed_rightly(switch, case) }
}

// `types` has each signal's type. They have to be right, so that a switch only lists cases of its
// own signal.
pub fn check_switches(program: Program, block: Block, types: [Type?], edit found: List<Problem>) {
  claim found.size >= old found.size
  claim (found.size == old found.size)
    == every node in block.nodes { lists_each_case_once(program, types, node.op) }

  for node in block.nodes {
    :switch(_, switch) = node.op else continue
    if types[switch.signal] is some(:enumeration(id)) {
      check_switch(switch, program.enumerations[id], node.span, edit found)
    } else {
      found.push(bad_switch(node.span, "`{block.signals[switch.signal].name}` has no cases"))
    }
  }
}

// Whether a join has one arm for each case in which it exists, and none for any other.
pub spec fn joins_each_case_once(program: Program, block: Block, op: Op) -> Bool {
  :join(source, arms, only) = op else return true
  block.nodes.get(source)?.op is some(:switch(_, switch))
    and (every arm in arms { arm.condition.signal == switch.signal })
    and (only is not some(condition) or condition.signal == switch.signal)
    and arms.size > 0
    and program.enumerations.get(arms[0].condition.enumeration) is some(enumeration)
    and every case in 0..enumeration.cases.size {
      exists = if only is some(part) {
        part.cases.has(case)
      } else {
        is_still_possible(switch, case)
      }

      arms_for(arms, case) == if exists { 1 } else { 0 }
    }
}

// Whether the arms take each case out of `left` once, and have no others.
fn take_each_once(arms: [Arm], edit left: Set<Size>) -> Bool {
  claim if result { left.is_empty() }
  claim if result {
    every case: Size {
      arms_for(arms, case) == if (old left).has(case) { 1 } else { 0 }
    }
  }

  for at, arm in arms {
    invariant every case in left { (old left).has(case) }
    invariant every case: Size {
      arms_for(arms[..at], case) == if (old left).has(case) and not left.has(case) { 1 } else { 0 }
    }

    if not arm.condition.cases.all(case => left.has(case)) { return false }
    spec before = left
    for done, case in arm.condition.cases {
      invariant every other: Size {
        left.has(other) == (before.has(other) and not arm.condition.cases[..done].has(other))
      }

      _ = left.swap_remove(case)
    }
  }

  left.is_empty()
}

// `cases` is only there so that its memory is reused.
fn is_joined_rightly(program: Program, block: Block, op: Op, edit cases: Set<Size>) -> Bool {
  proved require cases.is_empty()
  claim if result {
    joins_each_case_once(program, block, op) and cases.is_empty()
  }

  :join(source, arms, only) = op else return true
  :switch(_, switch) = block.nodes[source].op else return false
  enumeration = program.enumerations[arms[0].condition.enumeration]
  if only is some(condition) {
    if condition.signal != switch.signal { return false }
    cases.extend(condition.cases)
  } else if switch.possible is some(possible) {
    cases.extend(possible)
  } else {
    for case in 0..enumeration.cases.size { cases.add(case) }
  }

  arms.all(arm => arm.condition.signal == switch.signal) and take_each_once(arms, edit cases)
}

// Joins aren't proved where they're built, so this checks them. The switches' cases have to be
// right.
pub fn has_right_joins(program: Program, block: Block) -> Bool {
  claim if result {
    every node in block.nodes { joins_each_case_once(program, block, node.op) }
  }

  var cases = Set<Size>()
  for node in block.nodes {
    if not is_joined_rightly(program, block, node.op, edit cases) { return false }
  }

  true
}
