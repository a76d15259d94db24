import ./helpers { faults, faults_in, in_block, report_on }

fn merge_faults(arms: Str) -> List<Text> { faults_in("y = merge m [ {arms} ];") }

test "arms may come in any order, and may share a value" {
  expect merge_faults("Active => 1, Off => 2, Standby => 3").is_empty()
  expect merge_faults("Active | Off => 1, Standby => 3").is_empty()
}

test "every missing case is named" {
  expect merge_faults("Standby => 1")
    == ["merge m \{ Standby => 1 }: no arm covers `Off`, `Active`"]
  expect faults_in("y = merge c [ true => 1 ];")
    == ["merge c \{ true => 1 }: no arm covers `false`"]
}

test "a case can't have two arms, even if the number of arms is right" {
  expect merge_faults("Off | Standby => 1, Standby | Active => 2")
    == ["Standby | Active: `Standby` is covered by 2 arms"]
  expect merge_faults("Off => 1, Off => 2, Active => 3") == [
    "merge m \{ Off => 1, Off => 2, Active => 3 }: no arm covers `Standby`",
    "Off: `Off` is covered by 2 arms",
  ]
}

test "the check of a join notices an arm that's lost or repeated" {
  last = each("y = 3;", "")
  arms = "Off => [ y = 1; ] Standby => [ y = 2; ] Active => [ {last} ]"
  program = report_on(in_block("switch m [ {arms} ]")).program
  var block = copy program.blocks[0]
  expect has_right_joins(program, block)

  is_lost = each(true, false)
  for edit node in block.nodes {
    if edit node.op is :join(_, joined, _) {
      if is_lost { _ = joined.pop() } else { joined.push(joined[0]) }
    }
  }

  expect not has_right_joins(program, block)
}
