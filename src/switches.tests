// Examples of each rule for switches.
import ./helpers { faults, in_block, report_on }

// `in_block`, for a body that's written with [ and ] for its braces.
fn program(body: Str) -> Text { in_block(body.replace("[", "\{").replace("]", "}")) }

fn faults_in(body: Str) -> List<Text> { faults(program(body)) }

test "an arm may be empty, and a comma may follow it" {
  expect faults_in("switch m [ Active => [], Off | Standby => [] ] y = 1;").is_empty()
  expect faults_in("y = 1; switch c [ true => [] false => [], ]").is_empty()
  expect faults_in("switch c [ true => [],, ]") == [",: expected a case, but found `,`"]
  expect faults_in("switch c [ true => y = 1; ]") == ["y: expected `\{`, but found `y`"]
  expect faults_in("switch x > 0 [ true => [] ]") == [">: expected `\{`, but found `>`"]
}

test "`switch` is still a name" {
  expect faults_in("y = 1; switch = c; switch switch [ true | false => [] ]").is_empty()
  pair = "block switch() returns (p: int, q: int) \{ p = 1; q = 2; }"
  expect faults(program("switch, y = switch();") + pair).is_empty()
  kind = "type switch = switch;"
  expect faults(program("y = 1; k = switch; switch k [ switch => [] ]") + kind).is_empty()
}

test "a switch lists each case exactly once" {
  expect faults_in("y = 1; switch m [ Standby => [] ]")
    == ["switch m: no arm covers `Off`, `Active`"]
  expect faults_in("y = 1; switch c []") == ["switch c: no arm covers `true`, `false`"]
  for arms in ["true => [] false | true => []", "true | true => [] false => []"] {
    expect faults_in("y = 1; switch c [ {arms} ]") == ["true: `true` is listed 2 times"]
    expect report_on(program("y = 1; switch c [ {arms} ]")).problems[0].kind.title == "bad switch"
  }
}

fn inner_faults(arms: Str) -> List<Text> {
  inner = "switch c [ true => [ switch m [ {arms} ] ] false => [] ]"
  faults_in("y = 1; switch m [ Off => [] Standby | Active => [ {inner} ] ]")
}

test "an inner switch on the same signal lists just the cases that are still possible" {
  expect inner_faults("Active => [] Standby => [ switch m [ Standby => [] ] ]").is_empty()
  expect inner_faults("Active => []") == ["switch m: no arm covers `Standby`"]
  expect inner_faults("Active => [] Standby | Off => []")
    == ["Off: an arm around this switch has ruled out `Off`"]
}

test "a switch tests a signal for that signal's own cases" {
  expect faults_in("y = 1; switch e [ true => [] false => [] ]")
    == ["e: there's no signal named `e`"]
  expect faults_in("y = 1; switch c [ On => [] true | Off => [] ]")
    == ["On: there's no case named `On`", "Off: `Off` isn't a case of `bool`"]
  expect faults_in("y = 1; switch x [ true => [] false => [] ]")
    == ["true: `x` is tested as bool, but it's int"]
  expect faults_in("y = 1; switch c [ true => [] Standby => [] ]")
    == ["Standby: `c` is tested as Mode, but it's bool"]
  expect faults_in("y = 1; switch x []") == ["switch x: `x` has no cases"]
}

test "the tested signal needs a first value, even if the switch defines nothing" {
  expect faults_in("y = 1; e = pre c; switch e [ true | false => [] ]")
    == ["pre c: the condition `e` depends on a previous value that doesn't exist yet"]
}
