import ./checker { Report }
import ./problems { Source }

pub fn report_on(text: Str) -> Report { checker.check_program([Source("a", text.bytes)]) }

// Each problem's message, after the source text that it points at.
pub fn faults(text: Str) -> List<Text> {
  report_on(text).problems.map(found => "{text[found.span.start..found.span.end]}: {found.message}")
}

// Puts equations in a block whose inputs are all present on every tick.
pub fn in_block(equations: Str) -> Text {
  """
    type Mode = Off | Standby | Active;
    block test(x: int always, r: real always, c: bool always, d: bool always, m: Mode always)
    returns (y: int) \{
      {equations}
    }

    """
}

// `in_block`, for a body that's written with [ and ] for its braces.
pub fn program(body: Str) -> Text { in_block(body.replace("[", "\{").replace("]", "}")) }

pub fn faults_in(body: Str) -> List<Text> { faults(program(body)) }

// The rows that `--locals` lists after the inputs, each without its first word.
pub fn rows_of(body: Str) -> List<Text> {
  expect faults_in(body) == []
  report_on(program(body)).listing(true).lines()[6..].map(row => row.words().list()[1..].join(" "))
}

pub fn kinds_of(body: Str) -> Text {
  report_on(program(body)).problems.map(problem => problem.kind.name).join(" ")
}

pub fn when_true(signal: Str, body: Str) -> Text {
  "switch {signal} [ true => [ {body} ] false => [] ]"
}

// The fault of an arm that can't read a signal.
pub fn absent(signal: Str, arm: Str) -> Text {
  "{signal}: `{signal}` has to exist on every tick of this arm, which runs when {arm}"
}
