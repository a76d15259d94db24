import ./checker { Report }
import ./problems { Source }

pub fn report_on(text: Str) -> Report { checker.check_program([Source("a", text.bytes)]) }

// Each problem's message, after the source text that it points at.
pub fn faults(text: Str) -> List<Text> {
  report_on(text).problems.map(found => "{text[found.span.start..found.span.end]}: {found.message}")
}

// The tests write [ and ] for braces, which a string would have to escape.
pub fn braced(text: Str) -> Text { text.replace("[", "\{").replace("]", "}") }

// Puts a body in a block whose inputs are all present on every tick.
pub fn in_block(body: Str, outputs: Str = "y: int") -> Text {
  """
    type Mode = Off | Standby | Active;
    block test(x: int always, r: real always, c: bool always, d: bool always, m: Mode always)
    returns ({outputs}) \{
      {braced(body)}
    }

    """
}

pub fn faults_in(body: Str) -> List<Text> { faults(in_block(body)) }

// The rows that `--locals` lists after the inputs, each without its first word.
pub fn rows_of(body: Str) -> List<Text> {
  expect faults_in(body) == []
  report_on(in_block(body)).listing(true).lines()[6..].map(row => row.words().list()[1..].join(" "))
}

pub fn kinds_of(body: Str) -> Text {
  report_on(in_block(body)).problems.map(problem => problem.kind.name).join(" ")
}

pub fn when_true(signal: Str, body: Str) -> Text {
  "switch {signal} [ true => [ {body} ] false => [] ]"
}

// The fault of an arm that can't read a signal.
pub fn absent(signal: Str, arm: Str) -> Text {
  "{signal}: `{signal}` has to exist on every tick of this arm, which runs when {arm}"
}

// Blocks that pass a gap on, delay it or cover it.
pub const library = """
  block same(a: int) returns (b: int) \{ b = a; }
  block late(a: int) returns (b: int) \{ b = 0 -> pre a; }
  block recalled(a: int) returns (b: int) \{ b = last(a, 0); }
  block start(a: int) returns (b: int) \{ b = 0 -> a; }
  block fill(k: bool, a: int) returns (b: int) \{ b = merge k \{ true => a, false => 0 }; }
  block test_sign(a: int) returns (b: int) \{ k = a > 0; z = 1 when k; b = 0; }
  block declares(k: bool, a: int when k) returns (b: int) \{ b = 0; }
  block twice(a: int) returns (b: int) \{ b = (0 -> a) + same(same(a)); }
  block mirrored(a: int) returns (b: int) \{ b = a + (0 -> same(same(a))); }
  block both(a: int) returns (p: int, q: int) \{ p = same(a); q = late(a); }
  """

// The text of each `pre` or `last` that's blamed in a body, which may call the library.
pub fn gaps(body: Str) -> List<Text> {
  text = in_block(body) + library
  report_on(text).problems.map(problem => {
    expect problem.kind == :history and problem.message.ends_with("doesn't exist yet")
    copy text[problem.span.start..problem.span.end]
  })
}

// Like `when_true`, but the other arm defines `k`.
pub fn or_zero(signal: Str, body: Str) -> Text {
  "switch {signal} [ true => [ {body} ] false => [ k = 0; ] ]"
}
