import ./checker { Report }
import ./problems { Source }

pub fn report_on(text: Str) -> Report { checker.check_program([Source("a", text.bytes)]) }

// Each problem's message, after the source text that it points at.
pub fn faults(text: Str) -> List<Text> {
  report_on(text).problems.map(found => "{text[found.span.start..found.span.end]}: {found.message}")
}

// Puts equations in a block whose inputs are all present on every tick.
pub fn in_block(equations: Str) -> Text {
  """
    type Mode = Off | Standby | Active;
    block test(x: int always, r: real always, c: bool always, d: bool always, m: Mode always)
    returns (y: int) \{
      {equations}
    }

    """
}
