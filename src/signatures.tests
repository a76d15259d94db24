import ./helpers { report_on }

test "a signature gives each signal's whole condition, in the order of the source" {
  program = """
    type Mode = Off | Standby | Active;
    block outer(mode: Mode, brake: bool, speed: real) returns (push: real) \{
      active_speed = speed when mode is not Off;
      push = gate(brake, active_speed);
      unused = pre unused;
    }
    block gate(stop: bool, x: real) returns (y: real) \{ y = x when not stop; }
    """
  expect report_on(program).listing(with_locals: true) == """
    block outer
      in     mode          Mode  always
      in     brake         bool  when mode is Standby | Active
      in     speed         real  always
      out    push          real  when mode is Standby | Active and not brake  needs mode, brake, speed
      local  active_speed  real  when mode is Standby | Active
      local  unused        any   always

    block gate
      in   stop  bool  always
      in   x     real  always
      out  y     real  when not stop  needs stop, x

    """
}
