// A cruise controller. The regulator only runs while the mode is Active.
type Mode = Off | Standby | Active;

const period = 0.01;  // seconds
const gain = 0.8;

// Keeps the last value of a signal that's only there now and then.
block hold(fresh: bool, value: real) returns (held: real) {
  held = merge fresh {
    true => value,
    false => 0.0 -> pre held when not fresh,
  };
}

// The output is a tick behind, so a caller may feed it straight back.
block integrate(rate: real) returns (total: real) {
  total = 0.0 -> pre (total + rate * period);
}

block regulate(target: real, speed: real) returns (throttle: real) {
  error = target - speed;
  throttle = gain * error + integrate(error - 0.1 * throttle);
}

block select_mode(power: bool, set: bool, brake: bool) returns (mode: Mode) {
  was_active = false -> pre mode == Active;
  mode = if not power then Off
    else if not brake and (set or was_active) then Active
    else Standby;
}

block cruise(power: bool, set: bool, brake: bool, speed: real always, pedal: real)
returns (mode: Mode, throttle: real) {
  mode = select_mode(power, set, brake);
  target = hold(set, speed when set);
  command = regulate(target when mode is Active, speed when mode is Active);
  throttle = merge mode { Active => command, Off | Standby => pedal };
}
