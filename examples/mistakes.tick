// Each of these blocks breaks one rule.
type Gear = Park | Reverse | Drive;

block assist(active: bool, torque: real) returns (total: real) {
  boost = torque * 0.2 when active;
  total = torque + boost;
}

block speed_limit(gear: Gear) returns (limit: real) {
  limit = merge gear { Drive => 180.0, Reverse => 20.0 };
}

block idle(target: real) returns (valve: real) {
  error = target - rpm;
  valve = 0.1 * error;
  rpm = 600.0 + 40.0 * valve;
}

block slope(moving: bool, height: real) returns (rise: real) {
  sampled = height when moving;
  rise = 0.0 -> merge moving { true => sampled - pre sampled, false => 0.0 };
}
