block hold(fresh: bool, value: real) returns (held: real) {
  held = merge fresh {
    true => value,
    false => 0.0 -> pre held when not fresh,
  };
}
