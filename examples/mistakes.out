examples/mistakes.tick:6:11: clock mismatch: `+` combines different clocks
    6 |   total = torque + boost;
      |           ^^^^^^ exists always
      |                    ^^^^^ exists when active
    5 |   boost = torque * 0.2 when active;
      |           ^^^^^^^^^^^^^^^^^^^^^^^^ `when active` comes from here
  help: sample the faster signal with `when active`, or fill in the slower one with `merge`

examples/mistakes.tick:10:11: bad merge: no arm covers `Park`
   10 |   limit = merge gear { Drive => 180.0, Reverse => 20.0 };
      |           ^^^^^^^^^^^^^^^^^^^^^^^^^^^^^^^^^^^^^^^^^^^^^^

examples/mistakes.tick:15:3: feedback without delay: `valve` needs its own value on the same tick
   15 |   valve = 0.1 * error;
      |                 ^^^^^ `valve` needs `error`
   14 |   error = target - rpm;
      |                    ^^^ `error` needs `rpm`
   16 |   rpm = 600.0 + 40.0 * valve;
      |                        ^^^^^ `rpm` needs `valve`
  help: delay one step of the cycle with `pre`

examples/mistakes.tick:21:50: undefined first value: the output `rise` depends on a previous value that doesn't exist yet
   21 |   rise = 0.0 -> merge moving { true => sampled - pre sampled, false => 0.0 };
      |                                                  ^^^^^^^^^^^ has no value on its first tick
      |                 ^^^^^^^^^^^^^^^^^^^^^^^^^^^^^^^^^^^^^^^^^^^^^^^^^^^^^^^^^^^^ that arm may first be chosen on a later tick, which a `->` outside doesn't cover
      |   ^^^^ the output `rise` depends on it
  help: give this `pre` a first value, as in `(0 -> pre x)`

4 problems found
