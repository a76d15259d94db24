# Notes

## Rules that must always hold
Each of these also holds through calls and switches.

1. No signal is read on a tick when it doesn't exist. Signals that are combined directly exist on
   exactly the same ticks, and one that an arm reads exists on every tick of that arm.
2. Whenever a merge, an output or a local exists, it has exactly one value to take. A merge covers
   each case exactly once, a switch lists each case that's still possible exactly once, and one
   equation gives a signal its value.
3. Every feedback cycle passes through a delay.
4. No output or condition depends on a previous value that doesn't exist yet.
5. A signature tells the truth about when each signal exists and which inputs an output needs, and
   keeps the clocks that were declared. Only a block that has passed every check gets one.
6. Naming a signal in `last` never changes when that signal exists.
7. A program that keeps these rules isn't refused, except as README.md describes. A refusal points
   at its place in the source, and a mismatch that only follows from another isn't reported.

## Other rules that a user would notice
- Syntax errors are reported alone, at most one for each declaration, and then so are name errors.
  Nothing else is checked, and no signature is printed, until the whole program is free of both.
- A block with a type error gets no other check, and one with a clock mismatch isn't checked for
  first values. A block whose callee didn't pass is only checked for types and for the cases of
  merges and switches, and is named after the problems.
- Problems come in the order of the source. Signals that all feed each other are reported as one
  cycle.
- Outside an arm, a clock that nothing decides is `always`. So an input that a block never uses, or
  only reads in arms, has to be passed on that block's own clock, unless it's declared otherwise.
- An input may be sampled on an output, so a block can say when it wants a value.
- A cycle is refused even if no output uses it, but a missing first value that nothing uses isn't.
- A local that no value ever enters, as in `x = pre x`, is listed with the type `any`.
- A signal can't have the name of a constant or a case.
- A condition can't list a case twice, or rule out every case. A case that's twice in one arm of a
  switch is a `bad switch`, and so is a switch with no arms.
- A signal that has to stay in its arm, and doesn't, is a clock mismatch at its equation.
- An outside signal that an arm can't read is reported once for that arm, however it's used there.
- A clock that tests one signal twice is listed with both conditions, as in
  `when mode is Idle | Drive and mode is Idle`.
- A local that can leave an inner switch's only arm, but not the arm around that, is listed with the
  clock that it has in the outer arm.
- Only an arm around an inner switch, on the same signal, rules cases out for it. A clock doesn't.
- A `when` that lists every case only follows from a clock that tests that signal too.
- After a switch on `d`, which exists `when c`, `needs` lists `d` and not `c`, as after a merge.
- The name in a `last` may be in parentheses. A constant or a case there is a name error.
- A program with no blocks passes.
- Numbers are never evaluated, so their range isn't checked, and nor is division by zero.
- Comments may be in any encoding, and lines may end with LF, CR LF or CR. Columns count bytes.
