# Reviews

## 2027-01-08, at 72f9c9e

One small bug: a correct program is refused. I saw no wrong signature, no wrong program that
passed, and no crash or hang.

### Bug: a `->` doesn't cover a `pre` on its own clock, if it comes through some arms of a switch

    type Mode = Off | Idle | Drive;
    block f(m: Mode, speed: int when m is not Off) returns (y: int) {
      before = pre speed;
      switch m { Off => {} Idle => { k = before; } Drive => { k = before + 1; } }
      y = 0 -> k;
    }

**The right answer** is exit code 0, with `y` listed `when m is Idle | Drive`. `before`, `k` and `y`
all have that clock, so `y` is 0 on the one tick when `before` has no value. Rule 6 of NOTES.md only
allows the refusals in README.md. That counts `k` as a merge, but only asks for the `->` before "a
merge into a faster clock than the `pre` has", and `k` is no faster.

**The program** exits with 1 and no signature: "3:12: undefined first value: the output `y` depends
on a previous value that doesn't exist yet". The block passes if the two arms are one `Idle | Drive`,
if `pre speed` is `last(speed)`, or if `speed` always exists and all three arms define `k`.

### For the owner to decide

README.md names each of these gaps, so I haven't counted them as bugs.

- **Many modes with a `last(x)` that has no start are slow, well short of the README's 3,000.** Take
  300 arms of 300 equations, where arm `Mi` defines `si` from `0 -> wasi`, with `wasi = last(si)`
  outside the switch. That passes in 29 s. If each arm has `0 -> last` of the next arm's signal, it's
  refused in 30 s, and with a start in that `last` it passes in 0.6 s. 30 such arms take 0.2 s.
- **A called block with 1,000 outputs and 100,000 equations** took 109 s here, where README.md says a
  minute. 200 outputs and 20,000 equations took 3 s.
- **A block that only passes a `last(x)` on can get it refused.** With `w = x when c` and
  `p, q = two(last(w), 0)`, where `two` returns its inputs, `y = 0 -> (p when c)` is refused, though
  `y` always has a value. The message suggests a start, which is an easy way out.

### What I tried

- About 160,000 blocks from a generator of my own, with nested switches, calls, declared clocks and
  both forms of `last`, of which 65,000 passed. Shuffling equations and arms changed no verdict or
  signature. Adding a `last` changed no clock, and was only refused where a signal had to stay in its
  arm. Removing a `1 ->` never made a refused block pass. I didn't run these tick by tick.
- 20,000 blocks without `last` gave the same output, byte for byte, as the build from before `last`.
- 30,000 damaged copies of the examples, with swapped names, cuts, NULs and bytes that aren't UTF-8,
  all ended with 0 or 1.
- By hand: `last` in and out of nested arms, of an input that's sampled on an output, of a switch's
  own signal, inside a start, and through blocks. Also a cycle through a block with nested switches.
- No input, a folder, a missing file, one file twice, a full disk, and its own output as input.

## 2027-01-08, again, at ca023a8

Three small bugs: one more correct program is refused, and two kinds of mismatch are reported that
aren't there. I saw no wrong signature, no wrong program that passed, and no crash or hang. The bug
above is still there.

### Bug 1: a covered `last(x)` is refused after a call that only runs when `x` exists

    block twice(a: int) returns (b: int) { b = a * 2; }
    block f(on: bool, speed: int when on) returns (y: int) {
      switch on { true => { k = twice(last(speed)); } false => { k = 0; } }
      y = 0 -> (k when on);
    }

**The right answer** is exit code 0, with `y` listed `when on`, since `speed` exists on every tick of
the `->`. README.md only asks for a start if "the argument or a step inside that block may exist
without `x`". Here the whole call runs `when on`, so rule 6 of NOTES.md rules out a refusal.

**The program** exits with 1 and no signature for `f`: "3:35: undefined first value: the output `y`
depends on a previous value that doesn't exist yet". It does the same with a `merge` for the switch.
With the call written out, as `k = last(speed) * 2`, the block passes.

### Bug 2: one mismatch gets a correct equation blamed too

    block f(c: bool, x: int, u: int) returns (y: int always, z: int) {
      a = (x when c) + x;
      y = a + u;
      z = u + x;
    }

**The right answer** is one problem, on line 2. NOTES.md says that "a mismatch that only follows from
another isn't reported", and with `a = x + x` the block passes.

**The program** also reports "4:7: clock mismatch: `+` combines different clocks", and says that `u`
exists `when c`. With line 2 written `a = x + (x when c)`, it reports just the one problem.

### Bug 3: a signal that an arm can't read is first reported with a clock that it doesn't have

    block f(on: bool, fresh: bool, v: int when fresh) returns (y: int) {
      switch on { true => { y = merge fresh { true => v, false => 0 }; } false => { y = 0; } }
    }

**The right answer** is one problem: `v` doesn't exist on every tick of the arm. NOTES.md says that
this "is reported once for that arm", and that a mismatch which follows from it isn't reported.

**The program** reports two at 2:51, which contradict each other. The first says that `v` "exists
when on", and to "sample it with `when fresh`", which doesn't mend the block. The second is the
right one, and says that it "exists when fresh". Passing `v` to README.md's `hold` does the same.

### For the owner to decide

These are as README.md says, so I haven't counted them as bugs.

- **A block named `last` in one file changes what `last(x, 0)` means in all the others,** with no
  warning. Alone, `y = last(x, 0)` needs nothing. Beside a file with `block last(a: int, b: int)`
  that adds them, it still passes, but is no delay, and `y` needs `x`. The ticket asks for this.
- **Memory for wide calls keeps growing.** 1,000 calls of a block with 300 inputs and 300 outputs,
  each of which needs every input, took 3 GB and 5 s.

### What I tried

- A million blocks, each a small change to one that passes, against a model of my own. They mix
  nested switches, calls of calls, declared clocks and both forms of `last`. Verdicts, clocks and
  `needs` all agreed, but for 95 cautious refusals of a first value. Those of them that I read test
  one signal twice, which README.md counts as a new clock.
- The 600,000 that passed were each run twice for six ticks. None read an absent signal, had an
  undefined output or condition, or had a signal that decides its own clock with no delay.
- 600,000 well-clocked blocks, with repeats, that send one value, often a `pre` or a `last`, through
  arms, samplings, merges and calls. These found bug 1.
- By hand: which problems are reported and where they point, against the rules in NOTES.md.
- 30 large programs: 100,000 problems of one kind, 100,000 blocks or inputs, 50,000 outputs, 20,000
  cases, and merges, calls and `last` nested to the limit. None took over 7 s.
- Links, pipes, odd file names, 5,000 files with 256 descriptors, a comment that ends in half a
  character, a closed standard output, and a closed or full standard error.
