# Reviews

## 2027-01-08, at 72f9c9e

One small bug: a correct program is refused. I saw no wrong signature, no wrong program that
passed, and no crash or hang.

### Bug: a `->` doesn't cover a `pre` on its own clock, if it comes through some arms of a switch

    type Mode = Off | Idle | Drive;
    block f(m: Mode, speed: int when m is not Off) returns (y: int) {
      before = pre speed;
      switch m { Off => {} Idle => { k = before; } Drive => { k = before + 1; } }
      y = 0 -> k;
    }

**The right answer** is exit code 0, with `y` listed `when m is Idle | Drive`. `before`, `k` and `y`
all have that clock, so `y` is 0 on the one tick when `before` has no value. Rule 6 of NOTES.md only
allows the refusals in README.md. That counts `k` as a merge, but only asks for the `->` before "a
merge into a faster clock than the `pre` has", and `k` is no faster.

**The program** exits with 1 and no signature: "3:12: undefined first value: the output `y` depends
on a previous value that doesn't exist yet". The block passes if the two arms are one `Idle | Drive`,
if `pre speed` is `last(speed)`, or if `speed` always exists and all three arms define `k`.

### For the owner to decide

README.md names each of these gaps, so I haven't counted them as bugs.

- **Many modes with a `last(x)` that has no start are slow, well short of the README's 3,000.** Take
  300 arms of 300 equations, where arm `Mi` defines `si` from `0 -> wasi`, with `wasi = last(si)`
  outside the switch. That passes in 29 s. If each arm has `0 -> last` of the next arm's signal, it's
  refused in 30 s, and with a start in that `last` it passes in 0.6 s. 30 such arms take 0.2 s.
- **A called block with 1,000 outputs and 100,000 equations** took 109 s here, where README.md says a
  minute. 200 outputs and 20,000 equations took 3 s.
- **A block that only passes a `last(x)` on can get it refused.** With `w = x when c` and
  `p, q = two(last(w), 0)`, where `two` returns its inputs, `y = 0 -> (p when c)` is refused, though
  `y` always has a value. The message suggests a start, which is an easy way out.

### What I tried

- About 160,000 blocks from a generator of my own, with nested switches, calls, declared clocks and
  both forms of `last`, of which 65,000 passed. Shuffling equations and arms changed no verdict or
  signature. Adding a `last` changed no clock, and was only refused where a signal had to stay in its
  arm. Removing a `1 ->` never made a refused block pass. I didn't run these tick by tick.
- 20,000 blocks without `last` gave the same output, byte for byte, as the build from before `last`.
- 30,000 damaged copies of the examples, with swapped names, cuts, NULs and bytes that aren't UTF-8,
  all ended with 0 or 1.
- By hand: `last` in and out of nested arms, of an input that's sampled on an output, of a switch's
  own signal, inside a start, and through blocks. Also a cycle through a block with nested switches.
- No input, a folder, a missing file, one file twice, a full disk, and its own output as input.
