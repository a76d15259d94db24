# Notes

## Open questions about the spec
SPEC.md is a brief, so each of these was decided here. The owner may want another answer.

1. **What does the language look like?** The spec gives no syntax. It follows Lustre, which control
   engineers are likely to know: `when`, `merge`, `pre` and `->`.
2. **When do two clocks agree?** When they test the same signal for the same cases. The checker
   doesn't reason about values, so after `d = c`, `when c` and `when d` are different clocks.
3. **Is an input's clock inferred too?** Yes. An input that's only added to a sampled signal gets
   that signal's clock, and the signature shows it. Declaring it `always` makes that a mismatch.
4. **May a block's output lack a first value if every caller supplies one?** No. "No output" is
   read as the outputs of every block, and not just those of the outermost.
5. **May a condition lack a first value if no output depends on it?** No. Nobody could say whether
   the signals that it samples exist on that tick.

## Rules that must always hold
1. Signals that I combine directly are present on exactly the same ticks, also through a block.
2. A merge covers each case exactly once, so it never has two values to choose from, or none.
3. Every feedback cycle passes through a delay, even if it runs through several blocks.
4. No output depends on a previous value that doesn't exist yet.
5. A signature tells the truth about when each signal exists, and only a block that has passed
   every check gets one.
6. A program that keeps these rules isn't refused, except as README.md describes, and a refusal
   points at the place in my source.

## Other rules that a user would notice
