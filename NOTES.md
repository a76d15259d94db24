# Notes

## Open questions about the spec
SPEC.md is a brief, so each of these was decided here. The owner may want another answer.

1. **What does the language look like?** The spec gives no syntax. It follows Lustre, which control
   engineers are likely to know: `when`, `merge`, `pre` and `->`.
2. **When do two clocks agree?** When they test the same signal for the same cases. The checker
   doesn't reason about values, so after `d = c`, `when c` and `when d` are different clocks.
3. **Is an input's clock inferred too?** Yes. An input that's only added to a sampled signal gets
   that signal's clock, and the signature shows it. Declaring it `always` makes that a mismatch.
4. **May a block's output lack a first value if every caller supplies one?** No. "No output" is
   read as the outputs of every block, and not just those of the outermost.
5. **May a condition lack a first value if no output depends on it?** No. Nobody could say whether
   the signals that it samples exist on that tick.
6. **Should `needs` list the conditions of an output's clock?** It doesn't, unless the output takes
   their values. The clock beside it already shows them, and README.md says how they limit feedback.
7. **May a constant stand for a case in a condition or a merge's arm?** No, so a merge shows the
   cases that it covers. Allowing it would let `const start = Off;` be used in `when m is start`.
8. **Should a `when` that lists every case keep its signal's clock?** It doesn't, though the ticks
   are the same. Otherwise adding a case to a type could turn a sum into a mismatch.
9. **How large can one block be?** It's assumed to have at most hundreds of outputs, and clocks tens
   deep. README.md has the times beyond that. Cutting them takes new algorithms, and new proofs, for
   `needs` and first values.
10. **Should a program with no blocks pass?** It does, so an empty file exits with 0. Refusing it
    would catch a build step that wrote nothing, but also a file that only has types and constants.

## Rules that must always hold
1. Signals that I combine directly are present on exactly the same ticks, also through a block.
2. A merge covers each case exactly once, so it never has two values to choose from, or none.
3. Every feedback cycle passes through a delay, even if it runs through several blocks.
4. No output or condition depends on a previous value that doesn't exist yet.
5. A signature tells the truth about when each signal exists and which inputs an output needs, and
   keeps the clocks that I declared. Only a block that has passed every check gets one.
6. A program that keeps these rules isn't refused, except as README.md describes, and a refusal
   points at the place in my source.

## Other rules that a user would notice
- Syntax errors are reported alone, at most one for each declaration, and then so are name errors.
  Nothing else is checked, and no signature is printed, until the whole program is free of both.
- A block with a type error gets no other check, and one with a clock mismatch isn't checked for
  first values. A block whose callee didn't pass is only checked for types and merges, and is named
  after the problems.
- Problems come in the order of the source. Signals that all feed each other are reported as one
  cycle, and a mismatch that only follows from another isn't reported.
- A clock that nothing decides is `always`. So an input that a block never uses has to be passed on
  that block's own clock, unless it's declared otherwise.
- An input may be sampled on an output, so a block can say when it wants a value.
- A cycle is refused even if no output uses it, but a missing first value that nothing uses isn't.
- A local that no value ever enters, as in `x = pre x`, is listed with the type `any`.
- A signal can't have the name of a constant or a case.
- A condition can't list a case twice, or rule out every case.
- Numbers are never evaluated, so their range isn't checked, and nor is division by zero.
- Comments may be in any encoding, and lines may end with LF, CR LF or CR. Columns count bytes.
