fn problem_at(start: Size, end: Size) -> Problem {
  Problem { kind: :syntax, span: Span { file: 0, start, end }, message: "oops" }
}

test "labels on one line share it, and a label in another file names that file" {
  sources = [Source("a", "one\n\ty = x + z;\n".bytes), Source("b", "other".bytes)]
  labels: List<Label> = [
    Label { span: Span { file: 0, start: 9, end: 10 }, text: "left" },
    Label { span: Span { file: 0, start: 13, end: 14 }, text: "right" },
    Label { span: Span { file: 1, start: 0, end: 5 }, text: "there" },
  ]
  expect Problem { ..problem_at(9, 14), labels, help: "mend it" }.render(sources) == """
    a:2:6: syntax error: oops
        2 |  y = x + z;
          |      ^ left
          |          ^ right
      in b
        1 | other
          | ^^^^^ there
      help: mend it

    """
}

test "a byte-order mark, CR LF and control characters don't reach the terminal" {
  source = Source("a", "\u{feff}x // \u{1b}[2J\r\ny".bytes)
  expect problem_at(0, 1).render([source])
    == "a:1:1: syntax error: oops\n    1 | x // \u{fffd}[2J\n      | ^\n"
}

test "only a part of a huge line is shown" {
  shown = problem_at(5000, 9000).render([Source("a", "x".repeat(10_000).bytes)])
  expect shown.starts_with("a:1:5001: ") and shown.size < 400
}

test "any place in any file can be shown" (bytes: List<u8>, place: u16) {
  source = Source("a", bytes)
  start = Int(place) % (source.text.size + 1)
  expect problem_at(start, source.text.size).render([source]).contains("^")
}
