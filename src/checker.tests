// Tries the whole checker on generated programs.
import ./generated { generate, source_of }
import ./helpers { report_on }

test "a program whose clocks and merges are right is never refused for them" (seed: Int) {
  for problem in report_on(source_of(generate(seed, is_sloppy: false))).problems {
    expect problem.kind is :feedback | :history
  }
}

test "the order of equations doesn't change the signatures" (seed: Int, is_sloppy: Bool) {
  text = source_of(generate(seed, is_sloppy))
  runs = text.lines().chunks_by(line => line.starts_with("  ")).map(run => {
    if run[0].starts_with("  ") { run.reversed().join("\n") } else { run.join("\n") }
  })

  expect report_on(runs.join("\n")).listing(false) == report_on(text).listing(false)
}

test "damaged input is reported, and each block is accounted for" (
  seed: Int,
  cut: u16,
  cut_size: u8,
  patch: u16,
) {
  words = source_of(generate(seed, is_sloppy: true)).split(' ').list()
  at = Int(cut) % words.size
  kept = words[..at].join(" ") + " " + words[Int(patch) % words.size] + " "
  sources = [Source("a", (kept + words[min(at + cut_size % 4, words.size)..].join(" ")).bytes)]
  report = check_program(sources)
  for problem in report.problems { expect problem.render(sources).starts_with("a:") }
  expect report.problems.is_empty() == (report.signatures.size == 3)
}
