// What the checker finds wrong with a program, and how that's shown beside the source.
import printf

// A range of bytes in one of the program's files.
pub data Span { file: Size, start: Size, end: Size }

pub table Kind | title: Str {
  syntax       | "syntax error"
  naming       | "name error"
  recursion    | "recursive block"
  typing       | "type error"
  merge        | "bad merge"
  switch       | "bad switch"
  clock        | "clock mismatch"
  feedback     | "feedback without delay"
  history      | "undefined first value"
}

pub data Label { span: Span, text: Text = "" }

pub data Problem {
  kind: Kind,
  span: Span,
  message: Text,
  labels: List<Label> = [],  // With no labels, `span` itself is underlined.
  help: Text? = none,
}

pub type Source { pub readonly name: Text, pub readonly text: Text, line_starts: List<Size> }

// Comments may be in any encoding, so bytes that aren't UTF-8 are replaced and not refused. Each
// line end becomes an LF, which is the only one that the lexer knows.
pub fn Source.new(name: Str, bytes: [u8]) -> Source {
  text = bytes.utf8_lossy().trim_prefix("\u{feff}").replace("\r\n", "\n").replace("\r", "\n")
  var line_starts: List<Size> = [0]
  for at, byte in text.bytes {
    if byte == '\n' { line_starts.push(at + 1) }
  }

  Source { name: printf.replace_control_chars(name), text, line_starts }
}

// Lines are numbered from 1.
fn Source.line_number(self, at: Size) -> Int { @line_starts.partition_point(start => start <= at) }

// Anything but ASCII is a syntax error outside a comment, so a column is a count of bytes.
fn Source.location(self, at: Size) -> Text {
  line = @line_number(at)
  "{@name}:{line}:{at - @line_starts[line - 1] + 1}"
}

// A generated file may be one huge line, so a longer line is shown a part at a time.
const excerpt_width = 160

// The part of a line that's shown for a span.
data Excerpt { line: Int, start: Size, end: Size }

fn Source.excerpt(self, span: Span) -> Excerpt {
  line = @line_number(span.start)
  line_start = @line_starts[line - 1]
  line_end = if @line_starts.get(line) is some(next) { next - 1 } else { @text.size }
  is_near_start = span.start - line_start < excerpt_width
  start = if is_near_start { line_start } else { span.start - excerpt_width / 2 }
  Excerpt { line, start, end: min(line_end, start + excerpt_width) }
}

fn Source.printable(self, excerpt: Excerpt) -> Text {
  text = @text.bytes[excerpt.start..excerpt.end].trim_partial_char().utf8_lossy()
  printf.replace_control_chars(text.replace("\t", " "))
}

fn underline(label: Label, excerpt: Excerpt) -> Text {
  width = max(min(label.span.end, excerpt.end) - label.span.start, 1)
  " ".repeat(label.span.start - excerpt.start) + "^".repeat(width) + " " + label.text
}

pub fn Problem.render(self, sources: [Source]) -> Text {
  var output = "{sources[@span.file].location(@span.start)}: {@kind.title}: {@message}\n"
  labels: List<Label> = if @labels.is_empty() { [Label { span: @span }] } else { @labels }
  var file = @span.file
  var shown: Excerpt? = none
  for label in labels {
    source = sources[label.span.file]
    if label.span.file != file {
      output.add("  in {source.name}\n")
      file = label.span.file
      shown = none
    }

    excerpt = source.excerpt(label.span)
    number = "{excerpt.line}".pad_start(5)
    if shown != excerpt {
      output.add("{number} | {source.printable(excerpt)}".trim_end() + "\n")
    }

    shown = excerpt
    output.add("{" ".repeat(number.size)} | {underline(label, excerpt)}".trim_end() + "\n")
  }

  if @help is some(help) { output.add("  help: {help}\n") }
  output
}
