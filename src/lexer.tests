fn kinds(text: Str) -> Text { tokenize(0, text).map(token => token.kind.name).join(" ") }

test "the longest token wins, and comments are skipped" {
  expect kinds("pre prefix->-x // when\n<=")
    == "pre_word identifier arrow minus identifier at_most end_of_file"
  expect kinds("// nothing else") == "end_of_file"
}

test "a number is a decimal if it has a fraction or an exponent" {
  expect kinds("1 1.5 2e-3 2.5E4") == "integer decimal decimal decimal end_of_file"
  expect kinds("1. 2e") == "integer stray integer identifier end_of_file"
}

test "a stray character is one token, whatever its size" {
  expect tokenize(0, "é!").map(token => token.span.end) == [2, 3, 3]
}

test "tokens are in order and inside the text" (text: Text) {
  var end = 0
  for token in tokenize(0, text) {
    expect end <= token.span.start <= token.span.end <= text.size
    end = token.span.end
  }
}
