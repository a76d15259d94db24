#!/bin/sh
# Runs the built program, $PROGRAM, on programs that are large in each direction.
set -eu

# Checks the program that some awk statements print. It has to end with the given exit code, and
# its last line of output has to contain the given text.
try() {
  awk "BEGIN { $4 }" > "$1.tick"
  code=0
  "$PROGRAM" "$1.tick" > out 2>&1 || code=$?
  if [ "$code" != "$2" ] || ! tail -n 1 out | grep -qF -- "$3"; then
    echo "$1: exit code $code: $(tail -n 3 out | cut -c 1-200)"
    exit 1
  fi
}

header='print "block b(c: bool, s0: int) returns (y: int) {"'

try equations 0 'needs c, s0' "$header"'
  for (i = 1; i <= 100000; i++)
    printf "s%d = merge c { true => s%d when c, false => 0 -> pre s%d when not c };\n", i, i - 1, i
  print "y = s100000; }"'

try long_sum 0 'needs s0' "$header"'
  printf "y = s0"; for (i = 0; i < 500000; i++) printf " + s0"; print "; }"'

try nesting 0 'needs c, s0' "$header"'
  printf "y = "; for (i = 0; i < 1999; i++) printf "if c then 0 else "; print "s0; }"'

try long_cycle 1 '1 problem found' "$header"'
  for (i = 1; i <= 100000; i++) printf "s%d = s%d;\n", i, i % 100000 + 1
  print "y = s0; }"'

try many_problems 1 '60,000 problems found' "$header"'
  for (i = 1; i <= 30000; i++) printf "s%d = s%d + (s0 when c) + s0;\n", i, i
  print "y = s0; }"'

try many_gaps 1 '50,000 problems found' "$header"'
  for (i = 1; i <= 50000; i++) printf "s%d = pre s%d;\n", i, i - 1
  print "y = s50000; }"'

# Each condition is sampled on the one before it, and the merges come all the way back up.
try deep_clocks 0 'needs c0' '
  print "block b(c0: bool) returns (m0: bool) {"
  for (i = 1; i <= 30000; i++) {
    printf "c%d = c%d when c%d;\n", i, i - 1, i - 1
    printf "m%d = merge c%d { true => m%d, false => false };\n", i - 1, i - 1, i
  }
  print "m30000 = c30000; }"'

# The same, with a gap that goes all the way down and up again.
try deep_gap 0 'needs c0' '
  print "block b(c0: bool) returns (y: bool) { y = true -> m0; p0 = pre c0;"
  for (i = 1; i <= 30000; i++) {
    printf "c%d = c%d when c%d; p%d = p%d when c%d;\n", i, i - 1, i - 1, i, i - 1, i - 1
    printf "m%d = merge c%d { true => m%d, false => false };\n", i - 1, i - 1, i
  }
  print "m30000 = p30000; }"'

# Expanding these calls would give 2^30000 copies of b0.
try deep_calls 0 'needs x' '
  print "block b0(x: int) returns (y: int) { y = x + (0 -> pre y); }"
  for (i = 1; i <= 30000; i++)
    printf "block b%d(x: int) returns (y: int) { y = b%d(b%d(x)); }\n", i, i - 1, i - 1'

# Each of 1,000 outputs depends on each of 1,000 inputs.
try wide 0 'needs x' '
  printf "block b("; for (i = 0; i < 1000; i++) printf "x%d: int, ", i
  printf ") returns ("; for (i = 0; i < 1000; i++) printf "y%d: int, ", i
  printf ") { sum = 0"; for (i = 0; i < 1000; i++) printf " + x%d", i
  print ";"; for (i = 0; i < 1000; i++) printf "y%d = sum;\n", i
  printf "} block top(x: int) returns (y0: int) { y0"; for (i = 1; i < 1000; i++) printf ", y%d", i
  printf " = b("; for (i = 0; i < 1000; i++) printf "x, "; print "); }"'

try switches 0 'needs c, s0' "$header"'
  for (i = 1; i <= 50000; i++)
    printf "switch c { true => { s%d = s%d; } false => { s%d = 0 -> pre s%d; } }\n", i, i - 1, i, i
  print "y = s50000; }"'

try absent_reads 1 '60,000 problems found' "$header"'
  print "w = 1 when d; d = true; y = 0;"
  for (i = 1; i <= 30000; i++) {
    printf "switch c { true => { s%d = merge d { true => w, false => 0 }; } false => {} }\n", i
    printf "t%d = (s0 when c) + s0;\n", i
  }
  print "}"'

try sole_arms 0 'needs s0' "$header"'
  for (i = 1; i <= 5000; i++) printf "switch c { true | false => { s%d = s0;\n", i
  print "k = last(s5000);"; for (i = 1; i <= 5000; i++) print "} }"
  print "y = s0; }"'

try long_arms 0 'needs c, s0' "$header"'
  print "switch c { true => { y = s50000;"
  for (i = 1; i <= 50000; i++) printf "s%d = s%d;\n", i, i - 1
  print "} false => { y = s1; s50000 = s0;"
  for (i = 1; i < 50000; i++) printf "s%d = s%d;\n", i, i + 1
  print "} } }"'

try deep_switches 0 'needs c0, x' '
  print "block b(c0: bool, x: int) returns (y: int) {"
  for (i = 1; i <= 10000; i++) printf "c%d = c0;\n", i
  for (i = 1; i <= 10000; i++) printf "switch c%d { false => { y = x; } true => {\n", i
  print "y = 0;"; for (i = 1; i <= 10000; i++) print "} }"
  print "}"'

try many_arms 0 'needs m, x' '
  printf "type Mode = M0"; for (i = 1; i < 5000; i++) printf " | M%d", i
  print "; block b(m: Mode, x: int when m is not M0) returns (y: int) {"
  print "switch m { M0 => { y = 0; }"
  for (i = 1; i < 5000; i++) printf "M%d => { y = x; }\n", i
  print "} }"'

try lasts 0 'needs c' "$header"'
  for (i = 1; i <= 30000; i++) {
    printf "switch c { true => { t%d = last(s%d, 0); s%d = 0 -> last(t%d); }\n", i, i - 1, i, i
    printf "false => { s%d = last(t%d, 0); } }\n", i, i
  }
  print "y = s30000; }"'

many_lasts='printf "w = s0 when c; sum = 0"; for (i = 0; i < 50000; i++) print " + last(w)"'
try covered_lasts 0 'needs c' "$header; $many_lasts"'; print "; y = 0 -> (sum when c); }"'
try early_lasts 1 '50,000 problems found' "$header; $many_lasts"'; print "; y = 0 -> sum; }"'

# Each signal has a clock of its own, and its `last` is only covered once an arm reads it.
try many_recalled_clocks 0 'needs m' '
  printf "type Mode = M0"; for (i = 1; i < 500; i++) printf " | M%d", i
  print "; block b(m: Mode) returns (y: int) {"
  for (i = 0; i < 500; i++) printf "was%d = last(s%d);\n", i, i
  print "switch m {"
  for (i = 0; i < 500; i++) printf "M%d => { s%d = 0 -> was%d; y = s%d; }\n", i, i, i, i
  print "} }"'
