// Examples of which arms a local leaves, and of the clock that it has then.
import server/scenarios
import ./helpers { faults_in, kinds_of, or_zero, rows_of, when_true }
import ./main { expect_listing, expect_problems }

// --- A use outside the arm ---

test "a signal that an arm defines on only some of its ticks stays in that arm" {
  partly = each(
    "k = x when d;",
    when_true("d", "k = x;"),
    "e = c when d; switch e [ true | false => [ k = x; ] ]",
  )
  expect faults_in("y = 1;" + when_true("c", "{partly} z = merge d [ true => k, false => 0 ];"))
    == []
  for body in [
    when_true("c", partly) + "y = 1; z = k;",
    when_true("c", partly) + "y = 1;" + when_true("c", when_true("d", "z = k;")),
    "y = 1; switch c [ true => [ {partly} ] false => [ k = 0; ] ]",
    when_true("c", partly.replace("k", "y")),
  ] {
    found = faults_in(body)
    expect found.size == 1 and found[0].contains("has to exist when c to leave its arm")
  }
}

// --- A `last` outside the arm ---

test "a signal that has to stay in its arm can only be named in a `last` there" {
  partly = each(
    "k = x when d;",
    "k = 1; sum = k + (x when d);",
    when_true("d", "k = x;"),
    "e = c when d; switch e [ true | false => [ k = x; ] ]",
  )
  recall = "z = last(k, 0);"
  expect faults_in("y = 1;" + when_true("c", partly + recall)) == []
  expect faults_in("y = 1;" + when_true("c", partly + when_true("d", recall))) == []
  for body in [
    when_true("c", partly) + recall,
    recall + when_true("c", partly),
    when_true("c", partly) + when_true("c", recall),
    "switch c [ true => [ {partly} ] false => [ {recall} ] ]",
  ] {
    expect kinds_of("y = 1; {body}") == "clock"
  }
}

test "`last` doesn't let a signal out of its arm" with scenarios {
  input = """
    type Mode = Idle | Drive | Limp;
    block f(mode: Mode, due: bool, x: int) returns (y: int) \{
      switch mode \{
        Idle => \{ rare = x when due; y = x; }
        Drive | Limp => \{ y = last(rare, 0); }
      }
    }
    """
  expect_problems(input, 1, "clock mismatch")
}

test "a `last` outside an arm says why the signal can't leave it" {
  partly = each("k = x when d;", "k = 1; sum = k + (x when d);")
  expect faults_in("y = last(k, 0);" + when_true("c", partly))
    == ["k: `k` has to exist when c to leave its arm"]
}

test "naming a signal in `last` doesn't change its listed clock" {
  body = each(
    "k = 1;",
    when_true("c", "k = 1;"),
    when_true("c", "k = 1;" + when_true("d", "z = k;")),
    when_true("c", "switch c [ true => [ k = 1; ] ]"),
    "switch c [ true | false => [ k = 1; ] ]",
  )
  expect rows_of("y = last(k, 0); {body}") == rows_of("y = 0; {body}")
  expect rows_of(when_true("d", "y = last(k, 0);") + body)
    == rows_of(when_true("d", "y = 0;") + body)
}

// --- A switch's only arm ---

test "a local of an arm that lists every case has the clock of its switch" with scenarios {
  input = """
    type Mode = Off | Idle | Drive;
    block f(m: Mode, x: int) returns (y: int) \{
      switch m \{ Off | Idle | Drive => \{ unused = x; recalled = x + 1; } }
      switch m \{
        Off => \{}
        Idle | Drive => \{ switch m \{ Idle | Drive => \{ inner = x; } } }
      }
      y = 0 -> last(recalled);
    }
    """
  stdout = """
    block f
      in     m         Mode  always
      in     x         int   always
      out    y         int   always
      local  unused    int   always
      local  recalled  int   always
      local  inner     int   when m is Idle | Drive

    """
  expect_listing("--locals", input, stdout)
}

test "a local leaves a switch's only arm, and stays in any other arm around that" with scenarios {
  input = """
    block covered(c: bool, x: int) returns (y: int) \{
      switch c \{ true | false => \{ w = x; k = last(w); } }
      y = 0 -> k;
    }
    block inner(c: bool, d: bool, x: int) returns (y: int) \{
      y = x;
      switch c \{
        true => \{ e = c when d; switch e \{ true | false => \{ k = x; } } }
        false => \{}
      }
    }
    """
  stdout = """
    block covered
      in     c  bool  always
      in     x  int   always
      out    y  int   always  needs c
      local  w  int   always
      local  k  int   always

    block inner
      in     c  bool  always
      in     d  bool  always
      in     x  int   always
      out    y  int   always        needs x
      local  e  bool  when c and d
      local  k  int   when c and d

    """
  expect_listing("--locals", input, stdout)
}

test "a local's listed clock doesn't depend on whether it's used" {
  for (body, clock) in [
    ("switch c [ true | false => [ k = x; ] ]", "always"),
    ("switch c [ true | false => [ k = x; j = k; ] ]", "always"),
    ("switch c [ true | false => [ switch d [ true | false => [ k = x; ] ] ] ]", "always"),
    ("switch c [ true | false => [ {or_zero("d", "k = x;")} ] ]", "always"),
    (when_true("c", "switch c [ true => [ k = x; ] ]"), "when c"),
    ("switch e [ true | false => [ k = x; ] ] e = c when d;", "when d"),
  ] {
    use = each("", "z = last(k, 0);", "z = k;")
    expect rows_of("y = 1; {body} {use}")[1] == "k int {clock}"
  }
}

test "a local that has to stay in its arm is listed with that arm's cases" {
  partly = each("k = x when d;", when_true("d", "k = x;"))
  expect rows_of("y = 1; switch c [ true | false => [ {partly} ] ]")[1]
    == "k int when c is true | false and d"
}

test "a `last` in a switch's only arm is covered outside it, whether or not its signal is used" {
  body = "switch c [ true | false => [ w = x; k = last(w); ] ] y = 0 -> k;"
  expect kinds_of(body + each("", "z = w;")) == ""
}
