fn parts_of(rule: Str) -> (Text, Text, Text) {
  accept = parse(rule).accepts[0]
  (accept.program.text, accept.finding.text, accept.reason)
}

test "a rule splits at its first colon and space, and the next because" {
  expect parts_of("accept a:b #2: c: d because e: f, because g")
    == ("a:b #2", "c: d", "e: f, because g")
  expect parts_of("accept a because b: c because # d") == ("a because b", "c", "# d")
}

test "space around a line, blank lines and comments are ignored, but counted" {
  rules = parse(
    "\u{feff}# first\r\n \t\r\n\t accept a: b because c \r\n  # accept\naccept d: e because f"
  )
  expect rules.written.map((line, text) => "{line} {text}")
    == ["3 accept a: b because c", "5 accept d: e because f"]
  expect parse("").written.is_empty()
}

test "a rule that's malformed, or has an empty part, is refused with its line" {
  rule = each(
    "accept",
    "accept server",
    "accept server:b because c",
    "accept server: b",
    "accept server: b because ",
    "accept server: because c",
    "accept server:  because c",
    "accept server:   because c",
    "accept : b because c",
    "accept  : b because c",
    "accept a because b: c",
  )

  expect parse("# rules\n{rule}\n") fails BadRule { line: 2, problem: :bad_accept }
}

test "a same rule whose pattern isn't a path is refused with its line" {
  rule = each("same", "same ", "same *", "same tmp/a", "same [anon:*]", "same  /tmp/a")
  expect parse(rule) fails BadRule { line: 1, problem: :bad_same }
}

test "an unknown rule is refused with its line" {
  keyword = each("allow", "Accept", "accepts", "accept:", "//")
  expect parse("{keyword} a: b because c") fails BadRule { line: 1, problem: :unknown_rule }
}

test "the first rule that matches both the program and the finding applies" {
  rules = parse("accept a: x because 1\naccept *: y* because 2\naccept b: * because 3")
  expect [("a", "x"), ("b", "y"), ("b", "x"), ("c", "x"), ("b", "x y")].map(
    ((program, finding)) => rules.accepting(program, finding)?.line
  ) == [1, 2, 3, none, none]
}
