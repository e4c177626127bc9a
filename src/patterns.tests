fn matches(pattern: Str, text: Str) -> Bool { Pattern(pattern).matches(text) }

test matches {
  "/tmp/ffi* (deleted)", "/tmp/ffiAb3 (deleted)" => true
  "/tmp/ffi* (deleted)", "/tmp/ffi (deleted)"    => true
  "/tmp/ffi*", "/tmp/ffiAb3 (deleted)"           => false
  "/opt/*", "/opt/lib/a.so"                      => true
  "server", "server-1.1"                         => false
  "erver", "server"                              => false
  "server", "Server"                             => false
  "*", "server #2"                               => false
  "* #*", "server #2"                            => true
  "a*b", "a\tb"                                  => true
  "a b", "a  b"                                  => false
  "[stack]", "[stack]"                           => true
  "[stack]", "s"                                 => false
  "a?", "ab"                                     => false
  `a\*`, "a*"                                    => false
  `a\*`, `a\b`                                   => true
}

// A slow model, which tries every run of characters that each star could stand for.
fn matches_slowly(pattern: [Char], text: [Char]) -> Bool {
  first = pattern.first() else return text.is_empty()
  if first == '*' and matches_slowly(pattern[1..], text) { return true }
  next = text.first() else return false
  if first == '*' { return next != ' ' and matches_slowly(pattern, text[1..]) }
  first == next and matches_slowly(pattern[1..], text[1..])
}

fn all_texts(letters: Str, longest: Int) -> List<Text> {
  if longest == 0 { return [""] }
  shorter = all_texts(letters, longest - 1)
  var texts: List<Text> = [""]
  for letter in letters.chars { texts.append(shorter.map(rest => "{letter}{rest}")) }
  texts
}

test "every short pattern matches what a slow search does" {
  (letters, longest) = each(("aé* ", 4), (`a*?\`, 4), ("ab*", 5))
  texts = all_texts(letters, longest)
  for written in texts {
    pattern = Pattern(written)
    expect texts.filter(text => pattern.matches(text))
      == texts.filter(text => matches_slowly(written.char_list(), text.char_list()))
  }
}

test "many stars aren't slow on a long text" {
  text = "a".repeat(100_000)
  expect not matches("*a".repeat(50_000) + "*b*", text)
  expect matches("*a".repeat(50_000) + "*".repeat(50_000), text)
}

test "many stars aren't slow on each of many short texts" {
  (long, only_stars) = (Pattern("*a".repeat(500_000)), Pattern("*".repeat(1_000_000)))
  for number in 0..20_000 {
    expect not long.matches("a{number}") and only_stars.matches("a{number}")
  }
}
