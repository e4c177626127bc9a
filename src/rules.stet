// Reads a team's rules file, and finds the rule that applies. Where several match, the first does.
import ./patterns { Pattern }

pub data Accept { line: Int, program: Pattern, finding: Pattern, reason: Text }
pub data Same { line: Int, path: Pattern }

// `written` has every rule's text by its line number, in the file's order.
pub data Rules {
  accepts: List<Accept> = [],
  sames: List<Same> = [],
  written: Map<Int, Text> = Map(),
}

pub table Problem | message: LogLine {
  unknown_rule    | "a rule begins with accept or same"
  bad_accept      | "expected accept PROGRAM: FINDING because REASON, with no part empty"
  bad_same        | "expected same PATTERN, where the pattern begins with /"
}

pub data BadRule { line: Int, problem: Problem }

pub BadRule is Shown {
  fn text(self) -> LogLine { "line {@line}: {@problem.message}" }
}

pub fn parse(file: Str) -> Rules {
  var rules = Rules {}
  for at, untrimmed in file.lines() {
    (line, text) = (at + 1, untrimmed.trim())
    if text.is_empty() or text.starts_with("#") { continue }
    (keyword, rest) = text.cut(' ')
    match keyword {
      "accept" => rules.accepts.push(parse_accept(line, rest)
        else fail BadRule { line, problem: :bad_accept })
      "same" =>
        rules.sames.push(parse_same(line, rest) else fail BadRule { line, problem: :bad_same })
      else => fail BadRule { line, problem: :unknown_rule }
    }

    rules.written[line] = text
  }

  rules
}

fn parse_accept(line: Int, parts: Str?) -> Accept? {
  (program, some(rest)) = (try parts).cut_text(": ") else return none
  (finding, some(reason)) = rest.cut_text(" because ") else return none
  if program.is_blank() or finding.is_blank() or reason.is_blank() { return none }
  Accept { line, program: Pattern(program), finding: Pattern(finding), reason }
}

fn parse_same(line: Int, path: Str?) -> Same? {
  pattern = try path
  if pattern.starts_with("/") { Same { line, path: Pattern(pattern) } } else { none }
}

pub fn Accept.matches(self, program: Str, finding: Str) -> Bool {
  @program.matches(program) and @finding.matches(finding)
}

pub fn Rules.accepting(self, program: Str, finding: Str) -> read Accept? {
  @accepts.first_where(rule => rule.matches(program, finding))
}

pub fn Rules.renaming(self, path: Str) -> read Same? {
  @sames.first_where(rule => rule.path.matches(path))
}
