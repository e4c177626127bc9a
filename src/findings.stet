// Decides which findings a team's rules accept, and the verdict on the rest. The report prints the
// same findings that are judged here.
import printf
import ./analysis { Analysis, Outcome }
import ./comparison { Change, Gap, Loss }
import ./programs { Role }
import ./rules { Accept, Rules }
import ./wording

// `text` is the line as it's printed, before any reason is added.
pub data Finding { text: Text, accepted_by: read Accept? }

// One program's faults and doubts, or its losses and what couldn't be compared.
pub data Findings { failing: List<Finding>, doubtful: List<Finding> }

pub fn in_program(program: Analysis, rules: Rules) -> Findings {
  from rules

  name = printed_name(program.role)
  Findings {
    failing: program.faults().map(fault => finding(wording.describe_fault(fault), name, rules)),
    doubtful: program.doubts().map(doubt => {
      text = wording.describe_doubt(doubt)
      if doubt == :too_few_launches { never_accepted(text) } else { finding(text, name, rules) }
    }),
  }
}

pub fn in_change(change: Change, rules: Rules) -> Findings {
  from rules

  name = printed_name(change.role)
  Findings {
    failing: change.losses.flat_map(loss => in_loss(loss, name, rules)),
    doubtful: change.gaps.map(gap => {
      text = wording.describe_gap(gap)
      if is_lack_of_observations(gap) { never_accepted(text) } else { finding(text, name, rules) }
    }),
  }
}

// Accepting lost bits mustn't excuse the loss of places that they hide.
fn in_loss(loss: Loss, program: Str, rules: Rules) -> List<Finding> {
  from rules

  found = finding(wording.describe_loss(loss), program, rules)
  if found.accepted_by is not none and loss.hidden() is some(hidden) {
    return [found, finding(wording.describe_loss(hidden), program, rules)]
  }

  [found]
}

fn is_lack_of_observations(gap: Gap) -> Bool {
  gap is :small_sample | :new_doubt(:too_few_launches)
}

fn printed_name(role: Role) -> Text { printf.replace_control_chars(role.title()) }

fn finding(words: Str, program: Str, rules: Rules) -> Finding {
  text = printf.replace_control_chars(words)
  accepted_by = rules.accepting(program, text)
  Finding { text, accepted_by }
}

fn never_accepted(text: Str) -> Finding { Finding { text, accepted_by: none } }

fn are_accepted(findings: [Finding]) -> Bool { findings.all(each => each.accepted_by is not none) }

pub fn outcome(programs: [Findings]) -> Outcome {
  if programs.any(found => not are_accepted(found.failing)) { return :failed }
  if programs.any(found => not are_accepted(found.doubtful)) { return :inconclusive }
  :passed
}

// The line numbers of the rules that accepted something.
pub fn rules_used(programs: [Findings]) -> Set<Int> {
  var lines = Set<Int>()
  for found in programs {
    lines.extend(found.failing.filter_map(each => each.accepted_by?.line))
    lines.extend(found.doubtful.filter_map(each => each.accepted_by?.line))
  }

  lines
}
