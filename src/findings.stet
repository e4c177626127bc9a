// Decides which findings a team's rules accept, and the verdict on the rest. The report prints the
// same findings that are judged here.
import printf
import ./analysis { Analysis, Outcome }
import ./comparison { Change, Gap, Loss }
import ./programs { Role }
import ./rules { Accept, Rules }
import ./wording

// `text` is the line as it's printed, before any reason is added.
pub data Finding { text: Text, accepted_by: read Accept? }

// One program's faults and doubts, or its losses and what couldn't be compared.
pub data Findings { failing: List<Finding>, doubtful: List<Finding> }

// Some rule matches both the program's name and this line, as they're printed.
spec fn is_matched(words: Str, role: Role, rules: Rules) -> Bool {
  any rule in rules.accepts {
    rule.matches(printed_name(role), printf.replace_control_chars(words))
  }
}

spec fn has_unaccepted_fault(program: Analysis, rules: Rules) -> Bool {
  any fault in program.faults() {
    not is_matched(wording.describe_fault(fault), program.role, rules)
  }
}

spec fn has_unaccepted_doubt(program: Analysis, rules: Rules) -> Bool {
  any doubt in program.doubts() {
    (doubt is :too_few_launches | :too_few_to_count)
      or not is_matched(wording.describe_doubt(doubt), program.role, rules)
  }
}

spec fn counts(loss: Loss, role: Role, rules: Rules) -> Bool {
  not is_matched(wording.describe_loss(loss), role, rules)
    or (loss.hidden() is some(hidden)
      and not is_matched(wording.describe_loss(hidden), role, rules))
}

spec fn has_unaccepted_loss(change: Change, rules: Rules) -> Bool {
  any loss in change.losses { counts(loss, change.role, rules) }
}

spec fn has_unaccepted_gap(change: Change, rules: Rules) -> Bool {
  comparison.lacks_observations(change) or any gap in change.gaps {
    not is_matched(wording.describe_gap(gap), change.role, rules)
  }
}

spec fn lists(findings: [Finding], words: Str) -> Bool {
  any each in findings { each.text == printf.replace_control_chars(words) }
}

pub spec fn verdict_on_programs(programs: [Analysis], rules: Rules) -> Outcome {
  if programs.any(program => has_unaccepted_fault(program, rules)) { return :failed }
  if programs.any(program => has_unaccepted_doubt(program, rules)) {
    :inconclusive
  } else {
    :passed
  }
}

pub spec fn verdict_on_changes(changes: [Change], rules: Rules) -> Outcome {
  if changes.any(change => has_unaccepted_loss(change, rules)) { return :failed }
  if changes.any(change => has_unaccepted_gap(change, rules)) { :inconclusive } else { :passed }
}

pub fn in_programs(programs: [Analysis], rules: Rules) -> List<Findings> {
  from rules
  claim outcome(result) == verdict_on_programs(programs, rules)
  claim if rules.accepts.size == 0 { outcome(result) == analysis.outcome(programs) }
  claim if programs.any(program => program.observation_count < 8) { outcome(result) != :passed }

  programs.map(program => in_program(program, rules))
}

pub fn in_changes(changes: [Change], rules: Rules) -> List<Findings> {
  from rules
  claim outcome(result) == verdict_on_changes(changes, rules)
  claim if rules.accepts.size == 0 { outcome(result) == comparison.outcome(changes) }
  claim if changes.any(change => comparison.lacks_observations(change)) {
    outcome(result) != :passed
  }

  changes.map(change => in_change(change, rules))
}

fn in_program(program: Analysis, rules: Rules) -> Findings {
  from rules
  claim are_accepted(result.failing) == not has_unaccepted_fault(program, rules)
  claim are_accepted(result.doubtful) == not has_unaccepted_doubt(program, rules)

  // Accepting hides nothing.
  claim every fault in program.faults() { lists(result.failing, wording.describe_fault(fault)) }
  claim every doubt in program.doubts() { lists(result.doubtful, wording.describe_doubt(doubt)) }

  name = printed_name(program.role)
  Findings {
    failing: program.faults().map(fault => finding(wording.describe_fault(fault), name, rules)),
    doubtful: program.doubts().map(doubt => {
      text = wording.describe_doubt(doubt)
      if doubt.is_lack_of_observations() {
        never_accepted(text)
      } else {
        finding(text, name, rules)
      }
    }),
  }
}

fn in_change(change: Change, rules: Rules) -> Findings {
  from rules
  claim are_accepted(result.failing) == not has_unaccepted_loss(change, rules)
  claim are_accepted(result.doubtful) == not has_unaccepted_gap(change, rules)

  // Accepting hides nothing.
  claim every loss in change.losses { lists(result.failing, wording.describe_loss(loss)) }
  claim every gap in change.gaps { lists(result.doubtful, wording.describe_gap(gap)) }

  name = printed_name(change.role)
  Findings {
    failing: change.losses.flat_map(loss => in_loss(loss, change.role, rules)),
    doubtful: change.gaps.map(gap => {
      text = wording.describe_gap(gap)
      if is_lack_of_observations(gap) { never_accepted(text) } else { finding(text, name, rules) }
    }),
  }
}

// Accepting lost bits mustn't excuse the loss of places that they hide.
fn in_loss(loss: Loss, role: Role, rules: Rules) -> List<Finding> {
  from rules
  claim are_accepted(result) == not counts(loss, role, rules)
  claim lists(result, wording.describe_loss(loss))

  name = printed_name(role)
  found = finding(wording.describe_loss(loss), name, rules)
  if found.accepted_by is not none and loss.hidden() is some(hidden) {
    return [found, finding(wording.describe_loss(hidden), name, rules)]
  }

  [found]
}

fn is_lack_of_observations(gap: Gap) -> Bool {
  gap is :small_sample or (gap is :new_doubt(doubt) and doubt.is_lack_of_observations())
}

fn printed_name(role: Role) -> Text { printf.replace_control_chars(role.title()) }

fn finding(words: Str, program: Str, rules: Rules) -> Finding {
  text = printf.replace_control_chars(words)
  accepted_by = rules.accepting(program, text)
  Finding { text, accepted_by }
}

fn never_accepted(words: Str) -> Finding {
  Finding { text: printf.replace_control_chars(words), accepted_by: none }
}

fn are_accepted(findings: [Finding]) -> Bool { findings.all(each => each.accepted_by is not none) }

pub fn outcome(programs: [Findings]) -> Outcome {
  claim (result == :failed) == any found in programs { not are_accepted(found.failing) }
  claim (result == :passed)
    == every found in programs { are_accepted(found.failing) and are_accepted(found.doubtful) }

  if programs.any(found => not are_accepted(found.failing)) { return :failed }
  if programs.any(found => not are_accepted(found.doubtful)) { return :inconclusive }
  :passed
}

// The line numbers of the rules that accepted something.
pub fn rules_used(programs: [Findings]) -> Set<Int> {
  var lines = Set<Int>()
  for found in programs {
    lines.extend(found.failing.filter_map(each => each.accepted_by?.line))
    lines.extend(found.doubtful.filter_map(each => each.accepted_by?.line))
  }

  lines
}
