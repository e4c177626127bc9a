// Decides which findings a team's rules accept, and the verdict on the rest. The report prints the
// same findings that are judged here.
import printf
import ./analysis { Analysis, MinBits, Outcome }
import ./changes { Change, Gap, Loss, lacks_observations }
import ./comparison
import ./programs { Role }
import ./regions { Identity }
import ./rules { Accept, Rules }
import ./sample { Launch }
import ./wording

// `text` is the line as it's printed, before any reason is added.
pub data Finding { text: Text, accepted_by: read Accept? }

// One program's faults and doubts, or its losses and what couldn't be compared.
pub data Findings { failing: List<Finding>, doubtful: List<Finding> }

// Some rule matches both the program's name and this line, as they're printed.
spec fn is_matched(words: Str, role: Role, rules: Rules) -> Bool {
  any rule in rules.accepts {
    rule.matches(printed_name(role), printf.replace_control_chars(words))
  }
}

spec fn has_unaccepted_fault(program: Analysis, rules: Rules) -> Bool {
  any fault in program.faults() {
    not is_matched(wording.describe_fault(fault), program.role, rules)
  }
}

spec fn has_unaccepted_doubt(program: Analysis, rules: Rules) -> Bool {
  any doubt in program.doubts() {
    (doubt is :too_few_launches | :too_few_to_count)
      or not is_matched(wording.describe_doubt(doubt), program.role, rules)
  }
}

spec fn counts(loss: Loss, role: Role, rules: Rules) -> Bool {
  not is_matched(wording.describe_loss(loss), role, rules)
    or (loss.hidden() is some(hidden)
      and not is_matched(wording.describe_loss(hidden), role, rules))
}

spec fn has_unaccepted_loss(change: Change, rules: Rules) -> Bool {
  any loss in change.losses { counts(loss, change.role, rules) }
}

spec fn has_unaccepted_gap(change: Change, rules: Rules) -> Bool {
  lacks_observations(change) or any gap in change.gaps {
    not is_matched(wording.describe_gap(gap), change.role, rules)
  }
}

spec fn lists(findings: [Finding], words: Str) -> Bool {
  any each in findings { each.text == printf.replace_control_chars(words) }
}

pub spec fn verdict_on_programs(programs: [Analysis], rules: Rules) -> Outcome {
  if programs.any(program => has_unaccepted_fault(program, rules)) { return :failed }
  if programs.any(program => has_unaccepted_doubt(program, rules)) {
    :inconclusive
  } else {
    :passed
  }
}

pub spec fn verdict_on_changes(changes: [Change], rules: Rules) -> Outcome {
  if changes.any(change => has_unaccepted_loss(change, rules)) { return :failed }
  if changes.any(change => has_unaccepted_gap(change, rules)) { :inconclusive } else { :passed }
}

pub fn in_programs(programs: [Analysis], rules: Rules) -> List<Findings> {
  from rules
  claim every program in programs { in_program(program, rules) returns _ }
  claim outcome(result) == verdict_on_programs(programs, rules)
  claim if rules.accepts.size == 0 { outcome(result) == analysis.outcome(programs) }
  claim if programs.any(program => not program.has_enough_observations()) {
    outcome(result) != :passed
  }

  prove if rules.accepts.size == 0 {
    every program in programs {
      has_unaccepted_fault(program, rules) == (program.faults().size > 0)
        and has_unaccepted_doubt(program, rules) == (program.doubts().size > 0)
    }
  }

  programs.map(program => in_program(program, rules))
}

pub fn in_changes(changes: [Change], rules: Rules) -> List<Findings> {
  from rules
  claim outcome(result) == verdict_on_changes(changes, rules)
  claim if rules.accepts.size == 0 { outcome(result) == comparison.outcome(changes) }
  claim if changes.any(change => lacks_observations(change)) { outcome(result) != :passed }

  changes.map(change => in_change(change, rules))
}

fn in_program(program: Analysis, rules: Rules) -> Findings {
  from rules
  claim are_accepted(result.failing) == not has_unaccepted_fault(program, rules)
  claim are_accepted(result.doubtful) == not has_unaccepted_doubt(program, rules)

  // Accepting hides nothing.
  claim every fault in program.faults() { lists(result.failing, wording.describe_fault(fault)) }
  claim every doubt in program.doubts() { lists(result.doubtful, wording.describe_doubt(doubt)) }

  name = printed_name(program.role)
  Findings {
    failing: program.faults().map(fault => finding(wording.describe_fault(fault), name, rules)),
    doubtful: program.doubts().map(doubt => {
      text = wording.describe_doubt(doubt)
      if doubt.is_lack_of_observations() {
        never_accepted(text)
      } else {
        finding(text, name, rules)
      }
    }),
  }
}

fn in_change(change: Change, rules: Rules) -> Findings {
  from rules
  claim are_accepted(result.failing) == not has_unaccepted_loss(change, rules)
  claim are_accepted(result.doubtful) == not has_unaccepted_gap(change, rules)

  // Accepting hides nothing.
  claim every loss in change.losses { lists(result.failing, wording.describe_loss(loss)) }
  claim every gap in change.gaps { lists(result.doubtful, wording.describe_gap(gap)) }

  name = printed_name(change.role)
  Findings {
    failing: change.losses.flat_map(loss => in_loss(loss, change.role, rules)),
    doubtful: change.gaps.map(gap => {
      text = wording.describe_gap(gap)
      if is_lack_of_observations(gap) { never_accepted(text) } else { finding(text, name, rules) }
    }),
  }
}

// Accepting lost bits mustn't excuse the loss of places that they hide.
fn in_loss(loss: Loss, role: Role, rules: Rules) -> List<Finding> {
  from rules
  claim are_accepted(result) == not counts(loss, role, rules)
  claim lists(result, wording.describe_loss(loss))

  name = printed_name(role)
  found = finding(wording.describe_loss(loss), name, rules)
  if found.accepted_by is not none and loss.hidden() is some(hidden) {
    return [found, finding(wording.describe_loss(hidden), name, rules)]
  }

  [found]
}

fn is_lack_of_observations(gap: Gap) -> Bool {
  gap is :small_sample or (gap is :new_doubt(doubt) and doubt.is_lack_of_observations())
}

fn printed_name(role: Role) -> Text { printf.replace_control_chars(role.title()) }

fn finding(words: Str, program: Str, rules: Rules) -> Finding {
  text = printf.replace_control_chars(words)
  accepted_by = rules.accepting(program, text)
  Finding { text, accepted_by }
}

fn never_accepted(words: Str) -> Finding {
  Finding { text: printf.replace_control_chars(words), accepted_by: none }
}

fn are_accepted(findings: [Finding]) -> Bool { findings.all(each => each.accepted_by is not none) }

pub fn outcome(programs: [Findings]) -> Outcome {
  claim (result == :failed) == any found in programs { not are_accepted(found.failing) }
  claim (result == :passed)
    == every found in programs { are_accepted(found.failing) and are_accepted(found.doubtful) }

  if programs.any(found => not are_accepted(found.failing)) { return :failed }
  if programs.any(found => not are_accepted(found.doubtful)) { return :inconclusive }
  :passed
}

// The line numbers of the rules that accepted something.
pub fn rules_used(programs: [Findings]) -> Set<Int> {
  var lines = Set<Int>()
  for found in programs {
    lines.extend(found.failing.filter_map(each => each.accepted_by?.line))
    lines.extend(found.doubtful.filter_map(each => each.accepted_by?.line))
  }

  lines
}

// The rules accept some fault at the higher minimum, and not at the lower one.
spec fn tell_apart(rules: Rules, lower: MinBits, higher: MinBits) -> Bool {
  any role: Role {
    any region: Identity {
      any bits: Int {
        is_matched(wording.describe_fault(:few_bits(region, bits, higher)), role, rules)
          and not is_matched(wording.describe_fault(:few_bits(region, bits, lower)), role, rules)
      }
    }
  }
}

// `higher` adds a minimum, or raises one that the rules don't tell from it.
spec fn is_stricter(higher: MinBits, before: MinBits?, rules: Rules) -> Bool {
  lower = before else return true
  lower <= higher and (rules.accepts.size == 0 or not tell_apart(rules, lower, higher))
}

// Adding or raising a minimum never turns a report without a baseline into a pass.
pub proof fn a_minimum_makes_no_pass(
  launches: [Launch],
  before: MinBits?,
  higher: MinBits,
  rules: Rules,
) {
  require is_stricter(higher, before, rules)

  claim if analysis.analyze(launches, before) returns lax
      and analysis.analyze(launches, higher) returns strict {
    if in_programs(lax, rules) returns found_before and in_programs(strict, rules) returns found {
      outcome(found) != :passed or outcome(found_before) == :passed
    }
  }

  analysis.a_minimum_changes_no_measurement(launches, before, higher)
  if analysis.analyze(launches, before) returns lax
      and analysis.analyze(launches, higher) returns strict {
    a_stricter_pass_is_a_pass(lax, strict, higher, rules)
  }
}

proof fn a_stricter_pass_is_a_pass(
  lax: [Analysis],
  strict: [Analysis],
  higher: MinBits,
  rules: Rules,
) {
  require lax.size == strict.size
  require every at, program in lax {
    analysis.are_same_but_for_minimum(program, strict[at])
      and strict[at].min_bits == higher
      and is_stricter(higher, program.min_bits, rules)
  }

  claim if in_programs(lax, rules) returns found_before
      and in_programs(strict, rules) returns found {
    outcome(found) != :passed or outcome(found_before) == :passed
  }

  if in_programs(lax, rules) returns _ and in_programs(strict, rules) returns _ {
    prove every at, program in lax { is_no_better(strict[at], program, rules) } by {
      a_stricter_program_is_no_better(program, strict[at], higher, rules)
    }
  }
}

spec fn is_no_better(strict: Analysis, lax: Analysis, rules: Rules) -> Bool {
  (if has_unaccepted_fault(lax, rules) { has_unaccepted_fault(strict, rules) })
    and if has_unaccepted_doubt(lax, rules) { has_unaccepted_doubt(strict, rules) }
}

proof fn a_stricter_program_is_no_better(
  lax: Analysis,
  strict: Analysis,
  higher: MinBits,
  rules: Rules,
) {
  require analysis.are_same_but_for_minimum(lax, strict), strict.min_bits == higher
  require is_stricter(higher, lax.min_bits, rules)
  require in_program(lax, rules) returns _, in_program(strict, rules) returns _

  claim is_no_better(strict, lax, rules)

  analysis.a_higher_minimum_finds_no_less(lax, strict, higher)
  prove lax.faults() returns _ and strict.faults() returns _
  prove lax.doubts() returns _ and strict.doubts() returns _
}
