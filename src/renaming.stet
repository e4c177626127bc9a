// Applies the `same` rules to a sample. It's done before anything is judged, so that a renamed file
// is treated as any file with that path would be.
import system
import ./analysis
import ./maps { Mapping }
import ./programs { Origin }
import ./regions
import ./rules { Rules, Same }
import ./sample { Launch, Process }

// One observation has both paths, so they aren't one file.
pub data Clash { line: Int, first: Text, second: Text }

pub Clash is Shown {
  fn text(self) -> LogLine {
    // A log would cut quoted paths short, and they may only differ at their ends.
    paths = system.unquoted_line("{@first} and {@second}")
    "line {@line} of the rules would join two files of one program: {paths}"
  }
}

// The rule for each path that has one.
type RulesByPath = Map<Text, Same>

// The first rule that matches the mapping's path, unless that's the process's own executable.
spec fn rule_of(mapping: Mapping, process: Process, rules: Rules) -> Same? {
  if regions.executable_path(process.mappings, process.code_start) == mapping.name { return none }
  rules.sames.first_where(rule => rule.path.matches(mapping.name))
}

spec fn is_renamed(before: Process, after: Process, rules: Rules) -> Bool {
  after.code_start == before.code_start
    and after.stack_start == before.stack_start
    and after.mappings.size == before.mappings.size
    and every at, mapping in before.mappings {
      after.mappings[at]
        == Mapping { ..mapping, name: rule_of(mapping, before, rules)?.path.text else mapping.name }
    }
}

spec fn are_renamed(before: [Process], after: [Process], rules: Rules) -> Bool {
  after.size == before.size
    and every at, process in before { is_renamed(process, after[at], rules) }
}

spec fn has_rules_for(by_path: RulesByPath, process: Process, rules: Rules) -> Bool {
  every mapping in process.mappings {
    by_path.get(mapping.name) == rules.sames.first_where(rule => rule.path.matches(mapping.name))
  }
}

// Returns the line numbers of the rules that renamed something.
pub fn apply(edit launches: List<Launch>, rules: Rules) -> Set<Int> {
  // Only paths change, each to the pattern of its rule.
  claim launches.size == (old launches).size
  claim if succeeds {
    every at, launch in old launches {
      are_renamed(launch.processes, launches[at].processes, rules)
    }
  }

  claim if rules.sames.size == 0 { succeeds and identical(launches, old launches) }

  // No name hides writable code.
  claim if succeeds {
    analysis.has_writable_code(launches) == analysis.has_writable_code(old launches)
  }

  var used = Set<Int>()
  if rules.sames.is_empty() { return used }
  by_path = rules_by_path(launches, rules)
  for edit launch in launches {
    for (_, line), _ in paths_by_rule(launch, by_path) { used.add(line) }
    rename_launch(edit launch, by_path)
  }

  used
}

// Most paths are in every launch, and this matches each only once.
fn rules_by_path(launches: [Launch], rules: Rules) -> RulesByPath {
  claim every launch in launches {
    every process in launch.processes { has_rules_for(result, process, rules) }
  }

  var by_path = Map<Text, Same>()
  for path in paths_in(launches) {
    if rules.renaming(path) is some(rule) { by_path[path] = rule }
  }

  by_path
}

fn paths_in(launches: [Launch]) -> Set<Text> {
  claim every launch in launches {
    every process in launch.processes {
      every mapping in process.mappings { result.has(mapping.name) }
    }
  }

  var paths = Set<Text>()
  for launch in launches {
    for process in launch.processes {
      for mapping in process.mappings { paths.add(mapping.name) }
    }
  }

  paths
}

// The line of the rule that would rename this mapping.
spec fn line_for(mapping: Mapping, process: Process, by_path: RulesByPath) -> Int? {
  if regions.executable_path(process.mappings, process.code_start) == mapping.name { return none }
  by_path.get(mapping.name)?.line
}

// The one path that each rule renames in each observation.
type PathsByRule = Map<(Origin, Int), Text>

spec fn agrees_with(paths: PathsByRule, process: Process, by_path: RulesByPath) -> Bool {
  every mapping in process.mappings {
    if line_for(mapping, process, by_path) is some(line) {
      paths.get((programs.origin_of(process), line)) == mapping.name
    }
  }
}

// Fails if a rule would rename two paths in one observation.
fn paths_by_rule(launch: Launch, by_path: RulesByPath) -> PathsByRule {
  claim if succeeds {
    every process in launch.processes { agrees_with(result, process, by_path) }
  }

  var paths = Map<(Origin, Int), Text>()
  for process in launch.processes {
    origin = programs.origin_of(process)
    executable = regions.executable_path(process.mappings, process.code_start)
    for mapping in process.mappings {
      if executable == mapping.name { continue }
      rule = by_path.get(mapping.name) else continue
      first = paths.get_or_insert((origin, rule.line), mapping.name)
      if first != mapping.name { fail Clash { line: rule.line, first, second: mapping.name } }
    }
  }

  paths
}

fn rename_launch(edit launch: Launch, by_path: RulesByPath) {
  claim every rules: Rules {
    if every process in old launch.processes { has_rules_for(by_path, process, rules) } {
      are_renamed(old launch.processes, launch.processes, rules)
    }
  }

  for edit process in launch.processes { rename(edit process, by_path) }
}

fn rename(edit process: Process, by_path: RulesByPath) {
  claim every rules: Rules {
    if has_rules_for(by_path, old process, rules) { is_renamed(old process, process, rules) }
  }

  executable = regions.executable_path(process.mappings, process.code_start)
  for edit mapping in process.mappings {
    if executable != mapping.name and by_path.get(mapping.name) is some(rule) {
      mapping.name = rule.path.text
    }
  }

  prove every at, mapping in old process.mappings {
    process.mappings[at].name
      == if executable == mapping.name {
        mapping.name
      } else {
        by_path.get(mapping.name)?.path.text else mapping.name
      }
  }
}
