// Applies the `same` rules to a sample. It's done before anything is judged, so that a renamed file
// is treated as any file with that path would be.
import ./programs { Origin }
import ./regions
import ./rules { Rules, Same }
import ./sample { Launch, Process }

// One observation has both paths, so they aren't one file.
pub data Clash { line: Int, first: Text, second: Text }

pub Clash is Shown {
  fn text(self) -> LogLine {
    "line {@line} of the rules would give two files of one program the same name: {@first} and {@second}"
  }
}

// The rule for each path that has one.
type RulesByPath = Map<Text, Same>

// Returns the line numbers of the rules that renamed something.
pub fn apply(edit launches: List<Launch>, rules: Rules) -> Set<Int> {
  var used = Set<Int>()
  if rules.sames.is_empty() { return used }
  by_path = rules_by_path(launches, rules)
  for edit launch in launches {
    used.add_all(rules_used_in(launch, by_path))
    for edit process in launch.processes { rename(edit process, by_path) }
  }

  used
}

// Most paths are in every launch, and this matches each only once.
fn rules_by_path(launches: [Launch], rules: Rules) -> RulesByPath {
  var paths = Set<Text>()
  for launch in launches {
    for process in launch.processes {
      for mapping in process.mappings { paths.add(mapping.name) }
    }
  }

  Map.of_pairs(paths.filter_map(path => (copy path, copy try rules.renaming(path))))
}

// Fails if a rule would rename two paths in one observation.
fn rules_used_in(launch: Launch, by_path: RulesByPath) -> Set<Int> {
  var paths = Map<(Origin, Int), Text>()
  for process in launch.processes {
    origin = programs.origin_of(process)
    executable = regions.executable_path(process.mappings, process.code_start)
    for mapping in process.mappings {
      rule = rule_for(mapping.name, executable, by_path) else continue
      first = paths.get_or_insert((origin, rule.line), mapping.name)
      if first != mapping.name { fail Clash { line: rule.line, first, second: mapping.name } }
    }
  }

  Set.of(paths.keys().map(((_, line)) => line))
}

fn rename(edit process: Process, by_path: RulesByPath) {
  executable = regions.executable_path(process.mappings, process.code_start)
  for edit mapping in process.mappings {
    if rule_for(mapping.name, executable, by_path) is some(rule) { mapping.name = rule.path.text }
  }
}

fn rule_for(path: Str, executable: Text?, by_path: RulesByPath) -> read Same? {
  from by_path

  if executable == path { none } else { by_path.get(path) }
}
