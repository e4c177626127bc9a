// What was seen in each launch, before any of it is interpreted.
import ./maps { Mapping }

// `code_start` and `stack_start` are set when a program is executed, and a forked worker keeps
// them.
pub data Process { code_start: u64, stack_start: u64, mappings: List<Mapping> }

// The processes that were running once a launch had settled, eldest first.
pub data Launch { processes: List<Process> } where processes.size > 0, "a launch needs a process"
