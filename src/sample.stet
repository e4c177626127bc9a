// What was seen in each launch, before any of it is interpreted. This is what gets saved, so that
// two releases are always judged by the same rules.
import json { Json }
import ./maps { Mapping }

// `code_start` and `stack_start` are set when a program is executed, and a forked worker keeps
// them.
pub data Process { code_start: u64, stack_start: u64, mappings: List<Mapping> }

// The processes that were running once a launch had settled, eldest first.
pub data Launch { processes: List<Process> } where processes.size > 0, "a launch needs a process"

// `machine` describes the kernel, which has as much say in a layout as the build does.
pub data Sample { machine: Text, launches: List<Launch> }
  where launches.size > 0, "a sample needs a launch"

pub Sample is Json { is_saved = true }

pub fn Sample.encode(self) -> Text { json.encode(self) + "\n" }

pub fn decode(saved: [u8]) -> Sample { json.decode_saved<Sample>(saved) }
