// Looks at running processes through /proc. They change as they're read, so a look that catches one
// leaving gives none, and the caller looks again.
import io
import ./maps { Mapping }
import ./sample { Process }

// One running process.
// - `thread`: one of its threads that hasn't exited. The first may have, and then shows no map.
// - `is_busy`: one of its threads is running, or waiting for a processor or a disk.
pub data View {
  pid: Int,
  thread: Int,
  start_time: u64,
  code_start: u64,
  stack_start: u64,
  map: List<u8>,
  is_busy: Bool,
  cpu_time: Duration,
}

// The fields of a `stat` file that we need.
data Status {
  state: u8,
  parent: Int,
  cpu_time: Duration,
  start_time: u64,
  code_start: u64,
  stack_start: u64,
}

pub data BadStatus { pid: Int }

pub BadStatus is Shown {
  fn text(self) -> LogLine { "the status of process {@pid} isn't understood" }
}

// Linux reports CPU time in hundredths of a second, whatever its own clock's rate.
const tick = 10ms

pub fn describe_machine() -> Text {
  release = io.read_text("/proc/sys/kernel/osrelease")
  randomization = io.read_text("/proc/sys/kernel/randomize_va_space")
  "Linux {release.trim()}, with randomize_va_space = {randomization.trim()}"
}

pub fn parent_of(pid: Int) -> Int? { read_status(pid, "/proc/{pid}")?.parent }

// The running descendants of `ancestor`, eldest first.
pub fn descendants(ancestor: Int) -> List<View>? {
  var views = List<View>(), waiting = try children_of(ancestor)
  while waiting.pop() is some(pid) {
    waiting.append(try children_of(pid))
    threads = try live_threads(pid)
    if not threads.is_empty() { views.push(try view_of(pid, threads)) }
  }

  views.sort_by(view => (view.start_time, view.pid))
  views
}

// Reads the detailed map, which is too slow to poll. Returns none if it has changed since `view`.
pub fn capture(view: View) -> Process? {
  mappings = maps.parse(try read_entry(thread_folder(view.pid, view.thread), "smaps"))
  without_details = mappings.map(each => Mapping { ..each, page_bits: maps.smallest_page_bits })
  if mappings.is_empty() or without_details != maps.parse(view.map) { return none }
  Process { code_start: view.code_start, stack_start: view.stack_start, mappings }
}

fn view_of(pid: Int, threads: [(Int, Status)]) -> View? {
  (thread, status) = threads[0]
  whole = try read_status(pid, "/proc/{pid}")
  View {
    pid,
    thread,
    start_time: whole.start_time,
    code_start: status.code_start,
    stack_start: status.stack_start,
    map: try read_entry(thread_folder(pid, thread), "maps"),
    is_busy: threads.any(((_, each)) => each.state is 'R' | 'D'),
    cpu_time: whole.cpu_time,
  }
}

fn live_threads(pid: Int) -> List<(Int, Status)>? {
  var threads = List<(Int, Status)>()
  for thread in try threads_of(pid) {
    status = try read_status(pid, thread_folder(pid, thread))
    if status.state is not ('Z' | 'X') { threads.push((thread, status)) }
  }

  threads
}

// Linux lists a child under the thread that started it.
fn children_of(pid: Int) -> List<Int>? {
  var children = List<Int>()
  for thread in try threads_of(pid) {
    listed = try read_entry(thread_folder(pid, thread), "children")
    for word in listed.words() { children.push(word.to_int() else fail BadStatus { pid }) }
  }

  children
}

fn threads_of(pid: Int) -> List<Int>? {
  folder: Path = "/proc/{pid}/task"
  names = io.list_names(folder) catch e {
    if io.exists(folder) { fail e }
    return none
  }

  names.map(name => name.to_int() else fail BadStatus { pid }).sorted()
}

fn thread_folder(pid: Int, thread: Int) -> Path { "/proc/{pid}/task/{thread}" }

// The error for a process that has gone depends on when it went, so we ask whether it's there.
fn read_entry(folder: Path, name: Str) -> List<u8>? {
  io.read("{folder}/{name}") catch e {
    if io.exists(folder) { fail e }
    return none
  }
}

fn read_status(pid: Int, folder: Path) -> Status? {
  parse_status(try read_entry(folder, "stat")) else fail BadStatus { pid }
}

fn parse_status(line: [u8]) -> Status? {
  // The process's name comes before this, and may itself have spaces and parentheses.
  (_, some(after_name)) = line.cut_last(')') else return none
  fields = after_name.words().list()
  ticks = try Int.of(try (try number_at(fields, 14)).checked_add(try number_at(fields, 15)))
  Status {
    state: try (try fields.first()).first(),
    parent: try Int.of(try number_at(fields, 4)),
    cpu_time: tick * ticks,
    start_time: try number_at(fields, 22),
    code_start: try number_at(fields, 26),
    stack_start: try number_at(fields, 28),
  }
}

// Fields are numbered as in proc(5), where the first one after the name is 3.
fn number_at(fields: [[u8]], number: Int) -> u64? { (try fields.get(number - 3)).to_u64() }
