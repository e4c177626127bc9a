import system { FakeDisk }

with Fs, Disk, FileInfo, FileControl = FakeDisk.new()

const one_mapping = "1000-2000 r-xp 0 fe:00 1 /bin/a\n"

fn stat_line(state: Str, start_time: Int) -> Text {
  "9 (a) R (b) {state} 7 0 0 0 -1 0 0 0 0 0 3 4 0 0 20 0 1 0 {start_time} 0 0 0 4096 8192 36864 0\n"
}

fn write(path: Str, contents: Str) { Fs.files[path] = copy contents.bytes }

fn add_thread(pid: Int, thread: Int, state: Str = "S", children: Str = "", start_time: Int = 1) {
  write("/proc/{pid}/stat", stat_line(state, start_time))
  write("/proc/{pid}/task/{thread}/stat", stat_line(state, start_time))
  write("/proc/{pid}/task/{thread}/children", children)
  write("/proc/{pid}/task/{thread}/maps", if state == "Z" { "" } else { one_mapping })
}

fn below_process_1() -> List<View> { descendants(1) else panic("nothing has gone") }

test "a status is read, whatever the process calls itself" {
  expect parse_status(stat_line("S", 55)) == Status {
    state: 'S',
    parent: 7,
    cpu_time: 70ms,
    start_time: 55,
    code_start: 4096,
    stack_start: 36864,
  }

  expect parse_status("9 (a) S 7") is none
}

test "finds the descendants of every thread, eldest first, without those that have exited" {
  add_thread(1, 1, children: "20 30 ")
  add_thread(20, 20, start_time: 5)
  add_thread(20, 21, "R", children: "4 ", start_time: 5)
  add_thread(4, 4, start_time: 6)
  add_thread(30, 30, "Z")
  add_thread(99, 99)
  expect below_process_1().map(view => (view.pid, view.is_busy)) == [(20, true), (4, false)]
}

test "a process whose first thread has exited is seen through another" {
  add_thread(1, 1, children: "20 ")
  add_thread(20, 20, "Z")
  add_thread(20, 21)
  expect below_process_1()[0].map == one_mapping.bytes
}

test "a child that has just gone spoils the look" {
  add_thread(1, 1, children: "20 ")
  expect descendants(1) is none
}

test "a map that we may not read is an error, and not a process that has gone" {
  add_thread(1, 1, children: "20 ")
  add_thread(20, 20)
  Fs.denied = ["/proc/20/task/20/maps"]
  expect descendants(1) fails io.Error { reason: :denied, .. }
}

test "a capture has page sizes, and is refused if the map has changed" {
  add_thread(1, 1, children: "20 ")
  add_thread(20, 20)
  view = below_process_1()[0]
  write("/proc/20/task/20/smaps", "{one_mapping}KernelPageSize: 64 kB\n")
  expect capture(view) is some(process) and process.mappings[0].page_bits == 16
  write("/proc/20/task/20/smaps", "{one_mapping}3000-4000 rw-p 0 00:00 0\n")
  expect capture(view) is none
}
