fn view(map: Str, pid: Int = 5, is_busy: Bool = false, cpu_time: Duration = 0s) -> View {
  View {
    pid,
    thread: pid,
    start_time: 1,
    code_start: 0,
    stack_start: 0,
    map: copy map.bytes,
    is_busy,
    cpu_time,
  }
}

// The looks are 100 ms apart, and the launch has to be quiet for 200 ms.
fn first_settled(looks: [List<View>]) -> Int? {
  start = Clock.monotonic()
  var watch = Watch.new(200ms, start)
  for at, look in looks {
    if watch.note(look, start + 100ms * at) { return at }
  }

  none
}

test "a launch settles once it has been quiet for long enough" {
  expect first_settled(List.filled_by(5, _ => [view("a")])) == 2
}

test "a change of map or of processes starts the wait again" {
  before: List<View> = [view("a")]
  after: List<View> = match each(0..3) {
    0 => [view("b")]
    1 => [view("a", pid: 6)]
    else => [view("a"), view("a", pid: 6)]
  }

  expect first_settled([before, before, after, after, after]) == 4
}

test "a process that's waiting for a processor hasn't settled" {
  expect first_settled(List.filled_by(9, _ => [view("a", is_busy: true)])) is none
}

test "a process that never sleeps settles by the processor time that it has had" {
  looks = List.filled_by(9, at => List.filled(1, view("a", is_busy: true, cpu_time: 50ms * at)))
  expect first_settled(looks) == 4
}

test "a launch with no processes never settles" {
  expect first_settled(List.filled(9, List<View>())) is none
}
