// Decides when a launch has settled: its processes and their maps have stayed the same for a while.
import ./procfs { View }

// `first_look` is the look that began the present quiet spell.
pub type Watch { quiet_time: Duration, first_look: List<View> = [], quiet_since: MonotonicTime }

pub fn Watch.new(quiet_time: Duration, now: MonotonicTime) -> Watch {
  Watch { quiet_time, quiet_since: now }
}

// Takes in the latest look, and returns whether the launch has settled.
pub fn Watch.note(edit self, look: [View], now: MonotonicTime) -> Bool {
  if look.is_empty() or not is_unchanged(@first_look, look) {
    @first_look = copy look
    @quiet_since = now
    return false
  }

  // On a loaded machine a map can stand still because its process is waiting for its turn. So one
  // that's busy has to have had the processor for the whole time.
  for at, view in look {
    if view.is_busy and view.cpu_time - @first_look[at].cpu_time < @quiet_time { return false }
  }

  now - @quiet_since >= @quiet_time
}

fn is_unchanged(before: [View], after: [View]) -> Bool {
  if before.size != after.size { return false }
  for at, view in after {
    earlier = before[at]
    if view.pid != earlier.pid or view.stack_start != earlier.stack_start { return false }
    if view.map != earlier.map { return false }
  }

  true
}
