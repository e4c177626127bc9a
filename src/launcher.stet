// Starts the program once, waits for it to settle, reads its maps, and stops all that it started.
import exec
import system
import tasks
import ./procfs { View }
import ./sample { Launch }
import ./settling { Watch }

pub data Plan { quiet_time: Duration, timeout: Duration, shows_errors: Bool }

pub type Failure =
  | not_runnable
  | not_started(system.FsError)
  | exited(Int)
  | killed(Int)
  | never_settled
  | not_stopped

pub Failure is Shown {
  fn text(self) -> LogLine {
    match self {
      :not_runnable => "the file isn't a program"
      :not_started(reason) => "the program couldn't be started: {reason}"
      :exited(code) => "the program exited with code {code} before it settled (see --show-errors)"
      :killed(signal) => "the program was killed by signal {signal} before it settled"
      :never_settled => "the program didn't settle in time (see --settle and --timeout)"
      :not_stopped => "the program couldn't be stopped"
    }
  }
}

const poll_interval = 10ms
const time_to_shut_down = 2s

pub fn launch(program: Setting, arguments: [Text], plan: Plan) -> Launch {
  // However the launch ends, it's told to stop. It only counts if it was seen to.
  claim after exec.start returned :started(_) { exec.stop called }
  claim if succeeds {
    every exec.stop returned ending { ending is not :timed_out }
  }

  options = exec.Start {
    // Nothing is written to the pipe, but a program that stops when its input ends keeps running.
    input: :pipe,
    error: if plan.shows_errors { :inherit } else { :discard },
    // A tree keeps hold of every descendant, and lets a daemon outlive the process that forked it.
    group: :tree(plan.timeout + time_to_shut_down),
  }

  child = match exec.start(exec.any_program(program, arguments), options) {
    :started(started) => started
    :not_runnable => fail Failure.not_runnable
    :failed(reason) => fail Failure.not_started(reason)
  }

  first_pid = Exec.pid(child)
  look = wait_until_settled(child, plan) catch e {
    _ = exec.stop(child, :term, time_to_shut_down)
    fail e
  }

  ending = exec.stop(child, :term, time_to_shut_down)
  if ending is :timed_out { fail Failure.not_stopped }
  (views, seen) = look else fail failure_for(ending)

  // A daemon's first process exits with 0. If it failed, what it left running isn't the program.
  if ending != :exited(0) and not views.any(view => view.pid == first_pid) {
    fail failure_for(ending)
  }

  seen
}

fn failure_for(ending: exec.StopResult) -> Failure {
  match ending {
    :exited(code) => :exited(code)
    :killed(signal) => :killed(signal)
    :gone | :timed_out => panic("the child is waited for once, and was seen to end")
  }
}

// Returns none if every process ends first.
fn wait_until_settled(child: exec.Child, plan: Plan) -> (List<View>, Launch)? {
  started = Clock.monotonic()
  var watch = Watch.new(plan.quiet_time, started)
  while not Exec.has_ended(child) {
    if look_at_tree(child) is some(views) and watch.note(views, Clock.monotonic()) {
      processes = views.filter_map(view => procfs.capture(view))
      if processes.size == views.size { return (views, Launch { processes }) }
    }

    if Clock.monotonic() - started >= plan.timeout { fail Failure.never_settled }
    _ = tasks.sleep(poll_interval)
  }

  none
}

// The child's parent is the runtime's keeper of the tree. It adopts the orphans, and doesn't reap
// the child until they've gone, so the whole launch is below it.
fn look_at_tree(child: exec.Child) -> List<View>? {
  procfs.descendants(try procfs.parent_of(Exec.pid(child)))
}
