// Finds the protections that a release has lost since the one before it. This pairs their programs,
// and program_comparison compares each pair.
import ./analysis { Analysis, MinBits, Outcome }
import ./changes { Change, lacks_observations }
import ./excuses
import ./pairing
import ./placements
import ./program_comparison {
  compare_program, is_unchanged, misses, misses_no_fault, misses_no_increase, new_program,
  passes_nothing_doubtful,
}
import ./sample { Launch }

// A program can only succeed itself, or one that has gone as this one has come.
spec fn may_succeed(
  program: Analysis,
  earlier: Analysis,
  before: [Analysis],
  after: [Analysis],
) -> Bool {
  program.role == earlier.role
    or (before.all(each => each.role != program.role)
      and after.all(each => each.role != earlier.role))
}

spec fn is_judged_in_full(
  change: Change,
  program: Analysis,
  before: [Analysis],
  after: [Analysis],
) -> Bool {
  if change.is_new {
    every fault in program.faults() { change.losses.has(:new_fault(fault)) }
  } else {
    any earlier in before {
      may_succeed(program, earlier, before, after)
        and misses_no_fault(change, earlier, program)
        and misses_no_increase(change, earlier, program)
        and passes_nothing_doubtful(change, earlier, program)
    }
  }
}

// The baseline's program at this position is paired with one that has a like name.
spec fn has_like_partner(at: Int, before: [Analysis], after: [Analysis]) -> Bool {
  any later, earlier in program_pairs(before, after) {
    earlier == at
      and before.get(earlier) is some(program)
      and after.get(later) is some(partner)
      and pairing.have_like_names(program.role, partner.role)
  }
}

spec fn have_own_roles(analyses: [Analysis]) -> Bool {
  analyses.all_distinct(program => program.role)
}

spec fn is_small(sample: [Analysis]) -> Bool {
  sample.all(program => program.observation_count < 32)
}

// There's a change for each program of the release, in order, and then for each that has gone.
pub fn compare(before: [Analysis], after: [Analysis]) -> List<Change> {
  claim result.size >= after.size

  // After a release that was seen to have no faults, any fault is a loss, however the programs are
  // paired.
  claim every at in 0..after.size {
    if before.all(program => excuses.is_seen_to_be_faultless(program, after[at].min_bits)) {
      if after[at].faults().size > 0 { result[at].losses.size > 0 }
    }
  }

  // Whatever faults the baseline has, they excuse no others, and no more mappings of their own.
  claim if have_own_roles(before) and have_own_roles(after) {
    every at, program in after { is_judged_in_full(result[at], program, before, after) }
  }

  // After a release that had no writable code, any is a loss, however small its sample was.
  claim if before.all(program => program.writable_code.size == 0) {
    every at, program in after {
      program.writable_code.size == 0 or result[at].losses.size > 0
    }
  }

  // No program of the baseline goes missing unnoticed.
  claim every at, program in before {
    has_like_partner(at, before, after) or result.any(change => misses(change, program.role))
  }

  // A program with too few observations in the baseline stops a pass, whatever the others have.
  claim if before.any(program => program.observation_count < 32) {
    result.any(change => change.gaps.size > 0)
  }

  // One with too few in the release has a gap that no rule can accept. So does a small sample.
  claim every at, program in after {
    program.has_enough_observations() or lacks_observations(result[at])
  }

  claim if before.size > 0 and after.size > 0 and (is_small(before) or is_small(after)) {
    result.any(change => lacks_observations(change))
  }

  // Nothing has changed in a release that's compared with itself.
  claim if identical(before, after) and have_own_roles(before) {
    result.size == after.size and every at, program in after { is_unchanged(result[at], program) }
  }

  pairs = program_pairs(before, after)
  prove if have_own_roles(before) and have_own_roles(after) {
    every at, earlier in pairs { may_succeed(after[at], before[earlier], before, after) }
  }

  var changes = List<Change>()
  for at, program in after {
    invariant changes.size == at
    invariant if is_small(before) or is_small(after) {
      every done in 0..at { not pairs.has(done) or lacks_observations(changes[done]) }
    }

    invariant every done in 0..at {
      is_too_small = not after[done].has_enough_observations()
        or (pairs.get(done) is some(earlier) and before[earlier].observation_count < 32)
      not is_too_small or lacks_observations(changes[done])
    }

    invariant every done in 0..at {
      if pairs.get(done) is some(earlier) {
        pairing.have_like_names(before[earlier].role, after[done].role)
          or misses(changes[done], before[earlier].role)
      }
    }

    invariant if before.all(each => each.writable_code.size == 0) {
      every done in 0..at {
        after[done].writable_code.size == 0 or changes[done].losses.size > 0
      }
    }

    invariant if have_own_roles(before) and have_own_roles(after) {
      every done in 0..at { is_judged_in_full(changes[done], after[done], before, after) }
    }

    invariant if identical(before, after) and have_own_roles(before) {
      every done in 0..at { is_unchanged(changes[done], after[done]) }
    }

    changes.push(
      if pairs.get(at) is some(earlier) {
        compare_program(before[earlier], program)
      } else {
        new_program(program)
      }
    )
  }

  prove every later, earlier in pairs {
    has_like_partner(earlier, before, after) or misses(changes[later], before[earlier].role)
  }

  prove if identical(before, after) and have_own_roles(before) {
    every at in 0..before.size { pairs.get(at) == at and pairs.values().has(at) }
  }

  changes + gone_programs(before, pairs.values())
}

pub fn outcome(changes: [Change]) -> Outcome {
  claim (result == :failed) == any change in changes { change.losses.size > 0 }
  claim (result == :passed) == every change in changes { change.losses == [] and change.gaps == [] }

  if changes.any(change => not change.losses.is_empty()) { return :failed }
  if changes.any(change => not change.gaps.is_empty()) { return :inconclusive }
  :passed
}

// A release that's compared with itself has lost nothing, and passes if its sample is large enough.
pub proof fn nothing_is_lost_against_itself(launches: [Launch], min_bits: MinBits?) {
  claim if analysis.analyze(launches, min_bits) returns same {
    if compare(same, same) returns changes {
      outcome(changes) != :failed
        and if same.all(program => placements.is_seen_enough(program)) {
          outcome(changes) == :passed
        }
    }
  }
}

fn program_pairs(before: [Analysis], after: [Analysis]) -> Map<Int, Int> {
  pairing.pair_programs(before.map(each => each.role), after.map(each => each.role))
}

fn gone_programs(before: [Analysis], paired: [Int]) -> List<Change> {
  claim if every at in 0..before.size { paired.has(at) } { result == [] }
  claim every at, program in before {
    paired.has(at) or result.any(change => misses(change, program.role))
  }

  var changes = List<Change>()
  for at, program in before {
    if not paired.has(at) {
      changes.push(Change { role: program.role, gaps: [:program_gone] })
    }
  }

  changes
}
