// Finds what has changed in one program since the baseline.
import ./analysis { Analysis }
import ./changes { Change, Gap, Loss, lacks_observations }
import ./excuses
import ./increases
import ./pairing
import ./placements
import ./programs { Role }
import ./succession

pub spec fn is_unchanged(change: Change, program: Analysis) -> Bool {
  change.losses == [] and (change.gaps == [] or not placements.is_seen_enough(program))
}

pub spec fn misses_no_fault(change: Change, before: Analysis, after: Analysis) -> Bool {
  every fault in after.faults() {
    change.losses.has(:new_fault(fault)) or excuses.is_excused(fault, before, after)
  }
}

pub spec fn misses_no_increase(change: Change, before: Analysis, after: Analysis) -> Bool {
  if increases.has_more_writable_code(before, after) {
    change.losses.any(loss => loss is :more_writable(_))
  }
}

pub spec fn passes_nothing_doubtful(change: Change, before: Analysis, after: Analysis) -> Bool {
  (if min(before.observation_count, after.observation_count) < 32 {
    change.gaps.has(:small_sample)
  })
    and if placements.has_doubtful_code(before, after) {
      change.losses.size > 0 or change.gaps.size > 0
    }
}

// It says that this program of the baseline has gone, or was compared with one of another name.
pub spec fn misses(change: Change, earlier: Role) -> Bool {
  change.gaps.has(:other_name(earlier))
    or (change.role == earlier and change.gaps.has(:program_gone))
}

pub fn compare_program(before: Analysis, after: Analysis) -> Change {
  claim if excuses.is_seen_to_be_faultless(before, after.min_bits) {
    result.losses.size >= after.faults().size
  }

  claim if min(before.observation_count, after.observation_count) < 32 {
    lacks_observations(result)
  }

  claim if identical(before, after) { is_unchanged(result, after) }
  claim not result.is_new and misses_no_fault(result, before, after)
  claim pairing.have_like_names(before.role, after.role) or misses(result, before.role)
  claim misses_no_increase(result, before, after)
  claim passes_nothing_doubtful(result, before, after)
  claim if before.writable_code.size == 0 and after.writable_code.size > 0 {
    result.losses.size > 0
  }

  names = succession.earlier_names(before, after)
  (added, removed) = (succession.added(after, names), succession.removed(before, names))
  prove if identical(before, after) { added == [] }
  new = excuses.find_new(before, after, names)
  faults = new.faults.map(fault => Loss.new_fault(fault))
  grown = increases.find(before, after).map(increase => Loss.more_writable(increase))
  placed = placements.compare(before, after, names)
  prove if increases.has_more_writable_code(before, after) {
    grown.size > 0 and (faults + grown + placed.losses)[faults.size] is :more_writable(_)
  }

  Change {
    role: after.role,
    losses: faults + grown + placed.losses,
    gaps: other_name(before.role, after.role)
      + new.doubts.map(doubt => Gap.new_doubt(doubt))
      + succession.no_longer_matched(before, after, names)
      + succession.unclear_successors(before, removed, added)
      + placed.gaps,
    added,
    removed,
  }
}

// Maps can't tell a program that was renamed from another that has taken its place.
fn other_name(before: Role, after: Role) -> List<Gap> {
  if pairing.have_like_names(before, after) { [] } else { [:other_name(before)] }
}

// A program that the baseline never ran has no excuses.
pub fn new_program(program: Analysis) -> Change {
  claim result.losses.size == program.faults().size
  claim program.has_enough_observations() or lacks_observations(result)
  claim if program.writable_code.size > 0 { result.losses.size > 0 }
  claim result.is_new and every fault in program.faults() { result.losses.has(:new_fault(fault)) }

  Change {
    role: program.role,
    is_new: true,
    losses: program.faults().map(fault => Loss.new_fault(fault)),
    gaps: program.doubts().map(doubt => Gap.new_doubt(doubt)),
  }
}
