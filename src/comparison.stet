// Finds the protections that a release has lost since the one before it.
import ./analysis { Analysis, Doubt, Fault, MinBits, Outcome }
import ./changes { Change, Gap, Loss, lacks_observations }
import ./increases
import ./matching { Matched }
import ./movement { launches_to_count, launches_to_judge }
import ./pairing
import ./placements
import ./programs { Role }
import ./regions { Identity }
import ./sample { Launch }
import ./succession { EarlierNames, all_names, earlier_name, keeps_names }

// A release that's compared with itself has lost nothing, and passes if its sample is large enough.
pub proof fn nothing_is_lost_against_itself(launches: [Launch], min_bits: MinBits?) {
  claim if analysis.analyze(launches, min_bits) returns same {
    if compare(same, same) returns changes {
      outcome(changes) != :failed
        and if same.all(program => placements.is_seen_enough(program)) {
          outcome(changes) == :passed
        }
    }
  }
}

spec fn is_unchanged(change: Change, program: Analysis) -> Bool {
  change.losses == [] and (change.gaps == [] or not placements.is_seen_enough(program))
}

// The baseline had this fault, in this region or in the one that it succeeds, and not in data if
// this is code. Writable code is known by its route and its owner's name, without folders or
// version, or by a temporary file's folder. Under 8 observations, the baseline can't show whether a
// region was fixed or repeated, and under 32, how many bits it moved in.
spec fn is_excused(fault: Fault, before: Analysis, after: Analysis) -> Bool {
  match fault {
    :fixed(region) => before.observation_count < 8
      or before.matched.any(
        earlier => succeeds_region(region, earlier, before, after)
          and analysis.is_seen_to_be_fixed(earlier.placement.addresses)
      )
    :repeats(region) => before.observation_count < 8
      or before.matched.any(
        earlier => succeeds_region(region, earlier, before, after)
          and analysis.placement_fault(earlier) is not none
      )
    :few_bits(region, _, minimum) => before.observation_count < 32
      or before.matched.any(
        earlier => succeeds_region(region, earlier, before, after)
          and (analysis.placement_fault(earlier) is not none
            or analysis.bits_counted(earlier) < minimum)
      )
    :writable(code) => before.writable_code.any(
      earlier => earlier.route == code.route
        and (pairing.unversioned(earlier.owner) == pairing.unversioned(code.owner)
          or (before.temporary_files.has(earlier.owner)
            and after.temporary_files.has(code.owner)
            and regions.folder_of(earlier.owner) == regions.folder_of(code.owner)))
    )
  }
}

spec fn succeeds_region(
  region: Identity,
  earlier: Matched,
  before: Analysis,
  after: Analysis,
) -> Bool {
  pairing.may_succeed(region, earlier.identity, all_names(before), all_names(after))
    and (earlier.has_code or not has_code(region, after))
}

spec fn has_code(name: Identity, program: Analysis) -> Bool {
  any region in program.matched { region.identity == name and region.has_code }
}

spec fn misses_no_fault(change: Change, before: Analysis, after: Analysis) -> Bool {
  every fault in after.faults() {
    change.losses.has(:new_fault(fault)) or is_excused(fault, before, after)
  }
}

spec fn misses_no_increase(change: Change, before: Analysis, after: Analysis) -> Bool {
  if increases.has_more_writable_code(before, after) {
    change.losses.any(loss => loss is :more_writable(_))
  }
}

spec fn passes_nothing_doubtful(change: Change, before: Analysis, after: Analysis) -> Bool {
  (if min(before.observation_count, after.observation_count) < 32 {
    change.gaps.has(:small_sample)
  })
    and if placements.has_doubtful_code(before, after) {
      change.losses.size > 0 or change.gaps.size > 0
    }
}

// A program can only succeed itself, or one that has gone as this one has come.
spec fn may_succeed(
  program: Analysis,
  earlier: Analysis,
  before: [Analysis],
  after: [Analysis],
) -> Bool {
  program.role == earlier.role
    or (before.all(each => each.role != program.role)
      and after.all(each => each.role != earlier.role))
}

spec fn is_judged_in_full(
  change: Change,
  program: Analysis,
  before: [Analysis],
  after: [Analysis],
) -> Bool {
  if change.is_new {
    every fault in program.faults() { change.losses.has(:new_fault(fault)) }
  } else {
    any earlier in before {
      may_succeed(program, earlier, before, after)
        and misses_no_fault(change, earlier, program)
        and misses_no_increase(change, earlier, program)
        and passes_nothing_doubtful(change, earlier, program)
    }
  }
}

// The baseline's program at this position is paired with one that has a like name.
spec fn has_like_partner(at: Int, before: [Analysis], after: [Analysis]) -> Bool {
  any later, earlier in program_pairs(before, after) {
    earlier == at
      and before.get(earlier) is some(program)
      and after.get(later) is some(partner)
      and pairing.have_like_names(program.role, partner.role)
  }
}

// It says that this program of the baseline has gone, or was compared with one of another name.
spec fn misses(change: Change, earlier: Role) -> Bool {
  change.gaps.has(:other_name(earlier))
    or (change.role == earlier and change.gaps.has(:program_gone))
}

spec fn have_own_roles(analyses: [Analysis]) -> Bool {
  analyses.all_distinct(program => program.role)
}

spec fn is_seen_to_be_faultless(program: Analysis, min_bits: MinBits?) -> Bool {
  program.observation_count >= analysis.observations_needed(min_bits) and program.faults().size == 0
}

spec fn is_small(sample: [Analysis]) -> Bool {
  sample.all(program => program.observation_count < 32)
}

pub fn compare(before: [Analysis], after: [Analysis]) -> List<Change> {
  // After a release that was seen to have no faults, any fault is a loss, however the programs are
  // paired.
  claim result.size >= after.size
  claim every at in 0..after.size {
    if before.all(program => is_seen_to_be_faultless(program, after[at].min_bits)) {
      if after[at].faults().size > 0 { result[at].losses.size > 0 }
    }
  }

  // Whatever faults the baseline has, they excuse no others, and no more mappings of their own.
  claim if have_own_roles(before) and have_own_roles(after) {
    every at, program in after { is_judged_in_full(result[at], program, before, after) }
  }

  claim if before.all(program => program.writable_code.size == 0) {
    every at, program in after {
      program.writable_code.size == 0 or result[at].losses.size > 0
    }
  }

  // No program of the baseline goes missing unnoticed.
  claim every at, program in before {
    has_like_partner(at, before, after) or result.any(change => misses(change, program.role))
  }

  claim if before.size > 0 and (is_small(before) or is_small(after)) {
    result.any(change => change.gaps.size > 0)
  }

  // A program with too few observations to judge or compare stops a pass, whatever the others have.
  claim if before.any(program => program.observation_count < 32) {
    result.any(change => change.gaps.size > 0)
  }

  // These are the gaps that no rule can accept.
  claim every at, program in after {
    program.has_enough_observations() or lacks_observations(result[at])
  }

  claim if before.size > 0 and after.size > 0 and (is_small(before) or is_small(after)) {
    result.any(change => lacks_observations(change))
  }

  claim if identical(before, after) and have_own_roles(before) {
    result.size == after.size and every at, program in after { is_unchanged(result[at], program) }
  }

  pairs = program_pairs(before, after)
  prove if have_own_roles(before) and have_own_roles(after) {
    every at, earlier in pairs { may_succeed(after[at], before[earlier], before, after) }
  }

  var changes = List<Change>()
  for at, program in after {
    invariant changes.size == at
    invariant if is_small(before) or is_small(after) {
      every done in 0..at { not pairs.has(done) or lacks_observations(changes[done]) }
    }

    invariant every done in 0..at {
      is_too_small = not after[done].has_enough_observations()
        or (pairs.get(done) is some(earlier) and before[earlier].observation_count < 32)
      not is_too_small or lacks_observations(changes[done])
    }

    invariant every done in 0..at {
      if pairs.get(done) is some(earlier) {
        pairing.have_like_names(before[earlier].role, after[done].role)
          or misses(changes[done], before[earlier].role)
      }
    }

    invariant if before.all(each => each.writable_code.size == 0) {
      every done in 0..at {
        after[done].writable_code.size == 0 or changes[done].losses.size > 0
      }
    }

    invariant if have_own_roles(before) and have_own_roles(after) {
      every done in 0..at { is_judged_in_full(changes[done], after[done], before, after) }
    }

    invariant if identical(before, after) and have_own_roles(before) {
      every done in 0..at { is_unchanged(changes[done], after[done]) }
    }

    changes.push(
      if pairs.get(at) is some(earlier) {
        compare_program(before[earlier], program)
      } else {
        new_program(program)
      }
    )
  }

  prove every later, earlier in pairs {
    has_like_partner(earlier, before, after) or misses(changes[later], before[earlier].role)
  }

  changes + gone_programs(before, pairs.values())
}

pub fn outcome(changes: [Change]) -> Outcome {
  claim (result == :failed) == any change in changes { change.losses.size > 0 }
  claim (result == :passed) == every change in changes { change.losses == [] and change.gaps == [] }

  if changes.any(change => not change.losses.is_empty()) { return :failed }
  if changes.any(change => not change.gaps.is_empty()) { return :inconclusive }
  :passed
}

fn program_pairs(before: [Analysis], after: [Analysis]) -> Map<Int, Int> {
  pairing.pair_programs(before.map(each => each.role), after.map(each => each.role))
}

fn gone_programs(before: [Analysis], paired: [Int]) -> List<Change> {
  claim if every at in 0..before.size { paired.has(at) } { result == [] }
  claim every at, program in before {
    paired.has(at) or result.any(change => misses(change, program.role))
  }

  var changes = List<Change>()
  for at, program in before {
    if not paired.has(at) {
      changes.push(Change { role: program.role, gaps: [:program_gone] })
    }
  }

  changes
}

fn new_program(program: Analysis) -> Change {
  claim result.losses.size == program.faults().size
  claim program.has_enough_observations() or lacks_observations(result)
  claim if program.writable_code.size > 0 { result.losses.size > 0 }
  claim result.is_new and every fault in program.faults() { result.losses.has(:new_fault(fault)) }

  Change {
    role: program.role,
    is_new: true,
    losses: program.faults().map(fault => Loss.new_fault(fault)),
    gaps: program.doubts().map(doubt => Gap.new_doubt(doubt)),
  }
}

fn compare_program(before: Analysis, after: Analysis) -> Change {
  claim if is_seen_to_be_faultless(before, after.min_bits) {
    result.losses.size >= after.faults().size
  }

  claim if min(before.observation_count, after.observation_count) < 32 {
    lacks_observations(result)
  }

  claim if identical(before, after) { is_unchanged(result, after) }
  claim not result.is_new and misses_no_fault(result, before, after)
  claim pairing.have_like_names(before.role, after.role) or misses(result, before.role)
  claim misses_no_increase(result, before, after)
  claim passes_nothing_doubtful(result, before, after)
  claim if before.writable_code.size == 0 and after.writable_code.size > 0 {
    result.losses.size > 0
  }

  names = succession.earlier_names(before, after)
  (added, removed) = (succession.added(after, names), succession.removed(before, names))
  prove if identical(before, after) { added == [] }
  placed = placements.compare(before, after, names)
  Change {
    role: after.role,
    losses: worse_faults(before, after, names) + placed.losses,
    gaps: other_name(before.role, after.role)
      + new_doubts(before, after, names)
      + code_behind_known_data(before, after, names)
      + succession.no_longer_matched(before, after, names)
      + succession.unclear_successors(before, removed, added)
      + placed.gaps,
    added,
    removed,
  }
}

// Maps can't tell a program that was renamed from another that has taken its place.
fn other_name(before: Role, after: Role) -> List<Gap> {
  if pairing.have_like_names(before, after) { [] } else { [:other_name(before)] }
}

// The faults that are new, and the known ones that have more mappings.
fn worse_faults(before: Analysis, after: Analysis, names: EarlierNames) -> List<Loss> {
  proved require every region, earlier in names {
    pairing.may_succeed(region, earlier, all_names(before), all_names(after))
  }

  claim every fault in after.faults() {
    result.has(:new_fault(fault)) or is_excused(fault, before, after)
  }

  claim if increases.has_more_writable_code(before, after) {
    result.any(loss => loss is :more_writable(_))
  }

  claim if is_seen_to_be_faultless(before, after.min_bits) { result.size >= after.faults().size }
  claim if before.writable_code.size == 0 and after.writable_code.size > 0 { result.size > 0 }
  claim if identical(before, after) and keeps_names(names) { result == [] }

  new_code = with_new_code(before, after, names)
  prove every fault in after.faults() {
    every earlier in before.faults() {
      if is_same_fault(fault, earlier, names) and not is_in(fault, new_code) {
        is_excused(fault, before, after)
      }
    }
  }

  faults = new_faults(before.faults(), possibly_new_faults(before, after), names, new_code)
  grown = increases.find(before, after).map(increase => Loss.more_writable(increase))
  prove if increases.has_more_writable_code(before, after) {
    grown.size > 0 and (faults + grown)[faults.size] is :more_writable(_)
  }

  faults + grown
}

// The matched regions that have code, and were matched without any in the baseline.
fn with_new_code(before: Analysis, after: Analysis, names: EarlierNames) -> Set<Identity> {
  claim every earlier in before.matched {
    every name: Identity {
      if has_code(name, after) and earlier_name(name, names) == earlier.identity {
        earlier.has_code or result.has(name)
      }
    }
  }

  claim if identical(before, after) and keeps_names(names) {
    every name: Identity { not result.has(name) }
  }

  were_data =
    Set.of(before.matched.filter(region => not region.has_code).map(region => region.identity))
  Set.of(
    after.matched
      .filter(region => region.has_code and were_data.has(earlier_name(region.identity, names)))
      .map(region => region.identity)
  )
}

fn is_in(fault: Fault, regions: Set<Identity>) -> Bool {
  fault.region() is some(region) and regions.has(region)
}

// Leaves out the faults that aren't losses, whatever the baseline's were called.
fn possibly_new_faults(before: Analysis, after: Analysis) -> List<Fault> {
  claim every fault in after.faults() { result.has(fault) or is_excused(fault, before, after) }
  claim every fault in result { after.faults().has(fault) }

  known_folders = Set.of(
    before.writable_code.filter_map(code => increases.by_folder(code, before.temporary_files))
  )
  after.faults().filter(fault => match fault {
    // A smaller baseline has no such faults, even if it's of the same build.
    :fixed(_) | :repeats(_) => before.observation_count >= launches_to_judge
    :few_bits(_, _, _) => before.observation_count >= launches_to_count
    :writable(code) => not (increases.by_folder(code, after.temporary_files) is some(folder)
      and known_folders.has(folder))
  })
}

spec fn is_same_fault(fault: Fault, earlier: Fault, names: EarlierNames) -> Bool {
  match fault {
    :fixed(region) => earlier == :fixed(earlier_name(region, names))
    :repeats(region) => earlier == :fixed(earlier_name(region, names))
      or earlier == :repeats(earlier_name(region, names))
    :few_bits(region, _, minimum) => earlier == :fixed(earlier_name(region, names))
      or earlier == :repeats(earlier_name(region, names))
      or (earlier is :few_bits(known, _, known_minimum)
        and known == earlier_name(region, names)
        and known_minimum == minimum)
    :writable(code) => earlier is :writable(known)
      and known.route == code.route
      and pairing.unversioned(known.owner) == pairing.unversioned(code.owner)
  }
}

// Nothing excuses a fault in `new_code`.
fn new_faults(
  before: [Fault],
  after: [Fault],
  names: EarlierNames,
  new_code: Set<Identity>,
) -> List<Loss> {
  claim if before.size == 0 { result.size == after.size }
  claim every fault in after {
    result.has(:new_fault(fault))
      or (not is_in(fault, new_code)
        and any earlier in before { is_same_fault(fault, earlier, names) })
  }

  claim if after.all(fault => before.has(fault) and not is_in(fault, new_code))
      and keeps_names(names) {
    result == []
  }

  known = Set.of(before.map(fault => comparable(fault, Map())))
  after
    .filter(fault => is_in(fault, new_code) or not is_known(comparable(fault, names), known))
    .map(fault => Loss.new_fault(fault))
}

// A fault in the form that it would have had in the previous release, without its count of bits.
fn comparable(fault: Fault, names: EarlierNames) -> Fault {
  match fault {
    :fixed(region) => :fixed(earlier_name(region, names))
    :repeats(region) => :repeats(earlier_name(region, names))
    :few_bits(region, _, minimum) => :few_bits(earlier_name(region, names), 0, minimum)
    :writable(code) => :writable(increases.loosest(code))
  }
}

// A region that was fixed and now only repeats has got better. So has one that did either, and now
// moves in too few bits.
fn is_known(fault: Fault, known: Set<Fault>) -> Bool {
  known.has(fault) or match fault {
    :repeats(region) => known.has(:fixed(region))
    :few_bits(region, _, _) => known.has(:fixed(region)) or known.has(:repeats(region))
    :fixed(_) | :writable(_) => false
  }
}

fn new_doubts(before: Analysis, after: Analysis, names: EarlierNames) -> List<Gap> {
  claim if identical(before, after) and keeps_names(names) { result == [] }

  (known, known_of_code) = (Set.of(before.doubts()), Set.of(before.code_doubts()))
  of_code = Set.of(after.code_doubts())
  after.doubts()
    .filter(doubt => not doubt.is_lack_of_observations())  // `small_sample` covers those.
    .filter(doubt => {
      earlier = earlier_doubt(doubt, names)
      if of_code.has(doubt) { not known_of_code.has(earlier) } else { not known.has(earlier) }
    })
    .map(doubt => Gap.new_doubt(doubt))
}

// A doubt in the form that it would have had in the previous release.
fn earlier_doubt(doubt: Doubt, names: EarlierNames) -> Doubt {
  match doubt {
    :unmatched_code(region) => :unmatched_code(earlier_name(region, names))
    :may_be_fixed(region) => :may_be_fixed(earlier_name(region, names))
    :may_repeat(region) => :may_repeat(earlier_name(region, names))
    :too_few_launches | :too_few_to_count | :always_taken(_) | :often_taken(_) => doubt
  }
}

// A fault or doubt about data covers its address, even if code is often there too. If the baseline
// excused that one and nothing more was said, data would excuse code.
fn code_behind_known_data(before: Analysis, after: Analysis, names: EarlierNames) -> List<Gap> {
  claim if identical(before, after) { result == [] }

  known = Set.of(before.taken.code_addresses.often + before.taken.code_addresses.behind_data)
  addresses = after.taken.code_addresses.behind_data.filter(address => not known.has(address))
  if addresses.is_empty() { return [] }
  stayed_put = Set.of(before.covers().map(cover => cover.region))
  excused = Set.of(
    after.covers()
      .filter(cover => stayed_put.has(earlier_name(cover.region, names)))
      .map(cover => cover.address)
  )

  addresses
    .filter(address => excused.has(address))
    .map(address => Gap.new_doubt(:often_taken(address)))
}
