// Decides which of a release's faults and doubts are new, and which its baseline excuses.
import ./analysis { Analysis, Doubt, Fault, MinBits }
import ./increases
import ./matching { Matched }
import ./movement { launches_to_count, launches_to_judge }
import ./pairing
import ./regions { Identity }
import ./succession { EarlierNames, all_names, are_plausible, earlier_name, keeps_names }
import ./taken { CoveredCode }
import ./writable { WritableCode }

pub data Unexcused { faults: List<Fault>, doubts: List<Doubt> }

// Something that was wrong with the baseline, without the details that a release may change.
type Excuse =
  | fixed(Identity)
  | repeats(Identity)
  | few_bits(region: Identity, minimum: MinBits)
  | writable(WritableCode)        // by its loosest name
  | temporary_code(WritableCode)  // by its folder
  | doubt(Doubt)
  | covered_code(u64)

// What an excuse is about, if that could be either code or data.
type Subject = region(Identity) | address(u64)

// The baseline had this fault, in this region or in the one that it succeeds, and not in data if
// this is code. Writable code is known by its route and its owner's name, without folders or
// version, or by a temporary file's folder. Under 8 observations, the baseline can't show whether a
// region was fixed or repeated, and under 32, how many bits it moved in.
pub spec fn is_excused(fault: Fault, before: Analysis, after: Analysis) -> Bool {
  match fault {
    :fixed(region) => before.observation_count < 8
      or before.matched.any(
        earlier => succeeds_region(region, earlier, before, after)
          and analysis.is_seen_to_be_fixed(earlier.placement.addresses)
      )
    :repeats(region) => before.observation_count < 8
      or before.matched.any(
        earlier => succeeds_region(region, earlier, before, after)
          and analysis.placement_fault(earlier) is not none
      )
    :few_bits(region, _, minimum) => before.observation_count < 32
      or before.matched.any(
        earlier => succeeds_region(region, earlier, before, after)
          and (analysis.placement_fault(earlier) is not none
            or analysis.bits_counted(earlier) < minimum)
      )
    :writable(code) => before.writable_code.any(
      earlier => earlier.route == code.route
        and (pairing.unversioned(earlier.owner) == pairing.unversioned(code.owner)
          or (before.temporary_files.has(earlier.owner)
            and after.temporary_files.has(code.owner)
            and regions.folder_of(earlier.owner) == regions.folder_of(code.owner)))
    )
  }
}

spec fn succeeds_region(
  region: Identity,
  earlier: Matched,
  before: Analysis,
  after: Analysis,
) -> Bool {
  pairing.may_succeed(region, earlier.identity, all_names(before), all_names(after))
    and (earlier.has_code or not has_code(region, after))
}

spec fn has_code(name: Identity, program: Analysis) -> Bool {
  any region in program.matched { region.identity == name and region.has_code }
}

spec fn is_faultless(program: Analysis) -> Bool { program.faults().size == 0 }

pub spec fn is_seen_to_be_faultless(program: Analysis, min_bits: MinBits?) -> Bool {
  program.observation_count >= analysis.observations_needed(min_bits) and is_faultless(program)
}

pub fn find_new(before: Analysis, after: Analysis, names: EarlierNames) -> Unexcused {
  proved require are_plausible(names, before, after)
  claim every fault in after.faults() {
    result.faults.has(fault) or is_excused(fault, before, after)
  }

  claim every fault in result.faults { after.faults().has(fault) }
  claim if is_seen_to_be_faultless(before, after.min_bits) {
    result.faults.size == after.faults().size
  }

  claim if before.writable_code.size == 0 and after.writable_code.size > 0 {
    result.faults.size > 0
  }

  claim if identical(before, after) and keeps_names(names) {
    result.faults == [] and result.doubts == []
  }

  excuses = valid_excuses(before, after, names)
  Unexcused {
    faults: after.faults().filter(fault => not has_excuse(fault, before, after, names, excuses)),
    doubts: new_doubts(after.doubts(), names, excuses)
      + uncovered_code(after.taken.covered_code, names, excuses),
  }
}

// The baseline had this fault. Nothing is claimed of its doubts.
spec fn is_true_of(excuse: Excuse, before: Analysis) -> Bool {
  match excuse {
    :fixed(name) => before.matched.any(
      region => region.identity == name and analysis.is_seen_to_be_fixed(region.placement.addresses)
    )
    :repeats(name) => before.matched.any(
      region => region.identity == name and analysis.placement_fault(region) is not none
    )
    :few_bits(name, minimum) => before.matched.any(
      region => region.identity == name and analysis.bits_counted(region) < minimum
    )
    :writable(loosest) => before.writable_code.any(code => increases.loosest(code) == loosest)
    :temporary_code(folder) =>
      before.writable_code.any(code => increases.by_folder(code, before.temporary_files) == folder)
    :doubt(_) | :covered_code(_) => true
  }
}

// Each is true of the baseline, and none is about a matched region that has since gained code.
spec fn are_valid(
  excuses: Set<Excuse>,
  before: Analysis,
  after: Analysis,
  names: EarlierNames,
) -> Bool {
  every excuse in excuses {
    is_true_of(excuse, before) and every earlier in before.matched {
      every name: Identity {
        if excuse.subject() == :region(earlier.identity)
            and earlier_name(name, names) == earlier.identity {
          earlier.has_code or not has_code(name, after)
        }
      }
    }
  }
}

spec fn has_only_doubts(excuses: [Excuse]) -> Bool {
  every excuse in excuses { excuse is :doubt(_) | :covered_code(_) }
}

// Data never excuses code. So whatever was wrong with a region or an address is no excuse if it has
// code now, and had none in the baseline.
fn valid_excuses(before: Analysis, after: Analysis, names: EarlierNames) -> Set<Excuse> {
  claim are_valid(result, before, after, names)
  claim if is_faultless(before) { has_only_doubts(result.keys()) }
  claim if identical(before, after) and keeps_names(names) {
    (every fault in after.faults() { result.has(excuse_from(fault)) })
      and (every doubt in after.doubts() { result.has(:doubt(doubt)) })
      and every code in after.taken.covered_code { result.has(:covered_code(code.address)) }
  }

  gained = gained_code(before, after, names)
  Set.of(all_excuses(before).filter(excuse => {
    not (excuse.subject() is some(subject) and gained.has(subject))
  }))
}

// What has code now and had none in the baseline, under the name that it had there.
fn gained_code(before: Analysis, after: Analysis, names: EarlierNames) -> Set<Subject> {
  claim every earlier in before.matched {
    every name: Identity {
      if has_code(name, after) and earlier_name(name, names) == earlier.identity {
        earlier.has_code or result.has(:region(earlier.identity))
      }
    }
  }

  claim if identical(before, after) and keeps_names(names) {
    every subject: Subject { not result.has(subject) }
  }

  with_code = Set.of(subjects_with_code(after).map(subject => earlier_subject(subject, names)))
  with_code.difference(Set.of(subjects_with_code(before)))
}

fn all_excuses(before: Analysis) -> List<Excuse> {
  claim every excuse in result { is_true_of(excuse, before) }
  claim if is_faultless(before) { has_only_doubts(result) }
  claim every fault in before.faults() { result.has(excuse_from(fault)) }
  claim every doubt in before.doubts() { result.has(:doubt(doubt)) }
  claim every code in before.taken.covered_code { result.has(:covered_code(code.address)) }

  before.faults().map(fault => excuse_from(fault))
    + before.writable_code.filter_map(
      code => Excuse.temporary_code(try increases.by_folder(code, before.temporary_files))
    )
    + before.doubts().map(doubt => Excuse.doubt(doubt))
    + before.taken.covered_code.map(code => Excuse.covered_code(code.address))
}

fn excuse_from(fault: Fault) -> Excuse {
  match fault {
    :fixed(region) => :fixed(region)
    :repeats(region) => :repeats(region)
    :few_bits(region, _, minimum) => :few_bits(region, minimum)
    :writable(code) => :writable(increases.loosest(code))
  }
}

fn Excuse.subject(self) -> Subject? {
  match self {
    :fixed(region) | :repeats(region) | :few_bits(region, _) => :region(region)
    :doubt(:unmatched_code(region) | :may_be_fixed(region) | :may_repeat(region)) => :region(region)
    :doubt(:always_taken(address) | :often_taken(address)) | :covered_code(address) =>
      :address(address)
    :writable(_) | :temporary_code(_) | :doubt(:too_few_launches | :too_few_to_count) => none
  }
}

fn subjects_with_code(program: Analysis) -> List<Subject> {
  claim every region in program.matched { result.has(:region(region.identity)) == region.has_code }

  addresses = program.taken.always + program.taken.often
  program.matched.filter(each => each.has_code).map(each => Subject.region(each.identity))
    + program.unmatched.filter(each => each.has_code).map(each => Subject.region(each.identity))
    + addresses.filter(each => each.has_code).map(each => Subject.address(each.address))
    + program.taken.covered_code.map(each => Subject.address(each.address))
}

fn earlier_subject(subject: Subject, names: EarlierNames) -> Subject {
  match subject {
    :region(region) => :region(earlier_name(region, names))
    :address(_) => subject
  }
}

// A region that was fixed and now only repeats has got better. So has one that did either, and now
// moves in too few bits. A baseline that's too small has no such faults, even if it's of the same
// build, so it can't show that they're new.
fn has_excuse(
  fault: Fault,
  before: Analysis,
  after: Analysis,
  names: EarlierNames,
  excuses: Set<Excuse>,
) -> Bool {
  proved require are_plausible(names, before, after), are_valid(excuses, before, after, names)
  claim if result { is_excused(fault, before, after) } by { cases fault }
  claim if keeps_names(names) and excuses.has(excuse_from(fault)) { result }
  claim if result and has_only_doubts(excuses.keys()) {
    before.observation_count < if fault is :few_bits(_, _, _) { 32 } else { 8 }
  }

  claim if result and fault is :writable(_) { before.writable_code.size > 0 }

  match fault {
    :fixed(region) => before.observation_count < launches_to_judge
      or excuses.has(:fixed(earlier_name(region, names)))
    :repeats(region) => before.observation_count < launches_to_judge
      or was_fixed_or_repeating(earlier_name(region, names), excuses)
    :few_bits(region, _, minimum) => before.observation_count < launches_to_count
      or was_fixed_or_repeating(earlier_name(region, names), excuses)
      or excuses.has(:few_bits(earlier_name(region, names), minimum))
    :writable(code) => excuses.has(:writable(increases.loosest(code)))
      or (increases.by_folder(code, after.temporary_files) is some(folder)
        and excuses.has(:temporary_code(folder)))
  }
}

fn was_fixed_or_repeating(region: Identity, excuses: Set<Excuse>) -> Bool {
  excuses.has(:fixed(region)) or excuses.has(:repeats(region))
}

fn new_doubts(doubts: [Doubt], names: EarlierNames, excuses: Set<Excuse>) -> List<Doubt> {
  claim if keeps_names(names) and doubts.all(doubt => excuses.has(:doubt(doubt))) { result == [] }

  doubts
    .filter(doubt => not doubt.is_lack_of_observations())  // The gap `small_sample` covers those.
    .filter(doubt => not excuses.has(:doubt(earlier_doubt(doubt, names))))
}

// A doubt in the form that it would have had in the previous release.
fn earlier_doubt(doubt: Doubt, names: EarlierNames) -> Doubt {
  match doubt {
    :unmatched_code(region) => :unmatched_code(earlier_name(region, names))
    :may_be_fixed(region) => :may_be_fixed(earlier_name(region, names))
    :may_repeat(region) => :may_repeat(earlier_name(region, names))
    :too_few_launches | :too_few_to_count | :always_taken(_) | :often_taken(_) => doubt
  }
}

// Covered code has no doubt of its own, since some data's fault or doubt speaks for its address. If
// that data stayed put in the baseline too, it may be excused, so the code needs its own excuse.
fn uncovered_code(
  covered: [CoveredCode],
  names: EarlierNames,
  excuses: Set<Excuse>,
) -> List<Doubt> {
  claim if covered.all(code => excuses.has(:covered_code(code.address))) { result == [] }

  covered
    .filter(code => code.covered_by.any(region => stayed_put(earlier_name(region, names), excuses)))
    .filter(code => not was_often_there(code, excuses))
    .map(code => Doubt.often_taken(code.address))
}

fn stayed_put(region: Identity, excuses: Set<Excuse>) -> Bool {
  was_fixed_or_repeating(region, excuses)
    or excuses.has(:doubt(:may_be_fixed(region)))
    or excuses.has(:doubt(:may_repeat(region)))
}

fn was_often_there(code: CoveredCode, excuses: Set<Excuse>) -> Bool {
  excuses.has(:covered_code(code.address)) or excuses.has(:doubt(:often_taken(code.address)))
}
