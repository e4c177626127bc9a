// Decides what is wrong with each program, and what the launches leave in doubt.
import ./lowest { CodeName }
import ./matching { Matched, Unmatched }
import ./movement { Addresses, Placement, launches_to_count, launches_to_judge }
import ./programs { Observation, Program, Role, TemporaryFiles }
import ./regions { Identity }
import ./sample { Launch }
import ./taken { Taken }
import ./writable { MappingCounts, WritableCode }

// How many bits a team requires each region to move in.
pub type MinBits = Int where 1 <= it <= 64

pub type Analysis {
  pub readonly role: Role,
  pub readonly observation_count: Int,
  pub readonly matched: List<Matched>,
  pub readonly unmatched: List<Unmatched>,
  pub readonly lowest_code: Map<CodeName, Placement>,
  pub readonly taken: Taken,
  pub readonly writable_code: List<WritableCode>,
  pub readonly writable_mappings: List<List<MappingCounts>>,  // by observation, and then process
  pub readonly temporary_files: TemporaryFiles,
  pub readonly min_bits: MinBits?,
}
  claim every region in @matched { region.placement.addresses.size == @observation_count }
  claim matching.are_listed_once(@matched, @unmatched)

pub type Fault =
  | fixed(Identity)
  | repeats(Identity)
  | few_bits(region: Identity, bits: Int, minimum: MinBits)
  | writable(WritableCode)

// A reason why finding no fault isn't enough to pass.
pub type Doubt =
  | too_few_launches
  | too_few_to_count
  | unmatched_code(Identity)
  | may_be_fixed(Identity)
  | may_repeat(Identity)
  | always_taken(u64)
  | often_taken(u64)

// No rule can accept such a doubt.
pub fn Doubt.is_lack_of_observations(self) -> Bool { self is :too_few_launches | :too_few_to_count }

pub table Outcome | exit_code: u8 {
  passed          | 0
  failed          | 1
  inconclusive    | 3
}

pub proof fn no_always_taken_address_passes(launches: [Launch], min_bits: MinBits?, address: u64) {
  claim if analyze(launches, min_bits) returns analyses {
    if outcome(analyses) returns verdict {
      if verdict == :passed {
        every program in programs.find(launches) {
          not taken.is_always_taken(program.observations, address)
        }
      }
    }
  }
}

pub spec fn has_writable_code(launches: [Launch]) -> Bool {
  any launch in launches {
    any process in launch.processes { writable.is_in(process) }
  }
}

// Another worker with a layout that its launch already has changes nothing in the analysis, which
// is all that a verdict or a comparison is given.
pub proof fn another_worker_changes_nothing(
  launches: [Launch],
  more: [Launch],
  min_bits: MinBits?,
) {
  require more.size == launches.size
  require every at, launch in launches {
    more[at] == launch or programs.has_another_worker(more[at].processes, launch.processes)
  }

  claim if analyze(launches, min_bits) returns analyses {
    if analyze(more, min_bits) returns with_more { identical(with_more, analyses) }
  }

  prove every at, launch in launches {
    programs.without_repeats(more[at].processes) == programs.without_repeats(launch.processes)
  } by {
    if more[at] != launch {
      programs.another_worker_is_left_out(more[at].processes, launch.processes)
    }
  }

  prove identical(programs.find(more), programs.find(launches))
}

pub spec fn are_same_but_for_minimum(first: Analysis, second: Analysis) -> Bool {
  identical(first, Analysis { ..second, min_bits: first.min_bits })
}

// A minimum changes nothing that's matched or measured.
pub proof fn a_minimum_changes_no_measurement(
  launches: [Launch],
  first: MinBits?,
  second: MinBits?,
) {
  claim if analyze(launches, first) returns these and analyze(launches, second) returns those {
    these.size == those.size
      and every at, program in these { are_same_but_for_minimum(program, those[at]) }
  }
}

// Adding or raising a minimum takes away no fault or doubt.
pub proof fn a_higher_minimum_finds_no_less(lax: Analysis, strict: Analysis, higher: MinBits) {
  require are_same_but_for_minimum(lax, strict), strict.min_bits == higher
  require if lax.min_bits is some(lower) { lower <= higher }

  claim if lax.faults() returns fewer and strict.faults() returns more {
    every fault in fewer {
      if fault is :few_bits(region, bits, lower) {
        lax.min_bits == lower and more.has(:few_bits(region, bits, higher))
      } else {
        more.has(fault)
      }
    }
  }

  claim if lax.doubts() returns fewer and strict.doubts() returns more {
    every doubt in fewer { more.has(doubt) }
  }
}

spec fn Analysis.accounts_for(self, program: Program) -> Bool {
  @role == program.role and every at, observation in program.observations {
    every region in observation.regions {
      matching.is_matched_or_listed(region, at, @matched, @unmatched)
    }
  }
}

pub fn analyze(launches: [Launch], min_bits: MinBits? = none) -> List<Analysis> {
  // However many workers there are, a region is measured at most once for each launch.
  claim every program in result {
    every region in program.matched { region.placement.addresses.size <= launches.size }
  }

  claim result.all_distinct(program => program.role)
  claim launches.size == 0 or result.size > 0
  claim every program in result { program.observation_count <= launches.size }
  claim every program in result { program.min_bits == min_bits }

  // Every region of every program is matched or listed.
  claim every program in programs.find(launches) { result.any(each => each.accounts_for(program)) }

  // All writable code is found, whichever launch or worker has it.
  claim every launch in launches {
    every process in launch.processes {
      every code: WritableCode {
        if writable.mappings_of(process, code) > 0 {
          any program in result { program.writable_code.has(code) }
        }
      }
    }
  }

  // None is reported unless the sample has some.
  claim has_writable_code(launches) == result.any(program => program.writable_code.size > 0)

  // With `map`, the prover can't follow two analyses of one sample, as the lemmas above need.
  found = programs.find(launches)
  analyses = List.filled_by(found.size, at => analyze_program(found[at], min_bits))
  prove every launch in launches {
    every process in launch.processes {
      every mapping in process.mappings {
        if writable.code_in(process, mapping) is some(code) {
          writable.mappings_of(process, code) > 0
        }
      }
    }
  }

  prove every launch in launches {
    every process in launch.processes {
      every code: WritableCode {
        if writable.mappings_of(process, code) > 0 {
          any program in analyses { program.writable_code.has(code) }
        }
      }
    }
  }

  prove every launch in launches {
    every process in launch.processes {
      if writable.is_in(process) { analyses.any(program => program.writable_code.size > 0) }
    }
  }

  analyses
}

fn analyze_program(program: Program, min_bits: MinBits?) -> Analysis {
  claim result.observation_count == program.observations.size
  claim result.min_bits == min_bits
  claim result.accounts_for(program)
  claim result.writable_code.size == 0
    or program.observations.any(observation => observation.writable_mappings.size > 0)
  claim identical(
    result.writable_mappings,
    program.observations.map(observation => observation.writable_mappings),
  )
  claim every observation in program.observations {
    every counts in observation.writable_mappings {
      every code, _ in counts { result.writable_code.has(code) }
    }
  }

  claim every address: u64 {
    if taken.is_always_taken(program.observations, address) {
      result.faults().size > 0 or result.doubts().size > 0
    }
  }

  found = matching.match_regions(program.observations)
  Analysis {
    role: program.role,
    observation_count: found.regions.size,
    matched: found.matched,
    unmatched: found.unmatched,
    lowest_code: lowest.find(found.regions),
    taken: taken.find(program.observations, found),
    writable_code: distinct_writable_code(program.observations),
    writable_mappings: program.observations.map(observation => observation.writable_mappings),
    temporary_files: program.temporary_files,
    min_bits,
  }
}

fn distinct_writable_code(observations: [Observation]) -> List<WritableCode> {
  claim result.size == 0 or observations.any(observation => observation.writable_mappings.size > 0)
  claim every observation in observations {
    every counts in observation.writable_mappings {
      every code, _ in counts { result.has(code) }
    }
  }

  var found = Set<WritableCode>()
  for counts in observations.flat_map(observation => observation.writable_mappings) {
    found.extend(counts.keys())
  }

  found.keys()
}

// Fewer observations than this never pass.
pub spec fn observations_needed(min_bits: MinBits?) -> Int {
  if min_bits is none { 8 } else { 32 }
}

pub spec fn Analysis.has_enough_observations(self) -> Bool {
  @observation_count >= observations_needed(@min_bits)
}

pub fn Analysis.faults(self) -> List<Fault> {
  claim every region in @matched {
    if is_seen_to_be_fixed(region.placement.addresses) { result.has(:fixed(region.identity)) }
  }

  claim every region in @matched {
    if @min_bits is some(minimum) and is_seen_to_move_too_little(region, minimum) {
      result.has(:few_bits(region.identity, bits_moved(region.placement.addresses), minimum))
    }
  }

  claim if result.size == 0 and @min_bits is some(minimum) and @observation_count >= 32 {
    every region in @matched { bits_counted(region) >= minimum }
  }

  claim every region in @matched {
    if placement_fault(region) is some(fault) { result.has(fault) }
  }

  claim every code in @writable_code { result.has(:writable(code)) }
  claim every fault in result {
    match fault {
      :fixed(name) => @matched.any(
        region => region.identity == name and is_seen_to_be_fixed(region.placement.addresses)
      )
      :repeats(name) =>
        @matched.any(region => region.identity == name and placement_fault(region) == fault)
      :few_bits(name, bits, minimum) => @min_bits == minimum
        and @matched.any(
          region => region.identity == name
            and is_seen_to_move_too_little(region, minimum)
            and bits == bits_moved(region.placement.addresses)
        )
      :writable(code) => @writable_code.has(code)
    }
  }

  @matched.filter_map(region => placement_fault(region) else bits_fault(region, @min_bits))
    + @writable_code.map(code => Fault.writable(code))
}

pub spec fn is_seen_to_be_fixed(addresses: [u64]) -> Bool {
  addresses.size >= 8 and every address in addresses { address == addresses[0] }
}

spec fn bits_moved(addresses: Addresses) -> Int { movement.moving_bits(addresses).count_ones() }

pub spec fn bits_counted(region: Matched) -> Int {
  movement.counted_bits(region.placement).count_ones()
}

spec fn is_seen_to_move_too_little(region: Matched, minimum: MinBits) -> Bool {
  region.placement.addresses.size >= 32
    and movement.judge(region.placement.addresses) == :moves
    and bits_counted(region) < minimum
}

pub fn placement_fault(region: Matched) -> Fault? {
  match movement.judge(region.placement.addresses) {
    :fixed => :fixed(region.identity)
    :repeats => :repeats(region.identity)
    :moves | :too_few => none
  }
}

// Unlike a placement fault, this explains no address that's always taken. If it did, a team that
// accepted it would pass with a minimum where it had a doubt without one.
fn bits_fault(region: Matched, min_bits: MinBits?) -> Fault? {
  minimum = try min_bits
  if region.placement.addresses.size < launches_to_count { return none }
  if movement.counted_bits(region.placement).count_ones() >= minimum { return none }

  :few_bits(region.identity, movement.moving_bits(region.placement.addresses).count_ones(), minimum)
}

pub fn Analysis.doubts(self) -> List<Doubt> {
  claim if @observation_count < 8 { result.has(:too_few_launches) }
  claim result.has(:too_few_to_count) == (@min_bits is not none and 8 <= @observation_count < 32)
  claim if @taken.always.size > 0 { result.size > 0 }
  claim if @unmatched.any(region => region.only_address is not none) { result.size > 0 }

  if @observation_count < launches_to_judge { return [:too_few_launches] }
  var doubts = @layout_doubts()
  if @min_bits is not none and @observation_count < launches_to_count {
    doubts.push(:too_few_to_count)
  }

  doubts
}

fn Analysis.layout_doubts(self) -> List<Doubt> {
  @unmatched.filter_map(region => doubt_about(region))
    + @unmatched.filter_map(region => repeat_doubt(region))
    + @taken.always.map(each => Doubt.always_taken(each.address))
    + @taken.often.map(each => Doubt.often_taken(each.address))
}

// Thread stacks and allocators' arenas can seldom be matched, so they alone don't stop a pass.
fn doubt_about(region: Unmatched) -> Doubt? {
  if region.only_address is not none { return :may_be_fixed(region.identity) }
  if region.has_code and region.identity is not :anonymous(_, _) {
    return :unmatched_code(region.identity)
  }

  none
}

// Twins take many addresses in each launch, so a few repeats prove less than a matched region's do.
fn repeat_doubt(region: Unmatched) -> Doubt? {
  repeats = not region.frequent_addresses.is_empty()
  if repeats and region.only_address is none { :may_repeat(region.identity) } else { none }
}

pub fn outcome(analyses: [Analysis]) -> Outcome {
  // Nothing passes on a small sample, with writable code, or with a region that never moved.
  claim if result == :passed {
    every program in analyses {
      program.observation_count >= 8
        and program.writable_code.size == 0
        and every region in program.matched { not is_seen_to_be_fixed(region.placement.addresses) }
    }
  }

  // With a minimum, nothing passes unless each matched region has that many bits that count.
  claim every program in analyses {
    if result == :passed and program.min_bits is some(minimum) {
      program.observation_count >= 32
        and every region in program.matched { bits_counted(region) >= minimum }
    }
  }

  claim if analyses.any(program => program.writable_code.size > 0) { result == :failed }

  // It fails just for a fault, and nothing but a fault or a doubt stops a pass.
  claim (result == :failed) == any program in analyses { program.faults().size > 0 }
  claim (result == :passed)
    == every program in analyses { program.faults().size == 0 and program.doubts().size == 0 }

  if analyses.any(program => not program.faults().is_empty()) { return :failed }
  if analyses.any(program => not program.doubts().is_empty()) { return :inconclusive }
  :passed
}
