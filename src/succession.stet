// Follows a program's regions from the baseline to the release, and says which it lost track of.
import ./analysis { Analysis }
import ./changes { Gap }
import ./maps { PageBits }
import ./movement { Placement }
import ./pairing
import ./regions { Identity }

// What each region was called in the previous release.
pub type EarlierNames = Map<Identity, Identity>

pub spec fn all_names(program: Analysis) -> [Identity] {
  program.matched.map(region => region.identity) + program.unmatched.map(region => region.identity)
}

pub spec fn keeps_names(names: EarlierNames) -> Bool {
  every later, earlier in names { later == earlier }
}

// Each region succeeds itself, or one with a like name that has gone.
pub spec fn are_plausible(names: EarlierNames, before: Analysis, after: Analysis) -> Bool {
  every region, earlier in names {
    pairing.may_succeed(region, earlier, all_names(before), all_names(after))
  }
}

pub fn earlier_names(before: Analysis, after: Analysis) -> EarlierNames {
  claim are_plausible(result, before, after)
  claim every region in all_names(after) {
    if all_names(before).has(region) { result.get(region) == region }
  }

  claim if identical(before, after) { keeps_names(result) }

  pairing.pair_regions(identities(before), identities(after))
}

pub fn earlier_name(region: Identity, names: EarlierNames) -> Identity {
  names.get(region) else region
}

fn identities(program: Analysis) -> List<Identity> {
  claim result == all_names(program) and pairing.are_distinct(result)

  program.matched.map(region => region.identity) + program.unmatched.map(region => region.identity)
}

// Anonymous memory of one size in two different builds needn't be the same allocation.
fn has_name(region: Identity) -> Bool { region is not :anonymous(_, _) }

// The release's named regions that succeed none of the baseline's.
pub fn added(after: Analysis, names: EarlierNames) -> List<Identity> {
  claim if every region in all_names(after) { names.has(region) } { result == [] }

  identities(after).filter(region => has_name(region) and not names.has(region))
}

// The baseline's named regions that have no successor.
pub fn removed(before: Analysis, names: EarlierNames) -> List<Identity> {
  survivors = Set.of(names.values())
  identities(before).filter(region => has_name(region) and not survivors.has(region))
}

pub fn no_longer_matched(before: Analysis, after: Analysis, names: EarlierNames) -> List<Gap> {
  claim if identical(before, after) and keeps_names(names) { result == [] }

  were_matched = Set.of(before.matched.map(region => region.identity))
  after.unmatched
    .map(region => region.identity)
    .filter(region => has_name(region) and were_matched.has(earlier_name(region, names)))
    .map(region => Gap.no_longer_matched(region))
}

// A region that moved and seems to have gone may be any of the new ones that have a like name.
pub fn unclear_successors(before: Analysis, gone: [Identity], new: [Identity]) -> List<Gap> {
  claim if new.size == 0 { result == [] }

  new_names = Set.of(new.map(region => pairing.loosest_name(region)))
  unclear = Set.of(gone.filter(region => new_names.has(pairing.loosest_name(region))))
  matched = before.matched
    .filter(
      region => unclear.has(region.identity)
        and movement.is_seen_to_move(region.placement.addresses)
    )
    .map(region => region.identity)
  unmatched = before.unmatched
    .map(region => region.identity)
    .filter(region => unclear.has(region) and lowest_copy_moves(before, region))
  (matched + unmatched).map(region => Gap.unclear_successor(region))
}

fn lowest_copy_moves(program: Analysis, library: Identity) -> Bool {
  placement = program.lowest_code.get(:named(library)) else return false
  movement.is_seen_to_move(placement.addresses)
}

// One region that's matched in both releases, under the name that it has now.
pub data Pair { region: Identity, before: Placement, after: Placement }

pub fn Pair.page_bits(self) -> PageBits { max(@before.page_bits, @after.page_bits) }

// The named regions that move in both releases.
pub fn moving_pairs(before: Analysis, after: Analysis, names: EarlierNames) -> List<Pair> {
  claim if identical(before, after) and keeps_names(names) {
    every pair in result { pair.before == pair.after }
  }

  earlier = Map.of(before.matched, region => (region.identity, region.placement))
  after.matched.filter_map(region => {
    pair = Pair {
      region: region.identity,
      before: try earlier.get(try names.get(region.identity)),
      after: region.placement,
    }

    moves = movement.is_seen_to_move(pair.before.addresses)
      and movement.is_seen_to_move(pair.after.addresses)
    if moves and has_name(region.identity) { pair } else { none }
  })
}
