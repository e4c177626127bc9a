// Finds the regions that correspond across the observations of one program. A match is confident
// only if each observation has exactly one candidate, so nothing is ever picked from several.
import ./movement { Addresses, Placement }
import ./programs { Observation }
import ./regions { Identity, Region }

// `placement` has one address from each observation, in order. It has code if it does in any.
pub data Matched { identity: Identity, placement: Placement, has_code: Bool }

// - `seen_in`: how many observations have it.
// - `most_copies`: the most addresses that it has in one of those.
// - `frequent_addresses`: where it is in too many of the observations.
// - `only_address`: its address, if that was the same in several observations and never another.
pub data Unmatched {
  identity: Identity,
  seen_in: Int,
  most_copies: Int,
  frequent_addresses: List<u64>,
  has_code: Bool,
  only_address: u64?,
}

// `regions` has each observation's regions, under the names that they're matched or listed by.
pub type Matching {
  pub readonly matched: List<Matched>,
  pub readonly unmatched: List<Unmatched>,
  pub readonly regions: List<List<Region>>,
}
  claim every region in @matched { region.placement.addresses.size == @regions.size }

// One observation's regions, by what they might be.
type Candidates = Map<Identity, List<Region>>

// A region goes by its own name, or by one that gives its address.
pub spec fn may_be_called(region: Region, name: Identity) -> Bool {
  name == region.identity or (name is :pinned(_, address) and address == region.address)
}

// A region of observation `at` is measured at its own address, or else it's listed.
pub spec fn is_matched_or_listed(
  region: Region,
  at: Int,
  matched: [Matched],
  unmatched: [Unmatched],
) -> Bool {
  matched.any(
    each => may_be_called(region, each.identity)
      and each.placement.addresses.get(at) == region.address
  ) or unmatched.any(each => may_be_called(region, each.identity))
}

// No two have the same name.
pub spec fn are_listed_once(matched: [Matched], unmatched: [Unmatched]) -> Bool {
  matched.all_distinct(region => region.identity)
    and unmatched.all_distinct(region => region.identity)
    and every region in matched { unmatched.all(other => other.identity != region.identity) }
}

spec fn is_own_name(name: Identity) -> Bool { name is :executable | :file(_, _) | :labeled(_) }

spec fn has_just_one(regions: [Region], name: Identity) -> Bool {
  any region in regions { is_only_at(regions, name, region.address) }
}

pub fn match_regions(observations: [Observation]) -> Matching {
  // With Matching's own claim, this gives a matched region one address for each observation.
  claim result.regions.size == observations.size

  // No region is dropped.
  claim every at, observation in observations {
    every region in observation.regions {
      is_matched_or_listed(region, at, result.matched, result.unmatched)
    }
  }

  // No address is made up, or taken from another launch.
  claim every each in result.matched {
    every at, observation in observations {
      any region in observation.regions {
        may_be_called(region, each.identity) and each.placement.addresses.get(at) == region.address
      }
    }
  }

  claim are_listed_once(result.matched, result.unmatched)

  // A file or a label that every observation has at just one address is always matched.
  claim every name: Identity {
    if is_own_name(name)
        and observations.size > 0
        and every observation in observations { has_just_one(observation.regions, name) } {
      result.matched.any(each => each.identity == name)
    }
  }

  first_try = match_by_identity(pin_stationary_regions(observations))
  unmatched = Set.of(first_try.unmatched.map(region => region.identity))
  pins = pins_for_changing_regions(first_try.regions, unmatched)
  if pins.is_empty() { return first_try }

  match_by_identity(pin_changing_regions(first_try.regions, unmatched, pins))
}

// `after` has the same regions in the same order, though some may now go by their address.
spec fn are_renamed(before: [Region], after: [Region]) -> Bool {
  after.size == before.size and every at, region in before {
    after[at].address == region.address and may_be_called(region, after[at].identity)
  }
}

fn pin_changing_regions(
  found: [List<Region>],
  unmatched: Set<Identity>,
  pins: Map<u64, Identity>,
) -> List<List<Region>> {
  proved require every address, pin in pins { pin is :pinned(_, place) and place == address }
  claim result.size == found.size
  claim every at, regions in found { are_renamed(regions, result[at]) }
  claim every name: Identity {
    if is_own_name(name) and not unmatched.has(name) {
      every at, regions in found {
        if has_just_one(regions, name) { has_just_one(result[at], name) }
      }
    }
  }

  found.map(regions => regions.map(region => {
    if unmatched.has(region.identity) and pins.get(region.address) is some(identity) {
      Region { ..region, identity }
    } else {
      region
    }
  }))
}

fn match_by_identity(take found: List<List<Region>>) -> Matching {
  claim result.regions == found
  claim every at, regions in found {
    every region in regions {
      result.matched.any(
        each => each.identity == region.identity
          and each.placement.addresses.get(at) == region.address
      ) or result.unmatched.any(each => each.identity == region.identity)
    }
  }

  claim every each in result.matched {
    every at, regions in found {
      is_only_at(regions, each.identity, each.placement.addresses[at])
    }
  }

  claim are_listed_once(result.matched, result.unmatched)
  claim every name: Identity {
    if found.size > 0 and every regions in found { has_just_one(regions, name) } {
      result.matched.any(each => each.identity == name)
    }
  }

  candidates = found.map(regions => by_identity(regions))
  var identities = Set<Identity>()
  for at, by_name in candidates {
    invariant every done in candidates[..at] {
      every name, _ in done { identities.has(name) }
    }

    identities.extend(by_name.keys())
  }

  var matched = List<Matched>(), unmatched = List<Unmatched>()
  for identity in identities {
    invariant every each in matched {
      each.placement.addresses.size == found.size and every at, by_name in candidates {
        only_at(by_name, each.identity, each.placement.addresses[at])
      }
    }

    invariant every each in matched { not _rest.has(each.identity) }
    invariant every each in unmatched { not _rest.has(each.identity) }
    invariant every name in identities {
      _rest.has(name)
        or matched.any(each => each.identity == name)
        or unmatched.any(each => each.identity == name)
    }

    invariant every each in unmatched {
      any regions in found { not has_just_one(regions, each.identity) }
    }

    invariant are_listed_once(matched, unmatched)

    if confident_addresses(candidates, identity) is some(addresses) {
      matched.push(describe_matched(candidates, identity, addresses))
    } else {
      unmatched.push(describe_unmatched(candidates, identity))
    }
  }

  prove every at, regions in found {
    every region in regions { candidates[at].has(region.identity) }
  }

  prove every regions in found {
    every region in regions { identities.has(region.identity) }
  }

  prove every each in matched {
    every at, regions in found {
      is_only_at(regions, each.identity, each.placement.addresses[at])
    }
  } by {
    prove only_at(candidates[at], each.identity, each.placement.addresses[at])
    if candidates[at].get(each.identity) is some(alike) { prove regions.has(alike[0]) }
  }

  Matching { matched, unmatched, regions: found }
}

// A region has this identity, and all that do are at this address.
spec fn is_only_at(regions: [Region], identity: Identity, address: u64) -> Bool {
  regions.any(region => region.identity == identity) and every region in regions {
    if region.identity == identity { region.address == address }
  }
}

fn by_identity(found: [Region]) -> Candidates {
  claim every region in found {
    result.get(region.identity) is some(alike) and alike.has(region)
  }

  claim every identity, alike in result {
    every region in alike { found.has(region) and region.identity == identity }
  }

  claim every _, alike in result { alike.size > 0 }

  found.group_by(region => region.identity)
}

// A region that never moves mustn't escape notice because its size varies or it has a twin. So one
// that has no name to itself is known by its address, if that's the same in most observations.
// Unless it's there in all of them it stays unmatched, but is then listed with that address.
fn pin_stationary_regions(observations: [Observation]) -> List<List<Region>> {
  claim result.size == observations.size
  claim every at, observation in observations { are_renamed(observation.regions, result[at]) }
  claim every name: Identity {
    if is_own_name(name)
        and every observation in observations { has_just_one(observation.regions, name) } {
      every regions in result { has_just_one(regions, name) }
    }
  }

  var sightings = Map<Identity, Int>(), has_twins = Set<Identity>()
  for observation in observations {
    invariant every name in has_twins {
      any each in observations { not has_just_one(each.regions, name) }
    }

    for place in Set.of(observation.regions.map(region => pinned(region))) {
      sightings.increment(place)
    }

    for identity, twins in by_identity(observation.regions) {
      if sole_address(twins) is none { has_twins.add(identity) }
    }
  }

  observations.map(observation => observation.regions.map(region => {
    is_nameless = region.identity is :anonymous(_, _) or has_twins.has(region.identity)
    seen_here = sightings.get(pinned(region)) else panic("every region was counted")
    if is_nameless and is_stationary(seen_here, observations.size) {
      Region { ..region, identity: pinned(region) }
    } else {
      region
    }
  }))
}

fn pinned(region: Region) -> Identity { :pinned(region.identity.owner(), region.address) }

fn is_stationary(seen_at_one_address: Int, observation_count: Int) -> Bool {
  seen_at_one_address > 1 and 4 * seen_at_one_address >= 3 * observation_count
}

// Nor may a region escape notice because its name or its offset changes. This finds each address at
// which most observations have an unmatched region, though not the same one, and gives it a name.
fn pins_for_changing_regions(
  found: [List<Region>],
  unmatched: Set<Identity>,
) -> Map<u64, Identity> {
  claim every address, pin in result { pin is :pinned(_, place) and place == address }

  var sightings = Map<u64, Int>()
  for address in places_of(unmatched, found) { sightings.increment(address) }
  sightings.retain((_, seen_here) => is_stationary(seen_here, found.size))
  var occupants = Map<u64, Set<Identity>>()
  for regions in found {
    for region in regions {
      if sightings.has(region.address) and unmatched.has(region.identity) {
        occupants.get_or_insert(region.address, Set()).add(region.identity)
      }
    }
  }

  Map.of_pairs(occupants.filter_map((address, identities) => {
    (address, try pin_for(address, identities))
  }))
}

// Each observation's addresses that have a region with one of these names, once each.
pub fn places_of(names: Set<Identity>, found: [List<Region>]) -> List<u64> {
  found.flat_map(regions => {
    Set.of(regions.filter(region => names.has(region.identity)).map(region => region.address))
      .keys()
  })
}

fn pin_for(address: u64, identities: Set<Identity>) -> Identity? {
  if identities.size == 1 { return none }
  owners = Set.of(identities.map(identity => identity.owner())).keys()
  :pinned(if owners is [owner] { owner } else { "memory with a changing name" }, address)
}

// There is a candidate, and all of them are at this address.
spec fn only_at(candidates: Candidates, identity: Identity, address: u64) -> Bool {
  found = candidates.get(identity) else return false
  found.size > 0 and every region in found { region.address == address }
}

fn confident_addresses(candidates: [Candidates], identity: Identity) -> Addresses? {
  claim if result is some(addresses) {
    addresses.size == candidates.size
      and every at in 0..candidates.size { only_at(candidates[at], identity, addresses[at]) }
  }

  claim if result is none {
    candidates.size == 0 or any by_name in candidates {
      not (by_name.get(identity) is some(alike)
        and alike.size > 0
        and alike.all(region => region.address == alike[0].address))
    }
  }

  var addresses = List<u64>()
  for by_name in candidates { addresses.push(try sole_address(try by_name.get(identity))) }
  Addresses.of(addresses)
}

fn sole_address(found: [Region]) -> u64? {
  address = (try found.first()).address
  if found.all(region => region.address == address) { address } else { none }
}

fn all_sightings(candidates: [Candidates], identity: Identity) -> List<List<Region>> {
  candidates.filter_map(by_name => copy by_name.get(identity))
}

fn describe_matched(
  candidates: [Candidates],
  identity: Identity,
  take addresses: Addresses,
) -> Matched {
  all = all_sightings(candidates, identity).flat_map(found => found)
  page_bits = all.map(region => region.page_bits).max() else panic("a matched region was seen")
  Matched {
    identity,
    placement: Placement { addresses, page_bits },
    has_code: all.any(region => region.has_code),
  }
}

fn describe_unmatched(candidates: [Candidates], identity: Identity) -> Unmatched {
  claim result.identity == identity

  sightings = all_sightings(candidates, identity)
  all = sightings.flat_map(found => found)
  places = sightings.map(found => Set.of(found.map(region => region.address)).keys())
  Unmatched {
    identity,
    seen_in: sightings.size,
    most_copies: places.map(each => each.size).max() else panic("an unmatched region was seen"),
    frequent_addresses: movement.frequent_addresses(places.flat_map(each => each), candidates.size),
    has_code: all.any(region => region.has_code),
    only_address: if sightings.size > 1 { sole_address(all) } else { none },
  }
}
