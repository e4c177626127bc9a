// Works out which program or region of the previous release each one of this release used to be.
// Folders and version numbers change between releases, so names are compared ever more loosely, but
// a name only pairs two things if nothing else that's left has it.
import ./programs { Role }
import ./regions { Identity, file_name, last_parts }

pub spec fn are_distinct<T: Exact>(items: [T]) -> Bool { items.all_distinct(item => item) }

// The positions are in range, and none has two partners.
pub spec fn is_pairing(pairs: Map<Int, Int>, before_size: Int, after_size: Int) -> Bool {
  every later, earlier in pairs {
    0 <= later < after_size
      and 0 <= earlier < before_size
      and every other, partner in pairs { other == later or partner != earlier }
  }
}

// Whatever both releases have is paired with itself.
pub spec fn pairs_equal_items<T: Exact>(pairs: Map<Int, Int>, before: [T], after: [T]) -> Bool {
  if are_distinct(before) and are_distinct(after) {
    every later, item in after {
      every earlier, other in before {
        if other == item { pairs.get(later) == earlier }
      }
    }
  }
}

// The names differ in digits and punctuation at most.
pub fn have_like_names(first: Role, second: Role) -> Bool {
  without_version(first.name) == without_version(second.name)
}

// Maps the position of each program in `after` to its position in `before`, if it has one.
pub fn pair_programs(before: [Role], after: [Role]) -> Map<Int, Int> {
  claim is_pairing(result, before.size, after.size)
  claim pairs_equal_items(result, before, after)
  claim if before.size > 0 and after.size > 0 {
    any later in 0..after.size { result.has(later) }
  }

  var pairs = Map<Int, Int>()
  pair_by(before, after, edit pairs, role => copy role)
  pair_by(before, after, edit pairs, role => Role { ..role, name: without_version(role.name) })

  // The first is the program that the user launched, whatever it's now called.
  if before.size > 0 and after.size > 0 and not pairs.has(0) and not pairs.values().has(0) {
    pairs[0] = 0
  }

  pairs
}

// A region can only succeed itself, or one with a like name that has gone as this one has come.
pub spec fn may_succeed(
  region: Identity,
  earlier: Identity,
  before: [Identity],
  after: [Identity],
) -> Bool {
  region == earlier
    or (are_alike(region, earlier) and not before.has(region) and not after.has(earlier))
}

// Regions that are known by their address have to have the same one.
spec fn are_alike(first: Identity, second: Identity) -> Bool {
  match first {
    :file(path, _) => second is :file(other, _) and unversioned(path) == unversioned(other)
    :pinned(owner, address) => second is :pinned(other, place)
      and place == address
      and unversioned(owner) == unversioned(other)
    else => false
  }
}

spec fn pairs_like_regions(pairs: Map<Int, Int>, before: [Identity], after: [Identity]) -> Bool {
  is_pairing(pairs, before.size, after.size) and every later, earlier in pairs {
    after[later] == before[earlier] or are_alike(after[later], before[earlier])
  }
}

// Maps each region of `after` to what it was in `before`, if anything.
pub fn pair_regions(before: [Identity], after: [Identity]) -> Map<Identity, Identity> {
  claim every later, earlier in result { after.has(later) and before.has(earlier) }
  claim if are_distinct(before) and are_distinct(after) {
    every region, earlier in result { may_succeed(region, earlier, before, after) }
  }

  claim if are_distinct(before) and are_distinct(after) {
    every region in after {
      if before.has(region) { result.get(region) == region }
    }
  }

  var pairs = Map<Int, Int>()
  pair_by(before, after, edit pairs, region => copy region)

  // Paths are compared by ever fewer of their last names, and in the end by none.
  deepest = after.map(region => region.owner().count("/") + 1).max() else 0
  for depth in reverse 0..=deepest {
    invariant pairs_equal_items(pairs, before, after)
    invariant pairs_like_regions(pairs, before, after)

    pair_alike(before, after, edit pairs, region => (path_ending(region, depth), offset_of(region)))
    pair_alike(before, after, edit pairs, region => path_ending(region, depth))
  }

  prove if are_distinct(before) and are_distinct(after) {
    every later, earlier in pairs { may_succeed(after[later], before[earlier], before, after) }
  }

  Map.of_pairs(pairs.map((later, earlier) => (after[later], before[earlier])))
}

// What's left of a region's name without its folders, its version and its offset.
pub fn loosest_name(region: Identity) -> Identity {
  match region {
    :file(path, _) => :file(unversioned(path), 0)
    :pinned(owner, address) => :pinned(unversioned(owner), address)
    :executable | :labeled(_) | :anonymous(_, _) => region
  }
}

// Adds the pairs that `detail` settles, among the regions with like names.
fn pair_alike<K: Key + Copy>(
  before: [Identity],
  after: [Identity],
  edit pairs: Map<Int, Int>,
  detail: fn(Identity) -> K,
) {
  proved require pairs_like_regions(pairs, before, after)
  claim pairs_like_regions(pairs, before, after)
  claim every later, partner in old pairs { pairs.get(later) == partner }

  pair_by(before, after, edit pairs, region => (loosest_name(region), detail(region)))
}

fn path_ending(region: Identity, depth: Size) -> Text { last_parts(region.owner(), depth) }

fn offset_of(region: Identity) -> u64 {
  if region is :file(_, offset) { offset } else { 0 }
}

// A file's name without its digits and punctuation, so that libssl.so.1.1 and libssl.so.3 agree.
pub fn unversioned(path: Str) -> Text { without_version(file_name(path)) }

fn without_version(name: Str) -> Text {
  claim never panics

  var letters = ""
  for character in name.chars {
    invariant letters.size + _rest.size <= name.size

    if character is not ('0'..='9' | '.' | '-' | '_') { letters.push_char(character) }
  }

  letters
}

// Adds the pairs that `name` settles, among the items that have no partner yet.
fn pair_by<T, K: Key + Copy>(before: [T], after: [T], edit pairs: Map<Int, Int>, name: fn(T) -> K) {
  proved require is_pairing(pairs, before.size, after.size)
  claim is_pairing(pairs, before.size, after.size)
  claim every later, partner in old pairs { pairs.get(later) == partner }
  claim every later, partner in pairs {
    (old pairs).get(later) == partner or name(after[later]) == name(before[partner])
  }

  claim if (old pairs).is_empty() and before.all_distinct(name) and after.all_distinct(name) {
    every later, item in after {
      every partner, other in before {
        if name(other) == name(item) { pairs.get(later) == partner }
      }
    }
  }

  earlier = positions_by_name(before, Set.of(pairs.values()), name)
  unpaired = positions_by_name(after, Set.of(pairs.keys()), name)
  for shared_name, positions in unpaired {
    invariant is_pairing(pairs, before.size, after.size)
    invariant every later, partner in old pairs { pairs.get(later) == partner }
    invariant every later, partner in pairs {
      (old pairs).get(later) == partner or name(after[later]) == name(before[partner])
    }

    invariant every later, partner in pairs {
      (old pairs).get(later) == partner or not _rest.has(name(before[partner]))
    }

    invariant every done, group in unpaired {
      if not _rest.has(done) and group is [only] and earlier.get(done) is some([partner]) {
        pairs.get(only) == partner
      }
    }

    if positions is [only] and earlier.get(shared_name) is some([partner]) {
      prove not (old pairs).values().has(partner) and name(before[partner]) == shared_name
      prove every _, taken in old pairs { taken != partner }
      prove every _, taken in pairs { taken != partner }
      pairs[only] = partner
    }
  }
}

fn positions_by_name<T, K: Key + Copy>(
  items: [T],
  paired: Set<Int>,
  name: fn(T) -> K,
) -> Map<K, List<Int>> {
  claim every shared_name, group in result {
    every at in group {
      0 <= at < items.size and not paired.has(at) and name(items[at]) == shared_name
    }
  }

  claim if items.all_distinct(name) {
    every at, item in items {
      paired.has(at) or result.get(name(item)) is some([only]) and only == at
    }
  }

  var positions = Map<K, List<Int>>()
  for at, item in items {
    invariant every shared_name, group in positions {
      group.size > 0 and every done in group {
        0 <= done < at and not paired.has(done) and name(items[done]) == shared_name
      }
    }

    invariant if items.all_distinct(name) {
      every done in 0..at {
        paired.has(done) or positions.get(name(items[done])) is some([only]) and only == done
      }
    }

    if not paired.has(at) { positions.get_or_insert(name(item), []).push(at) }
  }

  positions
}
