// Works out which program or region of the previous release each one of this release used to be.
// Folders and version numbers change between releases, so names are compared ever more loosely, but
// a name only pairs two things if nothing else that's left has it.
import ./programs { Role }
import ./regions { Identity, file_name }

// Maps the position of each program in `after` to its position in `before`, if it has one.
pub fn pair_programs(before: [Role], after: [Role]) -> Map<Int, Int> {
  var pairs = Map<Int, Int>()
  pair_by(before, after, edit pairs, role => copy role)
  pair_by(before, after, edit pairs, role => Role {
    ..role,
    file_name: unversioned(role.file_name),
  })

  // The first is the program that the user launched, whatever it's now called.
  if before.size > 0 and after.size > 0 and not pairs.has(0) and not pairs.values().has(0) {
    pairs[0] = 0
  }

  pairs
}

// Maps each region of `after` to what it was in `before`, if anything.
pub fn pair_regions(before: [Identity], after: [Identity]) -> Map<Identity, Identity> {
  var pairs = Map<Int, Int>()
  pair_by(before, after, edit pairs, region => copy region)
  pair_by(before, after, edit pairs, region => loose_name(region, path => copy path))
  pair_by(before, after, edit pairs, region => loose_name(region, path => file_name(path)))
  pair_by(before, after, edit pairs, region => loose_name(region, path => unversioned(path)))
  Map.of_pairs(pairs.map((later, earlier) => (after[later], before[earlier])))
}

fn loose_name(region: Identity, loosen: fn(Str) -> Text) -> Identity {
  if region is :file(path, _) { :file(loosen(path), 0) } else { region }
}

// A file's name without its digits and punctuation, so that libssl.so.1.1 and libssl.so.3 agree.
pub fn unversioned(path: Str) -> Text {
  var letters = ""
  for character in file_name(path).chars {
    if character is not ('0'..='9' | '.' | '-' | '_') { letters.push_char(character) }
  }

  letters
}

// Adds the pairs that `name` settles, among the items that have no partner yet.
fn pair_by<T: Key + Copy>(before: [T], after: [T], edit pairs: Map<Int, Int>, name: fn(T) -> T) {
  earlier = positions_by_name(before, Set.of(pairs.values()), name)
  for shared_name, positions in positions_by_name(after, Set.of(pairs.keys()), name) {
    if positions is [only] and earlier.get(shared_name) is some([partner]) { pairs[only] = partner }
  }
}

fn positions_by_name<T: Key + Copy>(
  items: [T],
  paired: Set<Int>,
  name: fn(T) -> T,
) -> Map<T, List<Int>> {
  var positions = Map<T, List<Int>>()
  for at, item in items {
    if not paired.has(at) { positions.get_or_insert(name(item), []).push(at) }
  }

  positions
}
