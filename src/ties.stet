// Finds regions that moved apart in the baseline, and now keep a constant distance.
import ./changes { Loss }
import ./groups
import ./maps { PageBits }
import ./movement { Placement }
import ./succession { Pair }

// Their distance varied in the baseline, even with each rounded down to the larger of its two
// releases' page sizes.
spec fn varied_in_distance(first: Pair, second: Pair) -> Bool {
  not groups.keep_their_distance(first.before.addresses, second.before.addresses)
    and not groups.keep_their_distance(
      page_starts(first.before.addresses, max(first.before.page_bits, first.after.page_bits)),
      page_starts(second.before.addresses, max(second.before.page_bits, second.after.page_bits)),
    )
}

spec fn is_true_tie(loss: Loss, pairs: [Pair]) -> Bool {
  any first in pairs {
    any second in pairs {
      loss == :tied(first.region, second.region)
        and groups.keep_their_distance(first.after.addresses, second.after.addresses)
        and varied_in_distance(first, second)
    }
  }
}

pub fn find(pairs: [Pair]) -> List<Loss> {
  // A tie is never reported if page alignment alone would have made it.
  claim every loss in result { is_true_tie(loss, pairs) }
  claim if every pair in pairs { pair.before == pair.after } { result == [] }

  var ties = List<Loss>()
  for group in pairs.group_by(pair => groups.displacements(pair.after.addresses)).values() {
    invariant every loss in ties { is_true_tie(loss, pairs) }

    speakers = speakers_for(group)
    for at, pair in speakers {
      if speakers[..at].first_where(each => moved_apart(each, pair)) is some(earlier) {
        prove group.has(pair) and group.has(earlier)
        prove pairs.has(pair) and pairs.has(earlier)
        proof groups.same_displacements_mean_constant_distance(
          earlier.after.addresses, pair.after.addresses,
        )
        ties.push(:tied(earlier.region, pair.region))
      }
    }
  }

  ties
}

// When the baseline's groups merge, one region speaks for each, so that it's reported once. It's
// one with the smallest pages, since those excuse the least.
fn speakers_for(group: [Pair]) -> List<Pair> {
  claim every pair in result { group.has(pair) }

  earlier_groups = group.group_by(pair => groups.displacements(pair.before.addresses)).values()
  earlier_groups.map(members => {
    members.min_by(pair => pair.page_bits()) else panic("a group has a member")
  })
}

// Whether the two were independent in the baseline, and not just in bits that their pages now fix.
fn moved_apart(first: Pair, second: Pair) -> Bool {
  claim if result { varied_in_distance(first, second) }

  were_independent(first.before, second.before)
    and were_independent(
      aligned(first.before, first.page_bits()),
      aligned(second.before, second.page_bits()),
    )
}

// Whether one region's address said little about the other's: no one distance between them was seen
// in a quarter of the launches.
fn were_independent(first: Placement, second: Placement) -> Bool {
  require first.addresses.size == second.addresses.size
  claim if result {
    not groups.keep_their_distance(first.addresses, second.addresses)
  }

  distances =
    List.filled_by(first.addresses.size, at => first.addresses[at] -% second.addresses[at])
  4 * movement.most_at_one_address(distances) < distances.size
}

spec fn page_starts(addresses: [u64], page_bits: PageBits) -> [u64] {
  addresses.map(address => (address >> page_bits) <<% page_bits)
}

// The region as it would have been with pages of this size.
fn aligned(region: Placement, page_bits: PageBits) -> Placement {
  claim result.addresses == page_starts(region.addresses, page_bits)

  addresses = region.addresses.map(address => address & ~movement.bits_below(page_bits))
  Placement { addresses, page_bits }
}
