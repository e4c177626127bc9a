// Compares where a program's regions and its code were placed in two releases: their bits, their
// places and their distances.
import ./analysis { Analysis }
import ./changes { Gap, Loss }
import ./lowest { CodeName }
import ./movement { Placement }
import ./narrowing { launches_to_compare }
import ./succession { EarlierNames, Pair, all_names, keeps_names }
import ./ties

pub data Differences { losses: List<Loss> = [], gaps: List<Gap> = [] }

// The lowest copies of some code that both releases have.
data CodePair { code: CodeName, before: Placement, after: Placement }

// The program is in 32 launches, and so is each piece of its named code, and any anonymous code.
pub spec fn is_seen_enough(program: Analysis) -> Bool {
  program.observation_count >= 32
    and every _, placement in program.lowest_code { placement.addresses.size >= 32 }
}

// The lowest copies can't be compared, or they have lost bits or places.
spec fn may_have_narrowed(before: Placement, after: Placement) -> Bool {
  min(before.addresses.size, after.addresses.size) < 32 or narrowing.find(before, after) is not none
}

// Anonymous code, or named code that kept its name and that the baseline couldn't match.
spec fn goes_by_lowest_copy(code: CodeName, before: Analysis, after: Analysis) -> Bool {
  match code {
    :anonymous => true
    :named(name) =>
      before.unmatched.any(region => region.identity == name) and all_names(after).has(name)
  }
}

pub spec fn has_doubtful_code(before: Analysis, after: Analysis) -> Bool {
  any code, placement in after.lowest_code {
    goes_by_lowest_copy(code, before, after)
      and before.lowest_code.get(code) is some(earlier)
      and may_have_narrowed(earlier, placement)
  }
}

pub fn compare(before: Analysis, after: Analysis, names: EarlierNames) -> Differences {
  proved require every region in all_names(after) {
    if all_names(before).has(region) { names.get(region) == region }
  }

  claim if min(before.observation_count, after.observation_count) < 32 {
    result.gaps.has(:small_sample)
  }

  claim if has_doubtful_code(before, after) { result.losses.size > 0 or result.gaps.size > 0 }
  claim if identical(before, after) and keeps_names(names) {
    result.losses == [] and (result.gaps == [] or not is_seen_enough(after))
  }

  if min(before.observation_count, after.observation_count) < launches_to_compare {
    return Differences { gaps: [:small_sample] }
  }

  pairs = succession.moving_pairs(before, after, names)
  code = code_pairs(before, after, names)
  prove if has_doubtful_code(before, after) {
    code.any(pair => may_have_narrowed(pair.before, pair.after))
  }

  prove if identical(before, after) and keeps_names(names) and is_seen_enough(after) {
    every pair in code {
      pair.before.addresses.size >= 32 and pair.after.addresses.size >= 32
    }
  }

  Differences {
    losses: narrowings(pairs) + lowest_narrowings(code) + ties.find(pairs),
    gaps: too_rare(code),
  }
}

fn narrowings(pairs: [Pair]) -> List<Loss> {
  claim if every pair in pairs { pair.before == pair.after } { result == [] }

  pairs.filter_map(pair => Loss.narrowed(pair.region, try narrowing.find(pair.before, pair.after)))
}

// Anonymous code, and the named code that the baseline couldn't match.
fn code_pairs(before: Analysis, after: Analysis, names: EarlierNames) -> List<CodePair> {
  claim if identical(before, after) and keeps_names(names) {
    every pair in result {
      pair.before == pair.after and after.lowest_code.get(pair.code) == pair.after
    }
  }

  claim every code, placement in after.lowest_code {
    if goes_by_lowest_copy(code, before, after)
        and before.lowest_code.get(code) is some(earlier)
        and (if code is :named(name) { names.get(name) == name }) {
      result.has(CodePair { code, before: earlier, after: placement })
    }
  }

  were_unmatched = Set.of(before.unmatched.map(region => region.identity))
  after.lowest_code.filter_map((code, placement) => {
    earlier: CodeName = match code {
      :anonymous => :anonymous
      :named(region) => :named(try names.get(region))
    }

    if earlier is :named(region) and not were_unmatched.has(region) { return none }
    CodePair { code, before: try before.lowest_code.get(earlier), after: placement }
  })
}

fn lowest_narrowings(pairs: [CodePair]) -> List<Loss> {
  claim if every pair in pairs { pair.before == pair.after } { result == [] }

  pairs.filter_map(
    pair => Loss.lowest_narrowed(pair.code, try narrowing.find(pair.before, pair.after))
  )
}

fn too_rare(pairs: [CodePair]) -> List<Gap> {
  pairs
    .filter(
      pair => min(pair.before.addresses.size, pair.after.addresses.size) < launches_to_compare
    )
    .map(pair => Gap.too_rare(pair.code))
}
