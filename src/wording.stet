// Words each finding as one line.
import ./analysis { Doubt, Fault }
import ./changes { Gap, Loss }
import ./movement { launches_to_count, launches_to_judge }
import ./narrowing { Narrowing, Places, launches_to_compare }

// Lists the bits that are set, as in "12-39,41".
pub fn bit_ranges(bits: u64) -> Text {
  var ranges = List<(Int, Int)>()
  for bit in 0..64 {
    if not movement.has_bit(bits, bit) { continue }
    if edit ranges.last() is some(range) and range.1 == bit - 1 {
      range.1 = bit
    } else {
      ranges.push((bit, bit))
    }
  }

  if ranges.is_empty() { return "none" }
  ranges.map(((low, high)) => if low == high { "{low}" } else { "{low}-{high}" }).join(",")
}

pub fn describe_fault(fault: Fault) -> Text {
  match fault {
    :fixed(region) => "{region.title()} has the same address in every launch"
    :repeats(region) => "{region.title()} keeps returning to one address"
    :few_bits(region, bits, minimum) =>
      "{region.title()} moves in only {bits} bits, under the minimum of {minimum}"
    :writable(code) => code.description()
  }
}

pub fn describe_doubt(doubt: Doubt) -> Text {
  match doubt {
    :too_few_launches => "it takes {launches_to_judge} observations to judge whether a region moves"
    :too_few_to_count => "it takes {launches_to_count} observations to count bits"
    :unmatched_code(region) => "{region.title()} has code, and couldn't be matched"
    :may_be_fixed(region) => "{region.title()} has the same address whenever it's there"
    :may_repeat(region) => "{region.title()} is often at one address, and couldn't be matched"
    :always_taken(address) => "one region or another is at 0x{address.hex(1)} in every launch"
    :often_taken(address) => "one region or another is often at 0x{address.hex(1)}"
  }
}

pub fn describe_loss(loss: Loss) -> Text {
  match loss {
    :new_fault(fault) => describe_fault(fault)
    :more_writable(increase) =>
      "{increase.code.description()}: {increase.after} mappings, up from {increase.before}"
    :narrowed(region, how) => "{region.title()} {describe_narrowing(how)}"
    :lowest_narrowed(:anonymous, how) => "the lowest anonymous code {describe_narrowing(how)}"
    :lowest_narrowed(:named(region), how) =>
      "the lowest copy of {region.title()} {describe_narrowing(how)}"
    :tied(first, second) => "{second.title()} now keeps a constant distance from {first.title()}"
  }
}

fn describe_narrowing(how: Narrowing) -> Text {
  match how {
    :lost_bits(bits, _) => "no longer moves in bits {bit_ranges(bits)}"
    :fewer_places(Places { before, after, launches }) =>
      "had {before} places in {launches} launches, and now has {after}"
  }
}

pub fn describe_gap(gap: Gap) -> Text {
  match gap {
    :other_name(earlier) =>
      "it's compared with the baseline's {earlier.title()}, which has another name"
    :new_doubt(doubt) => describe_doubt(doubt)
    :small_sample => "it takes {launches_to_compare} observations of each release to compare bits"
    :too_rare(:anonymous) => "anonymous code is in too few launches to compare"
    :too_rare(:named(region)) => "{region.title()} is in too few launches to compare"
    :no_longer_matched(region) => "{region.title()} can no longer be matched across launches"
    :unclear_successor(region) => "{region.title()} can't be told from others with like names"
    :program_gone => "the program is in the baseline, but wasn't running this time"
  }
}
