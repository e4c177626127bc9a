// What comparing a program with its baseline can find.
import ./analysis { Doubt, Fault }
import ./increases { Increase }
import ./lowest { CodeName }
import ./narrowing { Narrowing }
import ./programs { Role }
import ./regions { Identity }

pub type Loss =
  | new_fault(Fault)
  | more_writable(Increase)
  | narrowed(Identity, Narrowing)
  | lowest_narrowed(CodeName, Narrowing)
  | tied(Identity, Identity)

// The loss of places that goes unreported while this one counts.
pub fn Loss.hidden(self) -> Loss? {
  match self {
    :narrowed(region, :lost_bits(_, places)) => :narrowed(region, :fewer_places(try places))
    :lowest_narrowed(code, :lost_bits(_, places)) =>
      :lowest_narrowed(code, :fewer_places(try places))
    else => none
  }
}

// Something that couldn't be compared, and so might hide a loss.
pub type Gap =
  | other_name(earlier: Role)
  | new_doubt(Doubt)
  | small_sample
  | too_rare(CodeName)
  | no_longer_matched(Identity)
  | unclear_successor(Identity)
  | program_gone

// What has changed in one program. `added` and `removed` have nothing to be compared with.
pub data Change {
  role: Role,
  is_new: Bool = false,
  losses: List<Loss> = [],
  gaps: List<Gap> = [],
  added: List<Identity> = [],
  removed: List<Identity> = [],
}

// It has one of the gaps that no rule can accept.
pub spec fn lacks_observations(change: Change) -> Bool {
  change.gaps.has(:small_sample)
    or change.gaps.has(:new_doubt(:too_few_launches))
    or change.gaps.has(:new_doubt(:too_few_to_count))
}
