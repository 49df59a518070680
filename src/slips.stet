// The early check, which refuses a slip before hours go into reading the pieces.
import ./allotment
import ./demand { Demand }
import ./family { Family }
import ./history { History, Inconsistency, find_contradictions }
import ./refusal { Refusal }
import ./wanted { Entry }

// Refuses a request that's hopeless even if the unread checkpoints are complete. A wrong checksum
// only takes away a restart point, or adds to what must stay, so `plan.make` would refuse it too.
pub fn check(family: Family, named: [Entry], budget: Int) {
  // A checkpoint that contradicts the records gets the family refused only if it's sound, and the
  // reading has yet to show that. Either way it's no restart point.
  suspects = find_contradictions(family)
  plausible = put_in_doubt(family, suspects)
  demand = Demand.of(plausible, History.of(plausible), named + family.listed) catch e {
    match e {
      // A restart that costs too much to count may turn out to be corrupt.
      Inconsistency(:cost_overflows(_)) => return

      // The contradiction may be what's wrong, and only the reading can tell.
      Refusal(_) if not suspects.is_empty() => return
      else => fail e
    }
  }

  allotment.check_budget(family, demand.chains, budget)
}

// Each keeps its time, since it may be a branch point.
fn put_in_doubt(family: Family, suspects: [Size]) -> Family {
  var plausible = copy family
  for at in suspects {
    edit checkpoint = plausible.checkpoints[at]
    checkpoint.condition = :doubtful(checkpoint.time(), "its time contradicts the records")
  }

  plausible
}
