// Compares the last look with the first, so that a plan can be made as if the simulations had
// paused at the outset, when the command began.
import ./family { Address, Family, Landmarks, Run }
import ./sighting { Sighting }
import ./wanted { Entry }

// Returns the family that's there now, with all that has been saved since the outset set apart. A
// checkpoint that was half saved then has the size that it had, unless a reading has since told its
// condition.
pub fn family_now(
  outset: [Sighting],
  now: [Sighting],
  take runs: List<Run>,
  take listed: List<Entry>,
) -> Family {
  claim identical(result.runs, old runs) and identical(result.listed, old listed)
  claim every checkpoint in result.checkpoints {
    checkpoint.condition is :doubtful(_, _)
      or any sighting in now { identical(checkpoint, sighting.checkpoint) }
  }

  half_saved = half_saved_in(outset)
  origins = origins_in(outset, now, half_saved)
  branch_points = Set.of(runs.filter_map(run => run.parent))
  var family = Family { runs, checkpoints: [], listed }
  for at, origin in origins {
    var checkpoint = copy now[at].checkpoint
    if origin is some(earlier) {
      if half_saved[earlier] and checkpoint.condition is :doubtful(_, _) {
        checkpoint.bytes = outset[earlier].checkpoint.bytes
      }

      family.checkpoints.push(checkpoint)
    } else {
      checkpoint.condition = :doubtful(none, "saved during the check")

      // A new branch makes it part of the family, which is then refused, since it has no time.
      if branch_points.has(checkpoint.address) {
        family.checkpoints.push(checkpoint)
      } else {
        family.saved_meanwhile.push(checkpoint)
      }
    }
  }

  // A save may end by renaming its folder as the last look passes, or by moving its pieces out.
  found = Set.of(origins.filter_map(origin => origin))
  for at, earlier in outset {
    if half_saved[at] and not found.has(at) {
      family.checkpoints.push(earlier.checkpoint.changed())
    }
  }

  family
}

// Says of each checkpoint whether it was unfinished, with no later complete one in its run.
fn half_saved_in(outset: [Sighting]) -> List<Bool> {
  then = Family { runs: [], checkpoints: outset.map(seen => seen.checkpoint) }
  landmarks = Landmarks.of(then)
  then.checkpoints.map(checkpoint => {
    checkpoint.condition is not :complete(_) and not landmarks.has_complete_after(checkpoint)
  })
}

// Returns which checkpoint of the outset each of these is, if any. One that has been renamed takes
// its past with it, so a new folder only inherits by name from one that's gone.
fn origins_in(outset: [Sighting], now: [Sighting], half_saved: [Bool]) -> List<Size?> {
  var by_inode = Map<(Int, Int), Size>(), by_address = Map<Address, Size>()
  for at, earlier in outset {
    by_inode[earlier.inode] = at
    by_address[earlier.checkpoint.address] = at
  }

  var origins = now.map(sighting => {
    at = try by_inode.get(sighting.inode)
    if half_saved[at] or outset[at].manifest == sighting.manifest { at } else { none }
  })

  found = Set.of(origins.filter_map(origin => origin))
  for at, sighting in now {
    if origins[at] is none
        and by_address.get(sighting.checkpoint.address) is some(namesake)
        and not found.has(namesake) {
      origins[at] = namesake
    }
  }

  origins
}
