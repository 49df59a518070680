// Finds out what a family holds. The first look notes what's there, and goes by the pieces' sizes.
// Reading them comes next, and can take hours while simulations go on writing. The last look reads
// no piece, so that a plan rests on a fresh view, and it only trusts a sighting if that checkpoint
// hasn't changed since.
import io
import ./costs { Costs, Time }
import ./disturbance { is_change, retry_if_disturbed }
import ./family { Address, Family, Run }
import ./layout { BadLayout }
import ./outset
import ./pieces
import ./sighting { Sighting, inspect, look_again }
import ./strays
import ./wanted { Entry }

part reading

// The runs and the checkpoints' names as the command begins, before any checkpoint is opened.
pub type Listing { pub readonly runs: List<Run>, addresses: List<Address> }

// `runs` and `outset` are the family at the first look, and never change. `latest` begins with the
// same sightings, and a reading replaces them. A checkpoint that it lacks has changed or is new, so
// the last look puts it in doubt.
pub type Findings { runs: List<Run>, outset: List<Sighting>, latest: Map<Address, Sighting> }

pub fn Findings.family_at_outset(self, take listed: List<Entry>) -> Family {
  Family { runs: @runs, checkpoints: @outset.map(seen => seen.checkpoint), listed }
}

spec fn was_found(root: io.Folder, address: Address, seen: Sighting) -> Bool {
  any inspect(top, inspected, _) returned found {
    identical(top, root) and inspected == address and identical(found, seen)
  }
}

// The names come before the costs, since a checkpoint's line is added before it's sealed.
pub fn list(root: io.Folder) -> Listing {
  addresses = layout.addresses(root)
  Listing { runs: runs(root, run => layout.costs_of(root, run)), addresses }
}

pub fn first_look(root: io.Folder, listing: Listing) -> Findings {
  claim pieces.measure never called
  claim if succeeds {
    every address, seen in result.latest {
      was_found(root, address, seen) and listing.addresses.has(address)
    }
  }

  var sightings = List<Sighting>()
  for address in listing.addresses {
    invariant every seen in sightings {
      was_found(root, seen.checkpoint.address, seen)
        and listing.addresses.has(seen.checkpoint.address)
    }

    seen = retry_if_disturbed(() => inspect(root, address, :sizes)) catch e {
      if is_change(e) { continue }  // It's no longer there.
      fail e
    }

    sightings.push(seen)
  }

  just_sealed = sealed_since(root, listing, sightings)
  var findings = Findings { runs: listing.runs, outset: [], latest: Map() }
  for seen in take sightings {
    address = seen.checkpoint.address
    if just_sealed.has(address) {
      findings.outset.push(Sighting { ..seen, checkpoint: seen.checkpoint.changed() })
    } else {
      findings.latest[address] = seen
      findings.outset.push(seen)
    }
  }

  findings
}

// Finds the checkpoints whose lines of costs have been added since the listing. They were half
// saved when the command began, though they're complete by now.
fn sealed_since(root: io.Folder, listing: Listing, sightings: [Sighting]) -> Set<Address> {
  costs_then = costs_by_run(listing.runs)
  var costs_now = Map<Text, Costs>(), found = Set<Address>()
  for seen in sightings {
    :complete(time) = seen.checkpoint.condition else continue
    address = seen.checkpoint.address
    if costs_then.get(address.run)?.spent_by(time) is not none { continue }

    latest = costs_now.get_or_insert_by(address.run, () => layout.costs_of(root, address.run))
    if latest.spent_by(time) is not none { found.add(address) }
  }

  found
}

fn costs_by_run(known: [Run]) -> Map<Text, Costs> { Map.of(known, run => (run.name, run.costs)) }

spec fn was_seen_again(root: io.Folder, findings: Findings, seen: Sighting) -> Bool {
  any look_again(top, address, earlier) returned found {
    identical(top, root)
      and identical(earlier, findings.latest.get(address))
      and identical(found, seen)
  }
}

// The last look.
pub fn current_family(root: io.Folder, findings: Findings) -> Family {
  claim if succeeds {
    last strays.first(top) returned stray and identical(top, root) and stray is none
  }

  // A complete or damaged checkpoint is just as the last look saw it, and so counts at that size.
  // One that's in doubt stays whatever else is said of it.
  claim if succeeds {
    every checkpoint in result.checkpoints {
      checkpoint.condition is :doubtful(_, _)
        or any look_again(top, address, earlier) returned seen {
          identical(top, root)
            and identical(earlier, findings.latest.get(address))
            and identical(checkpoint, seen.checkpoint)
        }
    }
  }

  // The list is read afresh, from the same folder.
  claim if succeeds {
    last layout.standing_list(top, _) returned listed
      and identical(top, root)
      and identical(listed, result.listed)
  }

  var sightings = List<Sighting>()
  for address in layout.addresses(root) {
    invariant every seen in sightings { was_seen_again(root, findings, seen) }

    seen = retry_if_disturbed(
      () => look_again(root, address, findings.latest.get(address))
    ) catch e {
      if is_change(e) { continue }  // It's no longer there.
      fail e
    }

    sightings.push(seen)
  }

  // These are read last, so that a branch or an entry that's added during the listing is seen too.
  // But a run has only got as far as it had at the outset.
  costs_then = costs_by_run(findings.runs)
  found = runs(root, run => costs_then.get(run) else Costs.empty())
  outset.family_now(findings.outset, sightings, found, layout.standing_list(root, found))
}

// A run that's renamed as it's being read would seem to be gone, or to have no parent, and so would
// give up its branch point. So the runs only count if the same folders are still there afterward.
fn runs<E>(root: io.Folder, costs_for: fn(Str) -> Costs fails E) -> List<Run> {
  retry_if_disturbed(() => {
    folders = layout.run_folders(root)
    found = folders.map(((name, _)) => {
      Run { name, parent: layout.parent_of(root, name), costs: costs_for(name) }
    })

    if strays.first(root) is some(path) { fail BadLayout.stray_parent(path) }
    if layout.run_folders(root) != folders { fail root.error("", :changed) }
    found
  })
}
