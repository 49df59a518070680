// Reads a family's folder. The first look notes what's there, and goes by the pieces' sizes.
// Reading them comes next, and can take hours while simulations go on writing. The last look reads
// no piece, so that a plan rests on a fresh view, and it only trusts a finding if that checkpoint
// hasn't changed since.
import file_details
import io
import sha256
import ./costs { Costs, Time }
import ./disturbance { is_change, retry_if_disturbed }
import ./family { Address, Checkpoint, Condition, Depth, Family, Run }
import ./inspection
import ./layout { BadLayout }
import ./manifest
import ./outset { Outset, Sighting }
import ./pieces
import ./strays

// What's in the family as the command begins.
pub type Listing { pub readonly runs: List<Run>, addresses: List<Address> }

data Finding { fingerprint: [u8; 32], sighting: Sighting }

fn Finding.condition(self) -> read Condition { @sighting.checkpoint.condition }

pub type Findings { pub readonly outset: Outset, by_address: Map<Address, Finding> }

spec fn was_found(root: io.Folder, address: Address, finding: Finding) -> Bool {
  any inspect_one(top, inspected, _) returned found {
    identical(top, root) and inspected == address and identical(found, finding)
  }
}

// A checkpoint with no finding is in doubt, so this keeps a later one from being removed.
spec fn has_no_newcomer(findings: Findings, earlier: Findings) -> Bool {
  every address, _ in findings.by_address { earlier.by_address.has(address) }
}

// The names come before the costs, since a checkpoint's line is added before it's sealed.
pub fn list(root: io.Folder) -> Listing {
  found = layout.addresses(root)
  Listing { runs: runs(root, run => layout.costs_of(root, run)), addresses: found }
}

// The first look.
pub fn inspect(root: io.Folder, listing: Listing) -> Findings {
  claim pieces.measure never called
  claim if succeeds {
    every address, finding in result.by_address {
      was_found(root, address, finding) and listing.addresses.has(address)
    }
  }

  var by_address = Map<Address, Finding>()
  for address in listing.addresses {
    by_address[address] = retry_if_disturbed(() => inspect_one(root, address, :sizes)) catch e {
      if is_change(e) { continue }  // It's no longer there.
      fail e
    }
  }

  var sightings = by_address.map((_, finding) => finding.sighting)
  just_sealed = sealed_since(root, listing, sightings)
  by_address.retain((address, _) => not just_sealed.has(address))
  for edit sighting in sightings {
    if just_sealed.has(sighting.checkpoint.address) {
      sighting.checkpoint.condition = Condition.changed()
    }
  }

  Findings { outset: Outset { runs: listing.runs, sightings }, by_address }
}

// Finds the checkpoints whose lines of costs have been added since the listing. They were half
// saved when the command began, though they're complete by now.
fn sealed_since(root: io.Folder, listing: Listing, sightings: [Sighting]) -> Set<Address> {
  costs_then = costs_by_run(listing.runs)
  var costs_now = Map<Text, Costs>(), found = Set<Address>()
  for sighting in sightings {
    :complete(time) = sighting.checkpoint.condition else continue
    address = sighting.checkpoint.address
    if costs_then.get(address.run)?.spent_by(time) is not none { continue }

    latest = costs_now.get_or_insert_by(address.run, () => layout.costs_of(root, address.run))
    if latest.spent_by(time) is not none { found.add(address) }
  }

  found
}

fn costs_by_run(known: [Run]) -> Map<Text, Costs> { Map.of(known, run => (run.name, run.costs)) }

// Reads the pieces of every checkpoint that passed for complete at the first look. One that now has
// another time, or is gone, loses its finding, so the last look will say that it changed.
pub fn read_all(root: io.Folder, take findings: Findings) -> Findings {
  claim if succeeds {
    every address, finding in result.by_address {
      (was_found(root, address, finding) and finding.sighting.checkpoint.depth == :digests)
        or finding.condition() is not :complete(_)
    }
  }

  claim if succeeds { has_no_newcomer(result, old findings) }

  var by_address = Map<Address, Finding>()
  for address, earlier in findings.by_address {
    :complete(time) = earlier.condition() else {
      by_address[address] = earlier
      continue
    }

    finding = inspect_one(root, address, :digests) catch e {
      if is_change(e) { continue }
      fail e
    }

    if finding.sighting.checkpoint.time() == time { by_address[address] = finding }
  }

  Findings { outset: findings.outset, by_address }
}

// Reads the pieces of these checkpoints, which the first look went over by their sizes. One that
// has changed since then loses its finding, so the last look will say that it changed.
pub fn read_in_full(root: io.Folder, take findings: Findings, unread: [Address]) -> Findings {
  claim if succeeds {
    every address, finding in result.by_address {
      was_found(root, address, finding)
        or ((old findings).by_address.get(address) is some(earlier) and identical(earlier, finding))
    }
  }

  claim if succeeds { has_no_newcomer(result, old findings) }

  by_run = findings.by_address.keys().group_by(address => address.run)
  var by_address = findings.by_address, pending = unread.reversed()
  while pending.pop() is some(address) {
    if by_address.get(address)?.sighting.checkpoint.depth != :sizes { continue }

    earlier = by_address.swap_remove(address)
    finding = inspect_one(root, address, :digests) catch e {
      if is_change(e) { continue }
      fail e
    }

    if finding.fingerprint != earlier?.fingerprint { continue }
    by_address[address] = finding

    // The one before would take its place. If that were left to the next plan, a long streak of
    // corrupt checkpoints would cost a look at the whole family for each.
    if finding.condition() is :damaged(time, _)
        and latest_complete(by_address, by_run[address.run], time) is some(stand_in) {
      pending.push(stand_in)
    }
  }

  Findings { outset: findings.outset, by_address }
}

// A tie goes to the one that's first in the map.
fn latest_complete(by_address: Map<Address, Finding>, among: [Address], until: Time) -> Address? {
  candidates = among.filter_map(address => {
    at = try by_address.position(address)
    :complete(time) = by_address.value_at(at).condition() else return none
    if time <= until { (address, (time, -at)) } else { none }
  })

  (latest, _) = try candidates.max_by(((_, rank)) => rank)
  latest
}

spec fn is_folder_of(root: io.Folder, address: Address, folder: io.Folder) -> Bool {
  any io.Folder.subfolder(top, path) returned opened {
    identical(top, root) and path == address.path() and identical(opened, folder)
  }
}

fn inspect_one(root: io.Folder, address: Address, depth: Depth) -> Finding {
  claim before inspection.condition_of(folder, _, how) {
    is_folder_of(root, address, folder) and how == depth and fingerprint returned _
  }

  claim fingerprint.calls.size <= 1
  claim if succeeds {
    last inspection.condition_of returned condition
      and identical(condition, result.condition())
      and last fingerprint returned result.fingerprint
      and result.sighting.checkpoint.depth == depth
  }

  folder = root.subfolder(address.path())
  entries = pieces.list(folder)

  // This comes before the pieces are read, so that a change during the reading shows too.
  before = fingerprint(folder, entries)
  var sighting = sighting_of(root, address, folder, entries)
  sighting.checkpoint.condition = inspection.condition_of(folder, entries, depth)
  sighting.checkpoint.depth = depth
  Finding { fingerprint: before, sighting }
}

// The checkpoint is in doubt until the caller gives it a condition.
fn sighting_of(
  root: io.Folder,
  address: Address,
  folder: io.Folder,
  entries: [io.Entry],
) -> Sighting {
  stat = folder.stat() else fail root.error(address.path(), :missing)
  bytes = bytes_in(entries) else fail root.error(address.path(), :too_large)
  is_write_protected = inspection.is_write_protected(root, address, entries)
  Sighting {
    checkpoint: Checkpoint {
      address,
      bytes,
      condition: Condition.changed(),
      depth: :sizes,
      is_write_protected,
    },
    inode: (stat.device, stat.inode),
    manifest: entries.first_where(entry => entry.name == manifest.file_name)?.stat,
  }
}

spec fn was_seen(root: io.Folder, findings: Findings, sighting: Sighting) -> Bool {
  any look_again(top, _, earlier) returned seen {
    identical(top, root) and identical(earlier, findings) and identical(seen, sighting)
  }
}

// The last look.
pub fn current_family(root: io.Folder, findings: Findings) -> Family {
  claim if succeeds {
    last strays.first(top) returned stray and identical(top, root) and stray is none
  }

  // One that's in doubt stays whatever else is said of it.
  claim if succeeds {
    every checkpoint in result.checkpoints {
      checkpoint.condition is :doubtful(_, _) or any look_again(top, _, earlier) returned seen {
        identical(top, root)
          and identical(earlier, findings)
          and identical(checkpoint, Checkpoint { ..seen.checkpoint, bytes: checkpoint.bytes })
      }
    }
  }

  // The list is read afresh, from the same folder.
  claim if succeeds {
    last layout.standing_list(top, _) returned listed
      and identical(top, root)
      and identical(listed, result.listed)
  }

  var sightings = List<Sighting>()
  for address in layout.addresses(root) {
    invariant every sighting in sightings { was_seen(root, findings, sighting) }

    sighting = retry_if_disturbed(() => look_again(root, address, findings)) catch e {
      if is_change(e) { continue }  // It's no longer there.
      fail e
    }

    sightings.push(sighting)
  }

  // These are read last, so that a branch or an entry that's added during the listing is seen too.
  // But a run has only got as far as it had at the outset.
  costs_then = costs_by_run(findings.outset.runs)
  found = runs(root, run => costs_then.get(run) else Costs.empty())
  findings.outset.family_now(found, sightings, layout.standing_list(root, found))
}

fn look_again(root: io.Folder, address: Address, findings: Findings) -> Sighting {
  claim before fingerprint(folder, _) { is_folder_of(root, address, folder) }

  // Unless it's in doubt, it's as it was found, and its fingerprint is still the same.
  claim if succeeds {
    result.checkpoint.address == address
      and (result.checkpoint.condition is :doubtful(_, _)
        or (findings.by_address.get(address) is some(found)
          and identical(found.condition(), result.checkpoint.condition)
          and result.checkpoint.depth == found.sighting.checkpoint.depth
          and last fingerprint returned now
          and now == found.fingerprint))
  }

  folder = root.subfolder(address.path())
  entries = pieces.list(folder)
  var sighting = sighting_of(root, address, folder, entries)
  found = findings.by_address.get(address) else return sighting
  if fingerprint(folder, entries) != found.fingerprint { return sighting }

  edit checkpoint = sighting.checkpoint
  checkpoint.condition = found.condition()
  checkpoint.depth = found.sighting.checkpoint.depth

  // A job may have opened a piece since it was found, and not have written to it yet.
  if checkpoint.condition is not :doubtful(_, _)
      and inspection.being_written(folder, entries) is some(why) {
    checkpoint.condition = :doubtful(checkpoint.time(), why)
  }

  sighting
}

// Stands for a listing, since those of a whole family could be too large to keep. A writer can put
// a file's modification time back, as `cp -p` does, but not its change time.
fn fingerprint(folder: io.Folder, entries: [io.Entry]) -> [u8; 32] {
  var hash = sha256.Sha256.new()
  for entry in entries {
    stat = entry.stat
    hash.add("{entry.name}\0{stat.kind} {stat.size} {stat.modified} {stat.inode} ")
    if file_details.metadata_in(folder, entry.name) is some(now) { hash.add("{now.changed}") }
    hash.add("\0")
  }

  hash.digest()
}

fn bytes_in(entries: [io.Entry]) -> Size? {
  var total = Size(0)
  for entry in entries {
    if entry.stat.kind == :file { total = try Size.of(try entry.stat.size.checked_add(total)) }
  }

  total
}

// A run that's renamed as it's being read would seem to be gone, or to have no parent, and so would
// give up its branch point. So the runs only count if the same folders are still there afterward.
fn runs<E>(root: io.Folder, costs_for: fn(Str) -> Costs fails E) -> List<Run> {
  retry_if_disturbed(() => {
    folders = layout.run_folders(root)
    found = folders.map(((name, _)) => {
      Run { name, parent: layout.parent_of(root, name), costs: costs_for(name) }
    })

    if strays.first(root) is some(path) { fail BadLayout.stray_parent(path) }
    if layout.run_folders(root) != folders { fail root.error("", :changed) }
    found
  })
}
