// The two ways to read the pieces between the looks. In both, a checkpoint that's gone or has
// changed loses its sighting, so the last look puts it in doubt.
part of survey

// A checkpoint with no sighting is in doubt, so this keeps a later one from being removed.
spec fn has_no_newcomer(findings: Findings, earlier: Findings) -> Bool {
  every address, _ in findings.latest { earlier.latest.has(address) }
}

// Reads every checkpoint that passed for complete at the first look. Nothing has been planned yet,
// and all that's said of a checkpoint comes from this reading, so one that was overwritten before
// its turn can count as it is now. It only has to have the same time, since another would make it a
// later save, which the costs at the outset may not cover.
pub fn read_all(root: io.Folder, take findings: Findings) -> Findings {
  claim if succeeds {
    every address, seen in result.latest {
      (was_found(root, address, seen) and seen.checkpoint.depth == :digests)
        or seen.checkpoint.condition is not :complete(_)
    }
  }

  claim if succeeds { has_no_newcomer(result, old findings) }

  var latest = Map<Address, Sighting>()
  for address, earlier in findings.latest {
    :complete(time) = earlier.checkpoint.condition else {
      latest[address] = earlier
      continue
    }

    seen = inspect(root, address, :digests) catch e {
      if is_change(e) { continue }
      fail e
    }

    if seen.checkpoint.time() == time { latest[address] = seen }
  }

  Findings { ..findings, latest }
}

// For --quick, reads the checkpoints that a plan has taken on trust. The others are held to their
// fingerprints from the first look, so these are too. Otherwise whether an overwritten checkpoint
// is left alone would depend on whether some plan happened to pick it.
pub fn read_chosen(root: io.Folder, take findings: Findings, unread: [Address]) -> Findings {
  claim if succeeds {
    every address, seen in result.latest {
      was_found(root, address, seen)
        or ((old findings).latest.get(address) is some(earlier) and identical(earlier, seen))
    }
  }

  claim if succeeds { has_no_newcomer(result, old findings) }

  by_run = findings.latest.keys().group_by(address => address.run)
  var latest = findings.latest, pending = unread.reversed()
  while pending.pop() is some(address) {
    if latest.get(address)?.checkpoint.depth != :sizes { continue }

    earlier = latest.swap_remove(address)
    seen = inspect(root, address, :digests) catch e {
      if is_change(e) { continue }
      fail e
    }

    if seen.fingerprint != earlier?.fingerprint { continue }
    latest[address] = seen

    // The one before would take its place. If that were left to the next plan, a long streak of
    // corrupt checkpoints would cost a look at the whole family for each.
    if seen.checkpoint.condition is :damaged(time, _)
        and last_complete(latest, by_run[address.run], time) is some(stand_in) {
      pending.push(stand_in)
    }
  }

  Findings { runs: findings.runs, outset: findings.outset, latest }
}

// A tie goes to the one that's first in the map.
fn last_complete(sightings: Map<Address, Sighting>, among: [Address], until: Time) -> Address? {
  candidates = among.filter_map(address => {
    at = try sightings.position(address)
    :complete(time) = sightings.value_at(at).checkpoint.condition else return none
    if time <= until { (address, (time, -at)) } else { none }
  })

  (last, _) = try candidates.max_by(((_, rank)) => rank)
  last
}
