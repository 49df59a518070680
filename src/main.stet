// winnow: deletes simulation checkpoints to fit a budget. README.md describes the commands.
import cli
import io
import settings
import system
import ./costs { Time }
import ./durability
import ./failures { Failures }
import ./family { Family, Run, is_newest_complete, must_stay }
import ./history { Inconsistency }
import ./layout { BadLayout }
import ./plan { Plan }
import ./refusal { Refusal }
import ./removal { is_removing_number }
import ./report
import ./seal
import ./slips
import ./survey
import ./wanted { Entry }

// The command is a prune, and `root` is the folder that it names.
spec fn is_pruned(root: io.Folder) -> Bool {
  any cli.read<Command>(_, _, _, _, _) returned command {
    command is :prune(folder, _, _) and any io.Folder.open_to_edit(path) returned opened {
      path == folder.path() and identical(opened, root)
    }
  }
}

// The command is a plan, and `root` is the folder that it names.
spec fn is_previewed(root: io.Folder) -> Bool {
  any cli.read<Command>(_, _, _, _, _) returned command {
    command is :plan(folder, _, _) and any io.Folder.open_to_read(path) returned opened {
      path == folder.path() and identical(opened, root)
    }
  }
}

// There's one listing, so what's saved after it is never inspected.
claim before survey.list(root) {
  (is_pruned(root) or is_previewed(root)) and survey.list never called
}

claim before survey.first_look(root, listing) {
  any survey.list(listed) returned found { identical(listed, root) and identical(found, listing) }
}

spec fn is_quick() -> Bool {
  any cli.read<Command>(_, _, _, _, _) returned command {
    command is :plan(_, _, options) | :prune(_, _, options) and options.quick
  }
}

// No piece is read until the request has been tried on the family as it looks by its sizes.
claim before survey.read_all(_, _) { slips.check returned _ }

// Every piece is read before the last look, unless it's --quick.
claim before survey.read_all(_, _) { not is_quick() }
claim before survey.current_family(_, _) { is_quick() or survey.read_all returned _ }

spec fn were_found_in(root: io.Folder, findings: survey.Findings) -> Bool {
  (survey.read_all never called and any survey.first_look(inspected, _) returned found {
    identical(inspected, root) and identical(found, findings)
  })
    or (any survey.read_all(inspected, _) returned found {
      identical(inspected, root) and identical(found, findings)
    })
    or any survey.read_chosen(inspected, _, _) returned found {
      identical(inspected, root) and identical(found, findings)
    }
}

// Each later pass is given what an earlier one found in the same folder.
claim before survey.read_all(root, findings) { were_found_in(root, findings) }
claim before survey.current_family(root, findings) { were_found_in(root, findings) }
claim before survey.read_chosen(root, findings, _) { were_found_in(root, findings) }

// Only what the latest plan keeps is picked to be read with --quick.
claim before survey.read_chosen(_, _, unread) {
  last plan.make(planned, _, _) returned chosen and every address in unread {
    any at, checkpoint in planned.checkpoints {
      checkpoint.address == address and chosen.kept.get(at) == true
    }
  }
}

// I'm never told to restart from a checkpoint whose digests haven't been checked.
claim before report.describe(planned, _, _, chosen) {
  every part in chosen.parts {
    planned.checkpoints.get(part.restart.checkpoint)?.depth == :digests
  }
}

// Nor is a checkpoint retired unless its run's newest ones have had theirs checked.
claim before removal.retire(_, _) {
  last plan.make(planned, _, _) returned _ and every checkpoint in planned.checkpoints {
    not (checkpoint.depth == :sizes and is_newest_complete(planned, checkpoint))
  }
}

// Every plan is for the latest survey, with the command line's entries and budget.
claim before plan.make(planned, asked, budget) {
  last survey.current_family(_, _) returned found
    and identical(planned, found)
    and any cli.read<Command>(_, _, _, _, _) returned command {
      match command {
        :plan(_, named, options) | :prune(_, named, options) =>
          identical(asked, named[..]) and budget == options.budget.bytes
        :seal(_, _) => false
      }
    }
}

// No plan is made for an empty request, as when the list has been emptied by mistake.
claim before plan.make(planned, asked, _) { asked.size + planned.listed.size > 0 }

// A checkpoint is only retired from the folder that was surveyed, if the latest plan drops it. So
// it's no branch point, it wasn't write-protected, and its run has a later complete one.
claim before removal.retire(root, address) {
  is_pruned(root)
    and (every survey.current_family(surveyed, _) returned _ { identical(surveyed, root) })
    and last plan.make(planned, _, _) returned chosen
    and any at, checkpoint in planned.checkpoints {
      checkpoint.address == address
        and chosen.kept.get(at) == false
        and not must_stay(planned, checkpoint)
    }
}

// Nor before the family has been put on the disk.
claim before removal.retire(root, _) {
  any durability.sync(synced) returned _ { identical(synced, root) }
}

// Nothing is deleted unless its name is a retired one, and its folder has been synced.
claim before io.Folder.remove_tree(folder, name, _) {
  is_removing_number(name) and last io.Folder.sync(folder, "") returned _
}

// No rename comes after the sweep has begun, so that sync was later than every rename.
claim before io.Folder.rename_new(_, _, _, _, _) { removal.sweep never called }
claim never uses io.Folder.remove_tree except [removal.sweep]

// That folder is a run of the family, and the request has been met.
claim before io.Folder.remove_tree(folder, _, _) {
  last plan.make(planned, _, _) returned _ and any io.Folder.subfolder(root, name) returned opened {
    identical(opened, folder) and is_pruned(root) and planned.runs.any(each => each.name == name)
  }
}

// What's printed is the report on the latest plan.
claim before io.write_stdout(text) {
  last plan.make(planned, asked, budget) returned chosen
    and last report.describe(a, b, c, d) returned described
    and identical((a, b, c, d), (planned, asked, budget, chosen))
    and text == described.bytes
}

// There's no other way to rename or delete, and no way to overwrite a file.
claim never uses io.Folder.rename_new except [removal.retire]

claim never uses files except [
  files.read,
  io.Folder.open_to_edit,
  io.Folder.lock,
  io.Folder.sync,
  io.Folder.sync_tree,
  io.File.sync,
  io.Folder.save_new,
  io.Folder.rename_new,
  io.Folder.remove_tree,
]

// Deletes simulation checkpoints to fit a budget, and keeps those that make recomputing cheapest.
type Command =
  | seal(checkpoint: cli.File, Seal)  // record a finished checkpoint's time and pieces
  // print what would stay, and change nothing
  | plan(family: cli.File, wanted: List<Entry>, Options)
  | prune(family: cli.File, wanted: List<Entry>, Options)  // remove the checkpoints that don't stay

data Seal {
  time: Time,               // the simulation time that it holds
  pieces: seal.PieceCount,  // how many files the simulation should have written
}

data Options {
  budget: Budget,  // the space for all checkpoints, such as 500G or 2TiB
  quick: Bool,     // check the digests of only the restart points and each run's newest checkpoint
}

type Budget { bytes: Int } where bytes >= 0

Budget is Shown, FromText {
  misfit = "must be a size, such as 500G or 2TiB"

  fn text(self) -> Text { "{@bytes}" }

  fn read(text: Str) -> Budget? {
    Budget { bytes: try settings.SizeBase.decimal.parse_size(text) }
  }
}

Command is cli.Cli
Options is cli.Cli { budget as "--budget SIZE", quick as "--quick" }
Seal is cli.Cli { time as "--time TIME", pieces as "--pieces COUNT" }

// The exit codes.
const refused: u8 = 1
const misused: u8 = 2
const io_failed: u8 = 3

// All that the latest plan drops has been retired.
spec fn has_carried_out_plan() -> Bool {
  last plan.make(planned, _, _) returned chosen
    and removal.has_retired_all_but(planned, chosen.kept)
}

fn run(command: Command) {
  claim if succeeds and command is :prune(_, _, _) { has_carried_out_plan() }

  match command {
    :seal(checkpoint, options) => {
      seal.seal(io.Folder.open_to_edit(checkpoint.path()), options.time, options.pieces)
    }
    :plan(family, named, options) => {
      check_has_request(family.path(), named)
      preview(io.Folder.open_to_read(family.path()), named, options)
    }
    :prune(family, named, options) => {
      check_has_request(family.path(), named)
      prune(io.Folder.open_to_edit(family.path()), named, options)
    }
  }
}

fn preview(root: io.Folder, named: [Entry], options: Options) {
  claim never uses files except [files.read, io.Folder.lock]

  _lock = lock(root, shared: true)
  budget = options.budget.bytes
  (family, chosen) = settle(root, examine(root, named, options), named, budget)
  io.write_stdout(report.describe(family, named, budget, chosen))
}

fn prune(root: io.Folder, named: [Entry], options: Options) {
  claim if succeeds { has_carried_out_plan() }

  _lock = lock(root, shared: false)
  budget = options.budget.bytes
  findings = examine(root, named, options)

  // A checkpoint that was just copied in may exist only in memory. It has to be on the disk before
  // an older one is given up for it.
  durability.sync(root)

  (family, chosen) = settle(root, findings, named, budget)

  // The report comes before the slow part. The space is freed even if nobody is reading, or if some
  // checkpoint couldn't be retired.
  var failures = Failures.new()
  failures.attempt(() => removal.retire_all_but(root, family, chosen.kept))
  failures.attempt(() => io.write_stdout(report.describe(family, named, budget, chosen)))
  failures.attempt(() => removal.sweep(root, family))
  failures.raise_first()
}

// Takes the first look, and reads every piece unless it's --quick. That's all that the option does,
// since from here on each checkpoint's depth says whether it has been read. The reading can take
// hours, so a slip is refused before it. With --quick, the first plan sees to that.
fn examine(root: io.Folder, named: [Entry], options: Options) -> survey.Findings {
  listing = survey.list(root)
  listed = check_request(root, listing.runs, named)
  findings = survey.first_look(root, listing)
  if options.quick { return findings }

  slips.check(findings.family_at_outset(listed), named, options.budget.bytes)
  survey.read_all(root, findings)
}

// Takes the last look, and makes the plan. If that takes an unread checkpoint on trust, it has to
// be read, which can take hours or show damage, so the look and the plan are both made again. This
// ends, since no checkpoint is read twice, and after a full reading there's only one round.
fn settle(
  root: io.Folder,
  take first: survey.Findings,
  named: [Entry],
  budget: Int,
) -> (Family, Plan) {
  var findings = first
  loop {
    family = survey.current_family(root, findings)
    check_not_empty(named, family.listed)
    chosen = plan.make(family, named, budget)
    unread = chosen.taken_on_trust(family)
    if unread.is_empty() { return (family, chosen) }

    findings = survey.read_chosen(root, findings, unread)
  }
}

type Locked {}

// It doesn't wait, since a job may hold the lock for days while scheduled prunes pile up.
fn lock(root: io.Folder, shared: Bool) -> io.Lock {
  root.lock(wait: 0s, shared: shared) catch io.Error { reason: :busy, .. } { fail Locked {} }
}

type NothingWanted {}

// With no entry and no list, the command line is wrong, whatever else the family holds. But a
// missing folder is a failure to read, since its list may be on a disk that isn't mounted.
fn check_has_request(family: Path, named: [Entry]) {
  if named.is_empty() and io.Folder.open_to_read(family).stat(wanted.file_name) is none {
    fail NothingWanted {}
  }
}

fn check_not_empty(named: [Entry], listed: [Entry]) {
  if named.is_empty() and listed.is_empty() { fail NothingWanted {} }
}

// Catches a mistyped run or a bad list, and returns the list.
fn check_request(root: io.Folder, runs: [Run], named: [Entry]) -> List<Entry> {
  known = Set.of(runs.map(each => each.name))
  for entry in named {
    if not known.has(entry.run) { fail Inconsistency.no_such_run(entry.run) }
  }

  listed = layout.standing_list(root, runs)
  check_not_empty(named, listed)
  listed
}

fn stop(exit_code: u8, message: Str) -> u8 {
  io.report(exit_code, "winnow: {system.unquoted_line(message)}")
}

fn main() -> u8 {
  // A prune that exits with 0 has carried out its plan.
  claim if result == 0 {
    has_carried_out_plan()
      or not any cli.read<Command>(_, _, _, _, _) returned command { command is :prune(_, _, _) }
  }

  // A command that's refused has renamed and deleted nothing.
  claim if result == refused or result == misused {
    io.Folder.rename_new never called and io.Folder.remove_tree never called
  }

  command = cli.read<Command>("winnow") catch e { return cli.report(e) }
  run(command) catch e {
    return match e {
      seal.Refusal(refusal) => stop(refused, "can't seal the checkpoint: {refusal.message()}")
      NothingWanted(_) => {
        stop(misused, "nothing is wanted, on the command line or in FAMILY/{wanted.file_name}")
      }
      Locked(_) => stop(refused, "the family is locked by another program")
      BadLayout(mistake) => stop(refused, mistake.message())
      Inconsistency(inconsistency) => stop(refused, inconsistency.message())
      Refusal(refusal) => stop(refused, report.explain(refusal))
      io.Error(failure) => stop(io_failed, failure.unquoted())
    }
  }

  0
}
