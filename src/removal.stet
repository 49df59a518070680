// Removes checkpoints in two steps. Retiring renames one out of use, all at once. Sweeping deletes
// the pieces of whatever has been retired, by this run or by one that was cut short. Neither step
// writes any data, so both work on a full disk. Both go on past a failure and report it at the
// end, or one leftover that can't be deleted would keep every prune from freeing any space.
import io
import ./failures { Failures }
import ./family { Address, Family }
import ./inspection
import ./pieces

// A survey ignores names that begin with a dot, and so does a shell's `*`.
const retired_prefix = ".removing-"

// README.md's words, for claims.
pub spec fn is_removing_number(name: Str) -> Bool {
  any number: Int { name == ".removing-{number}" }
}

fn retired_name(number: Int) -> Text { "{retired_prefix}{number}" }

// Any other name is the user's own, however it begins.
pub fn is_retired_name(name: Str) -> Bool {
  claim result == is_removing_number(name)

  name.strip_prefix(retired_prefix)?.to_int() is some(number) and name == retired_name(number)
}

pub spec fn has_retired_all_but(family: Family, kept: [Bool]) -> Bool {
  every at, checkpoint in family.checkpoints {
    kept.get(at) == true or retire(_, checkpoint.address) returned _
  }
}

// Retires every checkpoint that isn't kept. All of them go before any is swept, since a sweep is
// slow, and the plan would grow stale meanwhile.
pub fn retire_all_but(root: io.Folder, family: Family, kept: [Bool]) {
  claim if succeeds { has_retired_all_but(family, kept) }

  var failures = Failures.new()
  for index, checkpoint in family.checkpoints {
    if not kept[index] { failures.attempt(() => retire(root, checkpoint.address)) }
  }

  failures.raise_first()
}

fn retire(root: io.Folder, address: Address) {
  // It renames that checkpoint alone, within its run, to a name that the sweep takes.
  claim before io.Folder.rename_new(folder, from, to, _, into) {
    (any io.Folder.subfolder(top, name) returned opened {
      identical(top, root) and name == address.run and identical(opened, folder)
    })
      and from == address.name
      and is_removing_number(to)
      and into is none
  }

  claim before io.Folder.rename_new(_, _, _, _, _) {
    last inspection.is_write_protected(top, looked_at, _) returned false
      and identical(top, root)
      and looked_at == address
  }

  claim if succeeds { io.Folder.rename_new returned _ }

  // Protection may have been added while the plan was being made.
  if inspection.is_write_protected(root, address, pieces.list(root.subfolder(address.path()))) {
    fail root.error(address.path(), :denied)
  }

  run = root.subfolder(address.run)
  stat = run.stat(address.name) else fail run.error(address.name, :missing)

  // Unlike the old name, a number can't make the new one too long. The inode's is nearly always
  // free, but a leftover keeps its number when the family is copied.
  var number = stat.inode
  while run.stat(retired_name(number)) is not none { number = number +% 1 }
  run.rename_new(address.name, retired_name(number), durable: false)
}

pub fn sweep(root: io.Folder, family: Family) {
  // It relies on no earlier sync, and renames nothing after its own.
  claim before io.Folder.remove_tree(run, _, _) { last io.Folder.sync(run, "") returned _ }
  claim never uses io.Folder.rename_new

  var failures = Failures.new()
  for run in family.runs { failures.attempt(() => sweep_run(root.subfolder(run.name))) }

  failures.raise_first()
}

fn sweep_run(run: io.Folder) {
  retired = run.list_names().filter(name => is_retired_name(name))

  // The renames have to be on the disk first, or a power cut could bring back a checkpoint's name
  // without all of its pieces. That goes for an earlier run's renames too.
  run.sync()

  var failures = Failures.new()
  for name in retired {
    failures.attempt(() => run.remove_tree(name, durable: false))
  }

  // One sync serves for them all, where one for each could take minutes in a large suite.
  if not retired.is_empty() { failures.attempt(() => run.sync()) }

  failures.raise_first()
}
