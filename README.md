# winnow

Deletes simulation checkpoints to fit a space budget. You name the moments or stretches that you
expect to revisit, and it keeps the checkpoints that make the longest recomputation shortest, across
a branching family of runs. It runs on Linux. Build it with `stet release -o out/winnow`.

    winnow seal CHECKPOINT --time TIME --pieces COUNT         # once a checkpoint is written
    winnow plan FAMILY --budget SIZE [--quick] [WANTED...]    # prints what would stay
    winnow prune FAMILY --budget SIZE [--quick] [WANTED...]   # prints the same, and removes the rest

## An example

This makes a run whose later stretches cost more, and a branch from it:

```sh
checkpoint() {
  mkdir -p sims/$1/t$2
  for piece in 0 1; do head -c 500000 /dev/urandom > sims/$1/t$2/piece.$piece; done
  winnow seal sims/$1/t$2 --time $2 --pieces 2
}
for time in 0 1 2 3 4 5; do checkpoint base $time; done
for time in 3 4; do checkpoint hot $time; done
printf '0 0\n1 1\n2 4\n3 20\n4 100\n5 400\n' > sims/base/costs.txt
printf '2 0\n3 30\n4 200\n' > sims/hot/costs.txt
echo base/t2 > sims/hot/parent.txt
rm sims/base/t3/piece.1

winnow prune sims --budget 4.1M base@3.5 base@4.5 hot@3.5
```
```text
action  checkpoint  time      size  note
remove  base/t0        0    1.0 MB
remove  base/t1        1    1.0 MB
keep    base/t2        2    1.0 MB  branch point; restart point
remove  base/t3        3  500.3 kB  damaged: piece.1 is missing
keep    base/t4        4    1.0 MB  restart point
keep    base/t5        5    1.0 MB  newest
remove  hot/t3         3    1.0 MB
keep    hot/t4         4    1.0 MB  newest

wanted    restart from  core-hours
base@3.5  base/t2            56.00
base@4.5  base/t4           150.00
hot@3.5   base/t2           115.00

Keep 4 (4.0 MB of 4.1 MB) and remove 4 (3.5 MB). The longest recomputation is 150.00 core-hours.
```

## What you can want

| Entry | What it wants |
|-|-|
| `RUN@TIME` | One moment. |
| `RUN@FROM..TO` | Every moment from FROM to TO, both included. It may begin in the run's parent, or further back. |
| `RUN@FROM..` | The same, as far as the run has reached. That's the last time in its `costs.txt`, and for a branch at least its branch time. |

Name entries on the command line, or keep a standing list in `FAMILY/wanted.txt`, one to a line, with
`#` for comments. The list's entries come after the command line's. It counts as it is at the last
look, so you can add to it while the pieces are being read. Some editors leave a file missing or half
written for an instant as they save it, so edit it under `flock -s FAMILY` if a prune may be due.

The report cuts a stretch into parts, at each complete survivor in its past. A part's cost is that of
getting from its restart point to its end, and counts as a recomputation. A time that its run hasn't
reached is refused on the command line, but in the list it waits, and keeps no checkpoint. To go on
with the example, here's a list and the rows for it:

```sh
printf 'base@3..7  # the merger\nhot@6\n' > sims/wanted.txt
winnow plan sims --budget 4.1M
```
```text
wanted     restart from  core-hours
base@3..4  base/t2            96.00
base@4..5  base/t4           300.00
base@5..7  not reached            -
hot@6      not reached            -
```

A stretch over 1,000 checkpoints adds well under a second, or a few in a family of 10,000.
Time and memory grow with the square of its length, so one over 10,000 takes about 40 s and 3 GB. A past
that several entries share is planned for once, so the whole history of 100 branches takes about a second.
Otherwise time grows in step with the family: 1,000 runs of 100 small checkpoints take about 15 s.

## A family on disk

Each folder in the family is a run, and each folder in a run is a checkpoint.

| File | What it holds |
|-|-|
| `wanted.txt` | The standing list, if you keep one. It's never changed, and doesn't count toward the budget. |
| `RUN/costs.txt` | Lines of a simulation time and the core-hours used so far. A cost between two lines is interpolated. They have to run from the branch time to the run's complete checkpoints and its wanted moments, so add a checkpoint's line before you seal it. |
| `RUN/parent.txt` | For a branch, the checkpoint that it began from, as `RUN/CHECKPOINT`. **That's what protects a branch point,** so write it when you make the branch. |
| `RUN/CHECKPOINT/checkpoint.json` | `{"time": 2.5, "pieces": [{"name": "piece.0", "size": 500000, "sha256": "…"}]}`. `seal` writes it, or your simulation can, after the pieces. |

A `parent.txt` anywhere else, as in `variants/hot`, `base/hot` or `.hot`, would protect nothing. So
`plan` and `prune` refuse the family and name the file, whatever it says. These don't count, so **a
branch that's kept in one of these places has no protection:**
- A piece that its checkpoint's manifest lists.
- Anything in `lost+found`, in a `RUN/.removing-NUMBER` leftover, or behind a link.
- In any other folder whose name begins with a dot, anything but a file directly inside. So
  `.snapshot/daily/hot/parent.txt` stops nothing. If such a folder can't be read, it's passed over,
  unless it's part of a checkpoint.

Without `--quick`, `plan` and `prune` read every piece, on all cores, so they take as long as reading
the family does. A checkpoint is **complete** if its files are just those in its manifest, with the
right sizes and digests, and only then is it a restart point. It's **damaged** if a piece is missing
or mismatched. It's **left alone** if it has no valid manifest, holds an unlisted file, is being
written, or is damaged with no later complete one in its run.

A checkpoint is **write-protected** if its folder, a folder inside it or its run's folder lacks the
owner's write permission, as after `chmod -R a-w`. That holds for root too, but read-only files alone
protect nothing. It stays, with `write-protected` as its last note, and is otherwise judged as above.
If you protect it after prune's last look, but before its rename, it still stays. That counts as a
failed rename, so the report says `remove` and prune exits with 3.

## What stays

1. Branch points, each run's newest complete checkpoint, and whatever is write-protected or left alone.
2. Those that make the longest recomputation shortest, and then the other wanted ones, longest first.
   Of two moments or parts that cost exactly the same, the one that's first in the report gets the room.
3. While there's room, other complete checkpoints, spread by computing cost, and then damaged ones.

All of these count toward the budget. `2T` is 2×10¹² bytes, and `2TiB` is 2×2⁴⁰. If the budget is too
small, or a wanted moment has no restart point, nothing is removed.

A slip is refused before any piece is read: a time that its run hasn't reached, a `parent.txt` that
names no checkpoint, or a budget that's too small even if every checksum is right. The refusal names the
budget that would do in that case, and a wrong checksum may later raise it.

Before anything goes, what the plan relies on is synced to the disk. A file that needn't be read, such
as a colleague's log, stops nothing if it's unreadable. A piece that has to be read does, and is named.

Each checkpoint that goes is renamed to `RUN/.removing-NUMBER`, and the rename is synced before any
piece is deleted. If a prune is cut short, the next one deletes what's left. If one checkpoint can't
be renamed or deleted, the others still go, and prune exits with 3 and names the first that failed.

Simulations can go on saving during a prune, which plans as if they had paused when it began:
- A checkpoint that's saved later stays, as `left alone; saved during the check`, and takes nothing
  from the budget. The last line then ends like this: `Saved meanwhile and not counted: 30 (600.0 MB).`
- One that was half saved stays too, and counts at the size that it had.
- A run has reached only as far as its `costs.txt` had.

Once a prune has read the pieces, it looks at every file again. It sees new branches then, and leaves
alone an older checkpoint that has changed meanwhile, even by `cp -p`. But it can't see a job that's
reading or restoring an old checkpoint, or a branch or an overwrite that comes after that last look,
so run those under `flock -s FAMILY COMMAND`. On a network disk, that lock may only hold on one
machine, so prune from that machine alone.

| Exit code | Meaning |
|-|-|
| 0 | Done. |
| 1 | Refused, as for a small budget, contradictory records, a bad line in the list, a misplaced `parent.txt` or a held lock. Nothing has changed. |
| 2 | The command line is wrong, or neither it nor the list has an entry. |
| 3 | The family's folder is missing, or reading, renaming, deleting or printing failed. A prune may be partly done, and can be run again. |

## Planning and pruning with `--quick`

With `--quick`, a checkpoint passes for complete if its files are just those in its manifest, with the
listed sizes. Only **the restart points and each run's newest checkpoint** have their pieces read, so
you're still never sent to a corrupt checkpoint, and never lose a run's newest complete one. If one of
those has a wrong checksum, the ones before it are read, back to a complete one, and the plan is made
again. On an undamaged family, the report and the removals are those of a full reading.

**It saves time** when those checkpoints are a small share of the bytes: when most of the family goes,
or when you want only a few moments. If they're 5% of 50 TB, then at 1.4 GB a second ten hours become
half an hour. That's for each budget that you try, since nothing is remembered between commands. It
saves little if you want long stretches and have room for most of them, since every survivor inside a
stretch is a restart point. On tiny checkpoints it saves nothing, since it plans at least twice.

**It can miss** a wrong checksum, or a piece that can't be read, in any other checkpoint:
- One that goes has no `damaged` note, so you lose that warning of a failing disk.
- One that stays, as a branch point, as write-protected or in spare room, looks sound in the report.
  In spare room, **it may be kept while a sound one is removed** that a full reading would have kept.
- The budget that a refusal asks for can turn out to be too small.

So run a full `plan` now and then, and before you restart from a checkpoint that no report has named.
A missing piece, or one of the wrong size, is always found.

## Limits

- **Records are believed.** No simulation's own file headers are read, so a piece that was wrong before it
  was sealed goes unseen. A mistyped time in a manifest can cost a run its real newest checkpoint. A last
  line that's cut short, in `costs.txt`, `wanted.txt` or `parent.txt`, counts if it still makes sense.
- **A branch behind a link in a run protects nothing,** and there's no warning.
- **Without `flock -s`, a checkpoint that's in use can go,** such as one that's being read or restored.
- **A branch point that changes during a prune gets it refused.** `chmod -R a-w` counts as a change. A
  new branch from a checkpoint that was saved during the prune is refused too. The next prune passes.
- **A new hard link changes every checkpoint that shares the piece.** So a simulation that links one
  unchanged piece into each checkpoint can't save during a prune without having them all left alone.
- **A colleague's checkpoint in your run is renamed even if it can't be deleted.** It then frees nothing
  and isn't counted, and each prune exits with 3 until somebody deletes it.
- **A tie goes to the entry that's named first,** even if the other would gain far more.
- **`--quick` can keep a corrupt checkpoint and remove a sound one,** as above. It reads more whenever it
  has to plan again, and may then remove some that it read. With 1% corrupt, it reads nearly twice as much.
- **An empty mount point isn't a missing folder.** With no entry named, it gives "nothing is wanted" and 2.
- **On a disk that has no `flock`, it can't run.** It exits with 3, saying that the disk or system doesn't
  support that.

## What's proved, and what isn't

All of this is about the family as it was read, without what was saved meanwhile. An older checkpoint that
changes during the reading must stay and is no restart point, which can make a plan much worse. With
`--quick`, "complete" takes in any unread checkpoint that has the right files and sizes.

**Proved** of every plan:
- It keeps every branch point, each run's newest complete checkpoint, and every write-protected one.
- It drops only checkpoints that wouldn't fit, and that have a later complete one in their run.
- Every wanted moment, alone or in a stretch, is in a row with a restart point. The only exception is
  a moment in the list that its run hasn't reached, which waits.
- A row's restart point is a complete survivor in the past of every moment in the row. So it's never
  a sibling run's, or one that the parent saved after the fork.
- A row's cost is the sum of what each run spent on the way from the restart point to the row's end.
  No other survivor would be cheaper for the whole row.
- No moment in a row costs more than the row does, as long as interpolated costs never fall.
- A refusal only blames the budget, or a lack of restart points, when no choice of survivors would do.
  For one that comes before a full reading, that's only tested.

**Checked on every run,** before anything is renamed:
- The survivors fit the budget, and include a restart point for every wanted moment that doesn't wait.
- No other choice that fits, and keeps what must stay, has a shorter longest recomputation.

The check is proved, stretches included. The search for the survivors is only tested, so a wrong
answer from it would stop the program.

**Proved** of the program:
- Without `--quick`, a checkpoint is only called complete if its pieces' measured sizes and digests
  match its manifest, and no change to it was seen between the reading and the last look.
- With `--quick`, the same holds for every restart point in the report, and for each run's newest
  complete checkpoint before anything is renamed.
- The first look reads no piece, and a full reading only begins once the check for slips has passed.
- With `--quick`, each plan only picks its own survivors for reading. That doesn't limit how much is read
  in all, since a wrong checksum or a change to an older checkpoint can lead to another plan.
- A checkpoint is never removed unless its name was in the family's first listing.
- A checkpoint is left alone if it's found to hold a file that its manifest doesn't name, apart from
  the manifest itself and a draft of it, `.checkpoint.json.*`.
- A plan is only made if the search for a misplaced `parent.txt` found none.
- The plan is for the folder, the budget and the entries on the command line, and for the list as it
  was at the last look. It has at least one entry, and the report is made from it.
- Only checkpoints that the plan drops are renamed, each to `.removing-NUMBER` in its own run, and
  only if a second check has just found that it isn't write-protected.
- A prune that exits with 0 has renamed all of them. One that exits with 1 or 2 has renamed and
  deleted nothing.
- Nothing is deleted except under `.removing-NUMBER` in one of the family's runs, once there's a plan
  and that run's folder has been synced since the last rename.
- `plan` changes no file, with or without `--quick`.

**Only tested:**
- What the proofs start from: parsing the command line, listing the folders, reading `parent.txt`,
  `costs.txt` and `wanted.txt`, searching for a misplaced `parent.txt`, measuring pieces, adding up a
  checkpoint's size, and telling which checkpoints are write-protected.
- The costs that are interpolated between two lines of `costs.txt`, and that they never fall.
- Sealing, the lock, what the report prints of a plan, and the budget that a refusal asks for.
- That only the list's entries are marked as able to wait, that a stretch is cut just at its
  survivors, and the order of the rows.
- That a checkpoint is left alone if it's open for writing, and that a change to a file is seen. That
  rests on the disk's change times, so it can miss a write in the same clock tick as the file's
  previous change, or one that a network disk reports late.
- That a prune goes on when another program moves or changes a checkpoint, and that no branch point
  is lost when a run is moved, even to or from a wrong folder.
- That `--quick` finds missing pieces and wrong sizes, does just what a full reading does if no checksum
  is wrong, and otherwise has the same longest recomputation.
- That `--quick` reads nothing that goes, if no checksum is wrong and the family only gains checkpoints.
- That saves during a prune change neither what goes nor what's read, and the size that a half-saved
  checkpoint counts at. Generated families are compared with the same ones at rest.
- That the check for slips catches them, and refuses nothing that a full reading would accept.
- That the sync covers what a plan relies on, and passes over what can't be opened.
- How long a plan takes.
- That contradictory records are refused, and sound ones aren't.
- The choice among plans with the same longest recomputation, and the use of spare room. Generated
  families are compared with a model that tries every set of survivors.
- That all that was renamed gets deleted, and that one failure doesn't hold up the rest.
- That kills, power cuts, disk faults and a second prune leave no checkpoint half deleted under its
  own name. These run on a simulated disk.
