# winnow

A long simulation saves checkpoints, which are folders of files, or *pieces*, that it can restart from.
When they outgrow the disk, winnow deletes some of them to fit a budget. You name the moments that you
expect to revisit, and it keeps the checkpoints that make the longest recomputation as short as it can be.
It works on a *family* of runs, in which one run may branch from another's checkpoint. It runs on Linux.

    winnow seal CHECKPOINT --time TIME --pieces COUNT         # record a checkpoint once it's written
    winnow plan FAMILY --budget SIZE [--quick] [WANTED...]    # print what would stay
    winnow prune FAMILY --budget SIZE [--quick] [WANTED...]   # print the same, and remove the rest

## An example

Start in this folder. Build the program, put it on your path, and move to an empty folder:

```sh
stet release -o out/winnow
export PATH="$PWD/out:$PATH"
cd "$(mktemp -d)"
```

Make a run whose later stretches cost more, and a branch from it. Damage one checkpoint, and then prune
the family to 4.1 MB, with three moments wanted:

```sh
checkpoint() {
  mkdir -p sims/$1/t$2
  for piece in 0 1; do head -c 500000 /dev/urandom > sims/$1/t$2/piece.$piece; done
  winnow seal sims/$1/t$2 --time $2 --pieces 2
}
for time in 0 1 2 3 4 5; do checkpoint base $time; done
for time in 3 4; do checkpoint hot $time; done
printf '0 0\n1 1\n2 4\n3 20\n4 100\n5 400\n' > sims/base/costs.txt
printf '2 0\n3 30\n4 200\n' > sims/hot/costs.txt
echo base/t2 > sims/hot/parent.txt
rm sims/base/t3/piece.1

winnow prune sims --budget 4.1M base@3.5 base@4.5 hot@3.5
```

The report says what became of each checkpoint, where to restart for each moment, and what that costs:

```text
action  checkpoint  time      size  note
remove  base/t0        0    1.0 MB
remove  base/t1        1    1.0 MB
keep    base/t2        2    1.0 MB  branch point; restart point
remove  base/t3        3  500.3 kB  damaged: piece.1 is missing
keep    base/t4        4    1.0 MB  restart point
keep    base/t5        5    1.0 MB  newest
remove  hot/t3         3    1.0 MB
keep    hot/t4         4    1.0 MB  newest

wanted    restart from  core-hours
base@3.5  base/t2            56.00
base@4.5  base/t4           150.00
hot@3.5   base/t2           115.00

Keep 4 (4.0 MB of 4.1 MB) and remove 4 (3.5 MB). The longest recomputation is 150.00 core-hours.
```

## A family on disk

Each folder in the family is a run, and each folder in a run is a checkpoint.

| File | What it holds |
|-|-|
| `RUN/costs.txt` | Each line has a simulation time and the core-hours used so far. A cost between two lines is interpolated. The lines have to run from the branch time to the run's complete checkpoints and its wanted moments, so add a checkpoint's line before you seal it. |
| `RUN/parent.txt` | A branch names the checkpoint that it began from here, as `RUN/CHECKPOINT`. **That's what protects a branch point,** so write it when you make the branch. |
| `RUN/CHECKPOINT/checkpoint.json` | This is the *manifest*, such as `{"time": 2.5, "pieces": [{"name": "piece.0", "size": 500000, "sha256": "…"}]}`. `seal` writes it, or your simulation can, after the pieces. |
| `wanted.txt` | This is your standing list of what you want, if you keep one. It's never changed, and doesn't count toward the budget. |

A checkpoint is **complete** if its files are just those in its manifest, with the right sizes and
checksums, and only then can it be a restart point. It's **damaged** if a piece is missing or mismatched.
It's **left alone** if it has no valid manifest, holds an unlisted file, is being written, or is damaged
with no later complete one in its run.

A checkpoint is **write-protected** if its folder, a folder inside it or its run's folder lacks the owner's
write permission, as after `chmod -R a-w`. That holds for root too, but read-only files alone protect
nothing. It stays, with `write-protected` as its last note, and is otherwise judged as above.

A `parent.txt` in any other place, such as `variants/hot`, `base/hot` or `.hot`, would protect nothing. So
`plan` and `prune` refuse the family and name the file, unless it's a piece that its checkpoint's manifest
lists. The limits below give the places that aren't searched.

## What you can want

| Entry | What it wants |
|-|-|
| `RUN@TIME` | It wants one moment. |
| `RUN@FROM..TO` | It wants a *stretch*: every moment from FROM to TO, both included. That may begin in the run's parent, or further back. |
| `RUN@FROM..` | It wants a stretch as far as the run has reached. That's the last time in its `costs.txt`, and for a branch at least its branch time. |

Name entries on the command line, or put them in `wanted.txt`, one to a line, with `#` for comments. The
list's entries come after the command line's. A time that its run hasn't reached is refused on the command
line, but in the list it waits, and keeps no checkpoint.

The report cuts a stretch into parts, at each complete survivor in its past. A part's cost is that of getting
from its restart point to its end, and counts as a recomputation. To go on with the example, here's a list,
and the report's rows for it:

```sh
printf 'base@3..7  # the merger\nhot@6\n' > sims/wanted.txt
winnow plan sims --budget 4.1M
```
```text
wanted     restart from  core-hours
base@3..4  base/t2            96.00
base@4..5  base/t4           300.00
base@5..7  not reached            -
hot@6      not reached            -
```

## What stays

The budget is given out in this order. A budget of `2T` is 2×10¹² bytes, and `2TiB` is 2×2⁴⁰.

1. Branch points, each run's newest complete checkpoint, and whatever is write-protected or left alone stay.
2. Next come the restart points that make the longest recomputation shortest, and then those that shorten
   the others, longest first. Of two moments or parts that cost exactly the same, the one that's first in
   the report gets the room, even if the other would gain far more.
3. While there's room, other complete checkpoints stay, spread by computing cost, and then damaged ones.

If a wanted moment has no restart point, nothing is removed. The same goes if the budget is too small, and
the refusal then names one that would do.

## How a prune goes

`plan` takes the first three of these steps, and `prune` takes all four.

1. **The first look** lists the family, and goes by the pieces' sizes. A slip is refused before any piece
   is read: a time that its run hasn't reached, a `parent.txt` that names no checkpoint, or a budget that's too
   small even if every checksum is right. A wrong checksum may later raise the budget that's needed.
2. **The reading** checks every piece's checksum, so it takes as long as reading the family does. It goes
   through the checkpoints one at a time, and reads each one's pieces on all cores. A piece that can't be read
   stops the command, and is named. A file that needn't be read, such as a colleague's log, stops nothing.
3. **The last look** lists every file again, and the plan is made from that. So new branches and edits to your
   list count until then, and an older checkpoint that has changed meanwhile, even by `cp -p`, is left alone.
4. **The removal** only begins once what the plan relies on has been synced to the disk. Each checkpoint that
   goes is renamed to `RUN/.removing-NUMBER`, and the rename is synced before any piece is deleted. If a prune
   is cut short, the next one deletes these leftovers.

If one checkpoint can't be renamed or deleted, the others still go, and prune exits with 3 and names the first
that failed. One that you write-protect after the last look still stays, and counts as such a failure, so its
row says `remove`.

Simulations can go on saving during a prune, which plans as if they had paused when it began. A run has
reached only as far as it had then, and a checkpoint that was half saved stays, at the size that it had. One
that's saved later stays as `left alone; saved during the check`, and takes nothing from the budget. The
report then ends with a sentence such as `Saved meanwhile and not counted: 30 (600.0 MB).`

| Exit code | Meaning |
|-|-|
| 0 | The command is done. |
| 1 | It was refused, as for a small budget, contradictory records, a bad line in the list, a misplaced `parent.txt` or a held lock. Nothing has changed. |
| 2 | The command line is wrong, or neither it nor the family's list has an entry. |
| 3 | The family's folder is missing, or reading, renaming, deleting or printing failed. A prune may be partly done, and can be run again. |

## Reading less with `--quick`

With `--quick`, a checkpoint passes for complete if its files are just those in its manifest, with the listed
sizes. Only **the restart points and each run's newest checkpoint** are read, once a plan has picked them. So
you're still never sent to a corrupt checkpoint, and never lose a run's newest complete one. If one of those
has a wrong checksum, the ones before it are read, back to a complete one. The last look and the plan are then
repeated. On an undamaged family, the report and the removals are those of a full reading.

It saves time when those checkpoints are a small share of the bytes. If they're 5% of 50 TB, then at 1.4 GB a
second ten hours become half an hour, for each budget that you try. It saves little if you want long stretches
and have room for most of them, and nothing on tiny checkpoints. Each wrong checksum makes it read more,
perhaps of checkpoints that then go, so with 1% corrupt it reads nearly twice as much.

It always finds a missing piece, or one of the wrong size. But in a checkpoint that it doesn't read, it misses
a wrong checksum or an unreadable piece, and the report calls that checkpoint sound. So you lose that warning
of a failing disk, and **it may keep a corrupt checkpoint in spare room while a sound one is removed.** Run a
full `plan` now and then, and before you restart from a checkpoint that no report has named.

## Limits

- **A checkpoint that's in use can go, unless the job holds the family's lock.** A prune can't see a job that's
  reading or restoring an old checkpoint, or a branch or an overwrite that comes after the last look. Run those
  under `flock -s FAMILY COMMAND`. Do the same to edit the list, since some editors leave a file missing or half
  written for an instant. On a network disk, the lock may only hold on one machine, so prune from that machine
  alone. On a disk with no `flock` at all, `plan` and `prune` can't run, and exit with 3.
- **A branch in one of these places protects nothing, and there's no warning:** behind a link, in
  `lost+found`, in a leftover, or in a folder below one whose name begins with a dot, such as
  `.snapshot/daily/hot`. A folder whose name begins with a dot is also passed over if it can't be read, unless
  it's part of a checkpoint.
- **Records are believed.** No simulation's own file headers are read, so a piece that was wrong before it was
  sealed goes unseen. A mistyped time in a manifest can cost a run its real newest checkpoint. A last line
  that's cut short, in `costs.txt`, `wanted.txt` or `parent.txt`, counts if it still makes sense.
- **An older checkpoint that changes during a prune is no restart point,** which can make the plan much worse.
  If it's a branch point, the prune is refused, as it is for a new branch from a checkpoint that was saved
  during the prune. The next prune passes. A `chmod` counts as a change, and so does a new hard link to a
  piece. So a simulation that links one piece into every checkpoint gets them all left alone when it saves.
- **A change is seen by the disk's change times.** So a prune can miss a write in the same clock tick as the
  file's previous change, or one that a network disk reports late.
- **A colleague's checkpoint in your run is renamed even if it can't be deleted.** It then frees nothing and
  isn't counted, and each prune exits with 3 until somebody deletes it.
- **An empty mount point isn't a missing folder.** With no entry named, it gives "nothing is wanted" and 2.
- **A long stretch is slow to plan,** since time and memory grow with the square of its length. One over 1,000
  checkpoints adds well under a second, or a few in a family of 10,000, but one over 10,000 takes about 40 s and
  3 GB. Otherwise time grows in step with the family. The whole history of 100 branches takes about a second,
  and 1,000 runs of 100 small checkpoints take about 15 s.

## What's proved, and what's only tested

The proofs are about the family as the last look found it, without what was saved meanwhile. With `--quick`,
an unread checkpoint with the right files and sizes counts as complete in them.

These promises are **proved** for every input:

1. **What must stay, stays.** No branch point, newest complete checkpoint or write-protected one is removed, nor
   one that's found to hold an unlisted file, nor one whose name wasn't there at the first look. A checkpoint only
   goes if it wouldn't fit, and its run has a later complete one.
2. **Every wanted moment has a sound restart point,** unless it's in the list and waits. That's the cheapest
   survivor in the past of its whole row, and the row has its true cost. Its checksums were found right, with or
   without `--quick`. So were those of each run's newest complete checkpoint, before anything is renamed.
3. **A checkpoint is renamed out of use before its first piece is deleted,** and its run's folder is synced in
   between. Only those that the plan drops are renamed, and nothing is deleted but a run's `.removing-NUMBER`.
4. **The exit code can be trusted.** A prune that exits with 0 has renamed all that its plan drops. One that
   exits with 1 or 2 has renamed and deleted nothing, and `plan` changes no file.

Two more are **checked on every run,** before anything is renamed. The survivors fit the budget, with each
complete checkpoint at the size that the last look saw, and no other choice that fits and keeps what must stay
has a shorter longest recomputation. The check is proved, but the search for the survivors is only tested, so a
wrong answer from it would stop the program.

The rest is **only tested:**

- Reading the family is tested. That takes in parsing the command line and the records, listing the folders,
  interpolating costs, measuring sizes and checksums, and noticing write protection, a changed file or a
  misplaced `parent.txt`.
- The choice among plans with the same longest recomputation, and the use of spare room, are compared with
  slow models on generated families.
- Generated families also show that `--quick` agrees with a full reading if no checksum is wrong, that saves
  during a prune change neither what goes nor what's read, and that no sound request is taken for a slip.
- Kills, power cuts, disk faults, moved folders and a second prune are tried on a simulated disk. They lose no
  survivor, and leave no checkpoint half deleted under its own name. The next prune deletes any leftovers.
- Sealing, the lock, the report's text, the budget that a refusal names and the speed have ordinary tests.

`stet prove --list-claims` prints the exact claims, and NOTES.md has the finer rules.
