# winnow

Deletes simulation checkpoints to fit a space budget. You name the moments that you expect to
revisit, and it keeps the checkpoints that make the longest recomputation shortest, across a
branching family of runs. It runs on Linux. Build it with `stet release -o out/winnow`.

    winnow seal CHECKPOINT --time TIME --pieces COUNT   # once a checkpoint is written
    winnow plan FAMILY --budget SIZE RUN@TIME...        # prints what would stay
    winnow prune FAMILY --budget SIZE RUN@TIME...       # prints the same, and removes the rest

## An example

This makes a run whose later stretches cost more, and a branch from it:

```sh
checkpoint() {
  mkdir -p sims/$1/t$2
  for piece in 0 1; do head -c 500000 /dev/urandom > sims/$1/t$2/piece.$piece; done
  winnow seal sims/$1/t$2 --time $2 --pieces 2
}
for time in 0 1 2 3 4 5; do checkpoint base $time; done
for time in 3 4; do checkpoint hot $time; done
printf '0 0\n1 1\n2 4\n3 20\n4 100\n5 400\n' > sims/base/costs.txt
printf '2 0\n3 30\n4 200\n' > sims/hot/costs.txt
echo base/t2 > sims/hot/parent.txt
rm sims/base/t3/piece.1

winnow prune sims --budget 4.1M base@3.5 base@4.5 hot@3.5
```
```text
action  checkpoint  time      size  note
remove  base/t0        0    1.0 MB
remove  base/t1        1    1.0 MB
keep    base/t2        2    1.0 MB  branch point; restart point
remove  base/t3        3  500.3 kB  damaged: piece.1 is missing
keep    base/t4        4    1.0 MB  restart point
keep    base/t5        5    1.0 MB  newest
remove  hot/t3         3    1.0 MB
keep    hot/t4         4    1.0 MB  newest

wanted    restart from  core-hours
base@3.5  base/t2            56.00
base@4.5  base/t4           150.00
hot@3.5   base/t2           115.00

Keep 4 (4.0 MB of 4.1 MB) and remove 4 (3.5 MB). The longest recomputation is 150.00 core-hours.
```

## A family on disk

Each folder in the family is a run, and each folder in a run is a checkpoint.

| File | What it holds |
|-|-|
| `RUN/costs.txt` | Lines of a simulation time and the core-hours used so far. A cost between two lines is interpolated. They have to span the run's branch time, its complete checkpoints and its wanted moments, so add a checkpoint's line before you seal it. |
| `RUN/parent.txt` | For a branch, the checkpoint that it began from, as `RUN/CHECKPOINT`. **That's what protects a branch point,** so write it when you make the branch. |
| `RUN/CHECKPOINT/checkpoint.json` | `{"time": 2.5, "pieces": [{"name": "piece.0", "size": 500000, "sha256": "…"}]}`. `seal` writes it, or your simulation can, after the pieces. |

A `parent.txt` anywhere else, as in `variants/hot`, `base/hot` or `.hot`, would protect nothing. So
`plan` and `prune` refuse the family and name the file, whatever it says. These don't count, so **a
branch that's kept in one of these places has no protection:**
- A piece that its checkpoint's manifest lists.
- Anything in `lost+found`, in a `RUN/.removing-NUMBER` leftover, or behind a link.
- In any other folder whose name begins with a dot, anything but a file directly inside. So
  `.snapshot/daily/hot/parent.txt` stops nothing. If such a folder can't be read, it's passed over,
  unless it's part of a checkpoint.

`plan` and `prune` read every piece, on all cores, so they take as long as reading the family does.
A checkpoint is **complete** if its files are just those in its manifest, with the right sizes and
digests, and only then is it a restart point. It's **damaged** if a piece is missing or mismatched.
It's **left alone** if it has no valid manifest, holds an unlisted file, is being written, or is
damaged with no later complete one in its run.

A checkpoint is **write-protected** if its folder, a folder inside it or its run's folder lacks the
owner's write permission, as after `chmod -R a-w`. That holds for root too, but read-only files alone
protect nothing. It stays, with `write-protected` as its last note, and is otherwise judged as above.
If you protect it after prune's last look, but before its rename, it still stays. That counts as a
failed rename, so the report says `remove` and prune exits with 3.

## What stays

1. Branch points, each run's newest complete checkpoint, and whatever is write-protected or left alone.
2. Those that make the longest recomputation shortest, and then the other wanted ones, longest first.
   Of two moments that cost exactly the same, the one that you named first gets the room.
3. While there's room, other complete checkpoints, spread by computing cost, and then damaged ones.

All of these count toward the budget. `2T` is 2×10¹² bytes, and `2TiB` is 2×2⁴⁰. If the budget is too
small, or a wanted moment has no restart point, nothing is removed.

Each checkpoint that goes is renamed to `RUN/.removing-NUMBER`, and the rename is synced before any
piece is deleted. If a prune is cut short, the next one deletes what's left. If one checkpoint can't
be renamed or deleted, the others still go, and prune exits with 3 and names the first that failed.

Simulations can go on saving during a prune. Once it has read the pieces, it looks at every file
again, and leaves alone a checkpoint that has changed meanwhile, even by `cp -p`. But it can't see a
job that's reading or restoring an old checkpoint, or a branch or an overwrite that comes after that
last look, so run those under `flock -s FAMILY COMMAND`. On a network disk, that lock may only hold on
one machine, so prune from that machine alone.

| Exit code | Meaning |
|-|-|
| 0 | Done. |
| 1 | Refused, as for a small budget, contradictory records, a misplaced `parent.txt` or a held lock. Nothing has changed. |
| 2 | The command line is wrong. |
| 3 | Reading, renaming, deleting or printing failed. A prune may be partly done, and can be run again. |

## What's proved, and what isn't

**Proved** of every plan, for the family as it was read:
- It keeps every branch point, each run's newest complete checkpoint, and every write-protected one.
- It drops only checkpoints that wouldn't fit, and that have a later complete one in their run.
- Each wanted moment's restart point is a complete survivor in that moment's own past. So it's never
  a sibling run's, or one that the parent saved after the fork.
- A restart's cost is the sum of what each stretch cost the run that computed it, and no survivor
  would be cheaper. What a run had spent between two lines of its `costs.txt` is only tested.
- The budget, or a lack of restart points, is only blamed when no choice of survivors would do.

**Checked on every run,** before anything is renamed: the survivors fit the budget, every wanted
moment has one, and no other choice that fits and keeps what must stay has a shorter longest
recomputation. The check is proved to cover every complete checkpoint in each moment's past, at its
cost as above. The search that it checks is only tested, and a wrong answer would stop the program.

**Proved** of the program:
- A checkpoint is only called complete if the sizes and digests that were measured in its folder
  match its own manifest, and its fingerprint was the same before they were read and at the last look.
- A checkpoint is left alone if its listing has a file that its manifest doesn't name, apart from
  the manifest itself and a draft of it, `.checkpoint.json.*`.
- A plan is only made if the search for a misplaced `parent.txt` found none. The search itself is
  only tested.
- The plan is for the folder, the budget and the moments on the command line, once that's parsed.
  The report is made from that plan.
- Only checkpoints that the plan drops are renamed, each to `.removing-NUMBER` in its own run, and
  only if a second check has just found that it isn't write-protected.
- A prune that exits with 0 has renamed all of them. One that exits with 1 has renamed and deleted
  nothing.
- Nothing is deleted except under `.removing-NUMBER` in one of the family's runs, once there's a plan
  and that run's folder has been synced since the last rename.
- `plan` changes no file.

**Only tested:**
- Listing the folders, reading `parent.txt` and `costs.txt`, telling which checkpoints are
  write-protected, measuring pieces, sealing and the report's wording.
- That a checkpoint is left alone if it's open for writing, and that a change to a file changes its
  fingerprint. That rests on the disk's change times, so it can miss a write in the same clock tick
  as the file's previous change, or one that a network disk reports late.
- That a prune goes on when another program moves or changes a checkpoint, and that no branch point
  is lost when a run is moved, even to or from a wrong folder.
- That contradictory records are refused, and sound ones aren't.
- The choice among plans with the same longest recomputation, and the use of spare room. Generated
  families are compared with a model that tries every set of survivors.
- That all that was renamed gets deleted, and that one failure doesn't hold up the rest.
- That kills, power cuts, disk faults and a second prune leave no checkpoint half deleted under its
  own name. These run on a simulated disk.
