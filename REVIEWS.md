# Reviews

## 2027-01-09, of 86f7810

Two bugs. Both waste time, and the first also makes a prune keep far worse survivors.

**Tried,** with the built program on a local disk:
- 8,000 random families, against a separate model that tries every set of survivors. They had branches,
  tied times, flat costs, stretches, waiting entries, damage and write protection. Each got a full `plan`
  and a `prune --quick`. There was no wrong answer, and the two agreed whenever no checksum was wrong.
- Links, pipes, copied checkpoints, a family inside another, files cut short, odd manifests, budgets and
  times, a report fed back as the list, 60 killed prunes, and 120 prunes beside a busy writer.
- 100,000 pieces, 2,000,000 lines of costs, and stretches over 1,000 checkpoints of uneven sizes.

Network disks and other users' files weren't tried. Unreadable folders were, on the simulated disk only.

Both bugs' inputs use this helper:

```python
import functools, hashlib, json, os, time

digest = functools.cache(lambda size: hashlib.sha256(bytes(size)).hexdigest())

def save(run, t, size, hours):
    os.makedirs(f"{run}/t{t}")
    with open(f"{run}/costs.txt", "a") as f: f.write(f"{t} {hours}\n")
    with open(f"{run}/t{t}/p", "wb") as f: f.truncate(size)
    piece = {"name": "p", "size": size, "sha256": digest(size)}
    with open(f"{run}/t{t}/checkpoint.json", "w") as f: json.dump({"time": t, "pieces": [piece]}, f)
```

### Bug 1. While a simulation is saving, `--quick` reads up to ten times too much, and prunes badly

**Input.** An undamaged family with room for 5% of it, as in README.md's example of the time saved:

```python
for t in range(1000): save("live/base", t, 20_000_000, t * t)
# Start `winnow prune live --quick --budget 1010M base@0..` here. While it runs:
for t in range(1000, 1030): time.sleep(0.3); save("live/base", t, 20_000_000, t * t)
```

That's a save in about half the time that the 50 survivors take to read. At README.md's scale, it's one
every quarter of an hour, anywhere in the family.

**Right answer.** About 50 checkpoints are read. The ticket says that those that go aren't read. README.md
says that only the restart points and each run's newest are, unless a checksum is wrong, and that
simulations can go on saving. Only two or three saves would then fall within the prune, and the longest
recomputation would be near the 22,000 core-hours of the same family at rest.

**What it did.** It exited with 0 each time. The bytes read are `rchar` in `/proc/PID/io`.

| Saves meanwhile | Checkpoints read | Time | Longest recomputation | The same family at rest |
|-|-|-|-|-|
| None | 50 | 0.7 s | 21,024 | 21,024 |
| Just one | 95 | 1.9 s | 21,495 | 21,048 |
| Every 0.3 s, in five trials | 374 to 514 | 5 to 10 s | 34,255 to 62,899 | 21,805 to 22,341 |

So half an hour becomes four or five hours, and nearly all that's read is then removed. Meanwhile 17 to 31
new checkpoints were saved. All stayed as `left alone; changed during the check`, and took that many of the
50 places. The loss is for good: after two such prunes, a plan at rest gave 50,624 and 56,000 core-hours.
NOTES.md allows that one that was read can go if the family changes, but gives no hint of this scale.

### Bug 2. Wanting the whole history of many branches takes minutes

**Input.** A parameter sweep: 100 branches from one run, with 3,000 small checkpoints in all.

```python
for t in range(1000): save("sweep/base", t, 1000 + t, t * t)
for b in range(100):
    os.makedirs(f"sweep/b{b}")
    with open(f"sweep/b{b}/parent.txt", "w") as f: f.write("base/t900\n")
    with open(f"sweep/b{b}/costs.txt", "w") as f: f.write(f"900 {900 * 900 * (100 + b) / 100}\n")
    for t in range(901, 921): save(f"sweep/b{b}", t, 1000 + t, t * t * (100 + b) / 100)
```
```sh
winnow plan sweep --budget 1M $(seq -f 'b%g@0..' 0 99)
```

**Right answer.** A plan in seconds. README.md says that a stretch may begin in the parent, and that one
over 1,000 checkpoints adds well under a second. The same moments, written as `base@0..900` and
`b0@900..` to `b99@900..`, get the same survivors in 0.6 s, or 0.9 s with `--quick`.

**What it did.** It took 115 to 125 s and 2.8 GB, or 243 s with `--quick`. The first 10 of those entries take
1.1 s, and the first 30 take 6.3 s.

### For the owner to decide

README.md or NOTES.md allows each of these, but each can hurt. All were seen. The paths in 2 to 5
are those of a family shaped like README.md's example. Every prune in 1 to 6 exited with 0.

1. **What's saved during a full reading crowds out older checkpoints too.** With bug 1's input and no
   `--quick`, the 30 new ones all stayed, and the longest recomputation was 60,840 core-hours. Had they been
   read, it would be about 22,000. The report doesn't warn that a later prune can't undo this.
2. **`--quick` can keep a corrupt checkpoint and delete a sound one.** With `base/t0` corrupt and room for
   one spare, it kept `t0` and removed `t1`, so nothing before time 2 can be recomputed any more. A full
   reading keeps `t1`. A corrupt branch point looks sound too, and a refusal that asked for 414 bytes asked
   for 552 when given that.
3. **A mistyped time can cost a run its real newest checkpoint.** With 0.5 for 5 in its manifest,
   `base/t5` was removed.
4. **A branch behind a link in a run protects nothing.** With `hot` moved out of the family and linked as
   `base/hot`, `base/t2` was removed with no warning. A link directly in the family is refused.
5. **A last line that's cut short is believed.** `5 4000` cut to `5 400` in `costs.txt` gave 150
   core-hours for 1,950. `base@3.5` cut to `base@3` in the list was planned for. So was `base/t40` cut to
   `base/t4` in `parent.txt`, and `t40` was removed.
6. **Without `flock -s`, a checkpoint that's in use can go:** one with a piece open for reading, or one
   that's half restored.
7. **An empty mount point gives "nothing is wanted" and exit code 2.** That's the message that the ticket
   didn't want for an unmounted disk. It's the second open question in NOTES.md.
8. **A tie goes to the entry that's named first.** Two moments each cost 100 core-hours, with room to help
   one. In one order they came out at 1 and 100, and in the other at 99 and 100.

## 2027-01-09, a second review, of 7adff9f

Two more bugs: a slow plan, and a prune that stops when it shouldn't. Neither loses data. The code is
the same as in the review above, so its two bugs are still open, and aren't repeated here.

**Tried,** with the built program:
- 4,000 random families of up to 15 runs, with times that were negative, tiny, huge or written to 26
  digits. Every row matched a separate model. In the smaller half, so did the whole order of costs, and
  not just the longest, against every set of survivors. A second prune never removed more, and the
  budget that a refusal asked for was always exact.
- 9,900 prunes, each with one system call made to fail by `strace` (`EIO`, `ESTALE` or `EACCES`). None
  lost a survivor, tore a checkpoint, or exited with 0 after doing the wrong thing.
- File modes on a real disk, with files of another owner. For that, the program ran as root without
  the right to override modes.
- 76 killed seals, write protection under odd names, file dates in 1902 and 2400, a full or closed
  output, and 900 commands beside scratch files and folders that came and went.
- Up to 1,000 runs and 100,000 checkpoints, and a prune beside another program's heavy writing.

Real network disks, and mount points inside a family, weren't tried.

The inputs use `save` from the review above.

### Bug 3. A suite of many runs takes minutes to plan, even if no stretches overlap

**Input.** 1,000 separate runs of 100 small checkpoints each, 118 MB in all, with room for a tenth:

```python
for r in range(1000):
    for t in range(100): save(f"suite/r{r}", t, 1000 + t, t * t * (1000 + r) / 1000)
```
```sh
winnow plan suite --budget 12M $(seq -f 'r%g@0..' 0 999)
```

**Right answer.** A plan in seconds. README.md says that `plan` takes as long as reading the family does,
and warns only of long stretches. These are 100 checkpoints long, and one such run alone is planned in
under 0.1 s. A short Python script that checked every digest found the same longest recomputation,
1,810.94 core-hours, in 2.3 s. Unlike in bug 2, no moment is wanted twice, so rewording the entries
is no way out.

**What it did.** The plan was right, but twice the runs took four to six times as long. These are the
times of the release build, on a memory disk. The higher ones were beside other work.

| Runs | Budget | Wanted | Time |
|-|-|-|-|
| 100 | 1.2M | All of each run | 4.5 s |
| 250 | 3M | All of each run | 24 s |
| 500 | 6M | All of each run | 89 to 218 s |
| 1,000 | 12M | All of each run | 560 to 842 s |
| 1,000 | 60M | Only `r0@50.5` | 70 s, or 155 s with `--quick` |

### Bug 4. `prune --quick` is stopped by an unreadable piece that it needn't read

**Input.** A piece belongs to someone else, as when a container wrote it, in a checkpoint that's to go.
Run this as an ordinary user, who owns all the rest:

```python
for t in range(6): save("small/base", t, 1000, t * t)
```
```sh
sudo chown 12345 small/base/t1/p; sudo chmod 600 small/base/t1/p
winnow plan small --quick --budget 2.5k base@2.5
winnow prune small --quick --budget 2.5k base@2.5
```

**Right answer.** The prune removes `t0`, `t1`, `t3` and `t4`, as the plan says, and exits with 0. NOTES.md
says that an unreadable file stops a command, but that "with `--quick`, it doesn't go for a piece that
needn't be read".

**What it did.** The plan exited with 0. The prune removed nothing and exited with 3, saying
`small/base: access is denied`. That folder can be read and written, and the piece isn't named.

On ext4, it happens with 4, 8 or 10 such checkpoints in the run, and not with 11 or more. An unreadable
loose file, such as `base/run.log`, stops a small run's prune in the same way, with or without `--quick`,
though `plan` passes. `stet doc io.sync_tree` suggests that on FUSE, SMB or an overlay a run of any size
would be stopped, but that wasn't tried.

### For the owner to decide

README.md or NOTES.md allows each of these, or is silent. All were seen. The numbers go on from above.

9. **A slip is refused only after every byte has been read.** A time that the run hasn't reached, a
   `parent.txt` that names no checkpoint, and a budget of `1010` for `1010M` each read all 1,000
   checkpoints first. At 50 TB, that's ten hours for a typing mistake.
10. **Write-protecting a branch point during a prune gets the whole prune refused.** After
    `chmod -R a-w base/t2` in the reading, it said that `base/t2` "isn't sealed or is changing", and
    exited with 1. With no branch from `t2`, it was left alone and the prune went on, as NOTES.md says.
11. **A simulation that hard-links one unchanged piece into each checkpoint can't save during a prune.**
    One new link counts as a change to every checkpoint that shares the piece. The prune was refused with
    "`base@3.5` has no complete checkpoint in its past", though all six were sound.
12. **A listed run's first save, during a prune, gets it refused too.** With `new@0..` in the list, the
    entry stopped waiting, but the new checkpoint didn't count yet. The next prune passed.
13. **A colleague's checkpoint in your run is renamed, though it can't be deleted.** It's out of use, and
    frees nothing. The next prune exited with 3 too, and reported 5.7 kB of 6.0 kB with 6.8 kB on disk.
14. **A few wrong checksums double what `--quick` reads.** In bug 1's family at rest, with 1% of the
    checkpoints corrupt, it read 85 to 97 in place of 50. With 10%, it read 120 to 195.
15. **On a disk that has no `flock`, a prune can't run at all.** With that call made to fail, as on some
    cluster disks, it exited with 3 and "the disk or system doesn't support that". It doesn't name the lock.
