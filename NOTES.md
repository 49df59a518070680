# Notes

## Open questions
- **May a new branch begin at a checkpoint that was saved during the prune?** New branches count as they
  did, so that's refused, since its branch point "isn't sealed or is changing". The next prune passes.
- **Is a correction to `costs.txt` during a prune the simulation's doing?** We say yes, so it only counts
  in the next prune. The file is read as the command begins, and a half-written line later stops nothing.

## Rules that must always hold
1. My branch points, and each run's newest complete checkpoint, are never removed. Nor does a branch
   point go because I put its branch in the wrong folder, within the limits that README.md gives.
2. I'm never told to restart from a checkpoint that has a missing or mismatched piece, that is being
   removed, or that isn't in the past of the moment that I want.
3. A checkpoint is renamed out of use before its first piece is deleted. After a crash or a power
   cut, whatever still has its name is as whole as it was.
4. What stays fits my budget, and every wanted moment that its run has reached has a restart point.
   Otherwise nothing is removed. That leaves out what's saved after the command begins.
5. No other choice that fits and keeps all that must stay has a shorter longest recomputation,
   stretches included.
6. Nothing is deleted but the checkpoints that the plan names: not one that's still being written,
   not one that would still fit, and nothing outside the family's folder. A prune that succeeds has
   removed all that its plan names, and any leftovers of an earlier one.
7. A checkpoint that I've write-protected is never renamed or deleted, whoever runs the program.
8. Every reached moment of a wanted stretch can be recomputed from its row's restart point, a complete
   survivor in its own past, for no more than that row's cost.
9. A prune serves each entry of my list, reports it as not reached, or removes nothing. The list itself
   is never changed or deleted.
10. On an undamaged family, `--quick` prints the same report, and removes the same checkpoints, as a
    full reading. The other rules hold with `--quick` too, where "complete" still takes the digests.
11. `plan` changes no file, with or without `--quick`.
12. Saving new checkpoints during a prune changes neither which older ones go nor which are read, and
    never costs me a new one.
13. The checkpoints that a plan relies on are on the disk before any other is given up.

Rules 1, 2, 6 and 9 hold for the family as it was at prune's last look, since no check can rule out a
write between that and the renames. Restores, overwrites, new branches and jobs that read an old
checkpoint run under `flock -s FAMILY`. Rule 7 holds for the modes as they are just before each rename.
Rule 1 outranks rule 12: a new checkpoint stops the prune if it holds a `parent.txt` and isn't sealed
yet, or has a folder that can't be searched for one. A new hard link is a change to the older checkpoints
that share the piece.

## Other rules
- A family has a folder for each run, a folder in that for each checkpoint, and a manifest of sizes
  and SHA-256 digests in that. No simulation's own file headers are read, so a piece that was wrong
  before it was sealed goes unseen. So does a wrong time in a manifest.
- If what must stay, with a restart point for every wanted moment, doesn't fit, the refusal says what
  budget would do.
- A checkpoint with no manifest stays, and so does a damaged one that no later complete one in its
  run supersedes. An old one that's being restored without the lock can look damaged, and be removed.
- A checkpoint that no wanted moment needs stays while there's room, since a deletion can't be undone.
- Of two equally costly moments or parts, the one that's named first gets the room, even if the other
  would gain far more. Within a stretch, that's the earlier part.
- A stretch gets no room for a cut that leaves its part as costly as before, as where `costs.txt` is flat.
- Several survivors with the same time cut a stretch once. A listed stretch that begins just where its
  run has reached has a row such as `base@4..4`.
- A run that's no branch and has no costs yet has reached nothing. A run that appears during the
  command, or is renamed, counts as having no costs yet.
- A checkpoint is half saved if, at the first look, it has no valid manifest, or isn't complete and has
  no later complete one in its run. Its row has the size that it had then, even if it has since been
  renamed, as from `t5.tmp` to `t5`, or is gone.
- Any folder that's new since the command began was saved during the check, even a copy of an old
  checkpoint. An older one that's renamed, or replaced under its own name, has changed during the check.
- An unknown run in `wanted.txt` is refused with its line, even if the entry would wait. A run whose
  name has a `#`, or begins with a space, can't be listed.
- A `wanted.txt` that's a folder, or isn't UTF-8, is unreadable. If the list has been emptied by the
  last look, and the command line has no entry, the command exits with 2 and removes nothing.
- A missing family folder is named, with exit code 3, even if the command line has no entry.
- `--quick` reads a checkpoint's pieces only if a plan makes it a restart point or its run's newest,
  and at most once. If that shows a wrong checksum, it has the `damaged` note, even if it then goes,
  and those before it in its run are read too, back to the first complete one.
- Whatever would be refused even if every checksum were right is refused before any piece is read, going
  by the family and the list as the command begins. So the budget that's named can prove too small.
- A checkpoint whose time contradicts the records is only refused once it has been read and found sound.
  With `--quick`, it's refused unread, even if it's corrupt.
- A checkpoint's size is the sum of its files' lengths, with its manifest. A hard link counts each
  time, and a sparse file counts in full.
- Names that begin with a dot, `lost+found`, and a run's loose files and links are neither runs nor
  checkpoints. They don't count toward the budget, and only `.removing-NUMBER` in a run is ever deleted.
  The number has to be written as prune writes it, so `.removing-notes` and `.removing-007` stay.
- A link directly in the family's folder is refused, since a run behind it couldn't protect its
  branch point. A piece that has become a link is mismatched, and a manifest that's one isn't valid.
- A misplaced `parent.txt` is looked for before the pieces are read, and again at the last look.
  `lost+found` and names that begin with a dot limit that search at any depth, but `.removing-NUMBER`
  is only a leftover directly in a run. A checkpoint with no valid manifest lists no pieces.
- A misplaced link that's named `parent.txt` is refused without being followed, since a branch that was
  copied by `cp -rs` has one. A folder of that name doesn't count.
- "Newest" goes by simulation time. If several complete checkpoints tie for it, they all stay.
- A damaged branch point stays, but the branch's early moments restart from further back.
- A moment before a run's branch time belongs to its parent. The branch time itself needs no line in
  the branch's `costs.txt`, until the branch has a complete checkpoint or a later moment is wanted.
  It may be named on the command line, as well as in the list.
- A moment before the first complete checkpoint has no restart point. To restart from the initial
  conditions, seal them as a checkpoint.
- Times are compared exactly, so a checkpoint at 2.5000001 can't serve a moment at 2.5.
- Costs are rounded to core-seconds and never extrapolated. A line of `costs.txt` may have up to
  1e12 hours, and `#` starts a comment.
- A parent that's missing or has no known time, a circle of parents, or a complete checkpoint that's
  earlier than its run's branch time is refused.
- A file that can't be read stops the command before anything is removed. It isn't taken for damage.
  That goes for any folder inside a checkpoint too, even one whose name begins with a dot. It
  doesn't go for a file that needn't be read, such as a run's log, or most pieces with `--quick`.
- A run that's moved or deleted after the plan is made can't be swept, so prune exits with 3. The
  other runs are still pruned.
- A prune that's refused doesn't delete an earlier prune's leftovers either.
- `seal` refuses a checkpoint that's already sealed, has another number of files, holds a link, or
  is still being written. To add a file to a checkpoint, delete its manifest and seal it again.
- Linux only shows that a file is open for writing if it's the user's own, on a local disk. Elsewhere
  a write is noticed only by the next rule.
- A checkpoint is left alone if a file's size, inode, modification time or change time (ctime)
  differs at the last look from when it was read. If it wasn't complete at the first look, or with
  `--quick`, that's from the first look. So a `chmod` or a new hard link counts as a change.
  One that gets `chmod -R a-w` meanwhile is both left alone and write-protected, for that prune.
- A leftover is no checkpoint, so write-protecting it or its run doesn't make prune spare it.
