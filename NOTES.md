# Notes

## Open question
- **At what size does a half-saved folder count if it replaces a complete checkpoint of the same time,**
  as when `t5.tmp` is renamed over `t5` before a full reading gets there? It's read like any other, so it
  can be complete, and a complete checkpoint has to count at the size that the last look saw. We let
  that win over the size that it had when it was half saved, which understated what stays.

## Rules that must always hold
1. My branch points, each run's newest complete checkpoint, and whatever I've write-protected are never
   renamed or deleted, whoever runs the program. Nor does a branch point go because I put its branch in
   the wrong folder, within the limits that README.md gives.
2. Every moment in a row of the report can be recomputed from that row's restart point, for no more than
   the row's cost. The restart point is a survivor in that moment's own past, and has no missing or
   mismatched piece.
3. What stays fits my budget, leaving out what's saved after the command begins. Every wanted moment has
   a restart point, unless it's in my list and is reported as not reached. Otherwise nothing is removed.
4. No other choice that fits and keeps all that must stay has a shorter longest recomputation,
   stretches included.
5. The checkpoints that a plan relies on are on the disk before any other is given up.
6. A checkpoint is renamed out of use before its first piece is deleted. After a crash or a power
   cut, whatever still has its name is as whole as it was.
7. A prune that succeeds has removed all that its plan names, and any leftovers of an earlier one. It
   changes nothing else: not a checkpoint that's still being written or would still fit, not my list,
   and nothing outside the family's folder. `plan` changes no file at all.
8. On an undamaged family, `--quick` prints the same report, and removes the same checkpoints, as a
   full reading. The other rules hold with `--quick` too, where "complete" still takes the digests.
9. Saving new checkpoints during a prune changes neither which older ones go nor which are read, and
   never costs me a new one.

Rules 1, 2, 3 and 7 hold for the family as it was at prune's last look, since no check can rule out a
write between that and the renames. Write protection counts as it is just before each rename.
Rule 1 outranks rule 9: a new checkpoint stops the prune if it holds a `parent.txt` and isn't sealed
yet, or has a folder that can't be searched for one.

## Other rules

### The family's folder
- Names that begin with a dot, `lost+found`, and a run's loose files and links are neither runs nor
  checkpoints, and don't count toward the budget.
- A link directly in the family's folder is refused, since a run behind it couldn't protect its
  branch point. A piece that has become a link is mismatched, and a manifest that's one isn't valid.
- A checkpoint's size is the sum of its files' lengths, with its manifest. A hard link counts each
  time, and a sparse file counts in full.
- A misplaced `parent.txt` is looked for at the first look and at the last. A link of that name is
  refused without being followed, since a branch that was copied by `cp -rs` has one. A folder of that
  name doesn't count, and a checkpoint with no valid manifest lists no pieces.
- A file that has to be read and can't be stops the command before anything is removed, and isn't taken
  for damage. So does any folder inside a checkpoint, even one whose name begins with a dot, and a
  `wanted.txt` that's a folder or isn't UTF-8.
- `seal` refuses a checkpoint that's already sealed, has another number of files, holds a link, or
  is still being written. To add a file to a checkpoint, delete its manifest and seal it again.

### Times, costs and entries
- "Newest" goes by simulation time. If several complete checkpoints tie for it, they all stay.
- Times are compared exactly, so a checkpoint at 2.5000001 can't serve a moment at 2.5.
- Costs are rounded to core-seconds and never extrapolated. A line of `costs.txt` may have up to
  1e12 hours, and `#` starts a comment.
- A run that's no branch and has no costs yet has reached nothing.
- A moment before a run's branch time belongs to its parent. The branch time itself needs no line in
  the branch's `costs.txt`, until the branch has a complete checkpoint or a later moment is wanted.
- A damaged branch point stays, but the branch's early moments restart from further back.
- A moment before the first complete checkpoint has no restart point. To restart from the initial
  conditions, seal them as a checkpoint.
- A parent that's missing or has no known time, or a circle of parents, is refused.
- A checkpoint that's earlier than its run's branch time, or outside its costs, is refused once it has
  been read and found sound. With `--quick`, it's refused unread, even if it's corrupt.
- An unknown run in `wanted.txt` is refused with its line, even if the entry would wait. A run whose
  name has a `#`, or begins with a space, can't be listed.
- A stretch gets no room for a cut that leaves its part as costly as before, as where `costs.txt` is flat.
- Several survivors with the same time cut a stretch once. A listed stretch that begins just where its
  run has reached has a row such as `base@4..4`.

### Changes during a command
- Each `costs.txt` is read as the command begins, so a correction to it counts in the next prune. A run
  that appears during the command, or is renamed, counts as having no costs yet.
- A checkpoint is half saved if, at the first look, it has no valid manifest, or isn't complete and has
  no later complete one in its run. Its row has the size that it had then, even if it has since been
  renamed, as from `t5.tmp` to `t5`, or is gone. The open question has the one exception.
- Any folder that's new since the command began was saved during the check, even a copy of an old
  checkpoint. An older one that's renamed, or replaced under its own name, has changed during the check.
- A checkpoint has also changed if a file's size, inode, modification time or change time (ctime)
  differs at the last look from when it was read. If it wasn't complete at the first look, or with
  `--quick`, that's from the first look. So one that gets `chmod -R a-w` meanwhile is both left alone
  and write-protected, for that prune.
- Linux only shows that a file is open for writing if it's the user's own, on a local disk. Elsewhere
  a write is noticed only as a change.
- If the list has been emptied by the last look, and the command line has no entry, the command exits
  with 2 and removes nothing.
- A run that's moved or deleted after the plan is made can't be swept, so prune exits with 3. The
  other runs are still pruned.

### Reading and removing
- Like README.md's slips, anything else that no checksum could change is refused before any piece is read,
  going by the family and the list as the command begins.
- `--quick` reads a checkpoint's pieces at most once. If that shows a wrong checksum, it has the
  `damaged` note, even if it then goes.
- Only `.removing-NUMBER` directly in a run is a leftover. The number has to be written as prune writes
  it, so `.removing-notes` and `.removing-007` stay.
- A leftover is no checkpoint, so write-protecting it or its run doesn't make prune spare it.
