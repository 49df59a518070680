# Notes

## Open questions
- **What does a checkpoint look like on disk?** The spec names no format. We assume a folder for each
  run, a folder in it for each checkpoint, and a manifest of sizes and SHA-256 digests in that. No
  simulation's own file headers are read, so a piece that was wrong before it was sealed goes unseen.
  So does a wrong time in a manifest.
- **Should a `parent.txt` in the wrong place stop a prune?** We only read `RUN/parent.txt`. A branch
  at `variants/hot` or `.hot` protects nothing, and its branch point can be removed without warning.
  We could refuse a family that has such a file, as we do one with a linked run.
- **What if the budget can't be met?** The spec says both that some checkpoints always stay and that
  the survivors fit. If those that must stay, with a restart point for every wanted moment, don't
  fit, we remove nothing and say what budget would do.
- **Does "removes the rest" cover a checkpoint that may still be being written?** We say no. One with
  no manifest stays, and so does a damaged one that no later complete one in its run supersedes.
  But an old one that's being restored, manifest first, looks damaged if the copy stalls between two
  files, and may be removed. We could keep damaged ones that changed recently.
- **Does write-protecting a checkpoint mean "keep it"?** We say no. It's renamed out of use, its pieces
  can't be deleted, and each prune exits with 3 until that's mended. We could leave it alone instead.
- **Does it cover checkpoints that no wanted moment needs, when there's room for them?** We say no,
  since a deletion can't be undone.
- **What about a write after prune's last look?** Rules 1, 2 and 6 hold for the family as it was at
  the second pass. The renames follow once the plan is made, and no check can rule out a write in
  between. We rely on `flock -s FAMILY` for anything that overwrites a sealed checkpoint, reads
  an old one or makes a branch. For a branch, we could instead read `parent.txt` again after the
  renames, and rename its branch point back.
- **Which of two equally costly moments gets the room?** The one that's named first, even if the other
  would gain far more. The longest recomputation is the same either way.

## Rules that must always hold
1. My branch points, and each run's newest complete checkpoint, are never removed.
2. I'm never told to restart from a checkpoint that has a missing or mismatched piece, that is being
   removed, or that isn't in the past of the moment that I want.
3. A checkpoint is renamed out of use before its first piece is deleted. After a crash or a power
   cut, whatever still has its name is as whole as it was.
4. What stays fits my budget, and every wanted moment has a restart point. Otherwise nothing is
   removed.
5. No other choice within the budget has a shorter longest recomputation.
6. Nothing is deleted but the checkpoints that the plan names: not one that's still being written,
   not one that would still fit, and nothing outside the family's folder. A prune that succeeds has
   removed all that its plan names, and any leftovers of an earlier one.

## Other rules
- A checkpoint's size is the sum of its files' lengths, with its manifest. A hard link counts each
  time, and a sparse file counts in full.
- Names that begin with a dot, `lost+found`, and a run's loose files and links are neither runs nor
  checkpoints. They don't count toward the budget, and only `.removing-NUMBER` in a run is ever deleted.
  The number has to be written as prune writes it, so `.removing-notes` and `.removing-007` stay.
- A link directly in the family's folder is refused, since a run behind it couldn't protect its
  branch point. A piece that has become a link is mismatched, and a manifest that's one isn't valid.
- "Newest" goes by simulation time. If several complete checkpoints tie for it, they all stay.
- A damaged branch point stays, but the branch's early moments restart from further back.
- A moment before a run's branch time belongs to its parent.
- A moment before the first complete checkpoint has no restart point. To restart from the initial
  conditions, seal them as a checkpoint.
- Times are compared exactly, so a checkpoint at 2.5000001 can't serve a moment at 2.5.
- Costs are rounded to core-seconds and never extrapolated. A line of `costs.txt` may have up to
  1e12 hours, and `#` starts a comment.
- A parent that's missing or has no known time, a circle of parents, or a complete checkpoint that's
  earlier than its run's branch time is refused.
- A file that can't be read stops the command before anything is removed. It isn't taken for damage.
- A run that's moved or deleted after the plan is made can't be swept, so prune exits with 3. The
  other runs are still pruned.
- A prune that's refused doesn't delete an earlier prune's leftovers either.
- `seal` refuses a checkpoint that's already sealed, has another number of files, holds a link, or
  is still being written. To add a file to a checkpoint, delete its manifest and seal it again.
- Linux only shows that a file is open for writing if it's the user's own, on a local disk. Elsewhere
  a write is noticed only by the next rule.
- A checkpoint is left alone if a file's size, inode, modification time or change time (ctime)
  differs between the two passes over the family. So a `chmod` or a new hard link counts as a change.
