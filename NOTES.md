# Notes

## Open questions
- **What does a checkpoint look like on disk?** The spec names no format. We assume a folder for each
  run, a folder in it for each checkpoint, and a manifest of sizes and SHA-256 digests in that. No
  simulation's own file headers are read, so a piece that was wrong before it was sealed goes unseen.
- **What if the budget can't be met?** The spec says both that some checkpoints always stay and that
  the survivors fit. If those that must stay, with a restart point for every wanted moment, don't
  fit, we remove nothing and say what budget would do.
- **Does "removes the rest" cover a checkpoint that may still be being written?** We say no. One with
  no manifest stays, and so does a damaged one that no later complete one in its run supersedes.
- **Does it cover checkpoints that no wanted moment needs, when there's room for them?** We say no,
  since a deletion can't be undone.

## Rules that must always hold
1. My branch points, and each run's newest complete checkpoint, are never removed.
2. I'm never told to restart from a checkpoint that has a missing or mismatched piece, that is being
   removed, or that isn't in the past of the moment that I want.
3. A checkpoint is renamed out of use before its first piece is deleted. After a crash or a power
   cut, whatever still has its name is as whole as it was.
4. What stays fits my budget, and every wanted moment has a restart point. Otherwise nothing is
   removed.
5. No other choice within the budget has a shorter longest recomputation.
6. Nothing is deleted but the checkpoints that the plan names: not one that's still being written,
   not one that would still fit, and nothing outside the family's folder.
