// Keeps a smallest cover of all the steps as their widths narrow. Steps that may compete for a
// checkpoint form a group, and only a narrowed step's own group is covered again. So that's as
// quick in a family of many runs as in a family of one.
import ./cover { Chain, Cover, Restart, Solver }

data Group { steps: List<Size> = [], cover: Cover = Cover {} }

pub type Groups {
  chains: [Chain],
  solver: Solver,
  leaders: List<Size>,     // for each step, the checkpoint that its group goes by
  by_leader: List<Group>,  // for each checkpoint, the steps that it leads
  spare: Int,              // the room that the covers leave
}

pub fn Groups.new(sizes: [Size], chains: [Chain], widths: [Size], room: Int) -> Groups {
  leaders = List.filled_by(chains.size, step => leader(sizes, chains[step][..widths[step]]))
  var by_leader = List.filled(sizes.size, Group {}), solver = Solver.new(sizes), spare = room
  for step, at in leaders { by_leader[at].steps.push(step) }
  for edit group in by_leader {
    group.cover = solver.smallest_for(group.steps, chains, widths)
    spare -= group.cover.bytes
  }

  Groups { chains, solver, leaders, by_leader, spare }
}

pub fn Groups.group_of(self, step: Size) -> [Size] { @by_leader[@leaders[step]].steps }

// Covers the `narrowed` steps at their new widths. If that would overfill the room, it returns
// false and changes nothing.
pub fn Groups.cover_again(edit self, narrowed: [Size], widths: [Size]) -> Bool {
  var covers = Map<Size, Cover>(), extra = 0
  for step in narrowed {
    at = @leaders[step]
    group = @by_leader[at]

    // A group keeps its cover if that still serves all of it.
    left = @chains[step][..widths[step]]
    if covers.has(at) or left.any(each => group.cover.checkpoints.has(each.checkpoint)) { continue }

    covers[at] = @solver.smallest_for(group.steps, @chains, widths)
    extra += covers[at].bytes - group.cover.bytes
    if extra > @spare { return false }
  }

  for at, better in take covers { @by_leader[at].cover = better }
  @spare -= extra
  true
}

// Returns the farthest of a step's useful restarts that takes room, or else its only one. Chains
// that meet go on together, so steps can only compete for a checkpoint if they have the same
// leader.
fn leader(sizes: [Size], useful: [Restart]) -> Size {
  (useful.last_where(restart => sizes[restart.checkpoint] > 0) else useful[0]).checkpoint
}
