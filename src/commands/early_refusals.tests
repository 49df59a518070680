// Slips, which are refused before any piece is read.
import random
import server/scenarios { read_file, run_command, write_file }
import /src/main { on_machine }
import ./helpers/fixtures {
  add_sample, add_tiny_checkpoint, base_checkpoints, corrupt, with_one_run,
}
import ./helpers/machine { files, forbid_reading }
import ./helpers/outcomes { check_is_refused, check_prunes, needs_room_for, refusal }

test "a slip is refused before any piece is read" with scenarios {
  (arguments, parent, expected) = each(
    ("300 base@35", "base/t4", refusal("base/costs.txt doesn't cover time 35")),
    ("300 base@3..35", "base/t4", refusal("base/costs.txt doesn't cover time 35")),
    ("300 base@3.5", "base/t20", refusal("hot branches from base/t20, which doesn't exist")),
    ("275 base@2.5", "base/t4", needs_room_for(2)),
  )

  with_one_run(() => {
    write_file("sims/hot/parent.txt", parent)
    forbid_reading(base_checkpoints)
    check_is_refused(
      "{each("plan", "prune")} sims{each("", " --quick")} --budget {arguments}",
      expected,
    )
  })
}

test "the budget that's named first is for right checksums, and a wrong one raises it"
    with scenarios {
  with_one_run(() => {
    corrupt("base/t4")
    check_is_refused("prune sims --budget 275 base@2.5", needs_room_for(2))
    check_is_refused("prune sims --budget 276 base@2.5", needs_room_for(3))
  })
}

test "the budget that's named first has room for an unsealed checkpoint" with scenarios {
  with_one_run(() => {
    write_file("sims/base/t5/p", "0123456789")
    forbid_reading(base_checkpoints)
    result = run_command("prune sims --budget 285 base@3.5")
    expect result.exit_code == 1 and result.stderr.contains("takes 286 bytes")
  })
}

const contradicting_report = """
  action  checkpoint  time   size  note
  remove  base/t0        0  138 B
  remove  base/t1        1  138 B
  remove  base/t2        2  138 B
  keep    base/t3        3  138 B  restart point
  keep    base/t4        4  138 B  newest
  keep    base/t9        9  138 B  left alone; damaged: p has the wrong checksum

  wanted    restart from  core-hours
  base@3.5  base/t3            40.00

  Keep 3 (414 B of 450 B) and remove 3 (414 B). The longest recomputation is 40.00 core-hours.

  """

test "a checkpoint whose time contradicts the records is only refused if it's sound"
    with scenarios {
  with_one_run(() => {
    add_tiny_checkpoint("base/t9", 9)
    command = "prune sims --budget 450 base@3.5"
    check_is_refused(command, refusal("base/costs.txt doesn't cover time 9"))
    corrupt("base/t9")
    check_prunes(command, contradicting_report, ["base/t0", "base/t1", "base/t2"])
  })
}

test "whatever a family with right checksums is refused for, no piece is read first" (seed: u32)
    with scenarios {
  on_machine(() => {
    var rng = random.new(seed)
    sample = add_sample(edit rng, has_wrong_checksums: false)
    var command = "{if rng.below(2) == 0 { "plan" } else { "prune" }} {sample.request}"
    match rng.below(5) {
      0 => command.add(" r{rng.below(sample.sound.size)}@{rng.below(60) - 10}")
      1 => command.add(" r{rng.below(sample.sound.size)}@0..{rng.below(60)}")
      2 => write_file("sims/r0/parent.txt", "r{rng.below(3)}/c{rng.below(9)}")
      3 => write_file("sims/new/parent.txt", "r{rng.below(3)}/c{rng.below(9)}")
      else => {}
    }

    // A checkpoint that's earlier than its branch point would be no slip if it were corrupt.
    answer = run_command(command)
    if answer.exit_code == 0 or answer.stderr.contains("is earlier than") { return }
    for own in sample.sound { forbid_reading(own) }
    check_is_refused(command, answer)
  })
}

test "a wrong checksum gets no family refused that a wrong size wouldn't" (seed: u32)
    with scenarios {
  on_machine(() => {
    var rng = random.new(seed)
    sample = add_sample(edit rng, has_wrong_checksums: true, least_room: 4)

    // These times may be before a branch point, or outside the costs.
    for number in 0..rng.below(4) {
      path = "r{rng.below(sample.sound.size)}/odd{number}"
      add_tiny_checkpoint(path, [-1, 0, 1, 31][rng.below(4)])
      corrupt(path)
    }

    hidden = run_command("plan {sample.request}")
    for path, contents in files() {
      if contents != "0123456780".bytes { continue }
      manifest_path = "{path.trim_suffix("/p")}/checkpoint.json"
      listed = read_file(manifest_path) else panic("it's sealed")
      write_file(manifest_path, listed.replace(`"size": 10`, `"size": 11`))
    }

    evident = run_command("plan {sample.request}")
    expect hidden.exit_code == evident.exit_code
    expect hidden.stdout.replace("wrong checksum", "wrong size") == evident.stdout
  })
}
