// Planning and pruning with --quick.
import io
import random
import server/scenarios { CommandResult, main_host, read_file, run_command, write_file }
import /src/main { on_machine }
import ./helpers/fixtures {
  add_branch, add_sample, add_tiny_checkpoint, corrupt, with_list, with_one_run,
}
import ./helpers/machine { changes_tried, files, files_in, forbid_reading }
import ./helpers/outcomes {
  check_command, check_is_refused, check_prunes, needs_room_for, removed_by, wanted_rows,
}
import ./helpers/timing { run_and }

const quick_report = """
  action  checkpoint  time   size  note
  remove  base/t0        0  138 B
  remove  base/t1        1  138 B
  keep    base/t2        2  138 B  branch point; restart point
  remove  base/t3        3  138 B
  keep    base/t4        4  138 B  restart point
  keep    base/t5        5  138 B  newest
  keep    hot/t3         3  138 B  restart point
  keep    hot/t4         4  138 B  newest

  wanted     restart from  core-hours
  hot@3.5    hot/t3             85.00
  base@3..4  base/t2            96.00
  base@4..5  base/t4           300.00
  hot@6      not reached            -

  Keep 5 (690 B of 700 B) and remove 3 (414 B). The longest recomputation is 300.00 core-hours.

  """

test "a quick plan serves the command line and the list, and changes no file" with scenarios {
  with_one_run(() => {
    write_file("sims/base/costs.txt", "0 0\n1 1\n2 4\n3 20\n4 100\n5 400\n")
    add_tiny_checkpoint("base/t5", 5)
    add_branch("hot")
    write_file("sims/hot/costs.txt", "2 0\n3 30\n4 200\n")
    add_tiny_checkpoint("hot/t4", 4)
    write_file("sims/wanted.txt", "base@3..5  # the merger\nhot@6\n")
    at_start = changes_tried()
    check_prunes("plan sims --quick --budget 700 hot@3.5", quick_report, [])
    expect changes_tried() == at_start
  })
}

test "--quick goes wherever --budget may, and not with seal" with scenarios {
  with_one_run(() => {
    command = each(
      "OPTIONS plan sims base@3.5",
      "plan OPTIONS sims base@3.5",
      "plan sims OPTIONS base@3.5",
      "plan sims base@3.5 OPTIONS",
    )

    full = run_command(command.replace("OPTIONS", "--budget 300"))
    quick =
      run_command(command.replace("OPTIONS", each("--quick --budget 300", "--budget 300 --quick")))
    expect (quick.exit_code, quick.stdout) == (full.exit_code, full.stdout)

    write_file("t1/p", "0123456789")
    sealing = run_command("seal t1 --time 1 --pieces 1 --quick")
    expect sealing.exit_code == 2
      and sealing.stdout == ""
      and read_file("t1/checkpoint.json") is none
  })
}

const unnoticed_report = """
  action  checkpoint  time   size  note
  remove  base/t0        0  138 B
  remove  base/t1        1  138 B
  remove  base/t2        2  138 B
  keep    base/t3        3  138 B  restart point
  keep    base/t4        4  138 B  newest

  wanted    restart from  core-hours
  base@3.5  base/t3            40.00

  Keep 2 (276 B of 300 B) and remove 3 (414 B). The longest recomputation is 40.00 core-hours.

  """

const pruned_report = """
  action  checkpoint  time   size  note
  keep    base/t3        3  138 B  restart point
  keep    base/t4        4  138 B  newest

  wanted    restart from  core-hours
  base@3.5  base/t3            40.00

  Keep 2 (276 B of 900 B) and remove 0 (0 B). The longest recomputation is 40.00 core-hours.

  """

test "only a full reading notes a wrong checksum in a checkpoint that goes" with scenarios {
  with_one_run(() => {
    corrupt("base/t1")
    noted = unnoticed_report.replace("1  138 B", "1  138 B  damaged: p has the wrong checksum")
    check_prunes("plan sims --budget 300 base@3.5", noted, [])
    check_prunes("prune sims --budget 300 --quick base@3.5", unnoticed_report, [
      "base/t0", "base/t1", "base/t2",
    ])
    check_prunes("plan sims --budget 900 base@3.5", pruned_report, [])
  })
}

const wrong_sizes_report = """
  action  checkpoint  time   size  note
  remove  base/t0        0  138 B
  remove  base/t1        1  128 B  damaged: p is missing
  keep    base/t2        2  138 B  restart point
  remove  base/t3        3  133 B  damaged: p has the wrong size
  keep    base/t4        4  138 B  newest

  wanted    restart from  core-hours
  base@3.5  base/t2            56.00

  Keep 2 (276 B of 300 B) and remove 3 (399 B). The longest recomputation is 56.00 core-hours.

  """

test "a missing piece, or one of the wrong size, is damage to a quick prune too" with scenarios {
  with_one_run(() => {
    main_host().run_function(() => io.remove("sims/base/t1/p"))
    write_file("sims/base/t3/p", "01234")
    check_prunes("prune sims --quick --budget 300 base@3.5", wrong_sizes_report, [
      "base/t0", "base/t1", "base/t3",
    ])
  })
}

test "a quick prune is refused if the budget is too small" with scenarios {
  with_one_run(() => {
    check_is_refused("prune sims --quick --budget 275 base@3.5", needs_room_for(2))
  })
}

test "a quick prune names no corrupt restart point, and keeps the one before it" with scenarios {
  with_one_run(() => {
    for path in ["base/t2", "base/t3"] { corrupt(path) }
    full = run_command("plan sims --budget 300 base@3.5").stdout
    expect wanted_rows(full) == ["base@3.5 base/t1 59.00"]
    check_prunes("plan sims --quick --budget 300 base@3.5", full, [])
    check_prunes("prune sims --quick --budget 300 base@3.5", full, [
      "base/t0", "base/t2", "base/t3",
    ])
  })
}

test "a quick prune doesn't give up a run's newest complete checkpoint for a corrupt one"
    with scenarios {
  with_one_run(() => {
    corrupt("base/t4")
    if each(false, true) { write_file("sims/new/parent.txt", "base/t4") }
    check_is_refused("prune sims --quick --budget 300 base@0", needs_room_for(3))

    full = run_command("plan sims --budget 414 base@0").stdout
    expect full.contains("keep    base/t3        3  138 B  newest\n")
    check_prunes("prune sims --quick --budget 414 base@0", full, ["base/t1", "base/t2"])
  })
}

test "a restart point that can't be read stops a quick prune" with scenarios {
  with_one_run(() => {
    forbid_reading(["base/t3"])
    before = files()
    result = run_command("prune sims --quick --budget 300 base@3.5")
    expect result.exit_code == 3 and result.stderr.contains("t3/p") and files() == before
  })
}

test "with no wrong checksum, --quick does the same without reading what goes" (seed: u32)
    with scenarios {
  on_machine(() => {
    var rng = random.new(seed)
    sample = add_sample(edit rng, has_wrong_checksums: false)
    full = run_command("plan {sample.request}")
    removed = removed_by(full.stdout)
    forbid_reading(removed)
    check_command("plan --quick {sample.request}", full, [])
    check_command("prune --quick {sample.request}", full, removed)
  })
}

test "wrong checksums cost a quick prune no newest checkpoint and no longer recomputation" (
  seed: u32,
) with scenarios {
  on_machine(() => {
    var rng = random.new(seed)
    sample = add_sample(edit rng, has_wrong_checksums: true)
    before = files()
    full = run_command("plan {sample.request}")
    quick = run_command("plan --quick {sample.request}")
    expect quick.exit_code == full.exit_code and files() == before

    removed = removed_by(quick.stdout)
    check_command("prune --quick {sample.request}", quick, removed)
    if quick.exit_code != 0 { return }

    for own in sample.sound {
      if own.last() is some(newest) { expect not removed.has(newest) }
    }

    for line in quick.stdout.lines().filter(line => line.contains("newest")) {
      expect sample.sound.any(own => own.has(Text(line.words().list()[1])))
    }

    for row in wanted_rows(quick.stdout) {
      start = Text(row.words().list()[1])
      expect sample.sound.any(own => own.has(start)) and not removed.has(start)
    }

    expect quick.stdout.cut_text("The longest").1 == full.stdout.cut_text("The longest").1
  })
}

// Lets `change` act while a quick command is reading the checkpoints that its first plan relies on.
fn run_quick_and(command: Str, change: fn()) -> CommandResult {
  run_and("{command} sims --quick --budget 420", :reading, change)
}

test "a branch that's made while --quick is reading keeps its branch point" with scenarios {
  with_list("base@3.5", () => {
    result =
      run_quick_and(each("plan", "prune"), () => write_file("sims/new/parent.txt", "base/t1"))
    expect result.stdout.contains("keep    base/t1        1  138 B  branch point\n")
    expect files_in(files(), "base/t1").size == 2
  })
}

test "an entry that's listed while --quick is reading has its restart point read too"
    with scenarios {
  with_list("base@3.5", () => {
    corrupt("base/t2")
    result = run_quick_and(each("plan", "prune"), () => write_file("sims/wanted.txt", "base@2"))
    expect wanted_rows(result.stdout) == ["base@2 base/t1 20.00"]
  })
}

test "a restart point that's overwritten after --quick has read it is left alone" with scenarios {
  with_list("base@3.5", () => {
    result = run_quick_and(each("plan", "prune"), () => corrupt("base/t3"))
    expect result.stdout.contains("left alone; changed during the check")
    expect wanted_rows(result.stdout) == ["base@3.5 base/t2 50.00"]
  })
}
