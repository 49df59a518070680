// What a prune deletes, and what it does with an earlier one's leftovers.
import io
import random
import server/scenarios { CommandResult, main_host, run_command, start_command, write_file }
import ./helpers/fixtures { expected_report, request, victims, with_family }
import ./helpers/machine { files, files_without, is_in_any, write_protect }
import ./helpers/outcomes { check_prunes, refusal }

test "prune deletes what the plan names, and nothing else" with scenarios {
  with_family(() => {
    write_file("sims/base/run.log", "step 1")
    check_prunes("prune {request}", expected_report, victims)

    expected = files()
    again = run_command("prune {request}")
    expect again.stdout.contains("remove 0 (0 B). The longest recomputation is 150.00")
    expect files() == expected
  })
}

test "a prune that's refused, or has room for everything, deletes nothing" with scenarios {
  with_family(() => {
    before = files()
    expect run_command("prune sims --budget 6917 base@4").exit_code == 1
    expect run_command("prune sims --budget 1T base@4").exit_code == 0
    write_file("sims/hot/parent.txt", "base/t22")
    expect run_command("prune {request}")
      == refusal("hot branches from base/t22, which doesn't exist")
    write_file("sims/hot/parent.txt", "base/t2\n")
    expect files() == before
  })
}

test "prune works on a full disk" with scenarios {
  with_family(() => {
    main_host().edit_disk(disk => disk.free_bytes = 0)
    expect run_command("prune {request}") == CommandResult { stdout: expected_report }
  })
}

test "the space is freed even if nobody reads the report" with scenarios {
  with_family(() => {
    process = start_command("prune {request}")
    process.close_output()
    expect process.wait_for_exit(1m) == 3
    expect files().all((path, _) => not is_in_any(path, victims) and not path.contains(".removing"))
  })
}

test "the sweep takes a leftover, but no name that only looks like one" with scenarios {
  with_family(() => {
    for ending in ["notes", "", "-", "12.bak", "12 ", "v2", "+12", "012", "9".repeat(20)] {
      write_file("sims/base/.removing-{ending}/mine", "keep this")
    }

    write_file("sims/.removing-12/mine", "keep this")
    expected = files()

    // An inode number with its top bit set is negative.
    for inode in [0, 12, -12] { write_file("sims/base/.removing-{inode}/p0", "") }
    expect run_command("prune sims --budget 1T base@4").exit_code == 0
    expect files() == expected
  })
}

test "a leftover that's numbered like a checkpoint's inode doesn't get in its way" with scenarios {
  with_family(() => {
    stat = main_host().run_function(() => io.stat("sims/base/t0")) else panic("it exists")
    write_file("sims/base/.removing-{stat.inode}/p0", "")
    expect run_command("prune {request}") == CommandResult { stdout: expected_report }
  })
}

test "whichever numbers the leftovers have, a prune does the same" (seed: u32) with scenarios {
  with_family(() => {
    expected = files_without(victims)
    var rng = random.new(seed)

    // The simulated disk counts its inodes from 0, so these cover the family's.
    for number in 0..60 {
      if rng.below(2) == 0 { write_file("sims/base/.removing-{number}/p0", "") }
    }

    expect run_command("prune {request}") == CommandResult { stdout: expected_report }
    expect files() == expected
  })
}

fn retired_file_count() -> Int { files().count((path, _) => path.contains("/.removing-")) }

test "a leftover that can't be deleted doesn't keep the others' space from being freed"
    with scenarios {
  with_family(() => {
    leftovers: List<Text> = ["base/.removing--1", "base/.removing-99", "hot/.removing--1"]
    stuck = leftovers.filter(_ => each(false, true))
    for path in leftovers { write_file("sims/{path}/p0", "") }
    for path in stuck { write_protect(path) }

    result = run_command("prune {request}")
    expect result.exit_code == if stuck.is_empty() { 0 } else { 3 }
    expect retired_file_count() == stuck.size
    expect files().all((path, _) => not is_in_any(path, victims))
    expect result.stdout == expected_report
  })
}
