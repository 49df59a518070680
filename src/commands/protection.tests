// Write-protected checkpoints.
import file_details
import io
import server/scenarios { CommandResult, main_host, run_command, wait, write_file }
import ./helpers/fixtures {
  base_checkpoints, expected_report, request, victims, with_family, with_one_run,
}
import ./helpers/machine { be_root, files, files_in, files_without, in_family, write_protect }
import ./helpers/outcomes { check_is_refused, needs_room_for }
import ./helpers/timing { change_before_sync, finish, stall, start_and_stall }

// As `chmod -R a-w sims/base/t1` does.
fn write_protect_t1() {
  make_t1_files_read_only()
  write_protect("base/t1")
}

fn make_t1_files_read_only() {
  main_host().run_function(() => {
    for name in io.list_names("sims/base/t1") { file_details.chmod("sims/base/t1/{name}", 0o444) }
  })
}

// Runs the scene twice: as a user whom the modes bind, and as root.
fn with_one_run_as_anyone(scene: fn()) {
  with_one_run(() => {
    be_root(each(false, true))
    scene()
  })
}

fn prune_with_room_for(count: Int) -> Text { "prune sims --budget {138 * count} base@3.5" }

// Prunes, and checks the report's rows that say keep, its cost, and that just those are on the
// disk.
fn check_keeps(room: Int, kept: [(Str, Str)], hours: Str) {
  expected = files_without(
    base_checkpoints.filter(path => not kept.any(((name, _)) => path == "base/{name}"))
  )
  result = run_command(prune_with_room_for(room))
  expect result.exit_code == 0 and result.stderr == ""
  expect result.stdout.lines().filter(line => line.starts_with("keep")).map(line => Text(line))
    == kept.map(
      ((name, note)) => Text("keep    base/{name}        {name[1..]}  138 B  {note}".trim())
    )
  expect result.stdout.ends_with("The longest recomputation is {hours} core-hours.\n")
  expect files() == expected
}

test "a write-protected checkpoint stays, and counts toward the budget" with scenarios {
  with_one_run_as_anyone(() => {
    if each(false, true) {
      write_protect_t1()
    } else {
      main_host().run_function(() => io.make_folders("sims/base/t1/empty"))
      write_protect("base/t1/empty")
    }

    // The second prune has nothing to remove.
    for _ in 0..2 {
      check_keeps(
        3,
        [("t1", "write-protected"), ("t3", "restart point"), ("t4", "newest")],
        "40.00",
      )
    }
  })
}

test "a write-protected checkpoint that's complete is a restart point" with scenarios {
  with_one_run_as_anyone(() => {
    write_protect_t1()
    check_keeps(2, [("t1", "restart point; write-protected"), ("t4", "newest")], "59.00")
  })
}

test "a write-protected checkpoint that's damaged stays, but is no restart point" with scenarios {
  with_one_run_as_anyone(() => {
    write_file("sims/base/t1/p", "9876543210")
    write_protect_t1()
    check_is_refused(prune_with_room_for(2), needs_room_for(3))
    note = "damaged: p has the wrong checksum; write-protected"
    check_keeps(3, [("t1", note), ("t3", "restart point"), ("t4", "newest")], "40.00")
  })
}

test "a write-protected run keeps all of its checkpoints" with scenarios {
  with_one_run_as_anyone(() => {
    write_protect("base")
    check_is_refused(prune_with_room_for(4), needs_room_for(5))
    check_keeps(
      5,
      [
        ("t0", "write-protected"),
        ("t1", "write-protected"),
        ("t2", "write-protected"),
        ("t3", "restart point; write-protected"),
        ("t4", "newest; write-protected"),
      ],
      "40.00",
    )
  })
}

test "write protection is the last note, whatever else keeps a checkpoint" with scenarios {
  with_family(() => {
    write_file("sims/base/t6/p0", "")
    for path in ["base/t2", "base/t6"] { write_protect(path) }
    report = run_command("plan {request}").stdout
    expect report.contains("  branch point; restart point; write-protected\n")
    expect report.contains("  left alone; not sealed; write-protected\n")
  })
}

test "read-only files alone protect nothing" with scenarios {
  with_one_run_as_anyone(() => {
    make_t1_files_read_only()
    check_keeps(3, [("t0", ""), ("t3", "restart point"), ("t4", "newest")], "40.00")
  })
}

test "a checkpoint stays just if one of its folders lacks the owner's write bit" with scenarios {
  with_one_run_as_anyone(() => {
    main_host().run_function(() => {
      for folder in ["t1/gas/deep", "t1/.hidden/deep", ".plots"] {
        io.make_folders(in_family("base/{folder}"))
      }
    })

    own: List<Text> = ["base", "base/t1", "base/t1/gas", "base/t1/gas/deep", "base/t1/.hidden/deep"]
    folder = each(own + ["base/t0", "base/.plots"])
    (mode, can_owner_write) = each((0o555, false), (0o577, false), (0o2500, false), (0o700, true))
    main_host().run_function(() => file_details.chmod(in_family(folder), mode))

    before = files_in(files(), "base/t1")
    is_protected = own.has(folder) and not can_owner_write
    expect run_command(prune_with_room_for(3)).exit_code
      == if is_protected and folder == "base" { 1 } else { 0 }
    expect files_in(files(), "base/t1") == if is_protected { before } else { Map() }
  })
}

test "protection that's added at any point before the sync counts" with scenarios {
  set_time_limit(120s)
  with_one_run(() => {
    main_host().run_function(() => io.make_folders("sims/base/t1/empty"))
    before = files_in(files(), "base/t1")
    folder = each("base", "base/t1", "base/t1/empty")
    command = prune_with_room_for(if folder == "base" { 4 } else { 3 })
    (result, was_changed) = change_before_sync(command, most: 400, () => write_protect(folder))
    if was_changed {
      expect files_in(files(), "base/t1") == before
      if folder == "base" {
        expect result == needs_room_for(5)
      } else {
        row = result.stdout.lines().first_where(line => line.starts_with("keep    base/t1"))
        expect result.exit_code == 0 and row?.ends_with("write-protected") == true
      }
    }
  })
}

// Prunes, and write-protects these folders too late for the plan.
fn prune_and_protect_late(folders: [Text]) -> CommandResult {
  process = start_and_stall("prune {request}", :last_look, last_piece: "sims/hot/t4/p0")

  // Once it has seen every checkpoint, it goes back to search for strays.
  stall("sims/base/t0")
  wait(1s)
  for folder in folders { write_protect(folder) }
  finish(process)
}

test "what's protected too late for the plan stays, and the rest is removed and reported"
    with scenarios {
  with_family(() => {
    protected = (victims + ["base", "hot"]).filter(_ => each(false, true))
    freed = victims.filter(victim => not protected.any(path => victim.starts_with(path)))
    expected = files_without(freed)
    be_root(each(false, true))

    result = prune_and_protect_late(protected)
    expect result.exit_code == if protected.is_empty() { 0 } else { 3 }
    expect files() == expected
    expect result.stdout == expected_report
  })
}
