// Kills, power cuts, disk faults and a second prune.
import io
import random
import server/scenarios { check_concurrent, main_host, power_loss, read_file, run_command }
import /src/main { on_machine }
import ./helpers/fixtures { add_sample, request, victims, with_family, with_list }
import ./helpers/machine { be_root, files, files_in, files_without, in_family, is_in_any }
import ./helpers/outcomes { removed_by }

// Only the victims may be gone, and each of them is either gone or as it was.
fn check_nothing_is_torn(before: Map<Text, List<u8>>) {
  now = files()
  for path, contents in before {
    if not is_in_any(path, victims) { expect now.get(path) == contents }
  }

  for victim in victims {
    left = files_in(now, victim)
    expect left.is_empty() or left == files_in(before, victim)
  }
}

test "whatever fails, no checkpoint is torn, and the next prune finishes the job" with scenarios {
  set_time_limit(120s)
  with_family(() => {
    before = files()
    expected = files_without(victims)
    simulate(() => { _ = run_command("prune {request}") })
    check_nothing_is_torn(before)

    expect run_command("prune {request}").exit_code == 0
    power_loss()
    expect files() == expected
  })
}

test "sweeping up after a killed prune can't tear a checkpoint either" with scenarios {
  set_time_limit(120s)
  with_family(() => {
    before = files()

    // The kill came just after this rename, which isn't on the disk yet.
    main_host()
      .run_function(() => io.rename("sims/base/t0", "sims/base/.removing-1", durable: false))
    simulate(() => { _ = run_command("prune {request}") })
    check_nothing_is_torn(before)
  })
}

test "whatever fails, a quick prune tears nothing, and trusts nothing corrupt" with scenarios {
  set_time_limit(120s)
  with_family(() => {
    before = files()
    simulate(() => { _ = run_command("prune --quick {request}") })
    check_nothing_is_torn(before)
  })
}

test "whatever fails, a prune never goes on without its list" with scenarios {
  set_time_limit(120s)
  with_list("base@1..2", () => {
    simulate(() => { _ = run_command("prune sims --budget 300 base@4") })
    expect files_in(files(), "base/t1").size == 2 and read_file("sims/wanted.txt") == "base@1..2"
  })
}

test "a survivor that was copied in without a sync outlasts a power cut" with scenarios {
  with_family(() => {
    main_host().run_function(() => {
      io.make_folders("sims/hot/copy", durable: false)
      for name in io.list_names("sims/hot/t4") {
        io.copy_file("sims/hot/t4/{name}", "sims/hot/copy/{name}", durable: false)
      }
    })

    copied = files_in(files(), "hot/copy")
    expect run_command("prune sims --budget 10k hot@4").exit_code == 0
    power_loss()
    expect copied.size == 3 and files_in(files(), "hot/copy") == copied
  })
}

// Writes these files again, as a copy would, and syncs none of them.
fn copy_in(paths: [Text]) {
  for path in paths {
    contents = read_file(path) else panic("it exists")
    main_host().run_function(() => {
      file = in_family(path.trim_prefix("sims/"))
      io.remove(file)
      io.save(file, contents, durable: false)
    })
  }
}

test "what stays outlasts a power cut, even if it was all just copied in" (seed: u32)
    with scenarios {
  on_machine(() => {
    var rng = random.new(seed)
    sample = add_sample(edit rng, has_wrong_checksums: true, least_room: 6)
    be_root(true)
    copy_in(files().keys().filter(path => path.starts_with("sims/r")))
    be_root(false)

    arguments = "{sample.request}{if rng.below(2) == 0 { " --quick" } else { "" }}"
    planned = run_command("plan {arguments}")
    expected = files_without(removed_by(planned.stdout))
    expect run_command("prune {arguments}") == planned
    if planned.exit_code != 0 { return }

    power_loss()
    expect files() == expected
  })
}

test "of two prunes at once, neither removes what the other relies on" with scenarios {
  with_family(() => {
    other = each("prune sims --budget 10k hot@3", "plan sims --budget 10k hot@3")
    check_concurrent("prune {request}", other, busy: ["locked"])
  })
}

test "a quick prune takes turns with another too" with scenarios {
  with_family(() => {
    check_concurrent("prune --quick {request}", "prune --quick sims --budget 10k hot@3", busy: [
      "locked",
    ])
  })
}
