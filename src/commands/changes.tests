// Another program changes or moves older checkpoints, or whole runs, during a prune.
import file_details
import io
import server/scenarios { main_host, write_file }
import ./helpers/fixtures { with_family, with_one_run, with_small_family }
import ./helpers/machine { files, files_in }
import ./helpers/meddling { Meddling, run_with }
import ./helpers/timing { change_before_sync, finish, start_and_stall }

// As `cp -p` does, this keeps the piece's size, inode and modification time.
fn spoil_newest_of_base() {
  main_host().run_function(() => {
    before = io.stat("sims/base/t5/p0") else panic("the piece exists")
    io.open_to_write("sims/base/t5/p0").write_at(0, "x")
    file_details.set_times("sims/base/t5/p0", before.modified, before.modified)
  })
}

test "a piece overwritten after it was read doesn't cost its run the one before" with scenarios {
  with_family(() => {
    // The prune has read all of `base` by the time that it waits for this piece.
    process =
      start_and_stall("prune sims --budget 10k base@5", :reading, last_piece: "sims/hot/t4/p0")
    spoil_newest_of_base()
    result = finish(process)
    expect result.exit_code == 0
    expect result.stdout.contains("left alone; changed during the check")
    expect result.stdout.contains("base@5  base/t4")
    expect files_in(files(), "base/t4").size == 3
  })
}

test "a piece that's overwritten at any point before the sync is noticed" with scenarios {
  set_time_limit(120s)
  with_family(() => {
    (result, was_changed) =
      change_before_sync("prune sims --budget 10k base@5", most: 650, spoil_newest_of_base)
    expect result.exit_code == 0
    if was_changed {
      expect result.stdout.contains("base@5  base/t4")
      expect files_in(files(), "base/t4").size == 3
    }
  })
}

test "a piece that a job begins to write again doesn't stop a prune" with scenarios {
  set_time_limit(120s)
  with_small_family(() => {
    expect run_with(:cut_short("base/t1/p0"), "prune sims --budget 1T base@3").stderr == ""
  })
}

fn check_prune_goes_on(meddling: Meddling) {
  with_small_family(() => {
    result = run_with(meddling, "prune sims --budget 1T base@3")
    expect result.stderr == "" and result.stdout.contains("base@3  base/t3")
  })
}

test "whatever happens to one checkpoint, and whenever, a prune goes on" with scenarios {
  set_time_limit(120s)
  check_prune_goes_on(
    each(
      :move("base/t1", "base/t1.bak"),
      :start_afresh("base/t1"),
      :delete("base/t1"),
      :archive("base/t1"),
      :replace_with_file("base/t1"),
    )
  )
}

test "whatever happens to one of its files, and whenever, a prune goes on" with scenarios {
  set_time_limit(120s)
  check_prune_goes_on(
    each(
      :archive("base/t1/p0"),
      :replace_with_folder("base/t1/p0"),
      :cut_short("base/t1/checkpoint.json"),
    )
  )
}

test "a checkpoint whose inner folder is replaced still counts toward the budget" with scenarios {
  set_time_limit(120s)
  with_small_family(() => {
    write_file("sims/base/t4/gas/p0", "")
    meddling: Meddling = each(:archive("base/t4/gas"), :replace_with_file("base/t4/gas"))
    expect run_with(meddling, "prune sims --budget 1T base@3").stdout.contains("keep    base/t4")
  })
}

test "whatever happens to a restart point, and whenever, a quick prune goes on" with scenarios {
  set_time_limit(120s)
  with_one_run(() => {
    meddling: Meddling = each(:delete("base/t1"), :cut_short("base/t1/p"))
    result = run_with(meddling, "prune sims --quick --budget 1T base@1")
    expect result.exit_code == 0 and result.stderr == ""
  })
}

test "a new branch that's renamed during a prune keeps its branch point" with scenarios {
  set_time_limit(120s)
  with_small_family(() => {
    write_file("sims/new.tmp/parent.txt", "base/t1")
    _ = run_with(:move("new.tmp", "new"), "prune sims --budget 7k base@3")
    expect files_in(files(), "base/t1").size == 3
  })
}

test "a branch point stays however the runs are moved about, and whenever" with scenarios {
  set_time_limit(120s)
  with_small_family(() => {
    write_file("sims/new/parent.txt", "base/t1")
    write_file("sims/other/costs.txt", "")
    meddling: Meddling = each(
      :move("new", "a"),
      :move("hot", "z"),
      :start_afresh("new"),
      :start_afresh("hot"),
      :swap("new", "other"),
      :swap("new", "hot"),
    )

    _ = run_with(meddling, "prune sims --budget 7k base@3")
    for point in ["base/t1", "base/t2"] { expect files_in(files(), point).size == 3 }
  })
}

test "whenever a run is moved or deleted, a prune still makes its plan" with scenarios {
  set_time_limit(120s)
  with_small_family(() => {
    result = run_with(each(:move("hot", "z"), :delete("hot")), "prune sims --budget 1T base@3")
    expect result.stdout.contains("base@3  base/t3")
  })
}
