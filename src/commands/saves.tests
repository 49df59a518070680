// Simulations go on saving during a prune.
import random
import sim
import server/scenarios {
  CommandResult, main_host, read_file, run_command, start_command, wait, write_file,
}
import /src/main { on_machine }
import ./helpers/fixtures {
  add_checkpoint, add_sample, add_tiny_checkpoint, grow_base, request, rising_costs, with_family,
  with_list,
}
import ./helpers/machine { files, files_in, forbid_reading }
import ./helpers/meddling { Meddling }
import ./helpers/outcomes { refusal, removed_by, wanted_rows }
import ./helpers/timing { Pass, finish, run_and, stall }

const live_report = """
  action  checkpoint  time   size  note
  keep    base/t0        0  138 B  restart point
  remove  base/t1        1  138 B
  remove  base/t2        2  138 B
  keep    base/t3        3  138 B  restart point
  remove  base/t4        4  138 B
  keep    base/t5        5  138 B  restart point
  keep    base/t6        6  138 B  newest
  keep    base/t7        ?  138 B  left alone; saved during the check
  keep    base/t8        ?  138 B  left alone; saved during the check

  wanted     restart from  core-hours
  base@0..3  base/t0            60.00
  base@3..5  base/t3            90.00
  base@5..6  base/t5            60.00

  Keep 4 (552 B of 600 B) and remove 3 (414 B). The longest recomputation is 90.00 core-hours.
  """
  + " Saved meanwhile and not counted: 2 (276 B).\n"

test "what's saved during a prune stays, and crowds out no older checkpoint" with scenarios {
  on_machine(() => {
    grow_base(0, 6)
    (option, pass): (Str, Pass) = each(("", :reading), (" --quick", :sync))
    result = run_and("prune sims --budget 600 base@0..{option}", pass, () => grow_base(7, 8))
    expect result == CommandResult { stdout: live_report }
    for time in [7, 8] { expect files_in(files(), "base/t{time}").size == 2 }
  })
}

test "a simulation that saves a checkpoint at any point in a prune keeps it" with scenarios {
  set_time_limit(120s)
  with_family(() => {
    operation = each(1..=1100)
    (result, saved) = sim.pause_at_file_operation(
      operation,
      1m,
      () => run_command("prune {request}"),
      _ => {
        write_file("sims/hot/costs.txt", "2 0\n3 30\n4 200\n5 900\n")
        add_checkpoint("hot/t5", 5)
      },
    )

    if operation == 1100 { expect saved is none }  // So no operation was left out.
    expect result.exit_code == 0
    if saved is not none { expect files_in(files(), "hot/t5").size == 3 }
  })
}

// How far a run has got with its next checkpoint when the command begins.
type Progress = not_begun | unsealed | to_be_renamed | manifest_first

fn Progress.write(self, run: Str) {
  match self {
    :not_begun => {}
    :unsealed => write_file("sims/{run}/next/p", "01234")
    :to_be_renamed => write_file("sims/{run}/draft/p", "01234")
    :manifest_first => {
      add_tiny_checkpoint("{run}/next", 31)
      write_file("sims/{run}/next/p", "01234")
    }
  }
}

// Finishes that checkpoint, saves another, and is halfway through a third and its line of costs.
// Returns how many of the three weren't there at the start.
fn Progress.go_on(self, run: Str, third: Str) -> Int {
  write_file("sims/{run}/costs.txt", rising_costs(32) + "33 5")
  if self == :to_be_renamed {
    main_host().run_function(() => Meddling.move("{run}/draft", "{run}/next").apply())
  }

  add_tiny_checkpoint("{run}/next", 31)
  add_tiny_checkpoint("{run}/later", 32)
  write_file("sims/{run}/{third}/p", "012")
  if self == :not_begun { 3 } else { 2 }
}

// Lists the checkpoints that a report calls neither newest nor a restart point.
fn not_relied_on(report: Str) -> List<Text> {
  report.lines().filter_map(line => {
    ["keep" | "remove", path, ..] = line.words().list() else return none
    is_newest = line.contains("newest") or line.contains("branch point")
    if is_newest or line.contains("restart point") { none } else { Text(path) }
  })
}

test "whatever is saved, and whenever, a prune does what it would with the simulations paused" (
  seed: u32,
) with scenarios {
  on_machine(() => {
    var rng = random.new(seed)
    sample = add_sample(edit rng, has_wrong_checksums: false, least_room: 6)
    progress = sample.sound.map(_ => Progress.all[rng.below(4)])
    var list = read_file("sims/wanted.txt") else panic("a sample has a list")
    for number, stage in progress {
      stage.write("r{number}")
      list.add("\nr{number}@{if rng.below(2) == 0 { "29.." } else { "31" }}")
    }

    write_file("sims/wanted.txt", list)
    write_file("sims/z/last/p", "")
    is_quick = rng.below(2) == 0
    third: Str = if rng.below(2) == 0 { "draft" } else { "third" }
    paused = run_command("plan {sample.request}")
    if paused.exit_code != 0 { return }
    if is_quick {
      forbid_reading(not_relied_on(paused.stdout).filter(path => path.contains("/c")))
    }

    // The saves come at some file operation after the command has first seen every checkpoint.
    stall("sims/z/last/p")
    process = start_command("prune {sample.request}{if is_quick { " --quick" } else { "" }}")
    wait(1s)
    (result, saved) = sim.pause_at_file_operation(
      1 + rng.below(30 * files().size),
      1m,
      () => finish(process),
      _ => {
        var count = 0
        for number, stage in progress {
          count += stage.go_on("r{number}", third)
          forbid_reading(["r{number}/next", "r{number}/later"])
        }

        count
      },
    )

    report = result.stdout
    expect result.exit_code == 0 and removed_by(report) == removed_by(paused.stdout)
    expect wanted_rows(report) == wanted_rows(paused.stdout)
    (totals, meanwhile) =
      report.cut_text("\nKeep").1?.cut_text(" Saved meanwhile") else panic("it ends so")
    expect totals.trim() == paused.stdout.cut_text("\nKeep").1?.trim()

    count = saved else return
    expect report.count("left alone; saved during the check") <= count
    expect (meanwhile is none) == not report.contains("saved during the check")
    for number in 0..progress.size {
      for (name, file_count) in [("next", 2), ("later", 2), (third, 1)] {
        expect files_in(files(), "r{number}/{name}").size == file_count
      }
    }
  })
}

test "what a run reaches during a prune waits, even its first save" with scenarios {
  with_list("new@0..\nbase@3..5", () => {
    write_file("sims/new/log", "")
    result = run_and("prune sims --budget 300", :reading, () => {
      grow_base(5, 5)
      write_file("sims/new/costs.txt", "0 0")
      add_tiny_checkpoint("new/t0", 0)
    })

    expect wanted_rows(result.stdout)
      == ["new@0.. not reached -", "base@3..4 base/t3 40.00", "base@4..5 not reached -"]
  })
}

test "a new branch from a checkpoint that was saved meanwhile is refused" with scenarios {
  with_list("base@3", () => {
    result = run_and("prune sims --budget 300", :reading, () => {
      grow_base(5, 5)
      write_file("sims/new/parent.txt", "base/t5")
    })

    expect result == refusal("new branches from base/t5, which isn't sealed or is changing")
  })
}
