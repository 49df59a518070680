// A parent.txt that isn't a run's.
import server/scenarios { CommandResult, run_command, write_file }
import ./helpers/fixtures { add_branch, digits_piece, with_one_run, with_small_family }
import ./helpers/machine { files, files_in }
import ./helpers/meddling { run_with }
import ./helpers/outcomes { check_is_refused, refusal }
import ./helpers/timing { finish, start_and_stall }

fn misplaced(path: Str) -> CommandResult {
  refusal("{path} is misplaced: only RUN/parent.txt protects a branch point")
}

test "a branch in the wrong folder is refused" with scenarios {
  with_one_run(() => {
    (folder, command) = each(
      ("variants/hot", "prune sims --budget 500"),
      (".hot", "prune sims --budget 350"),
      ("base/hot", "prune sims --budget 500"),
      ("base/.hot", "plan sims --budget 1G"),
    )

    add_branch(folder)
    check_is_refused("{command} base@3.5", misplaced("{folder}/parent.txt"))
  })
}

test "a parent.txt that's loose in a checkpoint or in the family is refused" with scenarios {
  with_one_run(() => {
    add_branch("hot")
    (path, text, command) =
      each(("hot/t3/parent.txt", "not listed\n", "prune"), ("parent.txt", "base/t2\n", "plan"))

    write_file("sims/{path}", text)
    check_is_refused("{command} sims --budget 1G base@3.5", misplaced(path))
  })
}

fn report_with_branch(branch_bytes: Int, budget: Int) -> Text {
  """
    action  checkpoint  time   size  note
    remove  base/t0        0  138 B
    remove  base/t1        1  138 B
    keep    base/t2        2  138 B  branch point
    keep    base/t3        3  138 B  restart point
    keep    base/t4        4  138 B  newest
    keep    hot/t3         3  {branch_bytes} B  newest

    wanted    restart from  core-hours
    base@3.5  base/t3            40.00

    Keep 4 ({414 + branch_bytes} B of {budget} B) and remove 2 (276 B).
    """
    + " The longest recomputation is 40.00 core-hours.\n"
}

test "a parent.txt in a snapshot, in lost+found or in a leftover stops nothing" with scenarios {
  with_one_run(() => {
    add_branch("hot")
    for folder in [".snapshot/daily/hot", "lost+found", "base/.removing-7"] {
      write_file("sims/{folder}/parent.txt", "base/t1\n")
    }

    expect run_command("prune sims --budget 650 base@3.5")
      == CommandResult { stdout: report_with_branch(138, 650) }
  })
}

test "a parent.txt that's a piece of its checkpoint stops nothing" with scenarios {
  with_one_run(() => {
    add_branch("hot")
    write_file("sims/hot/t3/parent.txt", "base/t2\n")
    piece = `{"name": "parent.txt", "size": 8, "sha256": `
      + `"664019feacb514aba5da7caf7b3c04706f395a1a078b9cf2a174959d59802fad"}`
    write_file(
      "sims/hot/t3/checkpoint.json",
      "\{\"time\": 3, \"pieces\": [{digits_piece}, {piece}]}",
    )
    expect run_command("prune sims --budget 750 base@3.5")
      == CommandResult { stdout: report_with_branch(259, 750) }
  })
}

fn is_hidden(name: Text) -> Bool { name.starts_with(".") }

// A model of README.md's rule for whether an unlisted parent.txt in these folders is refused.
fn is_wrong_place(folders: [Text]) -> Bool {
  is_run = folders.size == 1 and not is_hidden(folders[0])
  is_in_leftover = folders.get(1) == ".removing-7"
  is_deep_in_hidden = folders.size > 1 and folders[..folders.size - 1].any(is_hidden)
  not (is_run or folders.has("lost+found") or is_in_leftover or is_deep_in_hidden)
}

test "wherever a parent.txt is, it's refused unless it's a run's or is out of bounds"
    with scenarios {
  set_time_limit(120s)
  with_one_run(() => {
    add_branch("hot")
    folders = List.filled_by(each(0..=4), _ => {
      Text(each("hot", "t3", ".removing-07", ".removing-7", "lost+found"))
    })

    path = (folders + ["parent.txt"]).join("/")
    write_file("sims/{path}", "base/t2\n")
    if is_wrong_place(folders) {
      check_is_refused("prune sims --budget 1T base@3.5", misplaced(path))
    } else {
      expect run_command("prune sims --budget 1T base@3.5").exit_code == 0
    }
  })
}

test "a misplaced parent.txt is named, whatever it says and whatever is asked" with scenarios {
  with_one_run(() => {
    write_file("sims/variants/hot/parent.txt", each("", "base/t2", "base/t4", "no/such", "a\nb"))
    command = "{each("plan", "prune")} sims --budget {each("0", "1T")} {each("base", "hot")}@3"
    check_is_refused(command, misplaced("variants/hot/parent.txt"))
  })
}

test "a misplaced branch that appears while the pieces are being read is refused" with scenarios {
  with_one_run(() => {
    command = "{each("plan", "prune")} sims --budget 500 base@3.5"
    process = start_and_stall(command, :reading)
    folder = each("variants/hot", ".hot", "base/hot", "base/.hot", "base/t0/hot")
    add_branch(folder)
    before = files()
    expect finish(process) == misplaced("{folder}/parent.txt")
    expect files() == before
  })
}

test "a branch point stays whenever its branch is moved to or from a wrong place" with scenarios {
  set_time_limit(120s)
  with_small_family(() => {
    (from, to) = each(
      ("new", ".new"),
      ("new", "a/new"),
      ("new", "z/new"),
      (".new", "new"),
      ("z/new", "new"),
      ("z/new", "a/new"),
    )

    for group in ["a", "z"] { write_file("sims/{group}/notes", "") }
    write_file("sims/{from}/parent.txt", "base/t1")
    _ = run_with(:move(from, to), "prune sims --budget 7k base@3")
    expect files_in(files(), "base/t1").size == 3
  })
}
