// `winnow seal`.
import server/scenarios {
  CommandResult, check_all_or_nothing, check_concurrent, read_file, run_command, write_file,
}
import /src/main { on_machine }
import ./helpers/fixtures { add_tiny_checkpoint, digits_piece }
import ./helpers/meddling { run_with }
import ./helpers/outcomes { check_is_refused, check_prunes, refusal }

const abc_digest = "ba7816bf8f01cfea414140de5dae2223b00361a396177a9cb410ff61f20015ad"

test "seal records each piece's size and digest" with scenarios {
  on_machine(() => {
    write_file("c/gas/p0", "abc")
    expect run_command("seal c --time 1.5 --pieces 1") == CommandResult {}
    expect read_file("c/checkpoint.json")?.words().list().join("")
      == `{"time":1.5,"pieces":[{"name":"gas/p0","size":3,"sha256":"` + abc_digest + `"}]}`
  })
}

test "seal refuses a checkpoint that lacks a piece, or is already sealed" with scenarios {
  on_machine(() => {
    write_file("c/p0", "abc")
    expect run_command("seal c --time 1 --pieces 2")
      == refusal("can't seal the checkpoint: it has 1 piece, not 2")
    expect run_command("seal c --time 1 --pieces 1").exit_code == 0
    expect run_command("seal c --time 1 --pieces 1")
      == refusal("can't seal the checkpoint: it's already sealed")
  })
}

const sealed_report = """
  action  checkpoint  time   size  note
  remove  base/t0        0  138 B
  keep    base/t1        1  138 B  restart point
  keep    base/t2        2  177 B  newest

  wanted    restart from  core-hours
  base@1.5  base/t1             1.50

  Keep 2 (315 B of 400 B) and remove 1 (138 B). The longest recomputation is 1.50 core-hours.

  """

test "a checkpoint keeps its first seal, and a prune goes by that" with scenarios {
  on_machine(() => {
    write_file("sims/base/costs.txt", "0 0\n1 1\n2 4\n")
    for time in 0..=1 { add_tiny_checkpoint("base/t{time}", time) }
    write_file("sims/base/t2/p", "0123456789")
    expect run_command("seal sims/base/t2 --time 2 --pieces 1") == CommandResult {}
    expect read_file("sims/base/t2/checkpoint.json")?.words().list().join("")
      == `{"time":2,"pieces":[` + digits_piece.replace(" ", "") + "]}"

    check_is_refused(
      "seal sims/base/t2 --time 1 --pieces 1",
      refusal("can't seal the checkpoint: it's already sealed"),
    )
    check_prunes("prune sims --budget 400 base@1.5", sealed_report, ["base/t0"])
  })
}

test "seal checks its arguments" with scenarios {
  on_machine(() => {
    write_file("c/p0", "abc")
    options = each("--time inf --pieces 1", "--time 1 --pieces 0", "--time 1", "--pieces 1")
    expect run_command("seal c {options}").exit_code == 2
    expect run_command("seal x --time 1 --pieces 1")
      == CommandResult { exit_code: 3, stderr: "winnow: x: no such file or folder\n" }
  })
}

test "whatever fails, a seal is whole or absent" with scenarios {
  on_machine(() => {
    write_file("c/p0", "abc")
    check_all_or_nothing("seal c --time 1 --pieces 1")
  })
}

test "of two seals at once, one wins" with scenarios {
  on_machine(() => {
    write_file("c/p0", "abc")
    check_concurrent("seal c --time 1 --pieces 1", "seal c --time 2 --pieces 1", busy: [
      "busy", "changed", "exists", "not 1",
    ])
  })
}

test "a seal is refused if a piece is cut short as it's read" with scenarios {
  on_machine(() => {
    write_file("sims/c/p0", "abc")
    result = run_with(:cut_short("c/p0"), "seal sims/c --time 1 --pieces 1")
    expect result == CommandResult {}
      or result == refusal("can't seal the checkpoint: it changed while it was being read")
  })
}
