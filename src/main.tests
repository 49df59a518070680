// These tests run the real main on a simulated machine.
import server/scenarios {
  CommandResult, check_all_or_nothing, check_concurrent, read_file, run_command, write_file,
}

fn on_machine(scene: fn()) { scenarios.run(main, autostart: false, scene) }

fn refusal(message: Str) -> CommandResult {
  CommandResult { exit_code: 1, stderr: "winnow: {message}\n" }
}

const abc_digest = "ba7816bf8f01cfea414140de5dae2223b00361a396177a9cb410ff61f20015ad"

test "seal records each piece's size and digest" with scenarios {
  on_machine(() => {
    write_file("c/gas/p0", "abc")
    expect run_command("seal c --time 1.5 --pieces 1") == CommandResult {}
    expect read_file("c/checkpoint.json")?.words().list().join("")
      == `{"time":1.5,"pieces":[{"name":"gas/p0","size":3,"sha256":"` + abc_digest + `"}]}`
  })
}

test "seal refuses a checkpoint that lacks a piece, or is already sealed" with scenarios {
  on_machine(() => {
    write_file("c/p0", "abc")
    expect run_command("seal c --time 1 --pieces 2")
      == refusal("can't seal the checkpoint: it has 1 piece, not 2")
    expect run_command("seal c --time 1 --pieces 1").exit_code == 0
    expect run_command("seal c --time 1 --pieces 1")
      == refusal("can't seal the checkpoint: it's already sealed")
  })
}

test "seal checks its arguments" with scenarios {
  on_machine(() => {
    write_file("c/p0", "abc")
    options = each("--time inf --pieces 1", "--time 1 --pieces 0", "--time 1", "--pieces 1")
    expect run_command("seal c {options}").exit_code == 2
    expect run_command("seal x --time 1 --pieces 1")
      == CommandResult { exit_code: 3, stderr: "winnow: x: no such file or folder\n" }
  })
}

test "whatever fails, a seal is whole or absent" with scenarios {
  on_machine(() => {
    write_file("c/p0", "abc")
    check_all_or_nothing("seal c --time 1 --pieces 1")
  })
}

test "of two seals at once, one wins" with scenarios {
  on_machine(() => {
    write_file("c/p0", "abc")
    check_concurrent("seal c --time 1 --pieces 1", "seal c --time 2 --pieces 1", busy: [
      "busy", "changed", "exists", "not 1",
    ])
  })
}
