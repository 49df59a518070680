// These tests run the real main on a simulated machine. Most are in commands/, with a file for each
// subject, and the helpers that they share are in commands/helpers/.
import server/scenarios { run_command, write_file }

pub fn on_machine(scene: fn()) { scenarios.run(main, autostart: false, scene) }

test "plan checks its arguments" with scenarios {
  on_machine(() => {
    write_file("sims/a/costs.txt", "")
    arguments = each("--budget 1T", "a@1", "--budget -1 a@1", "--budget 1T a", "--budget 1T a@nan")
    expect run_command("plan sims {arguments}").exit_code == 2
  })
}
