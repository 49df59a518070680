// What a command prints, and checks of what it did.
import server/scenarios { CommandResult, run_command }
import ./machine { files, files_without }

pub fn refusal(message: Str) -> CommandResult {
  CommandResult { exit_code: 1, stderr: "winnow: {message}\n" }
}

pub fn needs_room_for(count: Int) -> CommandResult {
  refusal(
    "the budget is too small: what must stay, with a restart point for each wanted moment, "
      + "takes {138 * count} bytes ({138 * count} B)"
  )
}

// Runs a command, which has to remove these checkpoints and change no other file.
pub fn check_command(command: Str, expected: CommandResult, removed: [Text]) {
  left = files_without(removed)
  expect run_command(command) == expected
  expect files() == left
}

pub fn check_prunes(command: Str, report: Str, removed: [Text]) {
  check_command(command, CommandResult { stdout: report }, removed)
}

pub fn check_is_refused(command: Str, expected: CommandResult) {
  check_command(command, expected, [])
}

// Returns the report's rows for what's wanted, each with single spaces.
pub fn wanted_rows(report: Str) -> List<Text> {
  [_, table, _] = report.split_text("\n\n").list() else panic("a report has three sections")
  table.lines()[1..].map(line => line.words().list().join(" "))
}

pub fn removed_by(report: Str) -> List<Text> {
  report.lines().filter_map(line => {
    ["remove", path, ..] = line.words().list() else return none
    Text(path)
  })
}
