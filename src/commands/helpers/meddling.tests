// Has another program change the family at every point in a command.
import file_details
import io
import sim
import server/scenarios { CommandResult, main_host, run_command }
import ./machine { in_family }

// What another program does to the family.
pub type Meddling =
  | move(from: Text, to: Text)
  | start_afresh(Text)  // moves a folder aside, and makes an empty one in its place
  | swap(Text, Text)
  | cut_short(Text)
  | delete(Text)
  | archive(Text)  // moves it out of the family, and leaves a link
  | replace_with_file(Text)
  | replace_with_folder(Text)

pub fn Meddling.apply(self) {
  match self {
    :move(from, to) => io.rename(in_family(from), in_family(to))
    :start_afresh(path) => {
      io.rename(in_family(path), in_family("{path}.old"))
      io.make_folders(in_family(path))
    }
    :swap(one, other) => expect io.swap(in_family(one), in_family(other))
    :cut_short(path) => io.open_to_write(in_family(path)).resize(1)
    :delete(path) => io.remove_tree(in_family(path))
    :archive(path) => {
      io.rename(in_family(path), "archived")
      file_details.make_symlink("/here/archived", in_family(path))
    }
    :replace_with_file(path) => {
      io.remove_tree(in_family(path))
      io.save(in_family(path), "")
    }
    :replace_with_folder(path) => {
      io.remove_tree(in_family(path))
      io.make_folders(in_family(path))
    }
  }
}

// Runs the test once for each file operation of the command, and meddles just before that one.
pub fn run_with(meddling: Meddling, command: Str) -> CommandResult {
  operation = each(1..=650)
  (result, meddled) = sim.pause_at_file_operation(
    operation,
    1m,
    () => run_command(command),
    _ => main_host().run_function(() => meddling.apply()),
  )

  if operation == 650 { expect meddled is none }  // So no operation was left out.
  result
}
