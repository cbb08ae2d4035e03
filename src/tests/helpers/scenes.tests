// Helpers for the tests that run the real main on a simulated machine. They update the folder
// "app".
import server/scenarios { CommandResult, main_host, run_command }

pub const sample_files: [(Str, [u8])] = [
  ("app/a", "A"),
  ("app/b", "B"),
  ("app/d/x", "X"),
  ("app/d/e/y", "Y"),
  ("v2", "2"),
  ("v3", "3"),
]

// A batch is written on one line, with "; " between its operations.
pub fn try_queue(name: Str, batch: Str, folder: Str = "app") -> CommandResult {
  run_command("queue {folder} {name} -", input: batch.replace("; ", "\n"))
}

pub fn queue(name: Str, batch: Str, folder: Str = "app") {
  expect try_queue(name, batch, folder) == printed(["queued {name}"])
}

pub fn printed(lines: [Text]) -> CommandResult {
  CommandResult { stdout: lines.map(line => "{line}\n").join("") }
}

pub fn complaint(exit_code: Int, message: Str) -> CommandResult {
  CommandResult { exit_code, stderr: "finish-updates: {message}\n" }
}

// Lists the files below a folder with their contents, apart from those in a hidden subfolder.
pub fn files_in(folder: Str) -> Text {
  files = main_host().edit_disk(disk => copy disk.files)
  listed = files.filter_map((path, contents) => {
    below = try path.strip_prefix("{folder}/")
    if below.starts_with(".") { none } else { some("{below}={contents.utf8_lossy()}") }
  })

  listed.sorted().join(" ")
}
