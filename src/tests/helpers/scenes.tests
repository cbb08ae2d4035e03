// Helpers for the tests that run the real main on a simulated machine. They update the folder
// "app".
import server/scenarios { CommandResult, main_host, run_command }
import ./disks

// A batch is written on one line, with "; " between its operations.
pub fn try_queue(name: Str, batch: Str, folder: Str = "app") -> CommandResult {
  run_command("queue {folder} {name} -", input: batch.replace("; ", "\n"))
}

pub fn queue(name: Str, batch: Str, folder: Str = "app") {
  expect try_queue(name, batch, folder) == printed(["queued {name}"])
}

pub fn try_supersede(name: Str, batch: Str) -> CommandResult {
  try_queue("{name} --supersede", batch)
}

pub fn printed(lines: [Text]) -> CommandResult {
  CommandResult { stdout: lines.map(line => "{line}\n").join("") }
}

pub fn complaint(exit_code: Int, message: Str) -> CommandResult {
  CommandResult { exit_code, stderr: "finish-updates: {message}\n" }
}

// Lists the files below a folder with their contents, apart from those in a hidden subfolder.
pub fn files_in(folder: Str) -> Text {
  files = main_host().edit_disk(disk => copy disk.files)
  listed = files.filter_map((path, contents) => {
    below = try path.strip_prefix("{folder}/")
    if below.starts_with(".") { none } else { some("{below}={contents.utf8_lossy()}") }
  })

  listed.sorted().join(" ")
}

// Describes "app" as `disks.tree` does.
pub fn app_tree() -> Text {
  snapshot = main_host().edit_disk(disk => copy disk)
  with Fs, Disk, FileInfo, FileControl = take snapshot {
    disks.tree() catch e { panic("{e}") }
  }
}
