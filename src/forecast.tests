import ./tests/helpers/disks { operations_of, sample_disk }

with Fs, Disk, FileInfo, FileControl = sample_disk()

// Tries each batch in turn, and says why it was refused or whose work it sees.
fn outcomes(batches: [Str]) -> List<Text> {
  root = io.Folder.open_to_read("app")
  var forecast = Forecast(root), results = List<Text>()
  for id, batch in batches {
    footprint = forecast.apply(
      id,
      operations_of(batch),
      (_, _, _) => panic("no install"),
      _ => {},
    ) catch Refusal(refusal) {
      results.push(refusal.reason)
      continue
    }

    results.push("sees {footprint.seen.keys().sorted()}")
  }

  results
}

fn outcome(batch: Str) -> Text { outcomes([batch])[0] }

test outcome {
  "add s a"                      => "a already exists"
  "add s a/b"                    => "a isn't a folder"
  "delete a/b/c"                 => "a isn't a folder"
  "mkdir c/b"                    => "c doesn't exist"
  "replace s c"                  => "c doesn't exist"
  "replace s d"                  => "d is a folder"
  "move a d/x"                   => "d/x already exists"
  "move a a"                     => "a already exists"
  "move d d/e/f"                 => "d can't be moved into itself"
  "delete d"                     => "d isn't empty"
  "move d dd; delete dd/e/y"     => "sees []"
  "delete a; mkdir a; add s a/b" => "sees []"
}

test "a batch sees the paths that earlier ones changed between file and folder" {
  expect outcomes(["delete a; mkdir a", "add s a/b", "replace s a"])
    == ["sees []", "sees [0]", "a is a folder"]
  expect outcomes(["delete-tree d; add s d", "delete d/x", "replace s d"])
    == ["sees []", "d isn't a folder", "sees [0]"]
}

test "a refused batch leaves no trace" {
  expect outcomes(["delete-tree d; move a d; mkdir n; delete z", "delete d/e/y; delete a; mkdir n"])
    == ["z doesn't exist", "sees []"]
}

test "a batch sees those that freed a name or emptied a folder for it" {
  expect outcomes(["delete a", "move d/e/y y", "mkdir a; delete d/e"])[2] == "sees [0, 1]"
  expect outcomes(["move d/e/y y", "delete-tree d"])[1] == "sees [0]"
}

test "a batch doesn't see one that only worked beside or below it, or used a name in passing" {
  expect outcomes(["add s d/b", "add s d/c", "move d n"]) == ["sees []", "sees []", "sees []"]
  expect outcomes(["move a t; move t c", "mkdir t"])[1] == "sees []"
}

test "a link isn't followed, and a mount is neither entered nor deleted" {
  file_details.make_symlink("d", "app/link")
  Fs.mount("app/d/e")
  expect outcome("delete link/x") == "link isn't a folder"
  expect outcome("delete d/e/y") == "d/e is on another mount"
  expect outcome("delete-tree d") == "d/e is on another mount"
  expect outcome("move d n") == "sees []"
}
