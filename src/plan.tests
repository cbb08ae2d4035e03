import io
import ./forecast { Forecast }
import ./operations { parse }
import ./tests/helpers/disks { sample_disk }

with Fs, Disk, FileInfo, FileControl = sample_disk()

// Makes each operation a batch of its own, and describes their plan.
fn shortened(operations: Str) -> Text {
  root = io.Folder.open_to_read("app")
  var future = Forecast(root)
  for id, line in operations.split(';').list() {
    _ = future.apply(id, parse(line), (_, _, _) => panic("no install"), _ => {})
  }

  shorten(future.items).map(change => change.describe()).join("; ")
}

test shortened {
  "move a t; move t a"                      => ""
  "mkdir n; add s n/f; delete-tree n"       => ""
  "move a t; move t u; move u v"            => "move a v"
  "move a t; delete t"                      => "delete a"
  "replace s a; replace s a; replace s a"   => "delete a; add a"
  "move a t; move b a; move t b"            => "move a b; move b a"
  "delete d/e/y; delete d/e; delete-tree d" => "delete d"
  "add s d/f; move d n"                     => "move d n; add n/f"
  "move a d/a; move d/e/y y; delete-tree d" => "delete a; delete d; move d/e/y y"
  "move a t; mkdir a; move t a/a"           => "move a a/a; mkdir a"
  "move d/e t; move d t/e; move t d"        => "move d d/e; move d/e d"
}
