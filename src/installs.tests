import file_details
import io
import system { FakeLog }
import unix { FakeProcess }
import ./bind_mounts { set_mounts }
import ./commands
import ./disks { lay_out, queue, sample_disk, tree, untouched }
import ./refusals { Refusal }

with Fs, Disk, FileInfo, FileControl = sample_disk(),
  Process = FakeProcess.new(),
  Log = FakeLog.new()

test "only what differs is copied and changed, and the release can go" {
  release = ".h=H a=A b=2 d/ d/l>../a d/x=X n/"
  lay_out("r", release)
  queue("i", "install r .")
  io.remove_tree("r")
  expect io.list_names("app/.finish-updates/batch-0") == ["1", "2", "3", "4", "links"]
  expect commands.show_plan("app")
    == ["delete b", "delete d/e", "add .h", "add b", "add d/l", "mkdir n"]
  expect commands.finish("app") == ["applied i"]
  expect tree() == release
}

test "a path can change between a file, a link and a folder" {
  before = each("p=1", "p>d", "p/ p/q=1")
  lay_out("app", before)
  after = each("p=1", "p=2", "p>d", "p>absent", "p/", "p/ p/q=1")
  lay_out("r", "{untouched} {after}")
  queue("i", "install r .")
  expect commands.show_plan("app").is_empty() == (before == after)
  expect commands.finish("app") == ["applied i"]
  expect tree() == "{untouched} {after}"
}

test "an install needs a folder or a free path, with no mount in it" {
  lay_out("r", "f=1")
  lay_out("app", "link>d")
  set_mounts(["d/e/y"])
  for (path, why) in [
    ("a", "a isn't a folder"),
    ("link", "link isn't a folder"),
    ("n/m", "n doesn't exist"),
    ("d", "d/e/y is on another mount"),
  ] {
    expect queue("i", "add v2 c; install r {path}") fails Refusal {
      reason: ("i is refused: {why}"),
    }
  }

  file_details.chmod("r/f", 0)
  expect queue("i", "add v2 c; install r n") fails io.Error { reason: :denied, .. }
  expect io.list_names("app/.finish-updates") == []
}

test "a release is compared with what earlier batches and lines add" {
  lay_out("r1", "f=1 g=1 l>f")
  lay_out("r2", "a=A f=1 g=2 l>f m=2")
  earlier = "install r1 n; add v2 n/m; move a n/a"
  if each(false, true) {
    queue("one", earlier)
    queue("two", "install r2 n")
    expect io.list_names("app/.finish-updates/batch-1") == ["1"]
  } else {
    queue("both", "{earlier}; install r2 n")
    expect io.list_names("app/.finish-updates/batch-0") == ["1", "4", "5", "6", "7", "8", "links"]
  }

  _ = commands.finish("app")
  expect tree() == "b=B d/ d/e/ d/e/y=Y d/x=X n/ n/a=A n/f=1 n/g=2 n/l>f n/m=2"
}

// Returns the result of an install that meets these changes.
fn result_after(changes: Str) -> Text {
  release = "a=A b=2 c=2 d/ l>a"
  lay_out("app", "l>a")
  lay_out("r", release)
  queue("i", "install r .")
  lay_out("app", changes)
  before = tree()
  result = commands.finish("app").join("; ")
  expect tree() == if result == "applied i" { release[..] } else { before[..] }
  result.replace(" since the batch was queued", "")
}

test result_after {
  "-d/x -d/e"     => "applied i"
  "-d/e/y d/e/n/" => "applied i"
  "a=A"           => "blocked i: a has changed"
  "-a"            => "blocked i: a has changed"
  "-a a/"         => "blocked i: a has changed"
  "-l l>b"        => "blocked i: l has changed"
  "-d"            => "blocked i: d has changed"
  "-d d=N"        => "blocked i: d has changed"
  "d/notes=N"     => "blocked i: d/notes has changed"
  "n/"            => "blocked i: n has changed"
  "b=N"           => "blocked i: b has changed"
  "-b"            => "blocked i: b doesn't exist"
  "c=2"           => "blocked i: c already exists"
  "d/x=N"         => "blocked i: d/x has changed"
  "-d/x d/x/"     => "blocked i: d/x has changed"
  "d/e/n=N"       => "blocked i: d/e/n has changed"
}
