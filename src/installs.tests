import file_details
import io
import system { FakeLog }
import unix { FakeProcess }
import ./commands { FailedStart }
import ./refusals { Refusal }
import ./tests/helpers/disks { lay_out, queue, sample_disk, tree, untouched }
import ./tests/helpers/fake_mounts { set_mounts }

with Fs, Disk, FileInfo, FileControl = sample_disk(),
  Process = FakeProcess.new(),
  Log = FakeLog.new()

test "only what differs is copied and changed, and the release can go" {
  release = ".h=H a=A b=2 d/ d/l>../a d/x=X n/"
  lay_out("r", release)
  queue("i", "install r .")
  io.remove_tree("r")
  expect io.list_names("app/.finish-updates/batch-0") == ["1", "2", "3", "4", "links"]
  expect commands.show_plan("app")
    == ["delete b", "delete d/e", "add .h", "add b", "add d/l", "mkdir n"]
  expect commands.finish("app") == ["applied i"]
  expect tree() == release
}

test "a path can change between a file, a link and a folder" {
  before = each("p=1", "p>d", "p/ p/q=1")
  lay_out("app", before)
  after = each("p=1", "p=2", "p>d", "p>absent", "p/", "p/ p/q=1")
  lay_out("r", "{untouched} {after}")
  queue("i", "install r .")
  expect commands.show_plan("app").is_empty() == (before == after)
  expect commands.finish("app") == ["applied i"]
  expect tree() == "{untouched} {after}"
}

test "an install needs a folder or a free path, with no mount in it" {
  lay_out("r", "f=1")
  lay_out("app", "link>d")
  set_mounts(["d/e/y"])
  for (path, why) in [
    ("a", "a isn't a folder"),
    ("link", "link isn't a folder"),
    ("n/m", "n doesn't exist"),
    ("d", "d/e/y is on another mount"),
  ] {
    expect queue("i", "add v2 c; install r {path}") fails Refusal {
      reason: ("i is refused: {why}"),
    }
  }

  file_details.chmod("r/f", 0)
  expect queue("i", "add v2 c; install r n") fails io.Error { reason: :denied, .. }
  expect io.list_names("app/.finish-updates") == []
}

test "a release is compared with what earlier batches and lines add" {
  lay_out("r1", "f=1 g=1 l>f")
  lay_out("r2", "a=A f=1 g=2 l>f m=2")
  earlier = "install r1 n; add v2 n/m; move a n/a"
  if each(false, true) {
    queue("one", earlier)
    queue("two", "install r2 n")
    expect io.list_names("app/.finish-updates/batch-1") == ["1"]
  } else {
    queue("both", "{earlier}; install r2 n")
    expect io.list_names("app/.finish-updates/batch-0") == ["1", "4", "5", "6", "7", "8", "links"]
  }

  _ = commands.finish("app")
  expect tree() == "b=B d/ d/e/ d/e/y=Y d/x=X n/ n/a=A n/f=1 n/g=2 n/l>f n/m=2"
}

// Returns the result of an install that meets these changes.
fn result_after(changes: Str) -> Text {
  release = "a=A b=2 c=2 d/ l>a"
  lay_out("app", "l>a")
  lay_out("r", release)
  queue("i", "install r .")
  lay_out("app", changes)
  before = tree()
  result = commands.finish("app").join("; ")
  expect tree() == if result == "applied i" { release[..] } else { before[..] }
  result.replace(" since the batch was queued", "")
}

test result_after {
  "-d/x -d/e"     => "applied i"
  "-d/e/y d/e/n/" => "applied i"
  "a=A"           => "blocked i: a has changed"
  "-a"            => "blocked i: a has changed"
  "-a a/"         => "blocked i: a has changed"
  "-l l>b"        => "blocked i: l has changed"
  "-d"            => "blocked i: d has changed"
  "-d d=N"        => "blocked i: d has changed"
  "d/notes=N"     => "blocked i: d/notes has changed"
  "n/"            => "blocked i: n has changed"
  "b=N"           => "blocked i: b has changed"
  "-b"            => "blocked i: b doesn't exist"
  "c=2"           => "blocked i: c already exists"
  "d/x=N"         => "blocked i: d/x has changed"
  "-d/x d/x/"     => "blocked i: d/x has changed"
  "d/e/n=N"       => "blocked i: d/e/n has changed"
}

type Edit = rewrite | new_mode | unreadable

test "a release that shares its files by hard links can go too, and that hides no change" {
  lay_out("app", "d/l>x")
  lay_out("r", "n=N")
  for name in ["x", "l"] {
    file_details.make_hard_link_in(io.Folder.open_to_edit("."), "app/d/{name}", "r/{name}")
  }

  queue("i", "install r d")
  io.remove_tree("r")
  expect commands.show_plan("app") == ["delete d/e", "add d/n"]

  match each(Edit.all) {
    :rewrite => disks.reinstall("d/x", "N")
    :new_mode => file_details.chmod("app/d/x", 0o600)
    :unreadable => file_details.chmod("app/d/x", 0)
  }

  expect commands.finish("app") == ["blocked i: d/x has changed since the batch was queued"]
}

// Installs a release with two kept paths, makes the later changes, and returns the tree or the
// reason.
fn keeping(before: Str, release: Str, later: Str) -> Text {
  lay_out("app", "-a -b -d {before}")
  lay_out("r", release)
  queue("i", "install r . k d/s") catch Refusal(refusal) { return refusal.reason }
  lay_out("app", later)
  met = tree()
  result = commands.finish("app")
  if result == ["applied i"] { return tree() }
  expect tree() == met
  result.join("; ").replace(" since the batch was queued", "")
}

test keeping {
  "k=M", "k/ k/f=R", ""                 => "k=M"
  "k/ k/f=M", "k/ k/f=R k/g=R", "k/h=N" => "k/ k/f=M k/h=N"
  "k>absent", "k=R", ""                 => "k>absent"
  "k=M", "a=R k=R", "-k"                => "a=R"
  "", "k/ k/f=R", ""                    => "k/ k/f=R"
  "", "k/ k/f=R", "k/"                  => "blocked i: k already exists"
  "", "a=R", "k=N"                      => "a=R k=N"
  "d/ d/s=M d/x=X", "a=R", ""           => "a=R d/ d/s=M"
  "d/ d/x=X", "a=R", ""                 => "a=R d/"
  "d/ d/x=X", "a=R", "d/s=N"            => "a=R d/ d/s=N"
  "d/ d/s=M d/x=X", "a=R", "-d"         => "a=R"
  "d/ d/s=M", "a=R", "-d d=N"           => "blocked i: d has changed"
  "", "a=R", "d/ d/s=N"                 => "a=R d/ d/s=N"
  "", "a=R", "d/ d/n=N"                 => "blocked i: d/n has changed"
  "", "d/ d/f=R", "d/ d/s=N"            => "d/ d/f=R d/s=N"
  "", "d/ d/s=R", "d/ d/s=N"            => "blocked i: d/s already exists"
  "d=X", "a=R", ""                      => "a=R"
  "d=X", "a=R", "-d d/ d/s=N"           => "a=R d/ d/s=N"
  "d=X", "d/ d/s=R", ""                 => "d/ d/s=R"
  "d=X", "a=R d/", "-d d/ d/s=N"        => "blocked i: d has changed"
  "", "d=R", ""                         => "i is refused: r/d isn't a folder"
  "d/ d/s=M", "d>e e/", ""              => "i is refused: r/d isn't a folder"
  "d>/disk", "a=R", ""                  => "i is refused: d isn't a folder"
  "d>e e/ e/s=M", "d/ d/s=R", ""        => "i is refused: d isn't a folder"
  "d>e", "d>e", ""                      => "i is refused: r/d isn't a folder"
  "d/ d/l>e d/s>e l>d", "a=R", ""       => "a=R d/ d/s>e"
  "", "a=R", "d>e"                      => "blocked i: d has changed"
  "", "d/ d/f=R", "d>e"                 => "blocked i: d already exists"
  "d=X", "a=R", "-d d>e"                => "blocked i: d has changed"
  "d/ d/s=M", "a=R", "-d d>e"           => "blocked i: d has changed"
}

test "a link above a kept path is refused, whichever batch or line puts it there" {
  lay_out("app", "l>a")
  lay_out("r1", "e/ e/l>absent")
  lay_out("r2", "f=2")
  earlier = each("move l d/e/l", "install r1 d", "install r1 n; move n/e/l d/e/l")
  var batch = "install r2 d e/l/more/saves"
  if each(false, true) { queue("earlier", earlier) } else { batch = "{earlier}; {batch}" }
  expect queue("i", batch) fails Refusal { reason: "i is refused: d/e/l isn't a folder" }
}

test "a link above a kept path is no obstacle if it will have gone" {
  lay_out("app", "d/l>e")
  lay_out("r", "l/ l/s=R")
  queue("earlier", each("delete d/l", "replace v2 d/l", "delete d/l; mkdir d/l"))
  queue("i", "install r d l/s")
  expect commands.finish("app") == ["applied earlier", "applied i"]
  expect tree() == "a=A b=B d/ d/l/ d/l/s=R"
}

test "a link above a kept path stays if it's at or below another" {
  lay_out("app", "d/e/l>absent")
  lay_out("r", "e/ e/l/ e/l/s=R e/y=Y")
  queue("i", "install r d e/l/s {each("e", "e/l")}")
  expect commands.finish("app") == ["applied i"]
  expect tree() == "a=A b=B d/ d/e/ d/e/l>absent d/e/y=Y"
}

test "an install doesn't look in a kept folder, which may be private or have a mount" {
  lay_out("r", "a=2")
  set_mounts([each("d/e", "d/e/y")])
  file_details.chmod("app/d/e", 0)
  queue("i", "install r . d/e")
  expect commands.finish("app") == ["applied i"]
  Fs.ignores_modes = true
  expect tree() == "a=2 d/ d/e/ d/e/y=Y"
}

fn relies(earlier: Str, later: Str) -> Bool {
  lay_out("r", "x=X n=N")
  queue("earlier", earlier)
  queue("later", later)
  _ = commands.cancel("app", "earlier") catch Refusal(_) { return true }
  expect commands.finish("app") == ["canceled earlier", "applied later"]
  false
}

test relies {
  "move d/e/y y", "install r d"      => true
  "move d/e/y y", "install r d e"    => false
  "delete-tree d/e", "install r d e" => true
  "add v2 d/k", "install r d k"      => true
  "delete a", "install r d"          => false
  "install r d e", "replace v2 d/x"  => false
  "install r d e", "delete d/e/y"    => false
  "install r d e", "add v2 d/m"      => false
  "install r d e", "delete d/n"      => true
  "install r d", "mkdir d/e"         => true
}

test "a saved install that has lost its verdicts is reported as damaged" {
  lay_out("r", "a=2")
  queue("i", "install r .")
  state = io.read_text("app/.finish-updates/state.json")
  io.save("app/.finish-updates/state.json", state.replace(`"verdicts":[[0,`, `"verdicts":[[1,`))
  expect commands.finish("app") fails FailedStart { cause: :unusable(_), .. }
  expect tree() == untouched
}
