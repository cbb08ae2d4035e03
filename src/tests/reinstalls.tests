// A file is written over in a way that only its change time shows, after a start has renamed it and
// so set that time too.
import file_details
import io
import system { FakeLog }
import unix { FakeProcess }
import ../commands
import ./helpers/disks { queue, queue_refused, refused, sample_disk, tree }
import ./helpers/faults { kill_at_each_change, start_until_killed }

with Fs, Disk, FileInfo, FileControl = sample_disk(),
  Process = FakeProcess.new(),
  Log = FakeLog.new()

fn holds(path: Str, contents: Str) -> Bool {
  root = io.Folder.open_to_read("app")
  root.exists(path) and root.read_text(path) == contents
}

test "a file that was put back and then reinstalled is never deleted" {
  set_time_limit(120s)
  queue("remove", each("delete a; delete b", "replace v2 a; delete b"))
  queue_refused()
  _ = kill_at_each_change(120)
  if not holds("b", "B") { return }

  // The second kill comes after further renames, which mustn't make the reinstall look older.
  contents = each("B", "N")
  disks.reinstall("b", contents)
  _ = start_until_killed(each(0, 6, 7, 8, 9, 10))
  expect commands.finish("app")[0] == "blocked remove: b has changed since the batch was queued"
  expect tree() == "a=A b={contents} d/ d/e/ d/e/y=Y d/x=X"
}

test "a file that was only put back is deleted, wherever the start is killed" {
  set_time_limit(120s)
  if each(false, true) {
    for link in ["c", "m", "d/z"] {
      file_details.make_hard_link_in(io.Folder.open_to_edit("app"), "a", link)
    }

    queue("links", "delete c; move m n; delete d/z")
  } else {
    queue("links", "add v3 n")
  }

  moved = if holds("m", "A") { "A" } else { "3" }
  queue("remove", "delete a; replace v2 b")
  queue_refused()
  _ = kill_at_each_change(140)
  _ = start_until_killed(each(0, 7, 9))
  expect commands.finish("app") == ["applied links", "applied remove", refused]
  expect tree() == "b=2 d/ d/e/ d/e/y=Y d/x=X n={moved}"
}

test "a file that's rewritten after another of its names was renamed is never deleted" {
  set_time_limit(120s)
  file_details.make_hard_link_in(io.Folder.open_to_edit("app"), "a", "d/z")
  queue("other", each("delete d/z", "move d/z z"))
  queue("remove", "delete a")
  queue_refused()
  _ = kill_at_each_change(120)
  if not holds("a", "A") { return }

  disks.reinstall("a", "N")
  _ = start_until_killed(each(0..24))
  expect commands.finish("app")[1] == "blocked remove: a has changed since the batch was queued"
  expect holds("a", "N")
}

test "undoing a batch never destroys a file that was reinstalled over the one that it added" {
  set_time_limit(120s)
  queue("install", "add v2 c; add v2 d/e/f")
  file_details.chmod("app/d/e", 0o555)
  _ = kill_at_each_change(80)
  is_reinstalled = holds("c", "2") and each(false, true)
  if is_reinstalled { disks.reinstall("c", "N") }

  _ = start_until_killed(each(0, 7, 9))
  blocked = "blocked install: d/e/f can't be changed: permission denied"
  if is_reinstalled {
    expect commands.finish("app")
      == [blocked, "  c was changed during the update, and is left as it is"]
    expect holds("c", "N")
  } else {
    expect commands.finish("app") == [blocked]
    expect tree() == disks.untouched
  }
}

test "placing one name of a file doesn't block deleting a folder that has another" {
  set_time_limit(120s)
  io.make_folders("app/old")
  file_details.make_hard_link_in(io.Folder.open_to_edit("app"), "a", "old/z")
  queue("tidy", "move a c; delete-tree old")
  queue_refused()

  // Time passes between the two halves, so that each rename sets a different time.
  _ = start_until_killed(each(20..=28))
  _ = start_until_killed(each(0..=24))
  expect commands.finish("app") == ["applied tidy", refused]
  expect tree() == "b=B c=A d/ d/e/ d/e/y=Y d/x=X"
}
