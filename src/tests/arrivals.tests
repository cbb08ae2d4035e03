// Something is installed at a path that's free while an update is half done.
import file_details
import io
import system { FakeLog }
import unix { FakeProcess }
import ../commands
import ../stamps { stamp_at }
import ./helpers/disks { queue, sample_disk }
import ./helpers/faults { kill_at_each_change, start_until_killed }

with Fs, Disk, FileInfo, FileControl = sample_disk(),
  Process = FakeProcess.new(),
  Log = FakeLog.new()

type Arrival = file | hard_link | symbolic_link | folder

// A hard link is to "cached", which is outside the folder.
fn install(arrival: Arrival, name: Str) {
  match arrival {
    :file => io.save("app/{name}", "newer")
    :hard_link => file_details.make_hard_link("cached", "app/{name}")
    :symbolic_link => file_details.make_symlink("b", "app/{name}")
    :folder => Fs.write_file("app/{name}/inner", "newer")
  }
}

test "whatever is installed between starts stays, whether the update goes on or is undone" {
  set_time_limit(120s)
  file_details.make_hard_link("app/a", "cached")
  queue("update", each("delete a", "replace v2 a", "move a c") + each("", "; add v2 d/e/f"))
  file_details.chmod("app/d/e", 0o555)
  has_ended = kill_at_each_change(90)
  name = each("a", "c")
  if has_ended or io.exists("app/{name}") { return }

  install(each(Arrival.all), name)
  installed = stamp_at(io.Folder.open_to_read("app"), name) else panic("it was just installed")
  _ = start_until_killed(each(0, 8))
  _ = commands.finish("app")
  expect stamp_at(io.Folder.open_to_read("app"), name) is some(now) and installed.resembles(now)
}

test "whatever takes the place of a folder that's gone, the resumed update is applied" {
  set_time_limit(120s)
  queue("update", "move d/e/y y; " + each("delete-tree d", "move d n"))
  _ = kill_at_each_change(60)
  if io.exists("app/d") { return }

  io.save("cached", "newer")
  install(each(Arrival.all), "d")
  expect commands.finish("app") == ["applied update"]
  expect io.read_text("app/y") == "Y"
}

test "a resumed deletion of a file never removes a folder that has taken its place" {
  set_time_limit(120s)
  batch = each(
    "delete d/x",
    "delete-tree d/x",
    "move d/x x; delete x",
    "move d n; delete-tree n/x",
    "delete d/x; delete-tree d",
    "move d/x x; delete-tree d; delete x",
    "replace v2 d/x; delete d/x; delete-tree d",
  )

  queue("update", batch)
  _ = kill_at_each_change(50)
  if not io.exists("app/d/x") { return }

  io.remove("app/d/x")
  io.make_folders("app/d/x")
  _ = start_until_killed(each(0, 8))
  why = if batch.starts_with("replace") {
    "is a folder"
  } else {
    "has changed since the batch was queued"
  }

  expect commands.finish("app") == ["blocked update: d/x {why}"]
  expect disks.tree() == "a=A b=B d/ d/e/ d/e/y=Y d/x/"
}
