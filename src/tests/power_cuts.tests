// Cuts the power at each change to the disk, and again during the starts that recover.
import file_details
import io
import system { FakeLog }
import unix { FakeProcess }
import ../commands
import ../stamps { stamp_at }
import ./helpers/disks { queue, sample_disk, tree }
import ./helpers/faults { JournaledTimes, interrupt_at_each_change, start_until_power_cut }

with Fs, Disk, FileInfo, FileControl = sample_disk(),
  Process = FakeProcess.new(),
  Log = FakeLog.new()

const updated = "a/ a/old=A b=2 d/ d/e/ d/e/x=3 d/y=Y"

// A file becomes a folder, two folders trade places, and files are replaced at two depths.
fn queue_update() {
  queue("one", "move a t; mkdir a; move t a/old; replace v2 b")
  queue("two", "move d/e t; move d t/e; move t d; replace v3 d/e/x")
}

test "one power cut, at any point" with FileInfo = JournaledTimes {} {
  set_time_limit(120s)
  queue_update()
  _ = interrupt_at_each_change(80, changes => start_until_power_cut(changes, loss_seed: each(0..8)))
  expect commands.finish("app") == ["applied one", "applied two"]
  Disk.restart(0)
  expect tree() == updated
  expect io.list_names("app/.finish-updates") == ["state.json"]
}

type Changes = Int where 0 <= it <= 40

test "any number of power cuts, even while a blocked batch is undone" (cuts: List<(Changes, u8)>)
    with FileInfo = JournaledTimes {} {
  io.make_folders("app/p/locked")
  queue_update()
  queue("refused", "delete d/y; add v2 p/locked/f")
  file_details.chmod("app/p/locked", 0o555)
  io.sync_tree("app")

  for (changes, loss_seed) in cuts { _ = start_until_power_cut(changes, loss_seed) }
  expect commands.finish("app") == [
    "applied one",
    "applied two",
    "blocked refused: p/locked/f can't be changed: permission denied",
  ]
  expect tree() == "{updated} p/ p/locked/"
}

test "a disk that loses a rename and keeps its change time blocks the batch, and loses nothing" {
  queue("update", "replace v2 a")
  stamp = stamp_at(io.Folder.open_to_read("app"), "a") else panic("it's in the sample")
  _ = start_until_power_cut(each(0..50), loss_seed: each(0..4))

  now = stamp_at(io.Folder.open_to_read("app"), "a")
  was_lifted = io.exists("app/.finish-updates/run-1/0")
  if now?.inode == stamp.inode and now != stamp and not was_lifted {
    expect commands.finish("app") == ["blocked update: a has changed since the batch was queued"]
    expect io.read_text("app/a") == "A"
  } else {
    expect commands.finish("app") == ["applied update"]
    expect io.read_text("app/a") == "2"
  }
}
