// Helpers that interrupt a start on a fake disk.
import system { FakeDisk }
import unix
import ../../commands { FailedStart }

with Fs, Disk, FileInfo, FileControl = FakeDisk.new()

// ext4, XFS and Btrfs commit a rename together with the change time that it sets. FakeDisk can lose
// the rename and keep the time, which no program could tell from a reinstall by `cp -a`. This
// leaves out that one fault, by not letting a rename set the time.
pub data JournaledTimes {}

pub JournaledTimes is FileInfo {
  forward stat_of, id_of, open_parent, read_folder, read_names, read_link_in, disk_space
  forward get_attribute, read_attributes, check_access, has_writer_in, real_path_of
  forward take_cause, forget_causes, are_new_files_private

  fn stat(self, at: system.At, follow: Bool) -> FileInfo.stat {
    answer = FileInfo.stat(at, follow)
    :ok(metadata) = answer else return answer
    :ok(unix.Metadata { ..metadata, changed: metadata.modified })
  }
}

// Returns true if the start ended before the power failed.
pub fn start_until_power_cut(changes: Int, loss_seed: Int) -> Bool {
  Disk.power_loss_after = changes
  _ = commands.finish("app") catch FailedStart { cause: :disk(_), .. } { [] }
  has_ended = Disk.power_loss_after > 0
  Disk.restart(loss_seed)
  has_ended
}

// Leaves a start that has saved its plan, and hasn't renamed anything.
pub fn start_until_planned() {
  var changes = 0
  while not commands.status("app").any(line => line.starts_with("an update was interrupted")) {
    expect not start_until_killed(changes)
    changes += 1
  }
}

// Kills a start after so many changes to the disk, and lets a second pass. Returns true if the
// start had ended by then.
pub fn start_until_killed(changes: Int, folder: Path = "app") -> Bool {
  Disk.power_loss_after = changes
  _ = commands.finish(folder) catch FailedStart { cause: :disk(_), .. } { [] }
  has_ended = Disk.power_loss_after > 0
  Disk.power_loss_after = -1  // The power stays on, so nothing that was written is lost.
  Disk.kill_process()
  Fs.time += 1_000_000_000
  has_ended
}

// The rest of the test runs once for each change at which `start` can be interrupted, of which
// there must be fewer than `most`. Like `start`, this returns true if the start had ended by then.
pub fn interrupt_at_each_change(most: Int, start: fn(Int) -> Bool) -> Bool {
  changes = each(0..=most)
  has_ended = start(changes)
  if changes == most { expect has_ended }  // So no point was left out.
  has_ended
}

pub fn kill_at_each_change(most: Int, folder: Path = "app") -> Bool {
  interrupt_at_each_change(most, changes => start_until_killed(changes, folder))
}
