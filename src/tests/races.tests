// Another program changes a file between a start's last look at it and its rename, or just after.
import file_details
import io
import system { FakeLog, OpenFile }
import unix { FakeProcess }
import ../commands
import ./helpers/disks { queue, sample_disk, tree }

with Fs, Disk, FileInfo, FileControl = sample_disk(),
  Process = FakeProcess.new(),
  Log = FakeLog.new()

// "link" is another name of "a", which reaches it wherever it is, as an open file would.
type Install = in_place | as_new_file | through_link

// Installs a newer "a" at one of the moments just before and just after each rename.
type Installer { install: Install, moments_left: Int }

fn Installer.pass_moment(edit self) {
  @moments_left -= 1
  if @moments_left != 0 { return }
  install_newer(@install) catch e { panic("{e}") }
}

fn install_newer(install: Install) {
  root = io.Folder.open_to_edit("app")
  if install is :as_new_file { _ = FileControl.remove_in(root.handle, "a") }
  root.open_to_write(if install is :through_link { "link" } else { "a" }).write_at(0, "newer")
}

Installer is FileControl {
  forward reopen, check_write_access_in, open_append, append, set_crash_log, set_crash_file
  forward make_pipe_in, remove_in, remove_folder_in, swap_in, link_in, symlink_in, any_link_in
  forward chmod_in, chown_in, set_times_in, flock, sync_filesystem, send_to_drive, set_attribute
  forward clone_file

  fn rename_new_in(
    edit self,
    from_folder: OpenFile,
    from: [u8],
    to_folder: OpenFile,
    to: [u8],
  ) -> FileControl.rename_new_in {
    @pass_moment()
    answer = FileControl.rename_new_in(from_folder, from, to_folder, to)
    @pass_moment()
    answer
  }
}

// Runs a start for each moment. Returns false if it ended before that.
fn race(install: Install) -> Bool {
  moment = each(1..=37)
  var installer = Installer { install, moments_left: moment }
  with FileControl = edit installer { _ = commands.finish("app") }
  has_installed = installer.moments_left <= 0
  if moment == 37 { expect not has_installed }  // So no rename was left out.
  has_installed
}

test "a newer file stays at its path, whichever rename it races with" {
  update = each("delete a", "replace v2 a", "delete a; move b a")
  if each(false, true) {
    queue("refused", "{update}; add v2 d/e/f")
  } else {
    queue("update", update)
    queue("refused", "add v2 d/e/f")
  }

  file_details.chmod("app/d/e", 0o555)

  if race(each(:in_place, :as_new_file)) { expect io.read_text("app/a") == "newer" }
}

test "a file that's being written is moved, whichever rename it races with" {
  file_details.make_hard_link("app/a", "app/link")
  queue("update", each("move a c; delete b", "move a c; move b a", "move a c; add v2 a"))
  is_undone = each(false, true)
  if is_undone { queue("refused", "add v2 d/e/f") }
  file_details.chmod("app/d/e", 0o555)

  if not race(:through_link) { return }
  expect io.read_text("app/c") == "newer"

  // Undoing can't tell this write from one by the new path, which has to stay.
  result = commands.status("app")
  expect result[0] == "applied update"
    or (is_undone and result[1] == "  c was changed during the update, and is left as it is")
}

test "a file that arrives after the review blocks the batch that deletes it, and not its mover" {
  queue("rename", "move a c; delete b")
  queue("remove", "delete c")
  with FileControl = Installer { install: :as_new_file, moments_left: 1 } {
    expect commands.finish("app")
      == ["applied rename", "blocked remove: a has changed since the batch was queued"]
  }
}

test "a newer file never blocks a batch that only moves it, whichever rename it races with" {
  queue("rename", "move a c; delete b")
  queue("later", each("delete c", "replace v2 c", "move c d/c", "move c d/c; delete-tree d"))
  if not race(each(:in_place, :as_new_file)) { return }
  expect commands.status("app")[0] == "applied rename"
  expect tree().contains("=newer")
}
