// Plays bind mounts below "app" on a fake disk, which has none of its own. As on Linux, one has the
// same device as the folder that it's in, and is listed in the kernel's table.
import system { FakeDisk, OpenFile }
import ./plain_model { is_within }

with Fs, Disk, FileInfo, FileControl = FakeDisk.new()

const table_path = "/proc/self/mountinfo"

pub fn set_mounts(paths: [Text]) {
  lines = paths.map(path => "30 20 8:1 /home /here/app/{path} rw - ext4 /dev/sda1 rw\n")
  Fs.write_file(table_path, lines.join(""))
}

pub fn mounted() -> List<Text> {
  contents = Fs.files.get(table_path) else return []
  contents.utf8_lossy().words().filter_map(word => some(copy try word.strip_prefix("/here/app/")))
}

// Renames as Linux does: never a mount itself or across its edge, and one goes with its folder.
// `racing` is mounted at the last instant before a folder above it is renamed.
pub data BindMounts { racing: Text? = none }

pub BindMounts is FileControl {
  forward reopen, check_write_access_in, open_append, append, set_crash_log, set_crash_file
  forward make_pipe_in, remove_in, remove_folder_in, swap_in, link_in, symlink_in, any_link_in
  forward chmod_in, chown_in, set_times_in, flock, sync_filesystem, send_to_drive, set_attribute
  forward clone_file

  fn rename_new_in(
    self,
    from_folder: OpenFile,
    from: [u8],
    to_folder: OpenFile,
    to: [u8],
  ) -> FileControl.rename_new_in {
    source = path_of(from_folder, from) else return :failed(:other)
    target = path_of(to_folder, to) else return :failed(:other)
    if @racing is some(path) and is_within(path, source) { set_mounts([path]) }
    mounts = mounted()
    if mounts.has(source) { return :failed(:busy) }
    if mounts.any(mount => source.starts_with("{mount}/") != target.starts_with("{mount}/")) {
      return :failed(:cross_device)
    }

    answer = FileControl.rename_new_in(from_folder, from, to_folder, to)
    if answer is :done {
      set_mounts(mounts.map(mount => {
        if is_within(mount, source) { target + mount[source.size..] } else { copy mount }
      }))
    }

    answer
  }
}

// Returns none once the start has been killed.
fn path_of(folder: OpenFile, name: [u8]) -> Text? {
  :ok(path) = FileInfo.real_path_of(folder) else return none
  copy "{path}/{name.utf8_lossy()}".trim_prefix("/here/app/")
}
