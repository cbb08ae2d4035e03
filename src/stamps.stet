// Telling a file from a newer one at the same path.
import file_details
import io
import system { FileTime }
import unix

// An inode number isn't enough: a new file often gets the number of the one that it replaces, and
// `cp -a` writes over a file and puts its modification time back. No program can set `changed`.
pub data Stamp { is_folder: Bool, inode: Int, size: Int, modified: FileTime, changed: FileTime }

pub fn Stamp.of(metadata: unix.Metadata) -> Stamp {
  Stamp {
    is_folder: metadata.kind is :folder,
    inode: metadata.inode,
    size: metadata.size,
    modified: metadata.modified,
    changed: metadata.changed,
  }
}

// Returns none if there's nothing at the path. A link isn't followed.
pub fn stamp_at(root: io.Folder, path: Str) -> Stamp? {
  file_details.metadata_in(root, path).map(metadata => Stamp.of(metadata))
}

// Whether `now` is of the same folder, or of the same file with nothing done to it. A rename sets
// `changed`, so that can't be compared once this program has renamed the file by any of its names.
pub fn Stamp.matches(self, now: Stamp, was_renamed: Bool) -> Bool {
  claim if self == now { result }
  claim if result and not now.is_folder and not was_renamed { self == now }
  claim if result and not now.is_folder { Stamp { ..self, changed: now.changed } == now }

  if @inode != now.inode or @is_folder != now.is_folder { return false }
  if @is_folder { return true }
  @size == now.size and @modified == now.modified and (was_renamed or @changed == now.changed)
}

// The files that may be destroyed, by inode. An empty folder holds nothing, so none is listed.
pub type Doomed = Map<Int, Stamp>

pub fn may_destroy(doomed: Doomed, now: Stamp, was_renamed: Bool) -> Bool {
  claim if not now.is_folder and not was_renamed { result == (doomed.get(now.inode) == now) }

  now.is_folder or (doomed.get(now.inode) is some(known) and known.matches(now, was_renamed))
}

test "a file that was written over is newer, even with its size and time put back" {
  time = FileTime.from_seconds(1)
  old_file = Stamp { is_folder: false, inode: 7, size: 3, modified: time, changed: time }
  doomed = Map.of_pairs([(7, old_file)])
  touched = Stamp { ..old_file, changed: FileTime.from_seconds(2) }
  expect may_destroy(doomed, old_file, was_renamed: false)
  expect not may_destroy(doomed, touched, was_renamed: false)
  expect may_destroy(doomed, touched, was_renamed: true)
  expect not may_destroy(doomed, Stamp { ..touched, size: 4 }, was_renamed: true)
}
