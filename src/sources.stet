// Opens the installer's files. DIR, and each folder on the way to a SOURCE, has to be the same one
// every time, or a call fails with `changed`. They aren't held open, as a batch may name thousands.
import file_details
import io
import unix { FileInfo }

// A new folder often gets the inode of the one that it replaces, but not its time of creation.
data Identity { device: Int, inode: Int, created: Int? }

pub type Sources { dir: Path, pinned: Map<Text, Identity> = Map() }

pub fn Sources.new(take dir: Path) -> Sources { Sources { dir } }

pub fn Sources.file(edit self, path: Str) -> io.File {
  @reach(path, (above, rest) => above.open(rest))
}

// All that's read through the result is of one release, wherever that's moved to.
pub fn Sources.folder(edit self, path: Str) -> io.Folder {
  opened = @reach(path, (above, rest) => above.subfolder(rest))
  @check_same(opened, path)
  opened
}

// This follows the reading of a release. If another has taken its place, it may have been half
// removed or written over meanwhile.
pub fn Sources.check_in_place(edit self, path: Str) { _ = @folder(path) }

// Calls `action` with the last folder above the path that can be opened, and the rest of the path.
pub fn Sources.reach<T: Owned>(
  edit self,
  path: Str,
  action: fn(io.Folder, Str) -> T fails io.Error,
) -> T {
  var folder = io.Folder.open_to_read(@dir), start = 0, closed = List<Str>()
  @check_same(folder, "")
  for end, byte in path.bytes {
    if byte != '/' { continue }
    folder = folder.subfolder(path[start..end]) catch e {
      if e.reason is :link { fail e }
      if e.reason is not :denied { fail folder.error(path[start..], e.reason) }
      @check_closed(path[..end])
      closed.push(path[..end])
      continue
    }

    @check_same(folder, path[..end])
    start = end + 1
  }

  reached = action(folder, path[start..])
  for passed in closed { @check_closed(passed) }
  reached
}

fn Sources.check_same(edit self, folder: io.Folder, path: Str) {
  now = identity_of(folder)
  if @pin(path, now) != now { fail folder.error("", :changed) }
}

// A folder that can only be searched is looked at by its path, before and after it's passed.
fn Sources.check_closed(edit self, path: Str) {
  dir = io.Folder.open_to_read(@dir)
  metadata = file_details.metadata_in(dir, path) else fail dir.error(path, :missing)
  now = Identity { device: metadata.device, inode: metadata.inode, created: none }
  if @pin(path, now) != now { fail dir.error(path, :changed) }
}

// Records the first folder that's met at a path, and returns that one from then on.
fn Sources.pin(edit self, path: Str, now: Identity) -> Identity { @pinned.get_or_insert(path, now) }

fn identity_of(folder: io.Folder) -> Identity {
  metadata = file_details.metadata_of(folder)
  created = match FileInfo.id_of(folder.handle) {
    :ok(id) => id.created
    :unsupported => none
    :failed(reason) => fail folder.error("", reason)
  }

  Identity { device: metadata.device, inode: metadata.inode, created }
}
