// Telling a file from a newer one at the same path.
import file_details
import io
import system { FileTime }
import unix

// An inode number isn't enough: a new file often gets the number of the one that it replaces, and
// `cp -a` writes over a file and puts its modification time back. No program can set `changed`.
pub data Stamp { is_folder: Bool, inode: Int, size: Int, modified: FileTime, changed: FileTime }

pub fn Stamp.of(metadata: unix.Metadata) -> Stamp {
  Stamp {
    is_folder: metadata.kind is :folder,
    inode: metadata.inode,
    size: metadata.size,
    modified: metadata.modified,
    changed: metadata.changed,
  }
}

// Returns none if there's nothing at the path. A link isn't followed.
pub fn stamp_at(root: io.Folder, path: Str) -> Stamp? {
  file_details.metadata_in(root, path).map(metadata => Stamp.of(metadata))
}

// Whether `now` is of the same folder, or of the same file if `changed` is left out.
pub fn Stamp.resembles(self, now: Stamp) -> Bool {
  claim if not now.is_folder { result == (now == Stamp { ..self, changed: now.changed }) }
  claim if now.is_folder { result == (@is_folder and @inode == now.inode) }

  if @inode != now.inode or @is_folder != now.is_folder { return false }
  @is_folder or (@size == now.size and @modified == now.modified)
}

// Whether `now` is of the same folder, or of the same file with nothing done to it but this
// program's renames.
pub fn Stamp.matches(self, now: Stamp, own: OwnTimes) -> Bool {
  claim if not now.is_folder {
    result
      == (now == self
        or (own.by_inode.get(now.inode) is some(changed) and now == Stamp { ..self, changed }))
  }

  @matches_allowing(now, own.by_inode)
}

// Whether a file that an install leaves alone is still as it was, apart from an excused time.
pub fn Stamp.is_unchanged(self, now: Stamp, excused: ExcusedTimes) -> Bool {
  claim if not now.is_folder {
    result
      == (now == self
        or (excused.by_inode.get(now.inode) is some(changed) and now == Stamp { ..self, changed }))
  }

  @matches_allowing(now, excused.by_inode)
}

fn Stamp.matches_allowing(self, now: Stamp, allowed: Map<Int, FileTime>) -> Bool {
  @resembles(now)
    and (@is_folder or @changed == now.changed or allowed.get(now.inode) == now.changed)
}

// The files that may be destroyed, by inode. An empty folder holds nothing, so none is listed.
pub type Doomed = Map<Int, Stamp>

pub fn may_destroy(doomed: Doomed, now: Stamp, own: OwnTimes) -> Bool {
  claim if not now.is_folder { result == is_as_accepted(doomed, now, own) }

  now.is_folder or (doomed.get(now.inode) is some(known) and known.matches(now, own))
}

// The file is exactly as it was recorded, or exactly as this program's last rename left it.
pub spec fn is_as_accepted(doomed: Doomed, now: Stamp, own: OwnTimes) -> Bool {
  known = doomed.get(now.inode) else return false
  now == known
    or (own.by_inode.get(now.inode) is some(changed) and now == Stamp { ..known, changed })
}

// A rename sets `changed` too. These are the times that this program's renames have set, on files
// that it may yet destroy, or that an install leaves alone.
pub data OwnTimes {
  by_inode: Map<Int, FileTime> = Map(),

  // The files that someone else was seen to change during this run. A later rename hides that.
  rewritten: Set<Int> = Set(),
}

// Takes `now` for what a rename has just left of the file `known`.
pub fn OwnTimes.note(edit self, known: Stamp, now: Stamp) {
  if known.resembles(now) and not @rewritten.has(now.inode) { @by_inode[now.inode] = now.changed }
}

// Judges a file that a start may have renamed, between `earliest` and `latest`, without living to
// save the time.
pub fn OwnTimes.recover(edit self, known: Stamp, now: Stamp, earliest: FileTime, latest: FileTime) {
  // A change from outside that time, or to a file that was seen rewritten, never becomes our own.
  claim if not (earliest <= now.changed <= latest) or (old @rewritten).has(now.inode) {
    @by_inode == old @by_inode
  }

  // A rename in that time does.
  claim if known.resembles(now)
      and earliest <= now.changed <= latest
      and not (old @rewritten).has(now.inode) {
    known.matches(now, self)
  }

  if known.inode != now.inode or known.matches(now, self) { return }
  if earliest <= now.changed <= latest { @note(known, now) } else { _ = @rewritten.add(now.inode) }
}

// The change times that don't block an install, on the files that it leaves alone. They're this
// program's own, and those that others set without changing the file. So they aren't `OwnTimes`,
// and can't decide what may be destroyed.
pub data ExcusedTimes { by_inode: Map<Int, FileTime> = Map() }
