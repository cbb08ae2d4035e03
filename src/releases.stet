// Reads the folder that an install names as its SOURCE.
import file_details
import io
import system
import ./refusals { Problem }
import ./sources { Sources }
import ./tree_paths { depth, join, state_folder }

pub type Content = file | folder(mode: Int) | link(target: Text)

// `top` is the install's SOURCE, and `path` is below that.
pub data Entry { top: Text, path: Text, content: Content }

// Each entry by the path that it's bound for, starting with the release's own folder. A folder
// comes before what's in it.
pub type Release = Map<Text, Entry>

pub fn Entry.is_folder(self) -> Bool { @content is :folder(_) }

// Its path among the installer's files.
pub fn Entry.source(self) -> Text {
  if @path.is_empty() { @top } else { join(@top, @path) }
}

pub fn read(edit sources: Sources, top: Str, destination: Str) -> Release {
  // There's more to a release than folders.
  claim if succeeds {
    any _, entry in result { entry.content is :file | :link(_) }
  }

  folder = sources.folder(top)
  var release: Release = Map()
  release[destination] = Entry {
    top,
    path: "",
    content: :folder(file_details.metadata_of(folder).mode),
  }

  for found in folder.walk("", _ => true) {
    path = join(destination, found.name)
    content = read_content(folder, found.name)
    if path != state_folder and content is some(allowed) {
      release[path] = Entry { top, path: found.name, content: allowed }
    } else {
      fail Problem.not_installable.at(join(top, found.name))
    }
  }

  sources.check_in_place(top)
  if release.all((_, entry) => entry.is_folder()) { fail Problem.not_installable.at(top) }
  release
}

// Returns none if it can't be installed.
fn read_content(release: io.Folder, path: Str) -> Content? {
  metadata = file_details.metadata_in(release, path) else fail release.error(path, :missing)
  match metadata.kind {
    :file => :file
    :folder => :folder(metadata.mode)
    :link => {
      target = system.decode_file_name(file_details.link_target_in(release, path))
      if is_allowed_target(target, max_climbs: depth(path)) { :link(target) } else { none }
    }
    else => none
  }
}

// A `..` after a name could lead anywhere, since that name may be a link.
fn is_allowed_target(target: Str, max_climbs: Int) -> Bool {
  names = target.split('/').list()
  climbs = names.find_where(name => name != "..") else names.size
  climbs <= max_climbs and names[climbs..].all(name => name is not "" | "." | "..")
}

// Whether a release's file or link is the same as what's at `path`, which may be anything.
pub fn is_same(release: io.Folder, source: Str, folder: io.Folder, path: Str) -> Bool {
  wanted = file_details.metadata_in(release, source) else fail release.error(source, :missing)
  present = file_details.metadata_in(folder, path) else return false
  if wanted.kind != present.kind { return false }
  if wanted.kind is :link {
    return file_details.link_target_in(release, source) == file_details.link_target_in(folder, path)
  }

  if wanted.size != present.size or (wanted.mode & 0o777) != (present.mode & 0o777) { return false }
  original = release.open(source)

  // A file that can't be read can still be replaced.
  installed = folder.open(path) catch io.Error { reason: :denied, .. } { return false }
  original.fail_if_changed(() => have_same_bytes(original, installed))
}

const chunk_bytes = 1 << 16

fn have_same_bytes(one: io.File, other: io.File) -> Bool {
  size = one.size()
  if other.size() != size { return false }
  for at in 0..size by chunk_bytes {
    count = min(chunk_bytes, size - at)
    if one.read_exact(at, count) != other.read_exact(at, count) { return false }
  }

  true
}
