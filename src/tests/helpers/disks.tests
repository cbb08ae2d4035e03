// Helpers for the tests that call the commands on a fake disk. They update the folder "app".
import file_details
import io
import system { FakeDisk }
import ../../commands
import ../../operations { Operation, parse }
import ../../tree_paths { state_folder }

with Fs, Disk, FileInfo, FileControl = sample_disk()

pub const sample_files: [(Str, [u8])] = [
  ("app/a", "A"),
  ("app/b", "B"),
  ("app/d/x", "X"),
  ("app/d/e/y", "Y"),
  ("v2", "2"),
  ("v3", "3"),
]

// What `tree` gives for the sample files.
pub const untouched = "a=A b=B d/ d/e/ d/e/y=Y d/x=X"

pub fn sample_disk() -> FakeDisk {
  var disk = FakeDisk.new()
  for (path, contents) in sample_files { disk.write_file(path, contents) }
  disk
}

// A batch is written on one line, with "; " between its operations.
pub fn operations_of(batch: Str) -> List<Operation> { parse(batch.replace("; ", "\n")) }

pub fn queue(name: Str, batch: Str, supersede: Bool = false) {
  _ = commands.queue("app", name, operations_of(batch), ".", supersede)
}

// Queues a batch that's only found out once the others have been lifted, and placed as deep as it
// is. They then have to be undone and run again. `refused` is its line in the result.
pub fn queue_refused() {
  queue("refused", "add v2 d/e/f")
  file_details.chmod("app/d/e", 0o555)
  Fs.time += 1_000_000_000
}

pub const refused = "blocked refused: d/e/f can't be changed: permission denied"

// Lists every folder, every file with its contents, and every link with its target.
pub fn tree() -> Text {
  root = io.Folder.open_to_read("app")
  entries = root.walk("", path => path != state_folder).filter(entry => entry.name != state_folder)
  listed = entries.map(entry => {
    if entry.stat.kind is :folder {
      "{entry.name}/"
    } else if entry.stat.kind is :link {
      "{entry.name}>{file_details.link_target_in(root, entry.name).utf8_lossy()}"
    } else {
      "{entry.name}={root.read_text(entry.name)}"
    }
  })

  listed.sorted().join(" ")
}

// Changes a folder, by words such as `tree` gives. A word such as -a removes what's at a path.
pub fn lay_out(folder: Str, words: Str) {
  root = io.Folder.open_or_create("./{folder}")
  for word in words.words() {
    if word.strip_prefix("-") is some(path) {
      root.remove_tree(path)
    } else if word.strip_suffix("/") is some(path) {
      root.make_folders(path)
    } else if word.cut('>') is (path, some(target)) {
      file_details.make_symlink(system.any_path(target), system.any_path("{folder}/{path}"))
    } else {
      (path, some(contents)) = word.cut('=') else panic("a file needs contents")
      root.save(path, contents)
    }
  }
}

// Writes over a file as `cp -a` does with another of the same size and modification time, so that
// only its change time tells.
pub fn reinstall(path: Str, contents: Str) {
  root = io.Folder.open_to_edit("app")
  before = file_details.metadata_in(root, path) else panic("there's no file to write over")
  expect contents.size == before.size
  root.open_to_write(path).write_at(0, contents)
  file_details.set_metadata(root, path, modified: before.modified)
}
