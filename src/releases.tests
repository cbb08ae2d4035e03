import system { FakeDisk }
import ./refusals { Refusal }

fn disk_with_release() -> FakeDisk {
  var disk = FakeDisk.new()
  for path in ["r2/.hidden", "r2/lib/core", "r2/lib.txt"] { disk.write_file(path, "same") }
  disk
}

with Fs, Disk, FileInfo, FileControl = disk_with_release()

fn read_for(destination: Str, top: Str = "r2") -> Release {
  var sources = Sources(".")
  read(edit sources, top, destination)
}

test "a release has its hidden files, empty folders and links, and no link is followed" {
  file_details.make_folder("r2/lib/empty", 0o750)
  file_details.make_symlink("..", "r2/lib/top")
  expect read_for("editor").map((path, entry) => (copy path, copy entry.content)) == [
    ("editor", :folder(0o755)),
    ("editor/.hidden", :file),
    ("editor/lib", :folder(0o755)),
    ("editor/lib.txt", :file),
    ("editor/lib/core", :file),
    ("editor/lib/empty", :folder(0o750)),
    ("editor/lib/top", :link("..")),
  ]
}

test "a link may climb as far as the release's top, and then has only plain names" {
  for target in ["a", "a/b", "...", "..a", "..", "../a/b"] { expect is_allowed_target(target, 1) }
  for target in ["/a", ".", "./a", "a/", "a//b", "a/./b", "a/..", "../a/../b", "../", "../../a"] {
    expect not is_allowed_target(target, 1)
  }
}

test "a link that leaves the release, or a pipe, is refused" {
  if each(false, true) {
    file_details.make_pipe("r2/lib/x", 0o644)
  } else {
    file_details.make_symlink("../../r2/lib.txt", "r2/lib/x")
  }

  expect read_for("a/b/c") fails Refusal { reason: "r2/lib/x can't be installed" }
}

test "an empty release is refused, and one that isn't a readable folder is an error" {
  io.make_folders("empty")
  file_details.make_symlink("r2", "link")
  expect read_for("editor", "empty") fails Refusal { reason: "empty can't be installed" }
  for top in ["absent", "r2/lib.txt", "link"] {
    expect read_for("editor", top) fails io.Error { .. }
  }

  file_details.chmod("r2/lib", 0)
  expect read_for("editor") fails io.Error { reason: :denied, .. }
}

test "nothing can be bound for the program's own folder" {
  io.make_folders("r2/.finish-updates")
  expect read_for("") fails Refusal { reason: "r2/.finish-updates can't be installed" }
  expect read_for("editor").has("editor/.finish-updates")
}

fn same(source: Str, path: Str) -> Bool {
  here = io.Folder.open_to_read(".")
  is_same(here, source, here, path)
}

test "files are the same if their bytes are, to the last one" {
  size = each(1, chunk_bytes, chunk_bytes + 1, 2 * chunk_bytes + 5)
  for path in ["one", "two"] { Fs.write_file(path, "a".repeat(size)) }
  Fs.write_file("other", "a".repeat(size - 1) + each("", "b", "aa"))
  expect same("one", "two") and not same("one", "other")
}

test "permission bits count, and set-ID bits don't" {
  file_details.chmod("r2/lib.txt", 0o6644)
  file_details.chmod("r2/.hidden", 0o645)
  expect same("r2/lib/core", "r2/lib.txt") and not same("r2/lib/core", "r2/.hidden")
}

test "links are the same if their targets are, whatever they lead to" {
  for name in ["one", "two"] { file_details.make_symlink("lib.txt", "r2/{name}") }
  file_details.make_symlink(".hidden", "r2/other")
  expect same("r2/one", "r2/two") and not same("r2/one", "r2/other")
  expect not same("r2/one", "r2/lib.txt") and not same("r2/lib.txt", "r2/one")
}
