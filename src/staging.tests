import system { FakeDisk }

with Fs, Disk, FileInfo, FileControl = FakeDisk.new()

const slot = ".finish-updates/batch-0/7"

fn staged(take entry: Entry) -> io.Folder {
  root = io.Folder.open_or_create("app")
  io.make_folders("r")
  var sources = Sources(".")
  stage(root, 0, [], Map.of_pairs([(7, entry)]), edit sources)
  root
}

test "a release's file keeps its time and its permission bits, but not its set-ID bits" {
  Fs.write_file("r/run", "v2")
  file_details.chmod("r/run", 0o6775)
  source = file_details.metadata("r/run", follow: false) else panic("it was just saved")
  Fs.time += 1_000_000_000
  root = staged(Entry { top: "r", path: "run", content: :file })
  expect root.read_text(slot) == "v2"
  expect file_details.metadata_in(root, slot) is some(made)
    and made.mode == 0o775
    and made.modified == source.modified
}

test "a release's folder gets full rights for its owner, whatever the umask" {
  root = staged(Entry { top: "r", path: "lib", content: :folder(0o2575) })
  expect file_details.metadata_in(root, slot)?.mode == 0o775
}

test "a link keeps its target, however far that climbs" {
  target = "../".repeat(each(0, 1, 2, 3, 9)) + each("..", "absent/name")
  root = staged(Entry { top: "r", path: "link", content: :link(target) })
  expect file_details.link_target_in(root, slot) == target.bytes
}
