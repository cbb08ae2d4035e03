import system { FakeDisk }

with Fs, Disk, FileInfo, FileControl = FakeDisk.new()

test "a folder that can only be searched is passed, and has to stay the same too" {
  for name in ["two", "three"] {
    Fs.write_file("{name}/r/run", name)
    file_details.chmod("./{name}", 0o311)
  }

  var sources = Sources(".")
  expect sources.file("two/r/run").read_all() == "two".bytes
  expect io.swap("two", "three")
  expect sources.file("two/r/run") fails io.Error { path: "two", reason: :changed, .. }
}
