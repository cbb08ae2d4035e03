// The paths that an install leaves to the user.

pub spec fn is_below(path: Str, folder: Str) -> Bool {
  folder.size < path.size and path[folder.size] == '/' and path[..folder.size] == folder
}

pub type Kept { pub readonly paths: Set<Text>, above: Set<Text> }
  claim every folder: Text {
    @above.has(folder) == any path in @paths { is_below(path, folder) }
  }

pub fn Kept.new(paths: [Text]) -> Kept {
  claim result.paths == Set.of(paths)

  var above = Set<Text>()
  for index, path in paths {
    invariant every folder: Text {
      above.has(folder) == any done in paths[..index] { is_below(done, folder) }
    }

    spec before = above
    for at, byte in path.bytes {
      invariant every folder: Text {
        above.has(folder) == (before.has(folder) or (folder.size < at and is_below(path, folder)))
      }

      if byte == '/' { _ = above.add(path[..at]) }
    }
  }

  Kept { paths: Set.of(paths), above }
}

// Whether the path is at or below a kept one.
pub fn Kept.covers(self, path: Str) -> Bool {
  claim result == any kept in @paths { path == kept or is_below(path, kept) }

  for at, byte in path.bytes {
    if byte == '/' and @paths.has(path[..at]) { return true }
  }

  @paths.has(path)
}

// Whether a folder at this path would be above a kept one.
pub fn Kept.needs_folder(self, path: Str) -> Bool { @above.has(path) }

// Whether an install has to leave what it finds at this path where it is.
pub fn Kept.spares(self, path: Str, is_folder: Bool) -> Bool {
  @covers(path) or (is_folder and @needs_folder(path))
}

test "paths are compared by whole names" {
  kept = Kept(["data/saves"])
  paths: List<Text> = ["dat", "data", "data/save", "data/saves", "data/saves/1", "data/saves2"]
  expect paths.filter(path => kept.covers(path)) == ["data/saves", "data/saves/1"]
  expect paths.filter(path => kept.needs_folder(path)) == ["data"]
}
