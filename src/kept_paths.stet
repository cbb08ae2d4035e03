// The paths that an install leaves to the user.

pub type Kept { paths: Set<Text>, above: Set<Text> }

pub fn Kept.new(paths: [Text]) -> Kept {
  var above = Set<Text>()
  for path in paths {
    for at, byte in path.bytes {
      if byte == '/' { _ = above.add(path[..at]) }
    }
  }

  Kept { paths: Set.of(paths), above }
}

// Whether the path is at or below a kept one.
pub fn Kept.covers(self, path: Str) -> Bool {
  for at, byte in path.bytes {
    if byte == '/' and @paths.has(path[..at]) { return true }
  }

  @paths.has(path)
}

// Whether a folder at this path would be above a kept one.
pub fn Kept.needs_folder(self, path: Str) -> Bool { @above.has(path) }

// Whether an install has to leave what it finds at this path where it is.
pub fn Kept.spares(self, path: Str, is_folder: Bool) -> Bool {
  @covers(path) or (is_folder and @needs_folder(path))
}

test "paths are compared by whole names" {
  kept = Kept(["data/saves"])
  paths: List<Text> = ["dat", "data", "data/save", "data/saves", "data/saves/1", "data/saves2"]
  expect paths.filter(path => kept.covers(path)) == ["data/saves", "data/saves/1"]
  expect paths.filter(path => kept.needs_folder(path)) == ["data"]
}
