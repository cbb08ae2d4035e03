fn second(number: Int) -> FileTime { FileTime.from_seconds(number) }

fn file_changed_at(time: Int) -> Stamp {
  Stamp { is_folder: false, inode: 7, size: 3, modified: second(1), changed: second(time) }
}

test "a file that was written over is newer, even with its size and time put back" {
  doomed = Map.of_pairs([(7, file_changed_at(1))])
  var own = OwnTimes {}
  expect may_destroy(doomed, file_changed_at(1), own)
  expect not may_destroy(doomed, file_changed_at(2), own)

  own.note(file_changed_at(1), file_changed_at(2))
  expect may_destroy(doomed, file_changed_at(2), own)
  expect not may_destroy(doomed, file_changed_at(3), own)
  expect not may_destroy(doomed, Stamp { ..file_changed_at(2), size: 4 }, own)
}

test "a change is only this program's if it came while a start was renaming files" {
  known = file_changed_at(1)
  time = each(2..=6)
  var own = OwnTimes {}
  own.recover(known, file_changed_at(time), earliest: second(3), latest: second(5))
  expect known.matches(file_changed_at(time), own) == (3 <= time <= 5)

  // The verdict stands when the next start has renamed more.
  own.recover(known, file_changed_at(time), earliest: second(1), latest: second(9))
  expect known.matches(file_changed_at(time), own) == (3 <= time <= 5)
}
