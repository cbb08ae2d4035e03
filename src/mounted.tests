// Batches that meet a bind mount.
import io
import system { FakeLog }
import unix { FakeProcess }
import ./bind_mounts { BindMounts, mounted, set_mounts }
import ./commands
import ./disks { queue, sample_disk, tree }
import ./refusals { Refusal }

with Fs, Disk, FileInfo, FileControl = sample_disk(),
  Process = FakeProcess.new(),
  Log = FakeLog.new()

test "a batch that would delete or move a bind mount is refused" {
  path = each("d/e", "d/x")
  set_mounts([path])
  reason = "b is refused: {path} is on another mount"
  for batch in ["delete-tree d", "move d n; delete-tree n", "delete {path}", "move {path} n"] {
    expect queue("b", batch) fails Refusal { reason: (reason) }
  }
}

test "a bind mount that comes later blocks the deletion" with FileControl = BindMounts {} {
  queue("b", "delete-tree d")
  io.make_folders("app/d/empty")
  before = tree()
  path = each("d/e", "d/x", "d/empty")
  set_mounts([path])
  expect commands.show_plan("app") == ["would block b: {path} is on another mount"]
  expect commands.finish("app") == ["blocked b: {path} is on another mount"]
  expect mounted() == [path] and tree() == before
}

test "a bind mount goes along with a folder that's only moved" with FileControl = BindMounts {} {
  set_mounts(["d/e/y"])
  queue("b", "move d/e n; delete-tree d")
  expect commands.finish("app") == ["applied b"]
  expect mounted() == ["n/y"] and tree() == "a=A b=B n/ n/y=Y"
}
