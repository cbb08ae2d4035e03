// Batches that meet a bind mount.
import io
import random
import system { FakeLog }
import unix { FakeProcess }
import ../commands
import ../refusals { Refusal }
import ./helpers/disks { queue, sample_disk, tree }
import ./helpers/fake_mounts { BindMounts, mounted, set_mounts }
import ./helpers/faults { kill_at_each_change, start_until_killed, start_until_planned }
import ./helpers/plain_model { Batch, Effect, Name, Tree, after, is_within, name_at, run, shown }
import ./helpers/random_queues { queue_random, random_tree }

with Fs, Disk, FileInfo, FileControl = sample_disk(),
  Process = FakeProcess.new(),
  Log = FakeLog.new()

test "a batch that would delete or move a bind mount is refused" {
  path = each("d/e", "d/x")
  set_mounts([path])
  reason = "b is refused: {path} is on another mount"
  for batch in ["delete-tree d", "move d n; delete-tree n", "delete {path}", "move {path} n"] {
    expect queue("b", batch) fails Refusal { reason: (reason) }
  }
}

test "a bind mount that comes later blocks the deletion" with FileControl = BindMounts {} {
  queue("b", "delete-tree d")
  io.make_folders("app/d/empty")
  before = tree()
  path = each("d/e", "d/x", "d/empty")
  set_mounts([path])
  expect commands.show_plan("app") == ["would block b: {path} is on another mount"]
  expect commands.finish("app") == ["blocked b: {path} is on another mount"]
  expect mounted() == [path] and tree() == before
}

test "a bind mount goes along with a folder that's only moved" with FileControl = BindMounts {} {
  set_mounts(["d/e/y"])
  queue("b", "move d/e n; delete-tree d")
  expect commands.finish("app") == ["applied b"]
  expect mounted() == ["n/y"] and tree() == "a=A b=B n/ n/y=Y"
}

test "a mount that's made just as its folder is lifted goes back with it" {
  queue("b", "delete-tree d")
  path = each("d/e", "d/x")
  with FileControl = BindMounts { racing: path } {
    expect commands.finish("app") == ["blocked b: {path} is on another mount"]
  }

  expect mounted() == [path] and tree() == disks.untouched
}

// Returns where a batch leaves a mount, or none if it would enter, move or delete the mount itself.
fn mount_after(take tree: Tree, batch: Batch, take mount: Text) -> Text? {
  for words in batch.operations {
    if words[1..].any(path => is_within(path, mount)) { return none }
    if words is ["move", from, to] and is_within(mount, from) { mount = to + mount[from.size..] }
    tree = try after(tree, words, "")
    if not tree.has(mount) { return none }
  }

  mount
}

// The folder and name of each item at or below a path.
fn layout(tree: Tree, top: Str) -> Map<Text, Name> {
  Map.of(
    tree.keys().filter(path => is_within(path, top)),
    path => (copy tree[path].id, name_at(tree, path)),
  )
}

test "a mount blocks just the batches that would disturb it, even after a kill" (seed: u32)
    with FileControl = BindMounts {} {
  set_time_limit(120s)
  var rng = random.new(seed), waiting = List<(Batch, Effect)>(), expected: Tree = Map()
  while not expected.any((path, _) => path.count("/") > 1) {
    io.remove_tree("app")
    expected = random_tree(edit rng)
  }

  var future = copy expected
  for number in 0..5 {
    waiting.push(queue_random(edit rng, edit future, "b{number}") else continue)
  }

  // Few random batches delete a folder that has anything in it.
  for name in future.keys().filter(path => not path.has('/') and rng.below(2) == 0) {
    batch = Batch { name: "drop-{name}", operations: [["delete-tree", name]] }
    queue(batch.name, "delete-tree {name}")
    waiting.push((batch, run(edit future, batch) else panic("the path exists")))
  }

  // The mount comes before the start, or once that has saved its plan.
  if waiting.is_empty() { return }
  is_planned = each(false, true)
  if is_planned { start_until_planned() }
  var mount = each(expected.keys()), blocked = List<Effect>()
  set_mounts([mount])
  result = commands.finish("app")

  // A saved plan has no work that cancels out, so it goes ahead if the rest leaves the mount alone.
  end = future.keys().first_where(path => future[path] == expected[mount])
  if is_planned and end is some(path) and layout(future, path) == layout(expected, mount) {
    expect result == waiting.map(((batch, _)) => "applied {batch.name}")
    expect mounted() == [path] and tree() == shown(future)
    return
  }

  for at, (batch, accepted) in waiting {
    if not blocked.any(other => accepted.relies_on(other))
        and mount_after(expected, batch, mount) is some(next) {
      expect result[at] == "applied {batch.name}"
      expect run(edit expected, batch) is not none
      mount = next
    } else {
      expect result[at].starts_with("blocked {batch.name}: ")
      blocked.push(accepted)
    }
  }

  expect mounted() == [mount] and tree() == shown(expected)
}

test "no resumed deletion takes a mount, wherever the start was killed"
    with FileControl = BindMounts {} {
  set_time_limit(120s)
  queue("rename", "move d n; delete a")
  queue("remove", "delete-tree n")
  _ = kill_at_each_change(50)
  if not io.exists("app/d") { return }

  name = each("e", "x", "e/y")
  set_mounts(["d/{name}"])
  expect commands.finish("app")
    == ["applied rename", "blocked remove: d/{name} is on another mount"]
  expect mounted() == ["n/{name}"] and tree() == "b=B n/ n/e/ n/e/y=Y n/x=X"
}
