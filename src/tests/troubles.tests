// Random queues that meet outside changes, a folder that can't be changed, and interruptions.
import io
import random
import sim
import system { FakeDisk, FakeLog }
import unix { FakeProcess }
import ../commands
import ./helpers/disks
import ./helpers/faults {
  JournaledTimes, start_until_killed, start_until_planned, start_until_power_cut,
}
import ./helpers/plain_model { Batch, Effect, Node, Tree, is_within, run, shown }
import ./helpers/random_queues {
  link_random, lock_random, meddle, pick, queue_random, random_tree, read_tree, save_at_kept,
}

with Fs, Disk, FileInfo, FileControl = FakeDisk.new(),
  Process = FakeProcess.new(),
  Log = FakeLog.new()

// `tree` is the folder at startup, and `locked` is the id of a folder that can't be changed.
data Scene { tree: Tree, waiting: List<(Batch, Effect)>, locked: Text? }

type Twist = outside_changes | hard_links

fn set_scene(seed: u32, twist: Twist?, with_installs: Bool = false) -> Scene {
  var rng = random.new(seed), waiting = List<(Batch, Effect)>()
  var tree = random_tree(edit rng)
  if twist is some(:hard_links) {
    for number in 0..6 { link_random(edit rng, edit tree, "link{number}") }
  }

  var future = copy tree
  for number in 0..10 {
    waiting.push(queue_random(edit rng, edit future, "b{number}", with_installs) else continue)
  }

  if twist is some(:outside_changes) {
    for number in 0..rng.below(4) { meddle(edit rng, edit tree, "new{number}") }
    save_at_kept(edit rng, edit tree, waiting.map(((batch, _)) => copy batch))
  }

  locked = if rng.below(3) == 0 { none } else { lock_random(edit rng, tree) }
  io.sync_tree("app")
  Fs.time += 1_000_000_000
  Scene { tree, waiting, locked }
}

// A batch has to be blocked if it relies on a blocked one, no longer fits, would destroy a newer
// file, or would delete a folder where it named a file. It may also be if it changes the locked
// folder, since later work may or may not cancel that out. Any other has to be applied, and the
// tree has to be what those make it.
fn Scene.check(self, result: [Text]) {
  expect result.size == @waiting.size
  var tree = copy @tree, blocked = List<Effect>()
  for at, (batch, accepted) in @waiting {
    var next = copy tree
    effect = run(edit next, batch)
    if blocked.any(other => accepted.relies_on(other))
        or not (effect is some(now)
          and accepted.destroyed.has_all(now.destroyed)
          and accepted.folder_deletions.has_all(now.folder_deletions))
        or (result[at].ends_with("permission denied") and @changes_locked(tree, next, effect)) {
      expect result[at].starts_with("blocked {batch.name}: ")
      blocked.push(accepted)
    } else {
      expect result[at] == "applied {batch.name}"
      tree = next
    }
  }

  expect disks.tree() == shown(tree)
}

// Whether a batch changes a name in the locked folder, or moves or deletes that folder itself.
fn Scene.changes_locked(self, before: Tree, after: Tree, effect: Effect?) -> Bool {
  locked = @locked else return false
  changed = effect?.changed else return false
  changed.any((name, id) => name.folder == locked or id == locked)
    or (before.any((_, node) => node.id == locked)
      and not after.any((_, node) => node.id == locked))
}

// Plays a scene twice: with one start, and then after some that `interrupt` cuts short.
fn check_interrupted(seed: u32, twist: Twist, interrupt: fn(Int)) {
  with_installs = each(false, true)
  scene = set_scene(seed, twist, with_installs)
  result = commands.finish("app")
  scene.check(result)

  io.rename("app", "uninterrupted")
  _ = set_scene(seed, twist, with_installs)
  var rng = random.new(seed)
  for _ in 0..=rng.below(12) { interrupt(rng.below(40)) }
  expect commands.finish("app") == result
  scene.check(result)
}

test "just the right batches are blocked, however often the start is killed" (seed: u32) {
  set_time_limit(120s)
  check_interrupted(seed, each(Twist.all), changes => { _ = start_until_killed(changes) })
}

test "just the right batches are blocked, however often the power is cut" (seed: u32)
    with FileInfo = JournaledTimes {} {
  set_time_limit(120s)
  check_interrupted(seed, :outside_changes, changes => {
    _ = start_until_power_cut(changes, loss_seed: Sim.below(256))
  })
}

test "just the right batches are blocked when a file becomes a folder, even after a kill" (
  seed: u32,
) {
  set_time_limit(120s)
  var scene = set_scene(seed, twist: none)
  files = scene.tree.keys().filter(path => scene.tree[path].contents is not none)
  if files.is_empty() or scene.waiting.is_empty() { return }
  if each(false, true) { start_until_planned() }

  path = each(files)
  root = io.Folder.open_to_edit("app")
  Fs.ignores_modes = true
  root.remove(path)
  root.make_folders(path)
  scene.tree[path] = Node { id: "folder", contents: none }
  scene.check(commands.finish("app"))
}

fn files_of(tree: Tree) -> Set<Text> {
  Set.of(tree.values().filter_map(node => copy node.contents))
}

// Reinstalls a file, or changes the tree some other way.
fn change_midway(edit rng: random.Rng, edit tree: Tree, number: Int) {
  path = pick(edit rng, tree.keys() + [""])
  if rng.below(2) == 0 and tree.get(path)?.contents is some(before) {
    id = "N{number}".pad_end(before.size, '_')
    disks.reinstall(path, id)
    tree[path] = Node { id, contents: id }
  } else {
    meddle(edit rng, edit tree, "late{number}")
  }
}

test "no file is lost or left behind, whatever others change between starts" (seed: u32) {
  set_time_limit(120s)
  scene = set_scene(seed, :outside_changes)
  var rng = random.new(seed), owed = files_of(scene.tree), removed = Set<Text>()
  for number in 0..=rng.below(12) {
    _ = start_until_killed(rng.below(40))
    if rng.below(2) == 0 { continue }

    // The other program may change the locked folder too.
    Fs.ignores_modes = true
    var tree = read_tree()
    before = files_of(tree)
    change_midway(edit rng, edit tree, number)
    Fs.ignores_modes = false
    owed.add_all(files_of(tree).difference(before))
    removed.add_all(before.difference(files_of(tree)))
    Fs.time += 1_000_000_000
  }

  result = commands.finish("app")
  for (batch, accepted) in scene.waiting {
    if not result.has("applied {batch.name}") { continue }
    owed.extend(
      batch.operations.filter(words => words[0] is "add" | "replace").map(words => words[1])
    )
    removed.add_all(accepted.destroyed)
  }

  // A file that's been set aside only counts if the result says where it is.
  var found = read_tree(with_own_files: true)
  found.retain((path, _) => {
    not path.starts_with(".")
      or result.any(line => line.cut_text(" is now ").1 is some(aside) and is_within(path, aside))
  })

  expect files_of(found).has_all(owed.difference(removed))

  // Anything else is of a batch that wasn't applied, or should be gone, so the result has to say
  // so.
  if not result.any(line => line.starts_with("  ")) {
    expect files_of(found) == owed.difference(removed)
  }
}

// Returns the tree after the waiting batches that still fit.
fn without_misfits(take tree: Tree, waiting: [(Batch, Effect)]) -> Tree {
  plan = commands.show_plan("app")
  for (batch, _) in waiting {
    if plan.any(line => line.starts_with("would block {batch.name}:")) { continue }
    expect run(edit tree, batch) is not none
  }

  tree
}

test "no folder is moved without the batches that changed what's in it, even if they don't fit" (
  seed: u32,
) {
  set_time_limit(120s)
  with_installs = each(false, true)
  var rng = random.new(seed), waiting = List<(Batch, Effect)>()
  var tree = random_tree(edit rng)
  for number in 0..16 {
    if rng.below(3) == 0 { meddle(edit rng, edit tree, "new{number}") }
    var future = without_misfits(tree, waiting)
    waiting.push(queue_random(edit rng, edit future, "b{number}", with_installs) else continue)
  }

  result = commands.finish("app")
  for at, (mover, effect) in waiting {
    if not result.has("applied {mover.name}") { continue }
    for (batch, earlier) in waiting[..at] {
      if effect.moves_work_of(earlier) { expect result.has("applied {batch.name}") }
    }
  }
}
