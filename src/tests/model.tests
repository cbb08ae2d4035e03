// Compares the commands with the plain model, on random trees and queues.
import random
import system { FakeDisk, FakeLog }
import unix { FakeProcess }
import ../commands
import ../refusals { Refusal }
import ./helpers/disks
import ./helpers/plain_model { Batch, Effect, Node, Tree, run, shown }
import ./helpers/random_queues { pick, queue_random, random_tree }

with Fs, Disk, FileInfo, FileControl = FakeDisk.new(),
  Process = FakeProcess.new(),
  Log = FakeLog.new()

// Each batch has to do just what it did when it was accepted, whichever others have been canceled.
fn replay(take tree: Tree, waiting: [(Batch, Effect)]) -> Tree {
  for (batch, accepted) in waiting { expect run(edit tree, batch) == accepted }
  tree
}

// Expects the cancel to be refused just if a later batch relies on this one, and to name such a
// one.
fn try_cancel(waiting: [(Batch, Effect)], at: Int) -> Bool {
  (batch, effect) = waiting[at]
  refusals = waiting[at + 1..].filter(later => later.1.relies_on(effect)).map(later => {
    "{batch.name} can't be canceled: {later.0.name} relies on it"
  })

  _ = commands.cancel("app", batch.name) catch Refusal(refusal) {
    expect refusals.has(refusal.reason)
    return false
  }

  expect refusals == []
  true
}

test "the short plan gives the same tree as every accepted operation in order" (seed: u32) {
  set_time_limit(120s)
  with_installs = each(false, true)
  var rng = random.new(seed), waiting = List<(Batch, Effect)>(), outcomes = Map<Text, Text>()
  start = random_tree(edit rng)
  for number in 0..24 {
    var future = replay(start, waiting)
    waiting.push(queue_random(edit rng, edit future, "b{number}", with_installs) else continue)
    outcomes["b{number}"] = "applied"
    if rng.below(3) > 0 { continue }
    at = rng.below(waiting.size)
    if try_cancel(waiting, at) { outcomes[waiting.remove(at).0.name] = "canceled" }
  }

  expect commands.finish("app") == outcomes.map((name, outcome) => "{outcome} {name}")
  expect disks.tree() == shown(replay(start, waiting))
}

test "a batch can be canceled exactly when no later one relies on it" (seed: u32) {
  set_time_limit(120s)
  with_installs = each(false, true)
  var rng = random.new(seed), waiting = List<(Batch, Effect)>()
  start = random_tree(edit rng)
  var future = copy start
  for number in 0..12 {
    waiting.push(queue_random(edit rng, edit future, "b{number}", with_installs) else continue)
  }

  // Every batch is tried again whenever one goes, the earliest first.
  while not waiting.is_empty() {
    var at = 0
    while not try_cancel(waiting, at) { at += 1 }
    _ = waiting.remove(at)
    _ = replay(start, waiting)
  }

  expect commands.show_plan("app") == []
}

test "superseding is a cancel and then a queue, or else nothing" (seed: u32) {
  set_time_limit(120s)
  var rng = random.new(seed), waiting = List<(Batch, Effect)>()
  var names = Map<Text, Text>()  // what each of the model's batches was queued as
  start = random_tree(edit rng)
  for number in 0..16 {
    name = "n{rng.below(4)}"
    var others = copy waiting
    if waiting.find_where(((batch, _)) => names[batch.name] == name) is some(at) {
      (_, effect) = others.remove(at)
      if others[at..].any(later => later.1.relies_on(effect)) {
        expect disks.queue(name, "mkdir free", supersede: true) fails Refusal { .. }
        continue
      }
    }

    var future = replay(start, others)
    others.push(
      queue_random(edit rng, edit future, "b{number}", with_installs: true, superseding: name)
        else continue
    )
    names["b{number}"] = name
    waiting = others
  }

  expect commands.finish("app") == names.map((id, name) => {
    if waiting.any(((batch, _)) => batch.name == id) { "applied {name}" } else { "canceled {name}" }
  })

  expect disks.tree() == shown(replay(start, waiting))
}

test "only an install is stopped by another queue, wherever the batches take that" (seed: u32) {
  set_time_limit(120s)
  var rng = random.new(seed), applied = List<Text>()
  var future = random_tree(edit rng)
  folders = future.keys().filter(path => future[path].is_folder())
  if folders.is_empty() { return }
  inner = "{pick(edit rng, folders)}/.finish-updates"
  disks.lay_out("app", "{inner}/")
  future[inner] = Node { id: "inner", contents: none }
  for number in 0..12 {
    if queue_random(edit rng, edit future, "b{number}", with_installs: true) is not none {
      applied.push("applied b{number}")
    }
  }

  expect commands.finish("app") == applied
  expect disks.tree() == shown(future)
}
