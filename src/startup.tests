import file_details
import io
import random
import system { FakeLog }
import unix { FakeProcess }
import ./commands { FailedStart }
import ./refusals { Refusal }
import ./tests/helpers/disks { queue, sample_disk, tree }
import ./tests/helpers/faults { start_until_killed }
import ./tests/helpers/plain_model { Batch, is_within, run }
import ./tests/helpers/random_queues { edit_random, queue_random, random_tree, read_tree }

with Fs, Disk, FileInfo, FileControl = sample_disk(),
  Process = FakeProcess.new(),
  Log = FakeLog.new()

// Starts an update, and stops it once a phase's work is done, before that's saved.
pub fn interrupt_after(last: Phase) {
  var opened = store.open("app") else panic("a batch was queued")
  loop {
    next = advance(edit opened)
    if opened.saved.phase == last and last is not :idle { return }
    opened.saved.phase = next
    opened.save()
    if last is :idle { return }
  }
}

test "a batch that the system refuses halfway is undone, and the others are applied" {
  queue("before", "replace v2 a")
  queue("refused", "delete b; mkdir b; move d/x b/x; " + each("delete d/e/y", "add v2 d/e/y2"))
  queue("dependent", "add v3 b/new")
  queue("after", "add v3 c")
  file_details.chmod("app/d/e", 0o555)

  result = commands.finish("app")
  expect result is [
    "applied before",
    _,
    "blocked dependent: it relies on refused, which is blocked",
    "applied after",
  ]
  expect result[1].starts_with("blocked refused: d/e/y")
    and result[1].ends_with("permission denied")
  expect tree() == "a=2 b=B c=3 d/ d/e/ d/e/y=Y d/x=X"
  expect io.list_names("app/.finish-updates") == ["state.json"]
}

test "a resumed deletion leaves a newer file at the same path" {
  queue("remove", "delete a; delete-tree d")
  interrupt_after(each(Phase.lifting, :placing))
  for name in ["a", "d"] { io.save("app/{name}", "newer") }
  expect commands.finish("app") == ["applied remove"]
  expect tree() == "a=newer b=B d=newer"
}

test "a resumed deletion leaves a file that was installed again by a hard link" {
  file_details.make_hard_link("app/a", "cached")
  queue("remove", "delete a; delete b")
  interrupt_after(:lifting)
  Fs.time += 1_000_000_000
  file_details.make_hard_link("cached", "app/a")
  expect commands.finish("app") == ["blocked remove: a has changed since the batch was queued"]
  expect tree() == disks.untouched
}

test "a resumed replacement keeps both the newer file and the old one" {
  queue("update", "replace v2 a; replace v2 b")
  interrupt_after(:lifting)
  io.save("app/b", "newer")
  expect commands.finish("app") == [
    "blocked update: b has changed since the batch was queued",
    "  the old b couldn't go back, and is now .finish-updates/kept-run-1-1",
  ]
  expect tree() == "a=A b=newer d/ d/e/ d/e/y=Y d/x=X"
  expect io.read_text("app/.finish-updates/kept-run-1-1") == "B"
}

test "a plan that's out of date blocks only the batch that would destroy the newer file" {
  queue("rename", "move d n")
  queue("remove", "delete-tree n")
  interrupt_after(:idle)
  io.save("app/d/new", "newer")
  expect commands.finish("app")
    == ["applied rename", "blocked remove: d/new has changed since the batch was queued"]
  expect tree() == "a=A b=B n/ n/e/ n/e/y=Y n/new=newer n/x=X"
}

test "another disk that's mounted after the plan is made blocks a deletion, even if it's empty" {
  io.make_folders("app/d/empty")
  queue("remove", "delete-tree d")
  interrupt_after(:idle)
  Fs.mount("app/d/empty")
  expect commands.finish("app") == ["blocked remove: d/empty is on another mount"]
}

test "a folder with a file in it that takes a file's place gives the more exact reason" {
  queue("one", "delete a")
  queue("two", "delete-tree b")
  for name in ["a", "b"] {
    io.remove("app/{name}")
    Fs.write_file("app/{name}/inner", "newer")
  }

  expect commands.finish("app")
    == ["blocked one: a isn't empty", "blocked two: b/inner has changed since the batch was queued"]
}

test "a link's deletion spares a new folder, and a folder's deletion doesn't" {
  file_details.make_symlink("d", "app/link")
  queue("one", "delete-tree link")
  queue("two", "delete-tree d")
  for name in ["link", "d"] { io.remove_tree("app/{name}") }
  io.make_folders("app/link")
  io.make_folders("app/d/x")
  expect commands.finish("app")
    == ["blocked one: link has changed since the batch was queued", "applied two"]
  expect tree() == "a=A b=B link/"
}

test "undoing a batch leaves a new folder that someone has put a file in" {
  queue("install", "mkdir n; add v2 n/ours; add v2 d/e/z")
  file_details.chmod("app/d/e", 0o555)
  expect interrupt_after(:placing) fails Obstacle { problem: :denied, .. }
  io.save("app/n/theirs", "newer")
  expect commands.finish("app") == [
    "blocked install: d/e/z can't be changed: permission denied",
    "  n was changed during the update, and is left as it is",
  ]
  expect tree() == "{disks.untouched} n/ n/theirs=newer"
}

test "the result says where a changed file went when its folder was moved back" {
  queue("install", "move d n; add v2 n/f; add v2 n/e/z")
  file_details.chmod("app/d/e", 0o555)
  expect interrupt_after(:placing) fails Obstacle { problem: :denied, .. }
  io.save("app/n/f", "newer")
  expect commands.finish("app") == [
    "blocked install: n/e/z can't be changed: permission denied",
    "  n/f was changed during the update, and is left in its folder, which went back to d",
  ]
  expect tree() == "a=A b=B d/ d/e/ d/e/y=Y d/f=newer d/x=X"
}

test "a batch whose staged file is lost is blocked" {
  queue("update", "replace v2 a")
  if each(false, true) { interrupt_after(:idle) }
  io.remove("app/.finish-updates/batch-0/0")
  expect commands.finish("app") == ["blocked update: .finish-updates/batch-0/0 doesn't exist"]
  expect tree() == disks.untouched
}

test "the queue can't change while an update is half done" {
  queue("update", "replace v2 a")
  interrupt_after(:lifting)
  expect queue("other", "add v3 a") fails Refusal { .. }
  expect commands.cancel("app", "update") fails Refusal { .. }
  expect commands.status("app")
    == ["waiting update", "an update was interrupted: run finish to complete it"]
}

test "losing the saved state doesn't lose the files that a run is holding" {
  queue("rename", "move a c")
  interrupt_after(:lifting)
  io.remove("app/.finish-updates/state.json")
  expect commands.finish("app") fails FailedStart { cause: :unusable(_), .. }
  expect io.read_text("app/.finish-updates/run-1/0") == "A"
}

test "losing the saved state doesn't let a set-aside file's name be used again" {
  queue("update", "replace v2 a")
  interrupt_after(:lifting)
  io.save("app/a", "newer")
  _ = commands.finish("app")
  io.remove("app/.finish-updates/state.json")
  expect queue("update", "replace v2 a") fails store.Unusable { .. }

  io.rename("app/.finish-updates/kept-run-1-0", "rescued")
  queue("update", "replace v2 a")
  expect commands.finish("app") == ["applied update"]
}

test "a file that can't be set aside, since its name is taken, isn't swept away" {
  queue("update", "move a c; add v2 f")
  interrupt_after(:lifting)
  for path in ["a", "f", ".finish-updates/kept-run-1-0"] { Fs.write_file("app/{path}", "other") }
  expect commands.finish("app") fails FailedStart {
    cause: :disk(io.Error { reason: :exists, .. }),
    ..,
  }

  io.remove("app/.finish-updates/kept-run-1-0")
  _ = commands.finish("app")
  expect io.read_text("app/.finish-updates/kept-run-1-0") == "A"
}

test "a deleted tree that can't be cleared away doesn't hold up later updates" {
  file_details.chmod("app/d/e", 0o555)
  for (name, batch) in [("one", "delete-tree d"), ("two", "delete a")] {
    queue(name, batch)
    expect commands.finish("app") == ["applied {name}"]
  }

  expect tree() == "b=B"
  expect Log.lines.any(line => line.contains("warning: couldn't remove"))
}

test "undoing a replacement leaves a newer file that has taken the new one's place" {
  queue("update", "replace v2 a; add v2 d/e/z")
  file_details.chmod("app/d/e", 0o555)
  expect interrupt_after(:placing) fails Obstacle { problem: :denied, .. }
  Fs.write_file("app/a", "newer")
  expect commands.finish("app") == [
    "blocked update: d/e/z can't be changed: permission denied",
    "  a was changed during the update, and is left as it is",
    "  the old a couldn't go back, and is now .finish-updates/kept-run-1-0",
  ]
  expect tree() == "a=newer b=B d/ d/e/ d/e/y=Y d/x=X"
}

test "undoing a move leaves the file if it was edited in place after an interruption" {
  queue("update", "move a c; add v2 d/e/z")
  file_details.chmod("app/d/e", 0o555)
  expect interrupt_after(:placing) fails Obstacle { problem: :denied, .. }
  Fs.time += 1_000_000_000
  io.open_to_write("app/c").write_at(1, "+")
  expect commands.finish("app")[1] == "  c was changed during the update, and is left as it is"
  expect tree() == "b=B c=A+ d/ d/e/ d/e/y=Y d/x=X"
}

test "a link that's planted during an interruption isn't followed" {
  queue("install", "move a d/e/a")
  interrupt_after(:lifting)
  io.rename("app/d/e", "outside")
  file_details.make_symlink("../../outside", "app/d/e")
  expect commands.finish("app") == ["blocked install: d/e isn't a folder"]
  expect io.list_names("outside") == ["y"] and io.read_text("app/a") == "A"
}

test "a read-only folder can't be lifted, even to rename it where it is" {
  file_details.chmod("app/d", 0o555)
  queue("rename", "move d n")
  expect commands.finish("app") == ["blocked rename: d can't be changed: permission denied"]
  expect tree() == disks.untouched
}

test "a folder that can't be read blocks only the batches that look in it" {
  queue("inside", "delete d/e/y")
  queue("beside", "delete d/x")
  file_details.chmod("app/d/e", 0)
  expect commands.finish("app")
    == ["blocked inside: d/e can't be changed: permission denied", "applied beside"]
}

test "a newer file that was taken back by mistake, just before a kill, is returned or set aside" {
  queue("install", "add v2 c; add v2 d/e/z")
  file_details.chmod("app/d/e", 0o555)
  expect interrupt_after(:placing) fails Obstacle { problem: :denied, .. }
  io.save("app/c", "newer")
  io.rename("app/c", "app/.finish-updates/batch-0/0")
  {
    var opened = store.open("app") else panic("a batch was queued")
    opened.saved.queue.block(Map.of_pairs([(0, "why")]))
    opened.saved.phase = :unplacing
    opened.save()
  }

  is_taken = each(false, true)
  if is_taken { io.save("app/c", "newest") }
  path = if is_taken { ".finish-updates/kept-batch-0-0" } else { "c" }
  outcome = if is_taken { "now {path}" } else { "left as it is" }
  expect commands.finish("app")
    == ["blocked install: why", "  c was changed during the update, and is {outcome}"]
  expect io.Folder.open_to_read("app").read_text(path) == "newer"
}

test "only the folders of runs and of settled batches are cleared away" {
  queue("first", "add v2 c")
  queue("second", "add v3 f")
  for name in ["run-7/0", "batch-9/0", "kept-run-1-0", "run-notes", "batch-.."] {
    Fs.write_file("app/.finish-updates/{name}", "x")
  }

  _ = commands.cancel("app", "first")
  expect io.list_names("app/.finish-updates")
    == ["batch-..", "batch-1", "kept-run-1-0", "run-notes", "state.json"]
}

test "a damaged count of runs is reported" {
  queue("update", "replace v2 a")
  state = io.read_text("app/.finish-updates/state.json")
  io.save("app/.finish-updates/state.json", state.replace(`"run":0`, `"run":9223372036854775807`))
  expect commands.finish("app") fails FailedStart { cause: :unusable(_), .. }
  expect tree() == disks.untouched
}

test "a batch that couldn't be undone isn't run a second time" {
  queue("swap", "move a t; move b a; move t b")
  queue("refused", "add v2 d/e/z")
  file_details.chmod("app/d/e", 0o555)
  expect interrupt_after(:placing) fails Obstacle { problem: :denied, .. }
  for name in ["a", "b"] { io.save("app/{name}", io.read_text("app/{name}") + "+") }
  expect commands.finish("app") == [
    "blocked swap: it was begun, and couldn't be undone",
    "  b was changed during the update, and is left as it is",
    "  a was changed during the update, and is left as it is",
    "blocked refused: d/e/z can't be changed: permission denied",
  ]
  expect tree() == "a=B+ b=A+ d/ d/e/ d/e/y=Y d/x=X"
}

test "a move whose file was set aside doesn't take the one that was left in its way" {
  queue("backup", "move a c")
  queue("install", "add v2 a; add v2 d/e/z")
  file_details.chmod("app/d/e", 0o555)
  expect interrupt_after(:placing) fails Obstacle { problem: :denied, .. }
  io.save("app/a", "edited")
  expect commands.finish("app") == [
    "blocked backup: it was begun, and couldn't be undone",
    "  the old a couldn't go back, and is now .finish-updates/kept-run-1-0",
    "blocked install: d/e/z can't be changed: permission denied",
    "  a was changed during the update, and is left as it is",
  ]
  expect tree() == "a=edited b=B d/ d/e/ d/e/y=Y d/x=X"
}

// Returns the path where a note of the result says that something is.
fn noted_path(note: Str) -> Text {
  if note.cut_text(" is now ").1 is some(aside) { return aside }
  path = note.trim().cut(' ').0
  folder = note.cut_text(" went back to ").1 else return path
  "{folder}/{path.cut_last('/').1 else panic("it was in a moved folder")}"
}

test "every edited file is where the applied batches put it, or where the result says" (seed: u32) {
  set_time_limit(120s)
  io.remove_tree("app")
  var rng = random.new(seed), waiting = List<Batch>()
  var expected = random_tree(edit rng)
  var future = copy expected
  for number in 0..10 {
    waiting.push((queue_random(edit rng, edit future, "b{number}") else continue).0)
  }

  // The model doesn't see this hidden folder. It's deep, so that other files are placed first.
  io.make_folders("app/.z/z/z/z")
  queue("refused", "mkdir .z/z/z/z/z")
  file_details.chmod("app/.z/z/z/z", 0o555)
  expect interrupt_after(:placing) fails Obstacle { problem: :denied, .. }
  _ = start_until_killed(rng.below(30))
  edit_random(edit rng)

  // Only a blocked batch may have left anything out of place.
  result = commands.finish("app")
  var noted = List<Text>()
  for at, line in result {
    if not line.starts_with("  ") { continue }
    expect not result[at - 1].starts_with("applied ")
    noted.push(noted_path(line))
  }

  for batch in waiting.filter(batch => result.has("applied {batch.name}")) {
    expect run(edit expected, batch) is not none
    for words in batch.operations {
      ["move", from, to] = words else continue
      for edit path in noted {
        if is_within(path, from) { path = to + path[from.size..] }
      }
    }
  }

  for path, node in read_tree() {
    id = (node.contents else continue).cut('+').0
    expect expected.get(path)?.id == id or noted.any(place => is_within(path, place))
  }
}
