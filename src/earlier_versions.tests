// Each test queues with today's program, and then rewrites what that saved as an earlier version
// would have written it.
import file_details
import io
import system { FakeLog }
import unix { FakeProcess }
import ./commands
import ./refusals { Refusal }
import ./startup { interrupt_after }
import ./store { Phase }
import ./tests/helpers/disks { lay_out, queue, sample_disk, tree, untouched }
import ./tests/helpers/faults { start_until_planned }

with Fs, Disk, FileInfo, FileControl = sample_disk(),
  Process = FakeProcess.new(),
  Log = FakeLog.new()

// Rewrites the saved state, and any steps of the first run. Returns false if nothing changed.
fn rewrite_saved(rewrite: fn(Str) -> Text) -> Bool {
  own = io.Folder.open_to_edit("app/.finish-updates")
  var has_changed = false
  for name in ["state.json", "run-1/steps.json"] {
    if not own.exists(name) { continue }
    saved = own.read_text(name)
    rewritten = rewrite(saved)
    if rewritten == saved { continue }
    own.save(name, rewritten)
    has_changed = true
  }

  has_changed
}

fn respell(text: Str, earlier_text: Str) {
  expect rewrite_saved(saved => saved.replace(text, earlier_text))
}

// Leaves out a field that holds a flat list, wherever it's saved.
fn drop_field(field: Str) {
  expect rewrite_saved(saved => {
    pieces = saved.split_text(",\"{field}\":[").list()
    pieces[0] + pieces[1..].map(piece => copy piece.cut(']').1 else panic("it's a list")).join("")
  })
}

test "an earlier version's batch is finished, even if that version began it" {
  io.make_folders("app/empty")
  queue("old", "delete a; replace v2 b; delete empty; delete-tree d")
  if each(false, true) {
    interrupt_after(each(Phase.idle, :lifting, :placing))
    drop_field("named_files")
  }

  drop_field("folder_deletions")
  expect commands.finish("app") == ["applied old"]
  expect tree() == "b=2"
}

test "an earlier version's batch deletes a folder that has lost some of its files" {
  queue("old", "delete-tree d")
  drop_field("folder_deletions")
  io.remove("app/d/x")
  io.make_folders("app/d/x")
  expect commands.finish("app") == ["applied old"]
}

test "an earlier version's deletion of a file spares a folder too" {
  io.make_folders("app/empty")
  queue("old", "delete empty; delete-tree d; " + each("delete a", "move a c; delete-tree c"))
  drop_field("folder_deletions")
  Fs.time += 1_000_000_000
  io.remove("app/a")
  io.make_folders("app/a")
  expect commands.finish("app") == ["blocked old: a has changed since the batch was queued"]
}

// Saves the second batch as it was before a move relied on the batches that changed its folder.
fn drop_need_of_move() {
  respell(`"needs":[0]`, `"needs":[]`)
  drop_field("seen")
}

test "a pair that an earlier version queued is applied or blocked together" {
  queue("fill", "add v2 d/e/f")
  queue("switch", "delete a; move d a")
  drop_need_of_move()
  expect commands.cancel("app", "fill") fails Refusal { .. }
  if each(false, true) {
    start_until_planned()
    drop_need_of_move()
  }

  if each(false, true) {
    expect commands.finish("app") == ["applied fill", "applied switch"]
    return
  }

  if each(false, true) { lay_out("app", "d/e/f/") } else { file_details.chmod("app/d/e", 0o555) }
  expect commands.finish("app")[1] == "blocked switch: it relies on fill, which is blocked"
  expect tree().replace(" d/e/f/", "") == untouched
}

test "an earlier version's batch may still use the work of one that it was checked with" {
  queue("first", "mkdir n")
  queue("second", each("add v2 n/f", "add v2 f; move f n/f"))
  drop_field("seen")
  expect commands.cancel("app", "first") fails Refusal { .. }
  expect commands.finish("app") == ["applied first", "applied second"]
  expect tree() == "{untouched} n/ n/f=2"
}

test "an install that an earlier version accepted still removes a link above a kept path" {
  lay_out("app", "l>d")
  release = each("a=A", "a=A l/ l/s=R")
  lay_out("r", release)

  // That version gave the same verdicts with the kept path as without it.
  queue("i", "install r . absent")
  respell(`"kept":["absent"]`, `"kept":["l/s"]`)
  expect commands.finish("app") == ["applied i"]
  expect tree() == release
}

test "an install that an earlier version accepted over a queue is blocked" {
  lay_out("app", "d/e/unnoticed/ d/e/unnoticed/f=mine")
  lay_out("r", "f=R")
  queue("i", "install r " + each("d", "d/e"))
  if each(false, true) { start_until_planned() }

  // That version took a queue for any other folder, whose name is only saved if its parent stays.
  io.rename("app/d/e/unnoticed", "app/d/e/.finish-updates")
  _ = rewrite_saved(saved => saved.replace("unnoticed", ".finish-updates"))
  expect commands.finish("app") == ["blocked i: d/e/.finish-updates is another queue"]
  expect io.read_text("app/d/e/.finish-updates/f") == "mine"
}
