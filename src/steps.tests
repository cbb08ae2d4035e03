import file_details
import ./forecast { Forecast }
import ./store { run_folder }
import ./tests/helpers/disks { operations_of, sample_disk }

with Fs, Disk, FileInfo, FileControl = sample_disk()

fn steps_for(root: io.Folder, batch: Str) -> Steps {
  root.make_folders(run_folder(1))
  var future = Forecast(root)
  footprint = future.apply(0, operations_of(batch), (_, _, _) => panic("no install"), _ => {})
  Steps.of(root, future.items, footprint.named_files, LeftAlone {}, 1)
}

test "a swap happens once, however often each half is repeated" {
  root = io.Folder.open_to_edit("app")
  var own = OwnTimes {}
  steps = steps_for(root, "move a t; move b a; move t b")
  for _ in 0..2 { steps.lift(root, edit own) }
  for _ in 0..2 { steps.place(root, edit own) }
  expect root.read_text("a") == "B" and root.read_text("b") == "A"
}

test "a deletion that's repeated leaves the newer file at its path" {
  root = io.Folder.open_to_edit("app")
  var own = OwnTimes {}
  steps = steps_for(root, "delete a")
  steps.lift(root, edit own)
  root.save("a", "newer")
  steps.lift(root, edit own)
  expect root.read_text("a") == "newer"
}

test "a newer file is an obstacle, even inside a deleted folder" {
  root = io.Folder.open_to_edit("app")
  var own = OwnTimes {}
  steps = steps_for(root, "delete a; delete-tree d")
  path = each("a", "d/x", "d/new")
  root.save(path, "newer")
  expect steps.lift(root, edit own) fails Obstacle { problem: :newer, .. }
  expect root.read_text(path) == "newer"
}

test "a file that's only moved may grow after the plan is made" {
  root = io.Folder.open_to_edit("app")
  var own = OwnTimes {}
  steps = steps_for(root, "move a c")
  root.open_to_write("a").write_at(1, "+")
  steps.lift(root, edit own)
  steps.place(root, edit own)
  expect root.read_text("c") == "A+"
}

test "lifting one name of a file doesn't make its other names look newer" {
  root = io.Folder.open_to_edit("app")
  var own = OwnTimes {}
  for link in ["c", "d/y"] { file_details.make_hard_link_in(root, "a", link) }
  steps_for(root, "delete a; delete c; delete-tree d").lift(root, edit own)
  expect root.list_names() == [".finish-updates", "b"]
}

test "a lift that a power cut left under both names is completed" {
  root = io.Folder.open_to_edit("app")
  var own = OwnTimes {}
  steps = steps_for(root, "move a c")
  for _ in 0..2 {
    slot = steps.lifts[0].slot
    if root.exists(slot) {
      file_details.make_hard_link_in(root, slot, "a")
    } else {
      file_details.make_hard_link_in(root, "a", slot)
    }

    steps.lift(root, edit own)
  }

  steps.place(root, edit own)
  expect not root.exists("a") and root.read_text("c") == "A"
}

test "undoing a move doesn't hide a rewrite of the file from its other name" {
  root = io.Folder.open_to_edit("app")
  var own = OwnTimes {}
  file_details.make_hard_link_in(root, "a", "c")
  steps = steps_for(root, "move a moved; delete c")
  steps.lift(root, edit own)
  steps.place(root, edit own)

  Fs.time += 1_000_000_000
  is_rewritten = each(false, true)
  if is_rewritten { disks.reinstall("moved", "N") }
  expect steps.unplace(root, edit own) == [] and steps.restore(root, edit own) == []
  now = stamp_at(root, "c") else panic("it was put back")
  expect may_destroy(steps.doomed, now, own) == not is_rewritten
}
