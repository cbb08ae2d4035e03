// Installs over the folder app/d/e, which has a queue of its own.
import io
import system { FakeLog }
import unix { FakeProcess }
import ../commands
import ../operations { parse }
import ../refusals { Refusal }
import ./helpers/disks { lay_out, queue, sample_disk }
import ./helpers/faults { kill_at_each_change, start_until_killed, start_until_planned }

with Fs, Disk, FileInfo, FileControl = sample_disk(),
  Process = FakeProcess.new(),
  Log = FakeLog.new()

const another_queue = "d/e/.finish-updates is another queue"

fn queue_inner() {
  _ = commands.queue("app/d/e", "inner", parse("move y z"), ".")
}

test "an inner update is finished after any install, wherever it was killed" {
  set_time_limit(120s)
  queue_inner()
  _ = kill_at_each_change(50, folder: "app/d/e")

  lay_out("r", "f=R " + each("", "e=R", "e/", "e/.finish-updates/"))
  for place in [
    ".",
    "d",
    "d e/y e/z",
    "d/e y z",
    "d/e .finish-updates/state.json",
    "d/e/.finish-updates",
  ] {
    expect queue("i", "install r {place}") fails Refusal {
      reason: ("i is refused: {another_queue}"),
    }
  }

  queue("i", "install r " + each(". d", "d e", "d/e y z .finish-updates"))
  expect commands.finish("app") == ["applied i"]
  expect commands.finish("app/d/e") == ["applied inner"]
  expect io.read_text("app/d/e/z") == "Y"
}

test "a queue that's made later blocks the install, even if it's empty and the plan is saved" {
  lay_out("r", each("f=R", "e=R"))
  queue("i", "install r " + each(".", "d"))
  if each(false, true) { start_until_planned() }
  if each(false, true) { queue_inner() } else { lay_out("app", "d/e/.finish-updates/") }
  expect commands.finish("app") == ["blocked i: {another_queue}"]
  expect io.exists("app/d/e/.finish-updates")
}

test "an install can't replace a folder that's in a queue" {
  lay_out("app", "d/e/.finish-updates/kept-run-1-0/ d/e/.finish-updates/kept-run-1-0/f=mine")
  lay_out("r", "f=R")
  expect queue("i", "install r d/e/.finish-updates/kept-run-1-0") fails Refusal {
    reason: ("i is refused: {another_queue}"),
  }
}

test "a file or a link of that name isn't a queue" {
  lay_out("app", each("d/.finish-updates=F", "d/.finish-updates>e"))
  lay_out("r", "f=R")
  queue("i", "install r d")
  expect commands.finish("app") == ["applied i"]
}

test "a deletion or a move takes a queue along, whenever that was made" {
  moment = each(0..3)
  if moment == 0 { queue_inner() }
  is_moved = each(false, true)
  queue("b", if is_moved { "move d n" } else { "delete-tree d" })
  if moment == 2 { start_until_planned() }
  lay_out("app", "d/e/.finish-updates/")
  expect commands.finish("app") == ["applied b"]
  expect not io.exists("app/d") and io.exists("app/n/e/.finish-updates") == is_moved
}
