import file_details
import io
import system { FakeLog }
import unix { FakeProcess }
import ./commands
import ./refusals { Refusal }
import ./tests/helpers/disks { lay_out, queue, sample_disk }

with Fs, Disk, FileInfo, FileControl = sample_disk(),
  Process = FakeProcess.new(),
  Log = FakeLog.new()

// Queues batches that have " | " between them, and says why the first can't be canceled.
fn who_relies(batches: Str) -> Text {
  lay_out("r", "y=Y")
  for number, batch in batches.split_text(" | ").list() { queue("b{number}", batch) }
  _ = commands.cancel("app", "b0") catch Refusal(refusal) {
    return refusal.reason.trim_prefix("b0 can't be canceled: ").trim_suffix(" relies on it")
  }

  "none"
}

test who_relies {
  "add v2 d/e/f | move d n"                        => "b1"
  "delete d/e/y | move d n"                        => "b1"
  "move d/e/y y | move d t; move t d"              => "b1"
  "move d t; add v2 t/e/f; move t d | move d/e n"  => "b1"
  "add v2 d/f | move d t; move t d | move d n"     => "b2"
  "add v2 d/f | move d n | mkdir d | move d m"     => "b1"
  "add v2 d/f | delete-tree d | mkdir d; move d m" => "b1"
  "add v2 d/f | move d/e n"                        => "none"
  "mkdir dd; add v2 dd/f | move d n"               => "none"
  "move a d/t; move d/t c | move d n"              => "none"
  "install r d/e | move d n"                       => "none"
}

test "a moved folder isn't looked in" {
  file_details.chmod("app/d/e", 0)
  queue("fill", "add v2 d/f")
  queue("switch", "move d n")
  expect commands.finish("app") == ["applied fill", "applied switch"]
}

test "a move that's queued while the earlier batch doesn't fit is applied if that fits again" {
  queue("fill", "add v2 d/e/f")
  lay_out("app", "d/e/f=stray")
  queue("switch", "move d n")
  lay_out("app", "-d/e/f")
  expect commands.finish("app") == ["applied fill", "applied switch"]
  expect io.read_text("app/n/e/f") == "2"
}

test "a move relies on an install whose folder someone else has made for a kept path" {
  lay_out("r", "run=2")
  queue("fill", "install r next config")
  lay_out("app", "next/ next/config=mine")
  queue("switch", "move next cur")
  expect commands.cancel("app", "fill") fails Refusal { .. }
}

test "a move relies on a batch that would change its folder after a misfit had moved that" {
  queue("rename", "move d t")
  queue("again", "move t/e t/g")
  queue("fill", "add v2 t/g/f")
  lay_out("app", "t=stray")
  queue("switch", each("move d n", "move d/e n"))
  expect commands.cancel("app", "fill") fails Refusal {
    reason: "fill can't be canceled: switch relies on it",
  }
}

test "a move doesn't rely on a misfit that would only move or delete the same folder" {
  queue("stale", each("move d t", "delete-tree d"))
  lay_out("app", "t=stray d/f=stray")
  queue("switch", "move d n")
  expect commands.finish("app")[1] == "applied switch"
}
