// Installs that are interrupted, or are undone and run again for another batch's sake.
import file_details
import io
import system { FakeLog }
import unix { FakeProcess }
import ../commands
import ./helpers/disks { lay_out, queue, queue_refused, refused, sample_disk, tree }
import ./helpers/faults { kill_at_each_change, start_until_killed }

with Fs, Disk, FileInfo, FileControl = sample_disk(),
  Process = FakeProcess.new(),
  Log = FakeLog.new()

test "a start's own renames don't change a file that an install left alone" {
  set_time_limit(120s)
  lay_out("app", "p/ p/f=F")
  file_details.make_hard_link("app/b", "app/p/b")
  lay_out("r", "a=A b=B f=F n=N")
  queue("i", "move a p/a; move b c; install r p; move p/f p/g")
  queue_refused()
  _ = kill_at_each_change(140)
  _ = start_until_killed(each(0, 7, 9))
  expect commands.finish("app") == ["applied i", refused]
  expect tree() == "c=B d/ d/e/ d/e/y=Y d/x=X p/ p/a=A p/b=B p/g=F p/n=N"
}

test "nor do they hide a rewrite of it" {
  set_time_limit(120s)
  lay_out("r", "a=A n=N")
  queue("rename", "mkdir p; move a p/a")
  queue("i", "install r p")
  queue_refused()
  _ = kill_at_each_change(140)

  // Once the last plan has been saved, the rewrite needn't block the install.
  if commands.status("app").has(refused) or not tree().starts_with("a=A") { return }
  disks.reinstall("a", "N")
  expect commands.finish("app")
    == ["applied rename", "blocked i: a has changed since the batch was queued", refused]
}

test "what an install only deletes may go while the update is half done" {
  set_time_limit(120s)
  lay_out("r", "a=2 d/")
  queue("i", "install r .")
  _ = kill_at_each_change(140)
  lay_out("app", each("-b", "-d/e", "-b -d/e -d/x"))
  expect commands.finish("app") == ["applied i"]
  expect tree() == "a=2 d/"
}

test "a change that an install meets when it's half done is spared" {
  set_time_limit(120s)
  lay_out("r", "a=A b=2 c=2 d/")
  queue("i", "install r .")
  _ = kill_at_each_change(140)
  change = each("a=N", "b=N", "c=N", "d/n=N", "d/x=N")
  lay_out("app", change)
  _ = commands.finish("app")
  expect tree().words().has(change)
}

test "a kept path that appears while its folders are being added blocks nothing" {
  set_time_limit(120s)
  lay_out("r", "f=R q/ q/g=R")
  queue("i", "install r p q/saves")
  is_undone = each(false, true)
  if is_undone { queue_refused() }
  _ = kill_at_each_change(140)
  lay_out("app", "p/q/saves/ p/q/saves/1=N")
  _ = start_until_killed(each(0, 7, 12))
  expect commands.finish("app").join("; ")
    == if is_undone { "applied i; {refused}" } else { "applied i" }
  expect tree() == "{disks.untouched} p/ p/f=R p/q/ p/q/g=R p/q/saves/ p/q/saves/1=N"
}

test "nor does one whose folder takes the place of a file that was lifted" {
  set_time_limit(120s)
  lay_out("r", "a/ a/f=R")
  queue("i", "install r . a/saves")
  _ = kill_at_each_change(140)
  if tree().starts_with("a=A") { return }
  lay_out("app", "a/ a/saves=N")
  expect commands.finish("app") == ["applied i"]
  expect tree() == "a/ a/f=R a/saves=N"
}

test "a new folder that has more than kept paths in it is in the way" {
  lay_out("r", "f=R")
  queue("i", "install r p saves")
  _ = kill_at_each_change(140)
  if tree() != disks.untouched { return }
  lay_out("app", "p/ p/other=N p/saves=N")
  expect commands.finish("app") == ["blocked i: p/other has changed since the batch was queued"]
  expect tree() == "{disks.untouched} p/ p/other=N p/saves=N"
}

test "a queued release survives a power cut, with its modes and times" {
  lay_out("r", "f=R l>f q/")
  for name in ["f", "q"] { file_details.chmod("r/{name}", 0o775) }
  io.sync_tree(".")
  Fs.time += 1_000_000_000
  queue("i", "install r p")
  Disk.restart(each(0..16))
  expect commands.finish("app") == ["applied i"]
  expect tree() == "{disks.untouched} p/ p/f=R p/l>f p/q/"
  source = file_details.metadata("r/f", follow: false) else panic("it was synced")
  expect file_details.metadata("app/p/f", follow: false)?.modified == source.modified
  for name in ["f", "q"] {
    expect file_details.metadata("app/p/{name}", follow: false)?.mode == 0o775
  }
}
