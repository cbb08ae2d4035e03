// A new batch takes over from the waiting one of its name, by `queue --supersede`.
import server/scenarios {
  CommandResult, check_concurrent, main_host, power_loss, remove_file, run_command, write_file,
}
import ../main { with_app, with_files }
import ./helpers/scene_faults {
  Trouble, at_each_file_operation, cause, end_trouble, set_full, start_and_fill_disk,
}
import ./helpers/scenes { complaint, files_in, printed, queue, try_supersede }

fn superseded(name: Str) -> CommandResult { printed(["canceled {name}", "queued {name}"]) }

test "a new download supersedes the one that's waiting" with scenarios {
  files: [(Str, [u8])] = [
    ("app/editor/run", "v1"),
    ("app/notes", "n"),
    ("r2/run", "v2"),
    ("r2/help", "help2"),
    ("downloads/r3/run", "v3"),
    ("downloads/r3/guide", "guide3"),
  ]

  with_files(files, () => {
    expect try_supersede("editor", "install r2 editor") == printed(["queued editor"])
    queue("tidy", "delete notes")
    expect try_supersede("editor", "delete editor/help")
      == complaint(1, "editor is refused: editor/help doesn't exist")
    expect try_supersede("editor", "install r9 editor")
      == complaint(3, `"r9": no such file or folder`)
    expect run_command("status app") == printed(["waiting editor", "waiting tidy"])

    write_file("app/editor/cache", "new")
    expect run_command("plan app").stdout.contains("would block editor")
    expect run_command(
      "queue app editor - --from downloads --supersede",
      input: "install r3 editor",
    ) == superseded("editor")
    expect files_in("app/.finish-updates/batch-0") == ""
    expect run_command("status app")
      == printed(["canceled editor", "waiting tidy", "waiting editor"])
    expect run_command("finish app")
      == printed(["canceled editor", "applied tidy", "applied editor"])
    expect files_in("app") == "editor/guide=guide3 editor/run=v3"
    expect try_supersede("editor", "delete editor/guide; add r2/help editor/help")
      == printed(["queued editor"])
  })
}

test "a batch that isn't queued leaves the one that it would supersede as it was" with scenarios {
  with_app(() => {
    queue("one", "add v2 c")
    before = files_in("app/.finish-updates")
    for (batch, exit_code) in [("delete c", 1), ("move c", 2), ("add v3 c; add v9 f", 3)] {
      result = try_supersede("one", batch)
      expect result.exit_code == exit_code and result.stdout == ""
      expect files_in("app/.finish-updates") == before
    }
  })
}

test "a download that came out empty replaces neither the program nor its update" with scenarios {
  with_app(() => {
    main_host().edit_disk(disk => {
      for folder in ["bad", "bad/bin", "bad/lib"] { disk.folders[folder] = true }
    })

    queue("editor", "replace v2 a")
    (batch, why) = each(
      ("install bad d", "bad can't be installed"),
      ("", "it has no operations"),
      ("# the download failed; ", "it has no operations"),
    )

    expect try_supersede("editor", batch) == complaint(1, "editor is refused: {why}")
    expect try_supersede("other", "") == printed(["queued other"])
    expect run_command("finish app") == printed(["applied editor", "applied other"])
    expect files_in("app") == "a=2 b=B d/e/y=Y d/x=X"
  })
}

test "a batch can't be superseded while a later one relies on it" with scenarios {
  with_app(() => {
    queue("one", "mkdir n")
    queue("two", "add v2 n/f")
    if each(false, true) { write_file("app/n", "in the way") }
    expect try_supersede("one", "delete a")
      == complaint(1, "one can't be canceled: two relies on it")
    expect run_command("status app") == printed(["waiting one", "waiting two"])

    // What the old batch relied on isn't passed to the new one.
    expect try_supersede("two", "delete b") == superseded("two")
    expect try_supersede("one", "delete a") == superseded("one")
  })
}

test "a new release has its own copy of what it shares with the superseded one" with scenarios {
  with_app(() => {
    write_file("r/x", "2")
    queue("one", "install r d")
    for _ in 0..2 {
      expect try_supersede("one", "install r d") == superseded("one")
    }

    remove_file("r/x")
    expect run_command("finish app") == printed(["canceled one", "canceled one", "applied one"])
    expect files_in("app") == "a=A b=B d/x=2"
  })
}

test "a batch can't be superseded while its update is half done" with scenarios {
  with_app(() => {
    _ = start_and_fill_disk()
    set_full(false)
    expect try_supersede("one", "delete b")
      == complaint(1, "an update was interrupted: run finish to complete it")
    expect run_command("finish app") == printed(["applied one"])
  })
}

const supersede_one = "queue app one batch --supersede"

fn prepare_superseding() {
  queue("one", "replace v2 a; add v2 d/x2")
  write_file("r/x", "3")
  write_file("r/n/f", "F")
  write_file("batch", "add v3 c\ninstall r d")
}

// Expects exactly one batch to be waiting, after any that it superseded, and counts those.
fn count_superseded() -> Int {
  status = run_command("status app")
  count = status.stdout.count("canceled")
  expect status == CommandResult { stdout: "canceled one\n".repeat(count) + "waiting one\n" }
  count
}

// Expects a start to apply all of the old batch if none was superseded, or else all of the new one.
fn finish_after_superseding(count: Int) {
  expect run_command("finish app")
    == CommandResult { stdout: "canceled one\n".repeat(count) + "applied one\n" }
  expect files_in("app")
    == if count == 0 { "a=2 b=B d/e/y=Y d/x2=2 d/x=X" } else { "a=A b=B c=3 d/n/f=F d/x=3" }
}

test "however superseding ends, one of the two batches is waiting with its files" with scenarios {
  set_time_limit(120s)
  with_app(() => {
    prepare_superseding()
    result = simulate(() => run_command(supersede_one))
    var count = count_superseded()
    expect count == 1 or (count == 0 and result.exit_code != 0 and result.stdout == "")
    if each(false, true) {
      expect run_command(supersede_one) == superseded("one")
      count += 1
    }

    power_loss()
    finish_after_superseding(count)
  })
}

test "wherever superseding meets a full disk or an error, its answer is true" with scenarios {
  set_time_limit(120s)
  with_app(() => {
    prepare_superseding()
    trouble = each(Trouble.all)
    (result, _) = at_each_file_operation(300, supersede_one, () => cause(trouble))
    end_trouble()
    count = count_superseded()
    finish_after_superseding(count)
    if result.exit_code == 0 {
      expect count == 1 and result.stdout == superseded("one").stdout
    } else {
      expect result.exit_code == 3 and result.stdout == ""

      // A save can take effect, and then fail in its last sync.
      expect count == 0
        or (count == 1 and trouble is :call_fails and result.stderr.contains("state.json"))
    }
  })
}

test "superseding and another command act as if one ran after the other" with scenarios {
  set_time_limit(120s)
  with_app(() => {
    queue("one", "add v2 c")
    write_file("batch", "add v3 c")
    write_file("later", "delete c")
    other = each(supersede_one, "queue app two later", "cancel app one", "finish app", "status app")
    check_concurrent(supersede_one, other, reads: ["status app", "plan app"])
  })
}
