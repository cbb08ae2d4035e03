// Each command as a user runs it. The files in tests/ each go further into one subject.
import server/scenarios {
  check_all_or_nothing, check_concurrent, power_loss, read_file, remove_file, run_command,
  write_file,
}
import ./tests/helpers/disks { sample_files, untouched }
import ./tests/helpers/scene_faults { at_each_file_operation }
import ./tests/helpers/scenes { app_tree, complaint, files_in, printed, queue, try_queue }

// These two run a scene on a simulated machine that has the program. They're here, and not among
// the helpers, since only this file can see `main`.
pub fn with_files(files: [(Str, [u8])], scene: fn()) {
  scenarios.run(main, autostart: false, files: files, scene)
}

pub fn with_app(scene: fn()) { with_files(sample_files, scene) }

test "a batch is checked against the earlier ones, and changes nothing yet" with scenarios {
  with_app(() => {
    expect run_command("status app") == printed([])
    queue("one", "delete a; mkdir a")
    queue("two", "add v2 a/new")
    expect try_queue("three", "replace v3 a") == complaint(1, "three is refused: a is a folder")
    expect try_queue("two", "delete b") == complaint(1, "two is already waiting")
    expect run_command("status app") == printed(["waiting one", "waiting two"])
    expect app_tree() == untouched
  })
}

test "a batch with a bad line, a bad name or a missing source isn't queued" with scenarios {
  with_app(() => {
    expect try_queue("one", "delete a; move b") == complaint(2, "line 2: expected move FROM TO")
    expect try_queue("'o ne'", "delete a").exit_code == 2
    expect try_queue("one", "add v2 c; add v9 f").exit_code == 3
    expect run_command("status app") == printed([])
    expect files_in("app/.finish-updates") == ""
  })
}

test "a damaged queue is reported, and not written over" with scenarios {
  with_app(() => {
    queue("one", "delete a")
    write_file("app/.finish-updates/state.json", "[")
    expect try_queue("two", "delete b").exit_code == 3
    expect read_file("app/.finish-updates/state.json") == "["
  })
}

test "a batch can't be canceled while a later one relies on it" with scenarios {
  with_app(() => {
    queue("rescue", "move d/x x")
    queue("other", "add v2 c")
    queue("cleanup", "delete-tree d")
    expect run_command("cancel app rescue")
      == complaint(1, "rescue can't be canceled: cleanup relies on it")
    for name in ["other", "cleanup", "rescue"] {
      expect run_command("cancel app {name}") == printed(["canceled {name}"])
    }

    expect run_command("cancel app absent") == complaint(1, "no batch is named absent")
    expect run_command("plan app") == printed([])
    expect files_in("app/.finish-updates/batch-1") == ""
  })
}

test "the plan leaves out the batches that no longer fit" with scenarios {
  with_app(() => {
    queue("one", "delete a")
    queue("two", "move b a")
    queue("three", "move d t; move t n")
    expect run_command("plan app") == printed(["delete a", "move b a", "move d n"])
    write_file("app/a", "newer")
    expect run_command("plan app") == printed([
      "move d n",
      "would block one: a has changed since the batch was queued",
      "would block two: it relies on one, which is blocked",
    ])
  })
}

test "a batch doesn't act on the work of one that it wasn't checked against" with scenarios {
  with_app(() => {
    queue("one", "move a d/a; add v2 c")
    write_file("app/c", "in the way")
    queue("two", "delete-tree d")
    remove_file("app/c")
    expect run_command("plan app") == printed([
      "move a d/a",
      "add c",
      "would block two: it overlaps one, and was checked without it",
    ])
  })
}

test "a start lists each batch as applied, canceled or blocked" with scenarios {
  with_app(() => {
    queue("one", "replace v2 a; move d/e/y y; delete-tree d; add v3 d")
    queue("two", "mkdir n; add v2 n/f")
    queue("three", "delete b; add v2 c")
    queue("four", "move y t; mkdir y; move t y/y")
    _ = run_command("cancel app two")
    write_file("app/b", "newer")
    remove_file("v2")  // The installer's own files aren't needed again.

    result = printed([
      "applied one",
      "canceled two",
      "blocked three: b has changed since the batch was queued",
      "applied four",
    ])
    for _ in 0..2 {
      expect run_command("finish app") == result
      expect files_in("app") == "a=2 b=newer d=3 y/y=Y"
    }

    expect files_in("app/.finish-updates").starts_with("state.json=")
    expect run_command("cancel app one")
      == complaint(1, "one can't be canceled: it's no longer waiting")
  })
}

test "a file's deletion is blocked if another installer has made it a folder" with scenarios {
  files: [(Str, [u8])] = [
    ("v2", "v2"),
    ("top/app/editor", "v1"),
    ("top/app/cache", "c"),
    ("top/app/log", "l"),
    ("top/app/old/f", "f"),
  ]

  with_files(files, () => {
    queue("drop-cache", "replace v2 editor; delete cache", folder: "top/app")
    queue("drop-log", "move log log.1; delete-tree log.1", folder: "top/app")
    queue("drop-old", "delete-tree old", folder: "top/app")
    other = "delete app/cache; mkdir app/cache; delete app/log; mkdir app/log; "
      + "mkdir app/log/today; mkdir app/old/tmp"
    queue("other", other, folder: "top")
    expect run_command("finish top") == printed(["applied other"])
    expect run_command("plan top/app") == printed([
      "delete old",
      "would block drop-cache: cache has changed since the batch was queued",
      "would block drop-log: log has changed since the batch was queued",
    ])
    expect run_command("finish top/app") == printed([
      "blocked drop-cache: cache has changed since the batch was queued",
      "blocked drop-log: log has changed since the batch was queued",
      "applied drop-old",
    ])
    expect files_in("top/app") == "editor=v1"
    queue("after", "add v2 cache/x; add v2 log/today/x; mkdir old", folder: "top/app")
  })
}

test "a swap, a passing folder and a quoted name are reduced to their net effect" with scenarios {
  with_files([("app/a", "A"), ("app/b", "B"), ("app/my notes", "n"), ("v2", "v2")], () => {
    queue(
      "swap",
      "move a t; move b a; move t b; ; mkdir tmp; add v2 tmp/f; delete-tree tmp; "
        + `move 'my notes' "old notes"  # quoted`,
    )
    expect try_queue("swap", "add v2 c") == complaint(1, "swap is already waiting")
    expect try_queue("extra", "add v2 c; move c ../c")
      == complaint(2, "line 2: ../c isn't a relative path of valid names, without . or ..")
    queue("extra", "add v2 c")
    expect run_command("cancel app extra") == printed(["canceled extra"])
    expect run_command("plan app")
      == printed(["move a b", "move b a", "move 'my notes' 'old notes'"])
    for _ in 0..2 {
      expect run_command("finish app") == printed(["applied swap", "canceled extra"])
      expect app_tree() == "a=B b=A old notes=n"
    }
  })
}

test "the next start has its own result, and status has them all" with scenarios {
  with_app(() => {
    expect run_command("finish app") == printed([])
    for name in ["a", "b"] {
      queue(name, "delete {name}")
      expect run_command("finish app") == printed(["applied {name}"])
    }

    expect run_command("status app") == printed(["applied a", "applied b"])
  })
}

table Concurrent | arguments: Str {
  queue_one      | "queue app one batch"
  queue_two      | "queue app two batch"
  cancel_base    | "cancel app base"
  finish         | "finish app"
}

test "two commands at once act as if one ran after the other" with scenarios {
  set_time_limit(120s)
  with_app(() => {
    queue("base", "mkdir n")
    write_file("batch", "add v2 n/c")
    first = each(Concurrent.all)
    second = each(Concurrent.all)
    check_concurrent(first.arguments, second.arguments, reads: ["status app"])
  })
}

test "whatever fails, a batch is queued or canceled whole, or not at all" with scenarios {
  set_time_limit(120s)
  with_app(() => {
    queue("base", "add v2 c")
    write_file("batch", "mkdir n\nreplace v3 a")
    check_all_or_nothing(each("queue app one batch", "cancel app base"), reads: [
      "status app", "plan app",
    ])
  })
}

test "whatever fails during a start, the next one finishes the job" with scenarios {
  with_app(() => {
    queue("one", "replace v2 a; move d/e/y y; delete-tree d")
    queue("two", "move b d; mkdir b; add v3 b/new")

    // tests/power_cuts.tests cuts the power.
    _ = simulate(except: [:power_loss], () => run_command("finish app"))
    expect run_command("finish app") == printed(["applied one", "applied two"])
    power_loss()
    expect files_in("app") == "a=2 b/new=3 d=B y=Y"
  })
}

test "a newer file survives, whenever it arrives during a start" with scenarios {
  set_time_limit(120s)
  with_app(() => {
    queue("one", each("delete a", "replace v2 a"))
    (result, has_arrived) =
      at_each_file_operation(260, "finish app", () => write_file("app/a", "newer"))
    expect result.exit_code == 0
    if has_arrived { expect read_file("app/a") == "newer" }
  })
}
