import server/scenarios {
  CommandResult, check_all_or_nothing, check_concurrent, main_host, power_loss, read_file,
  remove_file, run_command, start_command, wait, write_file,
}
import sim
import ./tests/helpers/scenes { complaint, files_in, printed, queue, sample_files, try_queue }

const untouched = "a=A b=B d/e/y=Y d/x=X"

fn with_app(scene: fn()) {
  scenarios.run(main, autostart: false, files: sample_files, scene)
}

test "a batch is checked against the earlier ones, and changes nothing yet" with scenarios {
  with_app(() => {
    expect run_command("status app") == printed([])
    queue("one", "delete a; mkdir a")
    queue("two", "add v2 a/new")
    expect try_queue("three", "replace v3 a") == complaint(1, "three is refused: a is a folder")
    expect try_queue("two", "delete b") == complaint(1, "two is already waiting")
    expect run_command("status app") == printed(["waiting one", "waiting two"])
    expect files_in("app") == untouched
  })
}

test "a batch with a bad line, a bad name or a missing source isn't queued" with scenarios {
  with_app(() => {
    expect try_queue("one", "delete a; move b") == complaint(2, "line 2: expected move FROM TO")
    expect try_queue("'o ne'", "delete a").exit_code == 2
    expect try_queue("one", "add v2 c; add v9 f").exit_code == 3
    expect run_command("status app") == printed([])
    expect files_in("app/.finish-updates") == ""
  })
}

test "a damaged queue is reported, and not written over" with scenarios {
  with_app(() => {
    queue("one", "delete a")
    write_file("app/.finish-updates/state.json", "[")
    expect try_queue("two", "delete b").exit_code == 3
    expect read_file("app/.finish-updates/state.json") == "["
  })
}

test "a batch can't be canceled while a later one relies on it" with scenarios {
  with_app(() => {
    queue("rescue", "move d/x x")
    queue("other", "add v2 c")
    queue("cleanup", "delete-tree d")
    expect run_command("cancel app rescue")
      == complaint(1, "rescue can't be canceled: cleanup relies on it")
    for name in ["other", "cleanup", "rescue"] {
      expect run_command("cancel app {name}") == printed(["canceled {name}"])
    }

    expect run_command("cancel app absent") == complaint(1, "no batch is named absent")
    expect run_command("plan app") == printed([])
    expect files_in("app/.finish-updates/batch-1") == ""
  })
}

test "the plan leaves out the batches that no longer fit" with scenarios {
  with_app(() => {
    queue("one", "delete a")
    queue("two", "move b a")
    queue("three", "move d t; move t n")
    expect run_command("plan app") == printed(["delete a", "move b a", "move d n"])
    write_file("app/a", "newer")
    expect run_command("plan app") == printed([
      "move d n",
      "would block one: a has changed since the batch was queued",
      "would block two: it relies on one, which is blocked",
    ])
  })
}

test "a batch doesn't act on the work of one that it wasn't checked against" with scenarios {
  with_app(() => {
    queue("one", "move a d/a; add v2 c")
    write_file("app/c", "in the way")
    queue("two", "delete-tree d")
    remove_file("app/c")
    expect run_command("plan app") == printed([
      "move a d/a",
      "add c",
      "would block two: it overlaps one, and was checked without it",
    ])
  })
}

test "a start lists each batch as applied, canceled or blocked" with scenarios {
  with_app(() => {
    queue("one", "replace v2 a; move d/e/y y; delete-tree d; add v3 d")
    queue("two", "mkdir n; add v2 n/f")
    queue("three", "delete b; add v2 c")
    queue("four", "move y t; mkdir y; move t y/y")
    _ = run_command("cancel app two")
    write_file("app/b", "newer")
    remove_file("v2")  // The installer's own files aren't needed again.

    result = printed([
      "applied one",
      "canceled two",
      "blocked three: b has changed since the batch was queued",
      "applied four",
    ])
    for _ in 0..2 {
      expect run_command("finish app") == result
      expect files_in("app") == "a=2 b=newer d=3 y/y=Y"
    }

    expect files_in("app/.finish-updates").starts_with("state.json=")
    expect run_command("cancel app one")
      == complaint(1, "one can't be canceled: it's no longer waiting")
  })
}

test "the next start has its own result, and status has them all" with scenarios {
  with_app(() => {
    expect run_command("finish app") == printed([])
    for name in ["a", "b"] {
      queue(name, "delete {name}")
      expect run_command("finish app") == printed(["applied {name}"])
    }

    expect run_command("status app") == printed(["applied a", "applied b"])
  })
}

table Concurrent | arguments: Str {
  queue_one      | "queue app one batch"
  queue_two      | "queue app two batch"
  cancel_base    | "cancel app base"
  finish         | "finish app"
}

test "two commands at once act as if one ran after the other" with scenarios {
  set_time_limit(120s)
  with_app(() => {
    queue("base", "mkdir n")
    write_file("batch", "add v2 n/c")
    first = each(Concurrent.all)
    second = each(Concurrent.all)
    check_concurrent(first.arguments, second.arguments, reads: ["status app"])
  })
}

test "whatever fails, a batch is queued or canceled whole, or not at all" with scenarios {
  set_time_limit(120s)
  with_app(() => {
    queue("base", "add v2 c")
    write_file("batch", "mkdir n\nreplace v3 a")
    check_all_or_nothing(each("queue app one batch", "cancel app base"), reads: [
      "status app", "plan app",
    ])
  })
}

test "whatever fails, an install is queued whole, or not at all" with scenarios {
  set_time_limit(120s)
  with_app(() => {
    write_file("r/x", "X")
    write_file("r/n/f", "F")
    write_file("batch", "install r d")
    check_all_or_nothing("queue app one batch", reads: ["status app", "plan app"])
  })
}

test "whatever fails during a start, the next one finishes the job" with scenarios {
  with_app(() => {
    queue("one", "replace v2 a; move d/e/y y; delete-tree d")
    queue("two", "move b d; mkdir b; add v3 b/new")

    // tests/power_cuts.tests cuts the power.
    _ = simulate(except: [:power_loss], () => run_command("finish app"))
    expect run_command("finish app") == printed(["applied one", "applied two"])
    power_loss()
    expect files_in("app") == "a=2 b/new=3 d=B y=Y"
  })
}

test "a newer file survives, whenever it arrives during a start" with scenarios {
  set_time_limit(120s)
  with_app(() => {
    queue("one", each("delete a", "replace v2 a"))
    operation = each(1..=260)
    (result, arrival) = sim.pause_at_file_operation(
      operation,
      1m,
      () => run_command("finish app"),
      _ => write_file("app/a", "newer"),
    )

    if operation == 260 { expect arrival is none }  // So no operation was left out.
    expect result.exit_code == 0
    if arrival is not none { expect read_file("app/a") == "newer" }
  })
}

const half_done_line = "finish-updates: the update is half done, and files may be missing from "
  + "their paths: fix the cause, and run finish again\n"

fn set_full(is_full: Bool) {
  main_host().edit_disk(disk => {
    disk.fullness = if is_full { :full } else { :not_full }
  })
}

// Replaces two files, and fills the disk once the start has taken both from their paths.
fn start_and_fill_disk() -> CommandResult {
  queue("one", "replace v2 a; replace v3 d/x")
  start = start_command("finish app")
  while files_in("app") != "b=B d/e/y=Y" { wait(1ms) }
  set_full(true)
  result_of(start)
}

fn result_of(start: scenarios.HostProcess) -> CommandResult {
  exit_code = start.wait_for_exit(1m) else panic("the start hangs")
  CommandResult { exit_code, stdout: start.stdout(), stderr: start.stderr() }
}

test "a start on a full disk says whether the update is half done" with scenarios {
  with_app(() => {
    full = complaint(3, `"app/.finish-updates/state.json": the disk is full`)
    warned = CommandResult { ..full, stderr: full.stderr + half_done_line }
    expect start_and_fill_disk() == warned
    expect run_command("finish app") == warned

    set_full(false)
    expect run_command("finish app") == printed(["applied one"])
    expect files_in("app") == "a=2 b=B d/e/y=Y d/x=3"

    queue("two", "delete a")
    set_full(true)
    expect run_command("finish app")
      == complaint(3, `"app/.finish-updates/run-2/steps.json": the disk is full`)
  })
}

// Expects a failed start to print one line for its error, and then the warning or nothing.
fn check_failure(result: CommandResult, is_half_done: Bool) {
  expect result.exit_code == 3 and result.stdout == ""
  expect result.stderr.cut('\n').1 == if is_half_done { half_done_line[..] } else { "" }
}

type Trouble = disk_fills | call_fails

fn cause(trouble: Trouble) {
  match trouble {
    :disk_fills => set_full(true)
    :call_fails => main_host().edit_disk(disk => { disk.failing_calls = [0] })
  }
}

fn end_trouble() {
  set_full(false)
  main_host().edit_disk(disk => { disk.failing_calls = [] })
}

test "wherever a start fails, it says so just if the update is half done" with scenarios {
  set_time_limit(120s)
  with_app(() => {
    queue("one", "replace v2 a; replace v3 d/x")
    if each(false, true) {
      queue("undone", "add v2 d/e/z")
      main_host().edit_disk(disk => { disk.denied = ["app/d/e/z"] })
    }

    operation = each(1..=480)
    trouble = each(Trouble.all)
    (result, struck) = sim.pause_at_file_operation(
      operation,
      1m,
      () => run_command("finish app"),
      _ => cause(trouble),
    )

    if operation == 480 { expect struck is none }  // So no operation was left out.
    end_trouble()
    is_half_done = run_command("status app").stdout.contains("an update was interrupted")
    expect is_half_done or [untouched, "a=2 b=B d/e/y=Y d/x=3"].has(files_in("app"))
    if is_half_done or result.exit_code != 0 { check_failure(result, is_half_done) }
  })
}

type Damage = state_garbled | state_removed | state_denied | open_to_others

test "a start that can't use the saved state still says whether the update is half done"
    with scenarios {
  with_app(() => {
    is_half_done = each(false, true)
    if is_half_done { _ = start_and_fill_disk() } else { queue("one", "delete a") }
    set_full(false)
    state_path = "app/.finish-updates/state.json"
    match each(Damage.all) {
      :state_garbled => write_file(state_path, "[")
      :state_removed => {
        remove_file(state_path)
        write_file("app/.finish-updates/kept-run-0-0", "kept")
      }
      :state_denied => main_host().edit_disk(disk => { disk.denied = [state_path] })
      :open_to_others => main_host().edit_disk(disk => {
        with Fs, Disk, FileInfo, FileControl = edit disk {
          file_details.chmod("app/.finish-updates", 0o777) catch e { panic("{e}") }
        }
      })
    }

    check_failure(run_command("finish app"), is_half_done)
  })
}

test "a half-done update is reported if its steps or its folders can't be read" with scenarios {
  with_app(() => {
    _ = start_and_fill_disk()
    set_full(false)
    path = each("app", "app/.finish-updates", "app/.finish-updates/run-1/steps.json")
    main_host().edit_disk(disk => { disk.denied = [path] })
    check_failure(run_command("finish app"), is_half_done: true)
  })
}

test "a half-done update is reported if its run's folder has been taken away" with scenarios {
  with_app(() => {
    _ = start_and_fill_disk()
    set_full(false)
    main_host().edit_disk(disk => {
      disk.files.retain((path, _) => not path.contains("/run-1/"))
      expect disk.folders.swap_remove("app/.finish-updates/run-1") is not none
    })

    check_failure(run_command("finish app"), is_half_done: true)
  })
}

test "no update is half done where there's no folder" with scenarios {
  with_app(
    () => check_failure(run_command(each("finish absent", "finish v2")), is_half_done: false)
  )
}

test "a file's deletion is blocked if another installer has made it a folder" with scenarios {
  files: [(Str, [u8])] = [
    ("v2", "v2"),
    ("top/app/editor", "v1"),
    ("top/app/cache", "c"),
    ("top/app/log", "l"),
    ("top/app/old/f", "f"),
  ]

  scenarios.run(main, autostart: false, files: files, () => {
    queue("drop-cache", "replace v2 editor; delete cache", folder: "top/app")
    queue("drop-log", "move log log.1; delete-tree log.1", folder: "top/app")
    queue("drop-old", "delete-tree old", folder: "top/app")
    other = "delete app/cache; mkdir app/cache; delete app/log; mkdir app/log; "
      + "mkdir app/log/today; mkdir app/old/tmp"
    queue("other", other, folder: "top")
    expect run_command("finish top") == printed(["applied other"])
    expect run_command("plan top/app") == printed([
      "delete old",
      "would block drop-cache: cache has changed since the batch was queued",
      "would block drop-log: log has changed since the batch was queued",
    ])
    expect run_command("finish top/app") == printed([
      "blocked drop-cache: cache has changed since the batch was queued",
      "blocked drop-log: log has changed since the batch was queued",
      "applied drop-old",
    ])
    expect files_in("top/app") == "editor=v1"
    queue("after", "add v2 cache/x; add v2 log/today/x; mkdir old", folder: "top/app")
  })
}

test "a start that loses its disk before or after the update doesn't call it half done"
    with scenarios {
  with_app(() => {
    queue("one", "delete a")
    start = start_command("finish app")
    if each(false, true) {
      while not main_host().edit_disk(disk => disk.is_folder("app/.finish-updates/run-1")) {
        wait(1ms)
      }
    } else {
      while not files_in("app/.finish-updates").contains(`"result_end":1`) { wait(1ms) }
    }

    main_host().edit_disk(disk => { disk.failing_calls = List.filled(100, 0) })
    check_failure(result_of(start), is_half_done: false)
  })
}

test "a release is installed around the user's own files" with scenarios {
  files: [(Str, [u8])] = [
    ("v3", "v3"),
    ("app/editor/run", "run"),
    ("app/editor/lib/core", "core"),
    ("app/editor/themes", "dark"),
    ("app/editor/config", "mine"),
    ("app/editor/data/saves/one", "1"),
    ("r2/run", "run"),
    ("r2/lib/core", "core"),
    ("r2/themes/dark", "dark"),
    ("r2/config", "default"),
    ("r3/run", "run"),
    ("r3/data", "a file"),
  ]

  scenarios.run(main, autostart: false, files: files, () => {
    queue("e2", "install r2 editor config data/saves")
    expect run_command("plan app")
      == printed(["delete editor/themes", "mkdir editor/themes", "add editor/themes/dark"])
    queue("again", "install r2 editor config data/saves; replace v3 editor/lib/core")
    expect run_command("cancel app e2") == complaint(1, "e2 can't be canceled: again relies on it")

    write_file("app/editor/config", "edited")
    write_file("app/editor/data/saves/two", "2")
    expect run_command("finish app") == printed(["applied e2", "applied again"])
    expect files_in("app/editor")
      == "config=edited data/saves/one=1 data/saves/two=2 lib/core=v3 run=run themes/dark=dark"
    expect try_queue("e3", "install r3 editor config data/saves")
      == complaint(1, "e3 is refused: r3/data isn't a folder")
    for source in ["absent", "v3"] {
      expect try_queue("e3", "install {source} editor").exit_code == 3
    }
  })
}

test "an install is blocked if a file that it left alone has changed" with scenarios {
  files: [(Str, [u8])] = [
    ("suite/run", "v1"),
    ("suite/lib/core", "core"),
    ("unpacked/s2/run", "v2"),
    ("unpacked/s2/lib/core", "core"),
  ]

  scenarios.run(main, autostart: false, files: files, () => {
    expect run_command("queue suite s2 - --from unpacked", input: "install s2 .")
      == printed(["queued s2"])
    write_file("suite/lib/core", "patched")
    expect run_command("finish suite")
      == printed(["blocked s2: lib/core has changed since the batch was queued"])
    expect files_in("suite") == "lib/core=patched run=v1"
  })
}

fn try_supersede(name: Str, batch: Str) -> CommandResult { try_queue("{name} --supersede", batch) }

fn superseded(name: Str) -> CommandResult { printed(["canceled {name}", "queued {name}"]) }

test "a new download supersedes the one that's waiting" with scenarios {
  files: [(Str, [u8])] = [
    ("app/editor/run", "v1"),
    ("app/notes", "n"),
    ("r2/run", "v2"),
    ("r2/help", "help2"),
    ("downloads/r3/run", "v3"),
    ("downloads/r3/guide", "guide3"),
  ]

  scenarios.run(main, autostart: false, files: files, () => {
    expect try_supersede("editor", "install r2 editor") == printed(["queued editor"])
    queue("tidy", "delete notes")
    expect try_supersede("editor", "delete editor/help")
      == complaint(1, "editor is refused: editor/help doesn't exist")
    expect try_supersede("editor", "install r9 editor")
      == complaint(3, `"r9": no such file or folder`)
    expect run_command("status app") == printed(["waiting editor", "waiting tidy"])

    write_file("app/editor/cache", "new")
    expect run_command("plan app").stdout.contains("would block editor")
    expect run_command(
      "queue app editor - --from downloads --supersede",
      input: "install r3 editor",
    ) == superseded("editor")
    expect files_in("app/.finish-updates/batch-0") == ""
    expect run_command("status app")
      == printed(["canceled editor", "waiting tidy", "waiting editor"])
    expect run_command("finish app")
      == printed(["canceled editor", "applied tidy", "applied editor"])
    expect files_in("app") == "editor/guide=guide3 editor/run=v3"
    expect try_supersede("editor", "delete editor/guide; add r2/help editor/help")
      == printed(["queued editor"])
  })
}

test "a batch that isn't queued leaves the one that it would supersede as it was" with scenarios {
  with_app(() => {
    queue("one", "add v2 c")
    before = files_in("app/.finish-updates")
    for (batch, exit_code) in [("delete c", 1), ("move c", 2), ("add v3 c; add v9 f", 3)] {
      result = try_supersede("one", batch)
      expect result.exit_code == exit_code and result.stdout == ""
      expect files_in("app/.finish-updates") == before
    }
  })
}

test "a batch can't be superseded while a later one relies on it" with scenarios {
  with_app(() => {
    queue("one", "mkdir n")
    queue("two", "add v2 n/f")
    if each(false, true) { write_file("app/n", "in the way") }
    expect try_supersede("one", "delete a")
      == complaint(1, "one can't be canceled: two relies on it")
    expect run_command("status app") == printed(["waiting one", "waiting two"])

    // What the old batch relied on isn't passed to the new one.
    expect try_supersede("two", "delete b") == superseded("two")
    expect try_supersede("one", "delete a") == superseded("one")
  })
}

test "a new release has its own copy of what it shares with the superseded one" with scenarios {
  with_app(() => {
    write_file("r/x", "2")
    queue("one", "install r d")
    for _ in 0..2 {
      expect try_supersede("one", "install r d") == superseded("one")
    }

    remove_file("r/x")
    expect run_command("finish app") == printed(["canceled one", "canceled one", "applied one"])
    expect files_in("app") == "a=A b=B d/x=2"
  })
}

test "a batch can't be superseded while its update is half done" with scenarios {
  with_app(() => {
    _ = start_and_fill_disk()
    set_full(false)
    expect try_supersede("one", "delete b")
      == complaint(1, "an update was interrupted: run finish to complete it")
    expect run_command("finish app") == printed(["applied one"])
  })
}

const supersede_one = "queue app one batch --supersede"

fn prepare_superseding() {
  queue("one", "replace v2 a; add v2 d/x2")
  write_file("r/x", "3")
  write_file("r/n/f", "F")
  write_file("batch", "add v3 c\ninstall r d")
}

// Expects exactly one batch to be waiting, after any that it superseded, and counts those.
fn count_superseded() -> Int {
  status = run_command("status app")
  count = status.stdout.count("canceled")
  expect status == CommandResult { stdout: "canceled one\n".repeat(count) + "waiting one\n" }
  count
}

// Expects a start to apply all of the old batch if none was superseded, or else all of the new one.
fn finish_after_superseding(count: Int) {
  expect run_command("finish app")
    == CommandResult { stdout: "canceled one\n".repeat(count) + "applied one\n" }
  expect files_in("app")
    == if count == 0 { "a=2 b=B d/e/y=Y d/x2=2 d/x=X" } else { "a=A b=B c=3 d/n/f=F d/x=3" }
}

test "however superseding ends, one of the two batches is waiting with its files" with scenarios {
  set_time_limit(120s)
  with_app(() => {
    prepare_superseding()
    result = simulate(() => run_command(supersede_one))
    var count = count_superseded()
    expect count == 1 or (count == 0 and result.exit_code != 0 and result.stdout == "")
    if each(false, true) {
      expect run_command(supersede_one) == superseded("one")
      count += 1
    }

    power_loss()
    finish_after_superseding(count)
  })
}

test "wherever superseding meets a full disk or an error, its answer is true" with scenarios {
  set_time_limit(120s)
  with_app(() => {
    prepare_superseding()
    operation = each(1..=300)
    trouble = each(Trouble.all)
    (result, struck) = sim.pause_at_file_operation(
      operation,
      1m,
      () => run_command(supersede_one),
      _ => cause(trouble),
    )

    if operation == 300 { expect struck is none }  // So no operation was left out.
    end_trouble()
    count = count_superseded()
    finish_after_superseding(count)
    if result.exit_code == 0 {
      expect count == 1 and result.stdout == superseded("one").stdout
    } else {
      expect result.exit_code == 3 and result.stdout == ""

      // A save can take effect, and then fail in its last sync.
      expect count == 0
        or (count == 1 and trouble is :call_fails and result.stderr.contains("state.json"))
    }
  })
}

test "superseding and another command act as if one ran after the other" with scenarios {
  set_time_limit(120s)
  with_app(() => {
    queue("one", "add v2 c")
    write_file("batch", "add v3 c")
    write_file("later", "delete c")
    other = each(supersede_one, "queue app two later", "cancel app one", "finish app", "status app")
    check_concurrent(supersede_one, other, reads: ["status app", "plan app"])
  })
}

test "a switch to a new folder relies on the batch that fills it" with scenarios {
  files: [(Str, [u8])] = [("app/cur/run", "v1"), ("app/next/bin/run", "v0"), ("r2/bin/run", "v2")]
  scenarios.run(main, autostart: false, files: files, () => {
    queue("fill", "install r2 next")
    if each(false, true) { write_file("app/next/stray", "x") }
    queue("switch", "delete-tree cur; move next cur")
    relied_on = complaint(1, "fill can't be canceled: switch relies on it")
    expect run_command("cancel app fill") == relied_on
    expect try_supersede("fill", "install r2 next") == relied_on

    write_file("app/next/stray", "x")
    expect run_command("finish app") == printed([
      "blocked fill: next/stray has changed since the batch was queued",
      "blocked switch: it relies on fill, which is blocked",
    ])
    expect files_in("app") == "cur/run=v1 next/bin/run=v0 next/stray=x"
  })
}

test "an install is refused if it would remove a queue inside it" with scenarios {
  files: [(Str, [u8])] = [
    ("app/editor/run", "v1"),
    ("app/editor/config", "mine"),
    ("r2/bin/run", "v2"),
  ]
  scenarios.run(main, autostart: false, files: files, () => {
    queue("inner", "move config settings", folder: "app/editor")
    expect try_queue("e2", "install r2 editor config settings")
      == complaint(1, "e2 is refused: editor/.finish-updates is another queue")
    queue("e2", "install r2 editor config settings .finish-updates")
    expect run_command("finish app") == printed(["applied e2"])
    expect run_command("finish app/editor") == printed(["applied inner"])
    expect files_in("app/editor") == "bin/run=v2 settings=mine"
  })
}

test "a download that came out empty replaces neither the program nor its update" with scenarios {
  with_app(() => {
    main_host().edit_disk(disk => {
      for folder in ["bad", "bad/bin", "bad/lib"] { disk.folders[folder] = true }
    })

    queue("editor", "replace v2 a")
    (batch, why) = each(
      ("install bad d", "bad can't be installed"),
      ("", "it has no operations"),
      ("# the download failed; ", "it has no operations"),
    )

    expect try_supersede("editor", batch) == complaint(1, "editor is refused: {why}")
    expect try_supersede("other", "") == printed(["queued other"])
    expect run_command("finish app") == printed(["applied editor", "applied other"])
    expect files_in("app") == "a=2 b=B d/e/y=Y d/x=X"
  })
}

// Release 2's "same" is installed already, so it's only compared.
const downloads: [(Str, [u8])] = [
  ("app/e/bin/same", "2"),
  ("dl/2/r/bin/run", "2"),
  ("dl/2/r/bin/same", "2"),
  ("dl/2/r/lib/core", "2"),
  ("dl/3/r/bin/run", "3"),
  ("dl/3/r/bin/same", "3"),
  ("dl/3/r/lib/core", "3"),
]

type Event =
  | link_switched
  | dirs_exchanged
  | sources_exchanged
  | old_one_emptied
  | name_added_beside

fn exchange(one: Str, other: Str) {
  dl = io.Folder.open_to_edit("dl")
  dl.with_parent(one, (from, name) => dl.with_parent(other, (to, other_name) => {
    expect FileControl.swap_in(from.handle, name, to.handle, other_name) is :done
  }))
}

fn happen(event: Event) {
  match event {
    :link_switched => {
      file_details.make_symlink("3", "dl/new")
      exchange("new", "latest")
    }
    :dirs_exchanged => exchange("2", "3")
    :sources_exchanged => exchange("2/r", "3/r")
    :old_one_emptied => {
      exchange("2/r", "3/r")
      expect FileControl.remove_in(io.Folder.open_to_edit("dl/3/r/lib").handle, "core") is :done
    }
    :name_added_beside => file_details.make_symlink("r", "dl/2/next")
  }
}

test "whenever a release is swapped, one is queued whole, or nothing is" with scenarios {
  set_time_limit(120s)
  scenarios.run(main, autostart: false, files: downloads, () => {
    main_host().edit_disk(disk => {
      with Fs, Disk, FileInfo, FileControl = edit disk {
        file_details.make_symlink("2", "dl/latest") catch e { panic("{e}") }
      }
    })

    batch = each(
      "install r e",
      "install r/bin e/bin\ninstall r/lib e/lib",
      "add r/bin/run e/bin/run\ninstall r e",
      "replace r/bin/same e/bin/same\nadd r/bin/run e/bin/run\nmkdir e/lib\nadd r/lib/core e/lib/core",
    )

    event = each(Event.all)
    operation = each(1..=260)
    (result, struck) = sim.pause_at_file_operation(
      operation,
      1m,
      () => run_command("queue app e - --from dl/latest", input: batch),
      _ => main_host().edit_disk(disk => {
        with Fs, Disk, FileInfo, FileControl = edit disk {
          happen(event) catch e { panic("{e}") }
        }
      }),
    )

    if operation == 260 { expect struck is none }  // So no operation was left out.
    if result.exit_code == 3 and struck is not none and event is not :name_added_beside {
      expect run_command("status app") == printed([])
      return
    }

    expect result == printed(["queued e"])
    expect run_command("finish app") == printed(["applied e"])
    expect files_in("app/e") is "bin/run=2 bin/same=2 lib/core=2"
      | "bin/run=3 bin/same=3 lib/core=3"
  })
}
