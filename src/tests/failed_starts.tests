// What `finish` says when it fails, and whether it warns that the update is half done.
import file_details
import server/scenarios {
  CommandResult, main_host, remove_file, run_command, start_command, wait, write_file,
}
import unix { FileControl }
import ../main { with_app }
import ./helpers/disks { untouched }
import ./helpers/scene_faults {
  Trouble, at_each_file_operation, cause, end_trouble, result_of, set_full, start_and_fill_disk,
}
import ./helpers/scenes { app_tree, complaint, files_in, printed, queue }

const half_done_line = "finish-updates: the update is half done, and files may be missing from "
  + "their paths: fix the cause, and run finish again\n"

test "a start on a full disk says whether the update is half done" with scenarios {
  with_app(() => {
    full = complaint(3, `"app/.finish-updates/state.json": the disk is full`)
    warned = CommandResult { ..full, stderr: full.stderr + half_done_line }
    expect start_and_fill_disk() == warned
    expect run_command("finish app") == warned

    set_full(false)
    expect run_command("finish app") == printed(["applied one"])
    expect files_in("app") == "a=2 b=B d/e/y=Y d/x=3"

    queue("two", "delete a")
    set_full(true)
    expect run_command("finish app")
      == complaint(3, `"app/.finish-updates/run-2/steps.json": the disk is full`)
  })
}

// Expects a failed start to print one line for its error, and then the warning or nothing.
fn check_failure(result: CommandResult, is_half_done: Bool) {
  expect result.exit_code == 3 and result.stdout == ""
  expect result.stderr.cut('\n').1 == if is_half_done { half_done_line[..] } else { "" }
}

test "wherever a start fails, it says so just if the update is half done" with scenarios {
  set_time_limit(120s)
  with_app(() => {
    queue("one", "replace v2 a; replace v3 d/x")
    if each(false, true) {
      queue("undone", "add v2 d/e/z")
      main_host().edit_disk(disk => { disk.denied = ["app/d/e/z"] })
    }

    trouble = each(Trouble.all)
    (result, _) = at_each_file_operation(480, "finish app", () => cause(trouble))
    end_trouble()
    is_half_done = run_command("status app").stdout.contains("an update was interrupted")
    expect is_half_done or [untouched, "a=2 b=B d/ d/e/ d/e/y=Y d/x=3"].has(app_tree())
    if is_half_done or result.exit_code != 0 { check_failure(result, is_half_done) }
  })
}

test "a start that loses its disk before or after the update doesn't call it half done"
    with scenarios {
  with_app(() => {
    queue("one", "delete a")
    start = start_command("finish app")
    if each(false, true) {
      while not main_host().edit_disk(disk => disk.is_folder("app/.finish-updates/run-1")) {
        wait(1ms)
      }
    } else {
      while not files_in("app/.finish-updates").contains(`"result_end":1`) { wait(1ms) }
    }

    main_host().edit_disk(disk => { disk.failing_calls = List.filled(100, 0) })
    check_failure(result_of(start), is_half_done: false)
  })
}

type Damage = state_garbled | state_removed | state_denied | open_to_others

test "a start that can't use the saved state still says whether the update is half done"
    with scenarios {
  with_app(() => {
    is_half_done = each(false, true)
    if is_half_done { _ = start_and_fill_disk() } else { queue("one", "delete a") }
    set_full(false)
    state_path = "app/.finish-updates/state.json"
    match each(Damage.all) {
      :state_garbled => write_file(state_path, "[")
      :state_removed => {
        remove_file(state_path)
        write_file("app/.finish-updates/kept-run-0-0", "kept")
      }
      :state_denied => main_host().edit_disk(disk => { disk.denied = [state_path] })
      :open_to_others => main_host().edit_disk(disk => {
        with Fs, Disk, FileInfo, FileControl = edit disk {
          file_details.chmod("app/.finish-updates", 0o777) catch e { panic("{e}") }
        }
      })
    }

    check_failure(run_command("finish app"), is_half_done)
  })
}

test "a half-done update is reported if its steps or its folders can't be read" with scenarios {
  with_app(() => {
    _ = start_and_fill_disk()
    set_full(false)
    path = each("app", "app/.finish-updates", "app/.finish-updates/run-1/steps.json")
    main_host().edit_disk(disk => { disk.denied = [path] })
    check_failure(run_command("finish app"), is_half_done: true)
  })
}

test "a half-done update is reported if its run's folder has been taken away" with scenarios {
  with_app(() => {
    _ = start_and_fill_disk()
    set_full(false)
    main_host().edit_disk(disk => {
      disk.files.retain((path, _) => not path.contains("/run-1/"))
      expect disk.folders.swap_remove("app/.finish-updates/run-1") is not none
    })

    check_failure(run_command("finish app"), is_half_done: true)
  })
}

test "no update is half done where there's no folder" with scenarios {
  with_app(
    () => check_failure(run_command(each("finish absent", "finish v2")), is_half_done: false)
  )
}
