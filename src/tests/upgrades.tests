// Upgrades to a new release, as the command line shows them. installs.tests has the finer rules.
import server/scenarios { check_all_or_nothing, run_command, write_file }
import ../main { with_app, with_files }
import ./helpers/scenes { complaint, files_in, printed, queue, try_queue, try_supersede }

test "a release is installed around the user's own files" with scenarios {
  files: [(Str, [u8])] = [
    ("v3", "v3"),
    ("app/editor/run", "run"),
    ("app/editor/lib/core", "core"),
    ("app/editor/themes", "dark"),
    ("app/editor/config", "mine"),
    ("app/editor/data/saves/one", "1"),
    ("r2/run", "run"),
    ("r2/lib/core", "core"),
    ("r2/themes/dark", "dark"),
    ("r2/config", "default"),
    ("r3/run", "run"),
    ("r3/data", "a file"),
  ]

  with_files(files, () => {
    queue("e2", "install r2 editor config data/saves")
    expect run_command("plan app")
      == printed(["delete editor/themes", "mkdir editor/themes", "add editor/themes/dark"])
    queue("again", "install r2 editor config data/saves; replace v3 editor/lib/core")
    expect run_command("cancel app e2") == complaint(1, "e2 can't be canceled: again relies on it")

    write_file("app/editor/config", "edited")
    write_file("app/editor/data/saves/two", "2")
    expect run_command("finish app") == printed(["applied e2", "applied again"])
    expect files_in("app/editor")
      == "config=edited data/saves/one=1 data/saves/two=2 lib/core=v3 run=run themes/dark=dark"
    expect try_queue("e3", "install r3 editor config data/saves")
      == complaint(1, "e3 is refused: r3/data isn't a folder")
    for source in ["absent", "v3"] {
      expect try_queue("e3", "install {source} editor").exit_code == 3
    }
  })
}

test "an install is blocked if a file that it left alone has changed" with scenarios {
  files: [(Str, [u8])] = [
    ("suite/run", "v1"),
    ("suite/lib/core", "core"),
    ("unpacked/s2/run", "v2"),
    ("unpacked/s2/lib/core", "core"),
  ]

  with_files(files, () => {
    expect run_command("queue suite s2 - --from unpacked", input: "install s2 .")
      == printed(["queued s2"])
    write_file("suite/lib/core", "patched")
    expect run_command("finish suite")
      == printed(["blocked s2: lib/core has changed since the batch was queued"])
    expect files_in("suite") == "lib/core=patched run=v1"
  })
}

test "an install is refused if it would remove a queue inside it" with scenarios {
  files: [(Str, [u8])] = [
    ("app/editor/run", "v1"),
    ("app/editor/config", "mine"),
    ("r2/bin/run", "v2"),
  ]
  with_files(files, () => {
    queue("inner", "move config settings", folder: "app/editor")
    expect try_queue("e2", "install r2 editor config settings")
      == complaint(1, "e2 is refused: editor/.finish-updates is another queue")
    queue("e2", "install r2 editor config settings .finish-updates")
    expect run_command("finish app") == printed(["applied e2"])
    expect run_command("finish app/editor") == printed(["applied inner"])
    expect files_in("app/editor") == "bin/run=v2 settings=mine"
  })
}

test "a switch to a new folder relies on the batch that fills it" with scenarios {
  files: [(Str, [u8])] = [("app/cur/run", "v1"), ("app/next/bin/run", "v0"), ("r2/bin/run", "v2")]
  with_files(files, () => {
    queue("fill", "install r2 next")
    if each(false, true) { write_file("app/next/stray", "x") }
    queue("switch", "delete-tree cur; move next cur")
    relied_on = complaint(1, "fill can't be canceled: switch relies on it")
    expect run_command("cancel app fill") == relied_on
    expect try_supersede("fill", "install r2 next") == relied_on

    write_file("app/next/stray", "x")
    expect run_command("finish app") == printed([
      "blocked fill: next/stray has changed since the batch was queued",
      "blocked switch: it relies on fill, which is blocked",
    ])
    expect files_in("app") == "cur/run=v1 next/bin/run=v0 next/stray=x"
  })
}

test "whatever fails, an install is queued whole, or not at all" with scenarios {
  set_time_limit(120s)
  with_app(() => {
    write_file("r/x", "X")
    write_file("r/n/f", "F")
    write_file("batch", "install r d")
    check_all_or_nothing("queue app one batch", reads: ["status app", "plan app"])
  })
}
