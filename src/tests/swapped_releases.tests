// The next download takes a release's place while `queue` is reading it.
import file_details
import io
import unix { FileControl }
import server/scenarios { main_host, run_command }
import ../main { with_files }
import ./helpers/scene_faults { at_each_file_operation }
import ./helpers/scenes { files_in, printed }

// Release 2's "same" is installed already, so it's only compared.
const downloads: [(Str, [u8])] = [
  ("app/e/bin/same", "2"),
  ("dl/2/r/bin/run", "2"),
  ("dl/2/r/bin/same", "2"),
  ("dl/2/r/lib/core", "2"),
  ("dl/3/r/bin/run", "3"),
  ("dl/3/r/bin/same", "3"),
  ("dl/3/r/lib/core", "3"),
]

type Event =
  | link_switched
  | dirs_exchanged
  | sources_exchanged
  | old_one_emptied
  | name_added_beside

fn exchange(one: Str, other: Str) {
  dl = io.Folder.open_to_edit("dl")
  dl.with_parent(one, (from, name) => dl.with_parent(other, (to, other_name) => {
    expect FileControl.swap_in(from.handle, name, to.handle, other_name) is :done
  }))
}

fn happen(event: Event) {
  match event {
    :link_switched => {
      file_details.make_symlink("3", "dl/new")
      exchange("new", "latest")
    }
    :dirs_exchanged => exchange("2", "3")
    :sources_exchanged => exchange("2/r", "3/r")
    :old_one_emptied => {
      exchange("2/r", "3/r")
      expect FileControl.remove_in(io.Folder.open_to_edit("dl/3/r/lib").handle, "core") is :done
    }
    :name_added_beside => file_details.make_symlink("r", "dl/2/next")
  }
}

test "whenever a release is swapped, one is queued whole, or nothing is" with scenarios {
  set_time_limit(120s)
  with_files(downloads, () => {
    main_host().edit_disk(disk => {
      with Fs, Disk, FileInfo, FileControl = edit disk {
        file_details.make_symlink("2", "dl/latest") catch e { panic("{e}") }
      }
    })

    batch = each(
      "install r e",
      "install r/bin e/bin\ninstall r/lib e/lib",
      "add r/bin/run e/bin/run\ninstall r e",
      "replace r/bin/same e/bin/same\nadd r/bin/run e/bin/run\nmkdir e/lib\nadd r/lib/core e/lib/core",
    )

    event = each(Event.all)
    (result, has_happened) = at_each_file_operation(
      260,
      "queue app e - --from dl/latest",
      () => main_host().edit_disk(disk => {
        with Fs, Disk, FileInfo, FileControl = edit disk {
          happen(event) catch e { panic("{e}") }
        }
      }),
      input: batch,
    )

    if result.exit_code == 3 and has_happened and event is not :name_added_beside {
      expect run_command("status app") == printed([])
      return
    }

    expect result == printed(["queued e"])
    expect run_command("finish app") == printed(["applied e"])
    expect files_in("app/e") is "bin/run=2 bin/same=2 lib/core=2"
      | "bin/run=3 bin/same=3 lib/core=3"
  })
}
