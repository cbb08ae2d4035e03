// A write through a memory map only sets its file's times if the page was clean. So the files that
// a batch would destroy are written back when it's queued, and a later write shows in their stamps.
import io
import unix { FileControl }
import ./forecast { FoundFile }
import ./refusals { problem_of }

// For more files than this, syncing their whole file system is quicker. `io.sync_all` agrees.
const few_files = 32

pub fn clean_pages(root: io.Folder, files: [FoundFile]) {
  claim if succeeds {
    every file in files {
      file.stamp.size == 0
        or io.Folder.sync(path: file.path) called
        or FileControl.sync_filesystem returned :done
    }
  }

  claim never uses files except [files.read, io.Folder.sync, FileControl.sync_filesystem]

  if files.size > few_files and sync_file_system(root) { return }
  for file in files {
    if file.stamp.size == 0 { continue }  // It has no pages, and may be a pipe or a device.
    root.sync(file.path) catch e {
      if problem_of(e.reason) is none { fail e }
      if e.reason is :denied and sync_file_system(root) { return }
    }
  }
}

// Returns false if this file system can't be synced as a whole.
fn sync_file_system(root: io.Folder) -> Bool {
  match FileControl.sync_filesystem(root.handle) {
    :done => true
    :failed(:invalid) => false
    :failed(reason) => fail root.error("", reason)
    else => fail root.error("", :other)
  }
}
