// Prepares what a batch adds, so that its installer can go, and startup has only renames to do.
import file_details
import io
import ./forecast { BatchId }
import ./operations { Operation }
import ./store { batch_folder, staged_path }

// The copies are durable when this returns.
pub fn stage(root: io.Folder, batch: BatchId, operations: [Operation], sources: Path) {
  folder = batch_folder(batch)
  root.remove_tree(folder)  // An interrupted command may have used this id.
  root.make_folders(folder)
  {
    for index, operation in operations {
      match operation {
        :add(source, _) | :replace(source, _) => {
          copy_in(io.Folder.open_to_read(sources).open(source), root, staged_path(batch, index))
        }
        :make_folder(_) => root.make_folders(staged_path(batch, index), durable: false)
        :move(_, _) | :delete(_) | :delete_tree(_) => {}
      }
    }

    root.sync_tree(folder)
  } catch e {
    root.remove_tree(folder) catch _ {}  // The first error is the one to report.
    fail e
  }
}

fn copy_in(source: io.File, root: io.Folder, path: Str) {
  claim before io.File.add(file, _) {
    any io.Folder.create_new returned made { made.name == file.name }
  }

  claim before file_details.set_metadata<io.File>(file, below, _, _, _, _, _) {
    below.is_empty() and any io.Folder.create_new returned made { made.name == file.name }
  }

  claim file_details.set_metadata<io.Folder> never called

  staged = root.create_new(path, replacing: none, mode: 0o600)
  source.fail_if_changed(() => source.read_with(chunk => staged.add(chunk)))

  // The copy may have another owner than its source, so it doesn't get the set-ID bits.
  file_details.set_metadata(staged, mode: file_details.metadata_of(source).mode & 0o777)
  staged.close()
}
