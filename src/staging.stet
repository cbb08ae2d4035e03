// Prepares what a batch adds, so that its installer can go, and startup has only renames to do.
import file_details
import io
import ./forecast { BatchId }
import ./operations { Operation }
import ./releases { Entry }
import ./sources { Sources }
import ./store { batch_folder, is_own, link_folder, new_link_path, staged_path }

// The copies are durable when this returns. An operation's copy is numbered by its position, and
// `installed` has those that the batch's installs need, by their own numbers.
pub fn stage(
  root: io.Folder,
  batch: BatchId,
  operations: [Operation],
  installed: Map<Size, Entry>,
  edit sources: Sources,
) {
  folder = batch_folder(batch)
  root.remove_tree(folder)  // An interrupted command may have used this id.
  root.make_folders(folder)
  {
    for index, operation in operations {
      match operation {
        :add(source, _) | :replace(source, _) => {
          copy_in(sources.file(source), root, staged_path(batch, index))
        }
        :make_folder(_) => root.make_folders(staged_path(batch, index), durable: false)
        :move(_, _) | :delete(_) | :delete_tree(_) | :install(_) => {}
      }
    }

    stage_releases(root, batch, installed, edit sources)
    root.sync_tree(folder)
  } catch e {
    root.remove_tree(folder) catch _ {}  // The first error is the one to report.
    fail e
  }
}

fn stage_releases(
  root: io.Folder,
  batch: BatchId,
  installed: Map<Size, Entry>,
  edit sources: Sources,
) {
  for top, numbers in installed.keys().group_by(number => copy installed[number].top) {
    release = sources.folder(top)
    for number in numbers { stage_entry(root, batch, number, installed[number], release) }
    sources.check_in_place(top)
  }
}

fn stage_entry(root: io.Folder, batch: BatchId, number: Size, entry: Entry, release: io.Folder) {
  path = staged_path(batch, number)
  match entry.content {
    :file => copy_in(release.open(entry.path), root, path, keeps_time: true)
    :folder(mode) => make_folder(root, path, mode)
    :link(target) => make_link(root, batch, number, target)
  }
}

// Its owner needs full rights to rename it into place, and to fill it.
fn make_folder(root: io.Folder, path: Str, source_mode: Int) {
  claim before file_details.set_metadata<io.Folder>(_, below, _, _, _, _, _) {
    io.Folder.make_folders(path: below) returned _
  }

  claim file_details.set_metadata<io.File> never called

  root.make_folders(path, durable: false)
  file_details.set_metadata(root, path, mode: (source_mode & 0o777) | 0o700)
}

fn make_link(root: io.Folder, batch: BatchId, number: Size, target: Str) {
  claim before io.Folder.rename_new(_, from, to, _, _) { is_own(from) and is_own(to) }

  folder = link_folder(batch, target)
  link = new_link_path(folder)
  root.make_folders(folder, durable: false)
  file_details.make_symlink_below(root, link, target)
  root.rename_new(link, staged_path(batch, number), durable: false)
}

fn copy_in(source: io.File, root: io.Folder, path: Str, keeps_time: Bool = false) {
  claim before io.File.add(file, _) {
    any io.Folder.create_new returned made { made.name == file.name }
  }

  claim before file_details.set_metadata<io.File>(file, below, _, _, _, _, _) {
    below.is_empty() and any io.Folder.create_new returned made { made.name == file.name }
  }

  claim file_details.set_metadata<io.Folder> never called

  staged = root.create_new(path, replacing: none, mode: 0o600)
  source.fail_if_changed(() => source.read_with(chunk => staged.add(chunk)))

  // The copy may have another owner than its source, so it doesn't get the set-ID bits.
  metadata = file_details.metadata_of(source)
  modified = if keeps_time { some(metadata.modified) } else { none }
  file_details.set_metadata(staged, mode: metadata.mode & 0o777, modified: modified)
  staged.close()
}
