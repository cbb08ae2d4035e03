// The command line of finish-updates, and its exit codes.
import cli
import file_changes
import file_details
import io
import system
import unix { FileControl }
import ./batches
import ./commands
import ./earlier_versions
import ./operations { BadLine }
import ./refusals { Refusal }
import ./sources
import ./staging
import ./startup
import ./steps
import ./store { Unusable, is_own }

// Files are only removed, saved or created in the state folder. Anywhere else, the only change is a
// rename that can't replace anything.
claim before io.Folder.remove_tree(_, path, _) { is_own(path) }
claim before io.Folder.save(_, path, _, _, _) { is_own(path) }
claim before io.Folder.create_new(_, path, _, _, _) { is_own(path) }
claim before io.Folder.make_folders(_, path, _, _) { path == ".finish-updates" or is_own(path) }
claim before file_details.make_symlink_below(_, path, _) { is_own(path) }
claim before io.Folder.rename_new(_, _, _, _, into) { into is none }
claim never uses io.Folder.rename_new except [steps.Steps.rename, staging.make_link]

// Those paths start at the one folder that's opened for changes, or in its state folder. The
// installer's folders are only opened to read.
claim before io.Folder.open_to_edit(_) { io.Folder.open_to_edit never called }

claim never uses io.Folder.subfolder except [
  store.lock_and_load,
  sources.Sources.reach,
  sources.Sources.folder,
  io.Folder.sync_tree,
]

// All that's written, or given a mode or a time, is a copy that has just been created there.
claim never uses io.File.add except [staging.copy_in, io.Folder.save]
claim never uses file_details.set_metadata except [staging.copy_in, staging.make_folder]

// The installer's folder is only opened where it's checked to be the same one each time.
claim never uses io.Folder.open_to_read except [sources.Sources.reach, store.may_be_half_done]

// Only a start marks a batch as applied or blocked, and no batch comes or goes during a run.
claim never uses batches.Queue.apply_waiting except [startup.advance]
claim never uses batches.Queue.block except [startup.finish]
claim before batches.Queue.add(_, _, _, _) { last commands.check_idle returned _ }
claim before batches.Queue.cancel(_, _) { last commands.check_idle returned _ }

// What a batch relies on is settled when it's queued, unless an earlier version queued it.
claim never uses batches.Queue.revise except [earlier_versions.bring_up_to_date]

claim never uses files except [
  files.read,
  io.Folder.open_to_edit,
  io.Folder.lock,
  io.Folder.sync,
  io.Folder.sync_tree,
  file_changes.sync_reachable,
  FileControl.sync_filesystem,
  io.Folder.rename_new,
  io.Folder.remove_tree,
  io.Folder.save,
  io.Folder.make_folders,
  io.Folder.create_new,
  io.File.add,
  io.File.close,
  file_details.set_metadata,
  file_details.make_symlink_below,
]

// Queues file operations for a folder, and performs their net effect at the next start.
data Options { command: Command }

type Command =
  // check a batch, and add it
  | queue(folder: cli.File, name: Name, batch: cli.FileOrDash, QueueOptions)
  | cancel(folder: cli.File, name: Name)  // withdraw a waiting batch
  | plan(folder: cli.File)                // show the net effect
  | finish(folder: cli.File)              // perform it, and list the results
  | status(folder: cli.File)              // list every batch

data QueueOptions {
  from: cli.File?,  // the folder that has the batch's new files, if it isn't the current one
  supersede: Bool,  // cancel the waiting batch of this name, if the new one is queued
}

const name_bytes = ascii_set_where(c => c.is_letter() or c.is_digit() or "._+-~@".has(c))

type Name = Text
  where not it.is_empty() and it.bytes.all(c => name_bytes.has(c)),
    "takes letters, digits and ._+-~@"

Options is cli.Cli { command as "COMMAND" }
QueueOptions is cli.Cli { from as "--from DIR" }

const refused: u8 = 1
const bad_input: u8 = 2
const failed: u8 = 3

const half_done = "the update is half done, and files may be missing from their paths: "
  + "fix the cause, and run finish again"

fn run(command: Command) -> u8 {
  match command {
    :queue(folder, name, batch, options) => {
      listed = operations.parse(io.reader_or_stdin(batch.path()).read_all())
      from: Path = if options.from is some(named) { named.path() } else { "." }
      print(commands.queue(folder.path(), name, listed, from, options.supersede))
    }
    :cancel(folder, name) => print(commands.cancel(folder.path(), name))
    :plan(folder) => print(commands.show_plan(folder.path()))
    :finish(folder) => finish(folder.path())
    :status(folder) => print(commands.status(folder.path()))
  }
}

fn print(lines: [Text]) -> u8 {
  for line in lines { Console.print(line) }
  0
}

fn finish(folder: Path) -> u8 {
  lines = commands.finish(folder) catch start {
    exit_code = match start.cause {
      :unusable(unusable) => report(failed, unusable.reason)
      :disk(error) => report(failed, "{error}")
    }

    if start.is_known_idle or not store.may_be_half_done(folder) { return exit_code }
    return report(exit_code, half_done)
  }

  // A session may wait for this to succeed, and the result can be asked for again.
  io.write_stdout(lines.map(line => "{line}\n").join("")) catch e {
    Log.line("finish-updates: warning: couldn't print the result: {e}")
  }

  0
}

fn report(exit_code: u8, message: Str) -> u8 {
  io.report(exit_code, "finish-updates: {system.unquoted_line(message)}")
}

fn main() -> u8 {
  // However a start fails, it warns of a half-done update unless it knows or finds that there's
  // none.
  claim store.Store.is_known_idle returned true or after commands.finish failed _ {
    report(message: half_done) called or store.may_be_half_done returned false
  }

  options = cli.read<Options>("finish-updates") catch e { return cli.report(e) }
  run(options.command) catch failure {
    match failure {
      Refusal(refusal) => report(refused, refusal.reason)
      BadLine(line) => report(bad_input, "line {line.number}: {line.reason}")
      Unusable(unusable) => report(failed, unusable.reason)
      io.Error(error) => report(failed, "{error}")
    }
  }
}
