// The reasons that a batch doesn't fit the folder.
import system { FsError }
import ./tree_paths { quoted }

pub table Problem  | message: Str {
  missing          | "doesn't exist"
  taken            | "already exists"
  not_folder       | "isn't a folder"
  is_folder        | "is a folder"
  not_empty        | "isn't empty"
  into_itself      | "can't be moved into itself"
  newer            | "has changed since the batch was queued"
  below_non_folder | "is below something that isn't a folder"
  mounted          | "is on another mount"
  denied           | "can't be changed: permission denied"
  unsupported      | "isn't a path that this file system can take"
  not_installable  | "can't be installed"
  another_queue    | "is another queue"
}

pub data Refusal { reason: Text }

pub fn Problem.at(self, path: Str) -> Refusal { Refusal { reason: "{quoted(path)} {@message}" } }

// The errors that are about one path, and so block a batch. Any other, such as a full or failing
// disk, says nothing about the batch, which is tried again at the next start.
pub table problem_of(error: FsError) -> Problem? {
  :missing                 => :missing
  :exists or :not_empty    => :taken
  :not_folder or :link     => :below_non_folder
  :cross_device or :busy   => :mounted
  :denied                  => :denied
  :invalid or :unsupported => :unsupported
  else                     => none
}
