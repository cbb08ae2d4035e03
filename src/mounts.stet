// Telling where other mounts begin below a folder.
import file_details
import io
import system { FileKind }
import unix { FileInfo }

// A bind mount can have the folder's own device, so `listed` has the paths in the kernel's table.
// Asking each file for its mount would mean opening it, which fails for a socket or a private file.
pub type Mounts { device: Int, pub readonly listed: Set<Text> }

pub fn Mounts.below(root: io.Folder) -> Mounts {
  listed = match FileInfo.real_path_of(root.handle) {
    :ok(top) => paths_below(top, system.decode_file_name(read_table()))
    :failed(:unsupported) => Set<Text>()  // There's no /proc.
    :failed(reason) => fail root.error("", reason)
  }

  Mounts { device: file_details.metadata_of(root).device, listed }
}

// Only a folder's device counts, since on an overlay a plain file can have another.
pub fn Mounts.has(self, path: Str, kind: FileKind, device: Int) -> Bool {
  @listed.has(path) or (kind is :folder and device != @device)
}

fn read_table() -> List<u8> {
  io.read("/proc/self/mountinfo") catch io.Error { reason: :missing, .. } { [] }
}

// A line's fifth field is the mount's absolute path, in which four characters are written in octal.
fn paths_below(top: Str, mount_table: Str) -> Set<Text> {
  prefix = "{top.trim_suffix("/")}/"
  Set.of(mount_table.split('\n').filter_map(line => {
    field = try line.split(' ').get(4)
    path =
      field.replace(`\040`, " ").replace(`\011`, "\t").replace(`\012`, "\n").replace(`\134`, "\\")
    some(copy try path.strip_prefix(prefix))
  }))
}
