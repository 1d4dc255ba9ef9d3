// Reads a file that another program may be changing, so that the result is from one version of it.
import file_details
import io
import system { FileTime }

const max_tries = 5

// A program can put `modified` back after it writes, but not `changed`.
data Version { device: Int, inode: Int, size: Int, modified: FileTime, changed: FileTime }

// Calls `read_file` until the file has stayed the same throughout a call, and returns or fails as
// that call did. It's passed the file's size, or none for a pipe or the like, which is only read
// once.
pub fn read<T: Owned, E>(path: Path, read_file: fn(Size?) -> T fails E) -> T fails E | io.Error {
  for _ in 0..max_tries {
    before = Version.of(path) else return read_file(none)
    size = Size.of(before.size) else fail io.error(path, :too_large)
    contents = read_file(size) catch e {
      if Version.of(path) == before { fail e }
      continue
    }

    if Version.of(path) == before { return contents }
  }

  fail io.error(path, :changed)
}

// Returns none unless it's a regular file.
fn Version.of(path: Path) -> Version? {
  file = try file_details.metadata(path, follow: true)
  if file.kind is not :file { return none }
  Version {
    device: file.device,
    inode: file.inode,
    size: file.size,
    modified: file.modified,
    changed: file.changed,
  }
}
