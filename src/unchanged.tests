import system { FakeDisk }
import unix

fn disk_with_file() -> FakeDisk {
  var disk = FakeDisk.new()
  disk.files["requests"] = copy "juror,week\n".bytes
  disk
}

with Fs, Disk, FileInfo, FileControl = disk_with_file()

fn add_row() { Fs.files["requests"].extend("Ana,1\n") }

test "a file that never stops changing is refused" {
  expect read("requests", _ => add_row()) fails io.Error { reason: :changed, .. }
}

test "a failure counts only if the file stayed the same" {
  var tries = 0
  expect read("requests", _ => {
    tries += 1
    if tries == 1 { add_row() }
    fail io.error("requests", if tries == 1 { :not_utf8 } else { :denied })
  }) fails io.Error { reason: :denied, .. }

  expect tries == 2
}

// A sparse file can be this large.
test "a file whose size is too large for a Size is refused" {
  _ = io.stat("requests")
  some(:ok(metadata)) = FileInfo.stat.calls[0].result else panic("the file is there")
  FileInfo.stat.answer_next(:ok(unix.Metadata { ..metadata, size: 100 << 50 }))
  expect read("requests", size => size) fails io.Error { reason: :too_large, .. }
}
