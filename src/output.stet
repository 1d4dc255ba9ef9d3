// Writes to standard output, for the report, the updated list and the bench's table alike.
import io

pub fn write(bytes: [u8]) {
  claim if succeeds { io.printed() == bytes }

  io.with_stdout(add => add(bytes))
}
