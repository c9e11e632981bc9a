import file_details
import io
import system { FileTime }

// Writes a file, and gives it this modification time.
pub fn save_dated(path: Path, contents: Str, modified: Moment) {
  io.save(path, contents)
  file_details.set_times(path, FileTime.of(modified), FileTime.of(modified))
}
