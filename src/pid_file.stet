// A file in which a service writes its PID.
import io
import ./procfs { Identity, Pid, ReadError, Reading }

pub type PidFile {
  path: Path,
  pub readonly name: Text,
  // The last process that it gave.
  pub readonly process: Identity,
}

// `problem` gives the file's path and the reason.
pub data Unusable { problem: Text }

// Reads the file for the first time, and the process that it names.
pub fn open(path: Path) -> (PidFile, Reading) {
  pid = read_pid(path)
  reading = procfs.read_any(pid) catch e { fail unusable(path, "it names {pid}: {e.why()}") }
  (PidFile { path, name: path.display(), process: reading.process }, reading)
}

fn unusable(path: Path, why: Str) -> Unusable { Unusable { problem: "{path.display()}: {why}" } }

fn read_pid(path: Path) -> Pid {
  line = read_first_line(path) catch e { fail Unusable { problem: e.unquoted() } }
  parse_pid(line) else fail unusable(path, "its first line isn't a process ID")
}

// This stops early at a line that can't be a PID, since the path may lead to a huge file.
fn read_first_line(path: Path) -> List<u8> {
  file = io.open(path)

  // A pipe could keep the watch waiting.
  if file.stat().kind is not :file { fail file.error(:not_file) }
  var line = List<u8>(), at: Size = 0
  while file.next_at(edit at) is some(chunk) {
    (part, rest) = chunk.cut('\n')
    line.extend(part)
    if rest is not none or not part.all(byte => byte.is_digit() or byte.is_space()) { break }
  }

  line
}

fn parse_pid(line: [u8]) -> Pid? { Pid.of(try line.trim().parse_digits(10)) }
