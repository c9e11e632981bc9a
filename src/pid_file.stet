// A file in which a service writes its PID.
import io
import system
import ./procfs { Identity, Pid, ReadError, Reading }
import ./units { duration_text }

pub type PidFile {
  path: Path,
  pub readonly name: Text,
  // The last process that it gave.
  pub readonly process: Identity,
  // For each PID that it has named, the last version that did, and which process had the PID then.
  found_by_pid: Map<Pid, ProcessFound>,
}

// The file's details, such as its modification time, which change whenever it's written.
type FileVersion = system.Stat

data Entry { pid: Pid, version: FileVersion }

// A version of the file only ever gives one process, so that a file which is left behind doesn't
// give a stranger. `process` is none once a reading has found none with that PID.
data ProcessFound { version: FileVersion, process: Identity? }

// `problem` gives the file's path and the reason.
pub data Unusable { problem: Text }

// Whatever writes a PID file may do so a little before its service starts, but not by this long.
const stale_after = 1m

// Reads the file for the first time, and the process that it names.
pub fn open(path: Path) -> (PidFile, Reading) {
  claim if succeeds {
    last read_entry(_) returned entry
      and last procfs.read_any(entry.pid) returned reading
      and result.1 == reading
      and result.0.process == reading.process
      and result.0.remembers_process(entry, reading.process)
  }

  // A file that can be read, with its process, is refused just when it's stale.
  claim if succeeds { procfs.read_start(result.1.process) returned _ }
  claim read_entry failed _
    or procfs.read_any failed _
    or procfs.read_start failed _
    or (last read_entry(_) returned entry
      and last procfs.read_start(_) returned start
      and fails == (start - entry.version.modified.moment() > 60s))

  Entry { pid, version } = read_entry(path)
  reading = procfs.read_any(pid) catch e { fail unusable(path, "it names {pid}: {e.why()}") }
  started = procfs.read_start(reading.process) catch e {
    fail unusable(path, "there's no telling when {pid} started: {e.why()}")
  }

  gap = started - version.modified.moment()
  if gap > stale_after {
    fail unusable(path, "it's stale: {pid} started {duration_text(gap)} after the file was written")
  }

  found_by_pid = Map.of_pairs([(pid, ProcessFound { version, process: reading.process })])
  (PidFile { path, name: path.display(), process: reading.process, found_by_pid }, reading)
}

// Reads the file again, and the process that it names, if that can be watched and is no stranger.
pub fn PidFile.reread(edit self) -> Reading? {
  claim read_entry.calls.size == 1

  // It gives the process that the file names, and remembers that.
  claim if result is some(given) {
    last read_entry(_) returned entry
      and last procfs.read_any(entry.pid) returned reading
      and given == reading
      and @process == given.process
      and @remembers_process(entry, given.process)
  } else {
    @process == old @process
  }

  // A file that's been written since always gives its process, if that can be read.
  claim after read_entry(_) returned entry { procfs.read_any(entry.pid) called }
  claim result is not none
    or read_entry failed _
    or procfs.read_any failed _
    or (last read_entry(_) returned entry and (old self).remembers_version(entry))

  // One that hasn't never gives another process than it did.
  claim every read_entry(_) returned entry {
    if (old self).remembers_version(entry) {
      @remembers_version(entry)
        and if result is some(given) { (old self).remembers_process(entry, given.process) }
    }
  }

  // Once its PID is found to be no process's, it remembers none, until that PID is written again.
  claim not (procfs.read_any failed :gone or procfs.read_any failed :thread_of(_))
    or (last read_entry(_) returned entry and @remembers_process(entry, none))
  claim every left: Entry {
    not (old self).remembers_process(left, none)
      or @remembers_process(left, none)
      or (last read_entry(_) returned entry and entry.pid == left.pid and entry != left)
  }

  Entry { pid, version } = read_entry(@path) catch _ { return none }
  reading = procfs.read_any(pid) catch e {
    if e is :gone | :thread_of(_) { @found_by_pid[pid] = ProcessFound { version, process: none } }
    return none
  }

  if @found_by_pid.get(pid) is some(found) and found.version == version {
    if found.process != reading.process { return none }
  }

  @found_by_pid[pid] = ProcessFound { version, process: reading.process }
  @process = reading.process
  reading
}

// Whether a reading has already looked up the PID in this version of the file.
spec fn PidFile.remembers_version(self, entry: Entry) -> Bool {
  @found_by_pid.get(entry.pid) is some(found) and found.version == entry.version
}

// Whether it found this process there, or no process if this is none.
spec fn PidFile.remembers_process(self, entry: Entry, process: Identity?) -> Bool {
  @found_by_pid.get(entry.pid) == ProcessFound { version: entry.version, process }
}

fn unusable(path: Path, why: Str) -> Unusable { Unusable { problem: "{path.display()}: {why}" } }

fn read_entry(path: Path) -> Entry {
  (line, version) = read_first_line(path) catch e { fail Unusable { problem: e.unquoted() } }
  pid = parse_pid(line) else fail unusable(path, "its first line isn't a process ID")
  Entry { pid, version }
}

// This stops early at a line that can't be a PID, since the path may lead to a huge file.
fn read_first_line(path: Path) -> (List<u8>, FileVersion) {
  file = io.open(path)
  version = file.stat()

  // A pipe could keep the watch waiting.
  if version.kind is not :file { fail file.error(:not_file) }
  var line = List<u8>(), at: Size = 0
  while file.next_at(edit at) is some(chunk) {
    (part, rest) = chunk.cut('\n')
    line.extend(part)
    if rest is not none or not part.all(byte => byte.is_digit() or byte.is_space()) { break }
  }

  (line, version)
}

fn parse_pid(line: [u8]) -> Pid? { Pid.of(try line.trim().parse_digits(10)) }
