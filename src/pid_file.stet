// A file in which a service writes its PID.
import io
import system { Stat }
import ./procfs { Identity, Pid, ReadError, Reading }
import ./units { duration_text }

pub type PidFile {
  path: Path,
  pub readonly name: Text,
  // The last process that it gave.
  pub readonly process: Identity,
  // What it last meant by each PID.
  meanings: Map<Pid, Meaning>,
}

// The version changes whenever the file is written.
data Entry { pid: Pid, version: Stat }

// A version of the file only ever stands for one process, so that a file which is left behind
// doesn't give a stranger. `process` is none once a reading has found none with that PID.
data Meaning { version: Stat, process: Identity? }

// `problem` gives the file's path and the reason.
pub data Unusable { problem: Text }

// Whatever writes a PID file may do so a little before its service starts, but not by this long.
const stale_after = 1m

// Reads the file for the first time, and the process that it names.
pub fn open(path: Path) -> (PidFile, Reading) {
  claim if succeeds {
    last read_entry(_) returned entry
      and last procfs.read_any(entry.pid) returned reading
      and result.1 == reading
      and result.0.process == reading.process
      and result.0.stands_for(entry, reading.process)
  }

  // A file that can be read, with its process, is refused just when it's stale.
  claim if succeeds { procfs.read_start(result.1.process) returned _ }
  claim read_entry failed _
    or procfs.read_any failed _
    or procfs.read_start failed _
    or (last read_entry(_) returned entry
      and last procfs.read_start(_) returned start
      and fails == (start - entry.version.modified.moment() > 60s))

  Entry { pid, version } = read_entry(path)
  reading = procfs.read_any(pid) catch e { fail unusable(path, "it names {pid}: {e.why()}") }
  started = procfs.read_start(reading.process) catch e {
    fail unusable(path, "there's no telling when {pid} started: {e.why()}")
  }

  gap = started - version.modified.moment()
  if gap > stale_after {
    fail unusable(path, "it's stale: {pid} started {duration_text(gap)} after the file was written")
  }

  meanings = Map.of_pairs([(pid, Meaning { version, process: reading.process })])
  (PidFile { path, name: path.display(), process: reading.process, meanings }, reading)
}

// Reads the file again, and the process that it names, if that can be watched and is no stranger.
pub fn PidFile.reread(edit self) -> Reading? {
  claim read_entry.calls.size == 1

  // It gives the process that the file names, and remembers that.
  claim if result is some(given) {
    last read_entry(_) returned entry
      and last procfs.read_any(entry.pid) returned reading
      and given == reading
      and @process == given.process
      and @stands_for(entry, given.process)
  } else {
    @process == old @process
  }

  // A file that's been written since always gives its process, if that can be read.
  claim after read_entry(_) returned entry { procfs.read_any(entry.pid) called }
  claim result is not none
    or read_entry failed _
    or procfs.read_any failed _
    or (last read_entry(_) returned entry and (old self).has_met(entry))

  // One that hasn't never gives another process than it did.
  claim every read_entry(_) returned entry {
    if (old self).has_met(entry) {
      @has_met(entry) and if result is some(given) { (old self).stands_for(entry, given.process) }
    }
  }

  // Once its PID is found to be no process's, it stands for none, until that PID is written again.
  claim not (procfs.read_any failed :gone or procfs.read_any failed :thread_of(_))
    or (last read_entry(_) returned entry and @stands_for(entry, none))
  claim every left: Entry {
    not (old self).stands_for(left, none)
      or @stands_for(left, none)
      or (last read_entry(_) returned entry and entry.pid == left.pid and entry != left)
  }

  Entry { pid, version } = read_entry(@path) catch _ { return none }
  reading = procfs.read_any(pid) catch e {
    if e is :gone | :thread_of(_) { @meanings[pid] = Meaning { version, process: none } }
    return none
  }

  if @meanings.get(pid) is some(meant) and meant.version == version {
    if meant.process != reading.process { return none }
  }

  @meanings[pid] = Meaning { version, process: reading.process }
  @process = reading.process
  reading
}

spec fn PidFile.has_met(self, entry: Entry) -> Bool {
  @meanings.get(entry.pid) is some(meant) and meant.version == entry.version
}

spec fn PidFile.stands_for(self, entry: Entry, process: Identity?) -> Bool {
  @meanings.get(entry.pid) == Meaning { version: entry.version, process }
}

fn unusable(path: Path, why: Str) -> Unusable { Unusable { problem: "{path.display()}: {why}" } }

fn read_entry(path: Path) -> Entry {
  (line, version) = read_first_line(path) catch e { fail Unusable { problem: e.unquoted() } }
  pid = parse_pid(line) else fail unusable(path, "its first line isn't a process ID")
  Entry { pid, version }
}

// This stops early at a line that can't be a PID, since the path may lead to a huge file.
fn read_first_line(path: Path) -> (List<u8>, Stat) {
  file = io.open(path)
  version = file.stat()

  // A pipe could keep the watch waiting.
  if version.kind is not :file { fail file.error(:not_file) }
  var line = List<u8>(), at: Size = 0
  while file.next_at(edit at) is some(chunk) {
    (part, rest) = chunk.cut('\n')
    line.extend(part)
    if rest is not none or not part.all(byte => byte.is_digit() or byte.is_space()) { break }
  }

  (line, version)
}

fn parse_pid(line: [u8]) -> Pid? { Pid.of(try line.trim().parse_digits(10)) }
