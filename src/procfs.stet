// Reads a process's limits and use from /proc. The formats are those of proc(5).
import io
import ./limits { Limit, Resource, ticks_per_second, unlimited }

pub type Pid = Int where 1 <= it <= 0x7fff_ffff, "isn't a process ID"

// A PID may be reused, so a process is known by the time that it started too.
pub data Identity { pid: Pid, started: u64 }

// `used` is none if the system won't show it, as with the descriptors of another user's process.
// It mustn't depend on the limit, or a change of limit would pass for growth.
//
// The limit on open files is on a descriptor's number, and a new one gets the lowest that's free.
// So one that's numbered at or above the limit, because the limit was lowered later, takes up none
// of the room. `high_descriptors` has those numbers, lowest first. They're part of `used`.
//
// The soft limit on processor time only sends SIGXCPU, so a process that blocks, ignores or catches
// that signal may run on to the hard limit. `may_pass_soft` says so.
pub data Gauge {
  resource: Resource,
  limit: Limit,
  used: Size?,
  high_descriptors: List<u64> = [],
  may_pass_soft: Bool = false,
} where high_descriptors.size <= (used else 0), high_descriptors.is_sorted()

// Returns how much of the use would take up no room under this soft limit.
pub fn Gauge.outside(self, soft: u64) -> Size { @high_descriptors.count(number => number >= soft) }

// Returns the use that takes up room under the limit.
pub fn Gauge.counted(self) -> Size? { (try @used) - @outside(@limit.soft) }

pub type Reading {
  pub readonly process: Identity,
  pub readonly name: Text,
  pub readonly gauges: List<Gauge>,
}
  claim has_each_resource(@gauges)

// Whether there's a gauge for each resource, in the order of `Resource.all`.
spec fn has_each_resource(gauges: [Gauge]) -> Bool {
  gauges.size == Resource.all.size and every at, gauge in gauges { Int(gauge.resource) == at }
}

// No process has the PID unless it's `unreadable`, though a thread of another may.
pub type ReadError = gone | thread_of(Int) | unreadable(Text)

pub fn ReadError.why(self) -> Text {
  match self {
    :gone => "no such process is running"
    :thread_of(owner) => "it's a thread of process {owner}"
    :unreadable(reason) => reason
  }
}

// The fields that are needed from a process's stat file.
data ProcessStat {
  name: Text,
  has_exited: Bool,
  threads: u64,
  started: u64,
  cpu_ticks: Size,
  address_space: Size,
  handles_sigxcpu: Bool,
}

// This is signal 24's bit in a mask of signals.
const sigxcpu_bit: u64 = 1 << 23

// Reads whichever process has this PID now.
pub fn read_any(pid: Pid) -> Reading {
  claim if succeeds {
    last read_owner(pid) returned owner and owner == result.process.pid
  }

  process = Identity { pid, started: read_leader(pid).started }

  // /proc has a folder for each thread's ID too, which looks just like its process's.
  owner = read_owner(pid)
  if owner != pid { fail ReadError.thread_of(owner) }
  read_process(process)
}

// Fails with `gone` once the process has exited, even if another has its PID.
pub fn read_process(process: Identity) -> Reading {
  claim if succeeds { result.process == process }
  claim if succeeds {
    any read_gauges(pid, _) returned gauges { pid == process.pid and gauges == result.gauges }
  }

  // What's read is only used if the PID is still this process's afterward.
  claim if succeeds {
    after read_gauges returned _ { check_running(process) returned _ }
  }

  leader = read_running(process)
  gauges = read_gauges(process.pid, leader) catch e {
    // A process that exits partway leaves files that are missing, empty or refused.
    check_running(process)
    fail ReadError.unreadable(if e is :unreadable(why) { why } else { "a thread of it exited" })
  }

  // If it's still there, then all that was read is its own.
  check_running(process)
  Reading { process, name: leader.name, gauges }
}

pub fn check_running(process: Identity) {
  // A stranger with the same PID started at another time.
  claim if succeeds {
    last read_leader(process.pid) returned stat and stat.started == process.started
  }

  _ = read_running(process)
}

// Returns when a process started, by the clock as it's set now. Linux gives the time of its boot in
// whole seconds, so this may be up to a second early.
pub fn read_start(process: Identity) -> Moment {
  listing = io.read("/proc/stat") catch e { fail ReadError.unreadable(e.unquoted()) }
  parse_start(listing.utf8_lossy(), process)
    else fail ReadError.unreadable("/proc/stat isn't in Linux's format")
}

fn read_running(process: Identity) -> ProcessStat {
  stat = read_leader(process.pid)
  is_zombie = stat.has_exited and stat.threads <= 1
  if stat.started != process.started or is_zombie { fail ReadError.gone }
  stat
}

fn read_gauges(pid: Pid, leader: ProcessStat) -> List<Gauge> {
  claim if succeeds { has_each_resource(result) }

  // Each gauge has the limit that's listed for its own resource.
  claim if succeeds {
    last read_limits(pid) returned listing
      and every gauge in result { parse_limit(listing, gauge.resource) == gauge.limit }
  }

  folder = live_folder(pid, leader)
  listing = read_limits(pid)
  var gauges = List<Gauge>()
  for resource in Resource.all {
    limit = parse_limit(listing, resource)
      else fail ReadError.unreadable("its limit on {resource.title} isn't listed")
    gauges.push(match resource {
      :files => read_descriptors(folder, limit)
      :memory => Gauge { resource, limit, used: read_stat(folder).address_space }
      :cpu => Gauge {
        resource,
        limit,
        used: leader.cpu_ticks,
        may_pass_soft: leader.handles_sigxcpu,
      }
    })
  }

  gauges
}

// When only the main thread has exited, the process's own folder shows no memory or descriptors,
// but the folder of any other thread does.
fn live_folder(pid: Pid, leader: ProcessStat) -> Path {
  if not leader.has_exited { return "/proc/{pid}" }
  threads = io.list_names("/proc/{pid}/task") catch e { fail read_error(e) }
  thread = threads.first_where(name => name != "{pid}") else fail ReadError.gone
  "/proc/{pid}/task/{thread}"
}

fn read_descriptors(folder: Path, limit: Limit) -> Gauge {
  claim if succeeds { result.resource == :files and result.limit == limit }

  // Every descriptor is counted, whatever the limit is.
  claim if succeeds {
    every io.list_names(_) returned names {
      result.used == names.count(name => name.to_u64() is not none)
    }
  }

  names = io.list_names("{folder}/fd") catch e {
    if e.reason is :denied { return Gauge { resource: :files, limit, used: none } }
    fail read_error(e)
  }

  numbers = names.filter_map(name => name.to_u64())
  high_descriptors = numbers.filter(number => number >= limit.soft).sorted()
  Gauge { resource: :files, limit, used: numbers.size, high_descriptors }
}

fn read_leader(pid: Pid) -> ProcessStat { read_stat("/proc/{pid}") }

// Returns the PID of the process that a thread belongs to.
fn read_owner(thread: Pid) -> Int {
  parse_owner(read_file("/proc/{thread}/status").utf8_lossy())
    else fail ReadError.unreadable("its status file isn't in Linux's format")
}

fn read_limits(pid: Pid) -> Text { read_file("/proc/{pid}/limits").utf8_lossy() }

fn read_stat(folder: Path) -> ProcessStat {
  parse_stat(read_file("{folder}/stat").utf8_lossy())
    else fail ReadError.unreadable("its stat file isn't in Linux's format")
}

fn read_file(path: Path) -> List<u8> {
  io.read(path) catch e { fail read_error(e) }
}

fn read_error(e: io.Error) -> ReadError {
  if e.reason is :missing { :gone } else { :unreadable(e.unquoted()) }
}

fn parse_stat(text: Str) -> ProcessStat? {
  // A process can put anything in its name, including spaces, line breaks and parentheses.
  (head, some(tail)) = text.cut_last(')') else return none
  (_, some(name)) = head.cut('(') else return none
  fields = tail.words().list()
  user_ticks = try Size.of(try stat_field(fields, 14))
  system_ticks = try Size.of(try stat_field(fields, 15))
  blocked = try stat_field(fields, 32)
  ignored = try stat_field(fields, 33)
  caught = try stat_field(fields, 34)
  ProcessStat {
    name,
    has_exited: (try fields.first()) is "Z" | "X",
    threads: try stat_field(fields, 20),
    started: try stat_field(fields, 22),
    cpu_ticks: try Size.of(user_ticks + system_ticks),
    address_space: try Size.of(try stat_field(fields, 23)),
    handles_sigxcpu: (blocked | ignored | caught) & sigxcpu_bit != 0,
  }
}

// `number` is the field's number in proc(5), where the first one after the name is 3.
fn stat_field(fields: [Str], number: Size) -> u64? { (try fields.get(number - 3)).to_u64() }

fn parse_owner(status: Str) -> Int? {
  for line in status.lines() {
    if line.strip_prefix("Tgid:") is some(value) { return value.trim().to_int() }
  }

  none
}

fn parse_start(listing: Str, process: Identity) -> Moment? {
  seconds = try listing.lines().filter_map(line => line.strip_prefix("btime ")?.to_int()).first()
  booted = try Moment.checked_from_seconds(seconds)

  // A process's start is given in clock ticks since the boot.
  booted + 1s / ticks_per_second * (try Size.of(process.started))
}

table limit_label(resource: Resource) -> Str {
  :files  => "Max open files"
  :memory => "Max address space"
  :cpu    => "Max cpu time"
}

fn parse_limit(listing: Str, resource: Resource) -> Limit? {
  for line in listing.lines() {
    values = line.strip_prefix(limit_label(resource)) else continue
    [soft, hard, ..] = values.words().list() else return none
    return Limit { soft: try parse_limit_value(soft), hard: try parse_limit_value(hard) }
  }

  none
}

fn parse_limit_value(word: Str) -> u64? {
  if word == "unlimited" { unlimited } else { word.to_u64() }
}
