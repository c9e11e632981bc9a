// Checks that src/kernel.c gives the real kernel the right resource, and passes its answers on.
//
// A test mustn't limit address space. So the child's 15 other limits are all set, and address space
// is recognized as the only one that still has the value that it inherited.
import exec { Exec }
import /src/kernel { Kernel, Refusal }
import /src/limits { Limit, Resource }
import /src/procfs { Pid }

fn set_other_limits(pid: Pid) {
  _ = exec.output("prlimit --pid {pid} --nofile=70:71 --cpu=72:73 --nproc=74")
  _ = exec.output("prlimit --pid {pid} --data=90000001 --stack=1000002 --rss=90000003 --fsize=0")
  _ = exec.output("prlimit --pid {pid} --core=0 --memlock=0 --sigpending=0 --msgqueue=0")
  _ = exec.output("prlimit --pid {pid} --nice=0 --rtprio=0 --locks=75 --rttime=76")
}

// /proc names each limit in words, so this doesn't share the wrapper's numbers.
fn listed(pid: Pid, resource: Resource) -> Limit {
  procfs.read_any(pid).gauges[Int(resource)].limit
}

fn check(holds: Bool, what: Str) {
  if not holds { panic("failed: {what}") }
}

fn refusal(pid: Pid, wanted: Limit) -> Refusal? {
  _ = Kernel.swap_limit(pid, :files, wanted) catch e { return e }
  none
}

fn main() {
  :started(child) = exec.start("sleep 60") else panic("sleep didn't start")
  pid = Pid.of(Exec.pid(child)) else panic("sleep has gone")
  set_other_limits(pid)

  for resource in Resource.all {
    before = listed(pid, resource)
    check(Kernel.limit(pid, resource) == before, "reads the limit on {resource.title}")

    wanted = if resource is :memory { before } else { Limit { ..before, soft: before.soft - 10 } }
    check(Kernel.swap_limit(pid, resource, wanted) == before, "replaces that on {resource.title}")
    check(listed(pid, resource) == wanted, "sets that on {resource.title}")
  }

  check(refusal(pid, Limit { soft: 9, hard: 8 }) == :other(22), "passes on EINVAL")

  // Not even root may go past fs.nr_open, and no process has the highest PID.
  check(refusal(pid, Limit { soft: 9, hard: 1 << 40 }) == :denied, "recognizes EPERM")
  check(refusal(0x7fff_ffff, Limit { soft: 9, hard: 9 }) == :gone, "recognizes ESRCH")
  _ = take child
}
