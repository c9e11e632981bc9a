// Carries out a raise. This is the only code that changes a limit.
import ./kernel { Kernel }
import ./limits { Limit, Resource, unlimited }
import ./policy { Raise }
import ./procfs { Identity }

pub type Outcome =
  | raised
  | changed(Limit)                            // Someone else has set this limit, and it stands.
  | not_restored(theirs: Limit, ours: Limit)  // Ours replaced theirs, which couldn't be put back.

// Fails if the process is gone or can't be read, or if the kernel refuses. Nothing is changed then.
pub fn apply(process: Identity, raise: Raise) -> Outcome {
  claim before Kernel.swap_limit(pid, resource, _) {
    pid == process.pid and resource == raise.resource and procfs.check_running(process) returned _
  }

  // The first write only raises the soft limit that the kernel has just reported, and leaves 5s
  // after SIGXCPU. Any other write puts back what the one before it replaced.
  claim before Kernel.swap_limit(_, _, wanted) {
    if Kernel.swap_limit.calls.size == 0 {
      last Kernel.limit(process.pid, raise.resource) returned seen
        and wanted.hard == seen.hard
        and wanted.soft == raise.soft
        and seen.soft < wanted.soft <= seen.hard
        and if raise.resource is :cpu and seen.hard != unlimited { wanted.soft + 5 <= seen.hard }
    } else {
      last Kernel.swap_limit returned replaced and wanted == replaced
    }
  }

  // The outcome says what the kernel was left with, and a raise that stands is never hidden.
  claim if fails { Kernel.swap_limit never returned _ }
  claim if succeeds {
    match result {
      :raised => Kernel.swap_limit.calls.size == 1
        and last Kernel.swap_limit(_, _, wanted) returned replaced
        and replaced == raise.from
        and wanted == Limit { ..raise.from, soft: raise.soft }
      :changed(limit) => if Kernel.swap_limit.calls.size == 0 {
        last Kernel.limit returned seen and seen == limit
      } else {
        Kernel.swap_limit.calls.size > 1
          and last Kernel.swap_limit(_, _, wanted) returned _
          and wanted == limit
      }
      :not_restored(theirs, ours) => Kernel.swap_limit failed _
        and any Kernel.swap_limit(_, _, wanted) returned replaced {
          wanted == ours and replaced == theirs
        }
    }
  }

  procfs.check_running(process)
  current = Kernel.limit(process.pid, raise.resource)
  if current != raise.from { return :changed(current) }

  // Nothing slow may come between that look and this write, since a change in between is replaced.
  wanted = Limit { soft: raise.soft, hard: current.hard }
  replaced = Kernel.swap_limit(process.pid, raise.resource, wanted)
  if replaced == current { :raised } else { restore(process, raise.resource, wanted, replaced) }
}

// Puts back someone else's limit. If they change it yet again meanwhile, their newest one wins.
fn restore(process: Identity, resource: Resource, ours: Limit, theirs: Limit) -> Outcome {
  var written = ours, wanted = theirs
  loop {
    replaced = Kernel.swap_limit(process.pid, resource, wanted) catch _ {
      return :not_restored(wanted, written)
    }

    if replaced == written { return :changed(wanted) }
    written = wanted
    wanted = replaced
  }
}
