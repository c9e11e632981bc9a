// Another process's limits, through prlimit(2), which std doesn't offer. kernel.c answers the port.
import ./limits { Limit, Resource }

pub type Refusal = gone | denied | other(errno: Int)

pub port Kernel {
  limit(pid: Int, resource: Resource) readonly -> Limit fails Refusal

  // Sets both limits, and returns those that they replaced, in one atomic step.
  swap_limit(pid: Int, resource: Resource, wanted: Limit) -> Limit fails Refusal
}
