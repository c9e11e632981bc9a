import ./kernel { Kernel, Refusal }
import ./limits { Limit, Resource }

// Holds limits by PID and resource, and treats its caller as Linux treats an ordinary user.
pub shared type FakeKernel {
  pub limits: Map<(Int, Resource), Limit> = Map(),
  pub is_denied: Bool = false,
  // The next write is refused for this reason.
  pub next_refusal: Refusal? = none,
  // Someone else sets the next of these just before each write.
  pub rivals: List<Limit> = [],
}

pub FakeKernel is Kernel {
  fn limit(self, pid: Int, resource: Resource) -> Limit fails Refusal {
    if @is_denied { fail Refusal.denied }
    @limits.get((pid, resource)) else fail Refusal.gone
  }

  fn swap_limit(edit self, pid: Int, resource: Resource, wanted: Limit) -> Limit fails Refusal {
    if @next_refusal.take() is some(refusal) { fail refusal }
    if not @rivals.is_empty() { @limits[(pid, resource)] = @rivals.remove(0) }
    previous = copy (@limits.get((pid, resource)) else fail Refusal.gone)
    if wanted.soft > wanted.hard { fail Refusal.other(22) }
    if @is_denied or wanted.hard > previous.hard { fail Refusal.denied }
    @limits[(pid, resource)] = wanted
    previous
  }
}
