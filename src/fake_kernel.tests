import ./kernel { Kernel, Refusal }
import ./limits { Limit, Resource }

// Holds one process's limits, and treats its caller as Linux treats an ordinary user.
pub shared type FakeKernel {
  pub limits: Map<Resource, Limit> = Map(),
  pub is_denied: Bool = false,
  // Someone else sets the next of these just before each write.
  pub rivals: List<Limit> = [],
}

pub FakeKernel is Kernel {
  fn limit(self, _pid: Int, resource: Resource) -> Limit fails Refusal {
    if @is_denied { fail Refusal.denied }
    @limits.get(resource) else fail Refusal.gone
  }

  fn swap_limit(edit self, _pid: Int, resource: Resource, wanted: Limit) -> Limit fails Refusal {
    if not @rivals.is_empty() { @limits[resource] = @rivals.remove(0) }
    previous = copy (@limits.get(resource) else fail Refusal.gone)
    if wanted.soft > wanted.hard { fail Refusal.other(22) }
    if @is_denied or wanted.hard > previous.hard { fail Refusal.denied }
    @limits[resource] = wanted
    previous
  }
}
