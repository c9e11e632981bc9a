import system { FakeDisk }
import ./fake_kernel { FakeKernel }
import ./fake_proc { FakeProcess }
import ./kernel { Refusal }
import ./policy { Allowance, Policy }
import ./procfs { ReadError }
import ./sample_tracks { leak }

with Fs, Disk, FileInfo, FileControl = FakeDisk.new(), Kernel = FakeKernel {}

const planned_on = Limit { soft: 100, hard: 1000 }

// Tries to raise the limit on open files from 100 to 500, when it's really `current`.
fn try_raise(current: Limit, started: Int = 5000) -> Outcome {
  FakeProcess { pid: 7, started }.show()
  Kernel.limits[(7, :files)] = current
  rules = Policy { allowance: Allowance { files: 500 }, lead: 1h, min_gain: 1s }
  :raise(raise, _) =
    rules.decide(leak(:files, planned_on, 50, 1).forecast(), []) else panic("it isn't raised")
  apply(Identity { pid: 7, started: 5000 }, raise)
}

test "a raise changes only the soft limit" {
  expect try_raise(planned_on) is :raised
  expect Kernel.limits.get((7, :files)) == Limit { soft: 500, hard: 1000 }
}

test "a limit that has changed since the forecast isn't touched" (current: Limit) {
  if current == planned_on { return }
  expect try_raise(current) == :changed(current) and Kernel.swap_limit never called
}

test "a stranger with the same PID isn't touched" {
  expect try_raise(planned_on, started: 5001) fails ReadError.gone
  expect Kernel.swap_limit never called
}

test "a refusal is passed on" {
  Kernel.is_denied = true
  expect try_raise(planned_on) fails Refusal.denied
}

test "a rival that changes the limit during a raise has the last word" {
  rivals: List<Limit> = [
    Limit { soft: each(50, 900), hard: 1000 },
    Limit { soft: 950, hard: 1000 },
    planned_on,
  ]
  count = each(1..=3)
  Kernel.rivals = copy rivals[..count]
  expect try_raise(planned_on) == :changed(rivals[count - 1])
  expect Kernel.limits.get((7, :files)) == rivals[count - 1]
}

test "a hard limit that's lowered during a raise stays lowered" {
  Kernel.rivals = [Limit { soft: 100, hard: 200 }]
  expect try_raise(planned_on) fails Refusal.denied
  expect Kernel.limits.get((7, :files)) == Limit { soft: 100, hard: 200 }
}

test "a rival's limit that can't be put back is reported" {
  Kernel.rivals = [Limit { soft: 100, hard: 2000 }]
  expect try_raise(planned_on)
    == :not_restored(Limit { soft: 100, hard: 2000 }, Limit { soft: 500, hard: 1000 })
}
