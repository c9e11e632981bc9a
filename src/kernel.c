// The C side of kernel.stet. It only passes calls on, so that every decision is made in Stet.
#include <errno.h>
#include <stdlib.h>
#include <sys/resource.h>
#include "stet.h"

_Static_assert(RLIM_INFINITY == UINT64_MAX, "limits.stet takes the largest u64 for no limit");

static int resource_number(Resource resource) {
  switch (resource) {
    case Resource_files: return RLIMIT_NOFILE;
    case Resource_memory: return RLIMIT_AS;
    case Resource_cpu: return RLIMIT_CPU;
  }
  abort();
}

static StetOutcome call_prlimit(int64_t pid, Resource resource, const struct rlimit *wanted,
                                StetOutcome ok(Limit result)) {
  struct rlimit previous;
  if (prlimit((pid_t)pid, resource_number(resource), wanted, &previous) == 0) {
    return ok((Limit){.soft = previous.rlim_cur, .hard = previous.rlim_max});
  }
  if (errno == ESRCH) return fail_with_Refusal((Refusal){.kind = Refusal_gone});
  if (errno == EPERM || errno == EACCES) return fail_with_Refusal((Refusal){.kind = Refusal_denied});
  return fail_with_Refusal((Refusal){.kind = Refusal_other, .other = errno});
}

static StetOutcome kernel_limit(int64_t pid, Resource resource, StetOutcome ok(Limit result)) {
  return call_prlimit(pid, resource, NULL, ok);
}

static StetOutcome kernel_swap_limit(int64_t pid, Resource resource, Limit wanted,
                                     StetOutcome ok(Limit result)) {
  return call_prlimit(pid, resource, &(struct rlimit){.rlim_cur = wanted.soft, .rlim_max = wanted.hard}, ok);
}
