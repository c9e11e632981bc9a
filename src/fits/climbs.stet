// Finds the spells in which use grows steeply, which may be bursts or steps.
import ./series { Sample }
import ./spans

// Use climbs by `size`, from the sample at `foot` to the one at `top`.
pub data Climb { foot: Int, top: Int, size: Int }

pub fn between(samples: [Sample], foot: Int, top: Int) -> Climb {
  Climb { foot, top, size: samples[top].used - samples[foot].used }
}

// Returns a climb for each run of steep gains, in order. A gain is taken over the span of a pause,
// so that a shorter one doesn't cut a climb in two. `climb_within` picks the climb from the samples
// `from..to` that the run covers.
pub fn find(
  samples: [Sample],
  is_steep: fn(Int) -> Bool,
  climb_within: fn(Int, Int) -> Climb,
) -> List<Climb> {
  reach = spans.pause(samples.size)
  var found = List<Climb>(), start = 0
  for i in 0..=samples.size - reach {
    if i + reach < samples.size and is_steep(samples[i + reach].used - samples[i].used) { continue }
    if start < i {
      // It may overlap the climb before it, whose growth mustn't count twice.
      found.push(climb_within(max(start, found.last()?.top else 0), i + reach))
    }

    start = i + 1
  }

  found
}

// Two bursts can't make this one large, so it's what the others are measured against.
pub fn third_largest_size(found: [Climb]) -> Int? {
  found.map(climb => climb.size).sorted().reversed().get(2)
}
